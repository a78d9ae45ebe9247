// README.md's example, step by step. If either changes, change the other.
import test_tabs { css }
import ./small { files_of }
import ./targets { opened, rows }

const releases = """
  version,published
  1.0.0,2026-01-05
  1.0.1,2026-02-02
  2.0.0,2026-01-19
  2.0.1,2026-03-02
  """

const fixes = """
  id,severity,module,title,faulty_lines,repairs
  7,high,Tax,Totals are wrong,1.0 2.0,1.0.1 2.0.1
  """

const installations = """
  customer,site,modules,since,running,planned
  Acme,Main,Tax,2026-02-09,1.0.1,2.0.0
  Birch,Main,Tax,2026-01-19,1.0.0,2.0.0
  """

test "README.md's example runs as shown" with test_tabs {
  tab = opened(files_of(releases, fixes, installations))
  tab.type("As of", "2026-03-09")
  expect tab.texts(css("#headline")) == [
    "1 of 2 customers would get an old bug back on their next upgrade, going by their plans on Mar 9, 2026.",
  ]
  expect tab.texts(rows()) == ["Acme 1.0.1 → 2.0.0 High 1 2.0.1 2.0.1"]
  expect tab.texts(css("#delays :is(small, .wait)"))
    == ["FIX-7 · High · Tax · 1 customer", "2.0 28 days"]
  tab.click("Acme")
  expect tab.texts(css(".verdict h4")) == ["Earliest safe release: 2.0.1"]
  expect tab.has_text(css(".verdict"), "Take it in place of the planned 2.0.0.")
}
