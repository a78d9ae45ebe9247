// Releases, versions and fixes are written as their own files write them.
import test_tabs { BrowserTab, css, open_tab }
import ./files { Source }
import ./small { changed, renamed, small_files, text_of }
import ./targets { download_records, give_files, square }

with test_tabs

fn with_zeros() -> List<Source> {
  renamed(small_files(), [("2.9", "22.04"), ("2.10", "24.04"), ("\n11,", "\n011,")])
}

type Route = opened | reloaded | downloaded | written_short

test "22.04.1 and fix 011 keep their zeros, however the records got here" {
  route = each(Route.all)
  var files = with_zeros()
  if route is :written_short {
    files[2].text = text_of(files[2]).replace("22.04.1", "22.4.1")
  }

  tab = open_tab("/")
  give_files(tab, files)
  if route is :reloaded { tab.reload() }
  if route is :downloaded { give_files(tab, download_records(tab)) }

  expect tab.texts(css("#customers tbody tr")) == [
    "Acme Haulage 22.04.2 → 24.04.1 22.04.1 → 24.04.0 Critical 2 None yet 22.04.2 None yet 24.04.1",
  ]
  tab.click("Download CSV")
  expect tab.downloads()
      .last()
      ?.text()
      .contains("Acme Haulage,Port,22.04.1,24.04.0,FIX-011,22.04.2,24.04.1")
    == true
  expect tab.texts(css("th.line")) == ["To 22.04", "To 24.04", "From 22.04", "From 24.04"]
  expect tab.texts(css(".lane .tick")) == ["22.04", "24.04"]
  expect tab.texts(css("[data-fix='11'] :is(small, .wait)"))
    == ["FIX-011 · Critical · Cold Chain · 1 customer", "24.04 28 days"]
  tab.click("Acme Haulage")
  expect tab.has_text(
    css("[data-site='Port'] .verdict"),
    "To reach 24.04 as planned, go straight to 24.04.1.",
  )
}

test "an address names a release or a fix by its number, with or without the zeros" {
  tab = open_tab("/")
  give_files(tab, with_zeros())
  tab.click(square("22.04.1 → 24.04.0"))
  tab.click(css("[data-fix='11'] button"))
  expect tab.address() == "/?from=22.04.1&to=24.04.0&fix=011"
  tab.visit(each("/?from=22.04.1&to=24.04.0&fix=011", "/?from=22.4.1&to=024.4.00&fix=11"))
  expect tab.texts(css(".picked")) == ["22.04.1 → 24.04.0", "FIX-011"]
}

test "a mistake spells a release as the releases file does, and two spellings are one release" {
  (right, wrong, said) = each(
    ("2027-04-06", "2027-04-06\n22.4.1,2026-01-12", "releases.csv, row 8: 22.04.1 is given twice."),
    ("2026-01-12", "2025-11-02", "releases.csv, row 3: 22.04.1 can't come out before 22.04.0."),
    ("\n12,", "\n0011,", "fixes.csv, row 3: Fix 0011 is given twice."),
    ("order,22.04,", "order,22.4 22.04,", "fixes.csv, row 4: 22.04 comes twice in faulty_lines."),
    ("22.04,22.04.1", "22.04,22.04.1 22.4.1", "fixes.csv, row 4: 22.04.1 comes twice in repairs."),
    (
      "22.04,22.04.1",
      "22.04,24.4.1",
      "fixes.csv, row 4: It's repaired in 24.04.1, whose line isn't listed as faulty.",
    ),
    (
      "2025-11-10,22.04.0,",
      "2025-11-10,22.4.0,24.4.0",
      "installations.csv, row 5: 24.04.0 isn't published until 2025-12-01.",
    ),
    (
      "2026-02-10,24.04.1,",
      "2026-02-10,24.4.1,22.4.1",
      "installations.csv, row 7: The planned 22.04.1 isn't newer than the running 24.04.1.",
    ),
  )
  tab = open_tab("/")
  give_files(tab, changed(with_zeros(), right, wrong))
  expect tab.texts(css("#mistakes li")) == [said]
}
