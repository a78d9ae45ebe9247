import test_tabs { css, open_tab }
import ./targets { choice, headline, square }

with test_tabs

fn fix_row(id: Int) -> Text { css("[data-fix='{id}'] button") }

fn waits(id: Int) -> Text { css("[data-fix='{id}'] .wait") }

test "open waits come first, led by the fix that most customers would lose" {
  tab = open_tab("/")
  expect tab.texts(css("#delays dd")) == ["5", "73 days", "21 days"]
  expect tab.texts(css("#delays small"))[..4] == [
    "FIX-2231 · Critical · Payroll · 14 customers",
    "FIX-2259 · Critical · Billing · 11 customers",
    "FIX-2276 · Medium · Inventory · 5 customers",
    "FIX-2288 · Low · Reports · 5 customers",
  ]
}

test "a fix has a bar for each newer line, to scale" {
  tab = open_tab("/")

  // 7.4.11 had it on Aug 25, 8.0.8 on Oct 27 and 9.0.2 on Nov 3. A full bar is 98 days.
  expect tab.texts(waits(2231)) == ["8.0 63 days", "8.1 73 days so far", "9.0 70 days"]
  expect tab.attribute(css("[data-fix='2231'] .is-open .bar"), "style")?.contains("74%") == true
  expect tab.attribute(css("[data-fix='2231'] .is-open"), "data-tip")
    == "7.4.11 had it on Aug 25, and 8.1 is still waiting"
  expect tab.attribute(css("[data-fix='2231'] .wait:first-child"), "data-tip")
    == "7.4.11 had it on Aug 25, and 8.0.8 on Oct 27"
}

test "a square leaves the fixes that it loses, and their waits in its destination" {
  tab = open_tab("/")
  tab.click(square("8.0.8 → 8.1.4"))
  expect tab.texts(css("#delays .wait"))
    == ["8.1 73 days so far", "8.1 10 days so far", "8.1 10 days so far"]
  expect tab.texts(css("#delays dd")) == ["3", "73 days", "–"]
  expect tab.texts(css("#delays .danger")) == ["1 customer", "1 customer"]
  tab.click(square("7.4.12 → 8.0.8"))
  expect tab.is_visible("No lost fix passes the filters, so there's no delay to show.")
}

test "a module and a severity narrow the delays and their summary" {
  tab = open_tab("/")
  tab.click(choice("Tax"))
  expect tab.count(css("#delays li")) == 2
  tab.click(choice("Medium"))
  expect tab.texts(css("#delays .wait")) == ["8.0 21 days", "8.1 0 days"]
  expect tab.texts(css("#delays dd")) == ["0", "–", "10.5 days"]
}

test "clicking a fix traces it through the grid and the customers" {
  tab = open_tab("/")
  tab.click(fix_row(2276))
  expect tab.texts(headline()) == ["5 of 60 customers"]
  expect tab.texts(css("#grid-summary"))
    == ["7 of 190 possible upgrades lose a fix that passes the filters."]
  expect tab.count(css("#delays li")) == 6
  tab.click(fix_row(2276))
  expect tab.texts(headline()) == ["34 of 60 customers"]
}

test "the list opens to every fix, and a picked one stays when it closes" {
  tab = open_tab("/")
  tab.click("Show all 24 fixes")
  expect tab.count(css("#delays li")) == 24
  tab.click(fix_row(2104))
  tab.click("Show fewer")
  expect tab.count(css("#delays li")) == 7 and tab.is_visible(fix_row(2104))
}

test "the keyboard can find out when each line got a fix" {
  tab = open_tab("/")
  tab.press_in(fix_row(2231), "enter")
  expect tab.has_text(css("#delays"), "7.4.11 had it on Aug 25, and 8.0.8 on Oct 27")
}
