import test_tabs { BrowserTab, css, open_tab }
import ./calendar { day_of }
import ./model { Question }
import ./targets { choice, square }

with test_tabs

fn rows_on_every_page(tab: BrowserTab) -> List<Text> {
  var rows = List<Text>()
  loop {
    rows.extend(tab.texts(css("#customers tbody tr")))
    if tab.count("Next page") == 0 or tab.is_disabled("Next page") { return rows.sorted() }
    tab.click("Next page")
  }
}

fn expect_agreement(tab: BrowserTab, question: Question) {
  rows = question.customer_rows()
  expect tab.texts(css("[data-upgrade]")) == question.squares()
  expect tab.texts(css("#headline b")) == ["{rows.size}"]
  expect rows_on_every_page(tab) == rows
  if tab.count(css("#delays .more")) > 0 { tab.click(css("#delays .more")) }
  expect tab.texts(css("#delays .wait")).sorted() == question.waits()
}

// Among these are the records' ends, 9.0's launch, and the days on each side of a release.
test "the grid, the customers and the delays agree with a plain model" {
  set_time_limit(120s)

  date = each("04-01", "05-26", "07-20", "07-21", "09-15", "11-06", "11-09", "11-10", "12-31")
  expect_agreement(open_tab("/?date=2026-{date}"), Question { day: day_of("2026-{date}") })
}

test "they agree with it under a severity, a module or both" {
  set_time_limit(120s)

  question = Question {
    day: day_of("2026-10-20"),
    severity: each(none, some(:critical), some(:low)),
    module: each(none, some(:billing), some(:inventory)),
  }

  tab = open_tab("/?date=2026-10-20")
  if question.severity is some(severity) { tab.click(choice(severity.label)) }
  if question.module is some(module) { tab.click(choice(module.label)) }
  expect_agreement(tab, question)
}

test "clicking and typing at random never breaks the page" {
  set_time_limit(120s)

  open_tab("/").run_random_steps(60)
}

test "the page fits a phone, and the grid opens on its losses" {
  tab = open_tab("/")
  tab.resize(360, 800)
  expect not tab.overflows_horizontally(css("html"))
  last = tab.bounding_box(square("7.4.12 → 9.0.2"))
  expect last.x + last.width < 360.0
  tab.click("Nettlefold Cycles")
  expect not tab.overflows_horizontally(css("dialog"))
}
