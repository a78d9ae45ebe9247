import test_tabs { BrowserTab, css, open_tab, role, wait }
import ./calendar { day_of }
import ./grid { Heat, heat_of }
import ./helpers { version }
import ./large { Shape, made_up }
import ./model { Question, Records }
import ./reading { read_records }
import ./sample { first_day, last_day, opening_day }
import ./small { small_files }
import ./targets { choice, expect_same_sheets, headline, opened, read_table, square }
import ./timeline { step_path }

with test_tabs

fn expect_agreement(tab: BrowserTab, question: Question) {
  expect tab.texts(headline()) == [question.headline()]
  expect tab.texts(css("[data-choice] b")) == question.button_counts()
  expect_same_grid(tab, question)
  expect_same_customers(tab, question)

  if tab.count(css("#delays .more")) > 0 { tab.click(css("#delays .more")) }
  expect (tab.texts(css("#delays li")).sorted(), tab.texts(css("#delays dd"))) == question.delays()
}

fn expect_same_grid(tab: BrowserTab, question: Question) {
  squares = question.squares()
  expect tab.texts(css("[data-upgrade]")) == squares
  expect tab.texts(css("[data-upgrade]:not(.is-dimmed)")) == question.picked_squares()
  for heat in Heat.all {
    expect tab.texts(css("[data-upgrade].heat-{heat.name}"))
      == squares.filter(text => heat_of(text.parse_digits(10) else 0) == heat)
  }

  rings = question.rings()
  expect tab.count(css("[data-upgrade].has-customers")) == rings.size
  for (upgrade, tip) in rings {
    expect tab.attribute(css("[data-upgrade='{upgrade}'].has-customers"), "data-tip") == tip
  }
}

fn expect_same_customers(tab: BrowserTab, question: Question) {
  rows = question.customer_rows()
  listed = read_table(tab)
  expect (listed.rows.sorted(), listed.marked()) == (rows, question.marked())
  if rows.is_empty() { return }
  expect tab.texts(css("#customer-count"))
    == ["{rows.size.with_noun("customer", "customers")}, each counted once"]
  tab.click("Download CSV")
  expect tab.downloads()[0].text().lines()[1..].map(row => Text(row)) == question.csv_rows()
}

// Among these are the records' ends, 9.0's launch, and the days on each side of a release.
test "the grid, the customers and the delays agree with a plain model" {
  set_time_limit(120s)

  date = each("04-01", "05-26", "07-20", "07-21", "09-15", "11-06", "11-09", "11-10", "12-31")
  expect_agreement(open_tab("/?date=2026-{date}"), Question { day: day_of("2026-{date}") })
}

test "the page agrees with the model under a severity, a module or both" {
  set_time_limit(120s)

  question = Question {
    day: day_of("2026-10-20"),
    severity: each(none, some(:critical), some(:low)),
    module: each(none, some("Billing"), some("Inventory")),
  }

  tab = open_tab("/?date=2026-10-20")
  if question.severity is some(severity) { tab.click(choice(severity.label)) }
  if question.module is some(module) { tab.click(choice(module)) }
  expect_agreement(tab, question)
}

// The last square is one that customers plan and that loses nothing.
test "the page agrees with the model under a picked square" {
  set_time_limit(120s)

  (from, to) =
    each(("7.4.11", "8.0.7"), ("8.0.8", "9.0.1"), ("7.4.12", "8.0.3"), ("7.4.12", "8.0.8"))
  tab = open_tab("/")
  tab.click(square("{from} → {to}"))
  expect_agreement(tab, Question { day: opening_day, from: version(from), to: version(to) })
}

test "the page agrees with the model under a picked row" {
  set_time_limit(120s)

  from = each("7.4.12", "8.0.8", "9.0.1")
  tab = open_tab("/")
  tab.click("Upgrades from {from}")
  expect_agreement(tab, Question { day: opening_day, from: version(from) })
}

test "the page agrees with the model under a picked column" {
  set_time_limit(120s)

  to = each("8.0.7", "8.1.4", "9.0.2")
  tab = open_tab("/")
  tab.click("Upgrades to {to}")
  expect_agreement(tab, Question { day: opening_day, to: version(to) })
}

test "the page agrees with the model under a picked fix" {
  set_time_limit(120s)

  id = each(2231, 2259, 2288)
  tab = open_tab("/")
  tab.click(css("[data-fix='{id}'] button"))
  expect_agreement(tab, Question { day: opening_day, fix_id: id })
}

// In the last two, the fix is outside the module, and the picked release isn't out yet.
test "the page agrees with the model when picks and filters are combined" {
  set_time_limit(120s)

  today = Question { day: opening_day }
  (query, question) = each(
    (
      "from=7.4.12&severity=critical",
      Question { ..today, from: version("7.4.12"), severity: :critical },
    ),
    ("to=9.0.1&module=payroll", Question { ..today, to: version("9.0.1"), module: "Payroll" }),
    (
      "from=8.0.8&to=9.0.1&fix=2276",
      Question { ..today, from: version("8.0.8"), to: version("9.0.1"), fix_id: 2276 },
    ),
    ("to=8.1.5&date=2026-12-10", Question { day: day_of("2026-12-10"), to: version("8.1.5") }),
    ("fix=2231&module=tax", Question { ..today, fix_id: 2231, module: "Tax" }),
    ("to=8.1.5", Question { ..today, to: version("8.1.5") }),
  )

  expect_agreement(open_tab("/?{query}"), question)
}

fn counts_by_day(question: Question) -> List<Size> {
  List.filled_by(
    last_day - first_day + 1,
    i => Question { ..question, day: first_day + i }.affected(),
  )
}

test "the timeline's chart agrees with the model on every day, under a row, a column or a fix" {
  set_time_limit(120s)

  everyone = Question { day: first_day }
  peak = counts_by_day(everyone).max() else panic("the records have days")
  (query, question) = each(
    ("", everyone),
    ("from=8.0.8", Question { ..everyone, from: version("8.0.8") }),
    ("to=9.0.1", Question { ..everyone, to: version("9.0.1") }),
    ("fix=2231", Question { ..everyone, fix_id: 2231 }),
  )

  tab = open_tab("/?{query}")
  expect tab.texts(css(".chart .top")) == ["{peak}"]
  expect tab.attribute(css(".edge"), "d") == step_path(counts_by_day(question), peak)
}

// The made-up sites go back and forth, and their lines launch in any order.
test "the page and every sheet agree with the model for opened records" {
  set_time_limit(120s)

  shape = Shape { lines: 3, patches: 3, fixes: 9, modules: 2, sites: 10, customers: 7 }
  (files, modules, dates) = each(
    (small_files(), ["Cold Chain", "Routing"], ["2025-11-20", "2026-03-05"]),
    (made_up(shape, seed: 1), ["Module 00", "Module 01"], ["2025-09-01", "2027-03-01"]),
    (made_up(shape, seed: 2), ["Module 00", "Module 01"], ["2026-03-01", "2026-11-11"]),
  )

  vendor = read_records(files)
  records = Records { vendor, modules: modules.map(it => Text(it)), days: 1100, shows_years: true }
  date = dates[each(0, 1)]
  question = Question { day: day_of(date), records: Frozen.of(records) }
  tab = opened(files)
  tab.visit("/?date={date}")
  if each(true, false) {
    tab.click(choice(modules[1]))
    expect_agreement(tab, Question { ..question, module: modules[1] })
    return
  }

  expect_agreement(tab, question)
  _ = expect_same_sheets(tab, question)
}

// Few customers have many sites, so a mark has to be on the right one of a row's lines.
test "the marks, the download and the sheets agree with the model on releases that spoil each other" {
  set_time_limit(120s)

  shape = Shape { lines: 3, patches: 5, fixes: 6, modules: 2, sites: 40, customers: 9 }
  files = made_up(shape, seed: u64(each(3, 5, 8)))
  vendor = read_records(files)
  records = Frozen.of(Records { vendor, modules: [], days: 1100, shows_years: true })
  question = Question { day: day_of("2027-03-01"), module: each(none, some("Module 01")), records }
  listed = question.csv_rows().size
  expect 0 < question.marked().size < listed

  tab = opened(files)
  if question.module is some(module) { tab.click(choice(module)) }
  expect_same_customers(tab, question)
  _ = expect_same_sheets(tab, question)
}

test "clicking and typing at random never breaks the page" {
  set_time_limit(120s)

  open_tab("/").run_random_steps(60)
}

test "clicking and typing at random never breaks the page with opened records" {
  set_time_limit(120s)

  tab = opened(small_files())
  tab.run_random_steps(40)
}

test "the page fits a phone, and the grid opens on its losses" {
  tab = open_tab("/")
  tab.resize(360, 800)
  expect not tab.overflows_horizontally(css("html"))
  last = tab.bounding_box(square("7.4.12 → 9.0.2"))
  expect last.x + last.width < 360.0
  tab.click("Nettlefold Cycles")
  expect not tab.overflows_horizontally(css("dialog"))
}

// A tooltip shows at the focus as well as the pointer, but only a control can take the focus.
test "whatever a tooltip says, the keyboard can find out too" {
  set_time_limit(120s)

  tab = open_tab(each("/", "/?date=2026-12-31&module=sign_in"))
  expect tab.count(css("[data-tip]:not(button)")) == tab.count(css("[data-fix] .wait"))
  for i in 1..=tab.count(css("[data-fix]")) {
    row = "[data-fix]:nth-child({i})"
    tab.press_in(css("{row} button"), "enter")
    for bar in 1..=tab.count(css("{row} .wait")) {
      tip = tab.attribute(css("{row} .wait:nth-child({bar})"), "data-tip") else panic("it has one")
      expect tab.has_text(css(row), tip)
    }
  }
}

fn expect_no_stale_tooltip(tab: BrowserTab, target: Str, change: fn()) {
  tab.hover(target)
  wait(130ms)
  before = tab.attribute(target, "data-tip") else panic("it has a tooltip")
  change()
  expect tab.attribute(target, "data-tip") != before
  expect tab.texts(role(:tooltip)).all(it => tab.attribute(target, "data-tip") == it)
}

test "no tooltip goes out of date when the date changes under it" {
  set_time_limit(120s)

  target =
    each(choice("Critical"), square("8.0.8 → 9.0.1"), css("[data-fix='2231'] .wait:last-child"))
  tab = open_tab("/?date=2026-10-29")
  tab.click("Play")
  expect_no_stale_tooltip(tab, target, () => wait(500ms))
}

test "no tooltip goes out of date when a filter changes under it" {
  target = each(choice("Critical"), square("8.0.8 → 9.0.1"))
  tab = open_tab("/")
  tab.click(choice("Payroll"))
  expect_no_stale_tooltip(tab, target, () => {
    expect tab.count(role(:tooltip)) == 1
    tab.back()
  })
}
