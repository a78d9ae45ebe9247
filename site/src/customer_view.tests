import test_tabs { BrowserTab, css, open_tab, role, wait }
import url
import ./calendar { day_of }
import ./large { Shape, made_up }
import ./model { Question }
import ./sample { opening_day, vendor }
import ./targets { expect_same_sheets, headline, open_sheet, opened }

with test_tabs

fn in_head_office(selector: Str) -> Text { css("[data-site='Head office'] {selector}") }

fn stop(version: Str) -> Text { in_head_office("[data-stop='{version}']") }

test "selecting a customer shows the earliest release that keeps what they rely on" {
  tab = open_tab("/")
  tab.click("Dunmore Timber")
  expect tab.texts(css("dialog h3"))[0] == "Asia Pacific Plan loses a fix"
  expect tab.texts(css("[data-site='Asia Pacific'] .verdict")) == [
    "Earliest safe release: 8.0.8 Published on Oct 27, it keeps every fix that they rely on. They plan to reach 8.1, where nothing is safe yet.",
  ]
  tab.click("Close")
  expect tab.count(role(:dialog)) == 0 and tab.address() == "/"
}

test "each newer release says what it would lose, and a click lists those fixes" {
  tab = open_tab("/?customer=Greyfriar+Press")
  expect tab.texts(in_head_office(".facts"))
    == ["Runs 8.0.8, and relies on 14 fixes in Ledger, Payroll, Tax, Inventory, and Sign-in."]
  expect tab.texts(in_head_office(".stop")) == [
    "8.1.0 loses 14",
    "8.1.1 loses 12",
    "8.1.2 loses 11",
    "8.1.3 loses 7",
    "8.1.4 loses 2",
    "9.0.0 loses 8",
    "9.0.1 loses 5 Planned",
    "9.0.2 safe",
  ]
  expect tab.texts(in_head_office(".stop.is-recommended b")) == ["9.0.2"]
  expect tab.texts(in_head_office(".losses h4")) == ["8.0.8 → 9.0.1 brings back 5 bugs"]
  expect tab.texts(in_head_office(".losses small"))[0]
    == "FIX-2231 · Critical · Payroll · Repaired in 9.0.2"

  // 8.1.5 will have both of these, but it isn't out yet.
  tab.click(stop("8.1.4"))
  expect tab.texts(in_head_office(".losses small")) == [
    "FIX-2231 · Critical · Payroll · Not yet repaired in 8.1",
    "FIX-2276 · Medium · Inventory · Not yet repaired in 8.1",
  ]
  tab.click(stop("9.0.2"))
  expect tab.texts(in_head_office(".losses")) == ["8.0.8 → 9.0.2 loses nothing that they rely on."]
}

test "a release isn't recommended, or even listed, before the day that it's published" {
  tab = open_tab("/?customer=Dapple+Textiles&date=2026-11-30")
  expect tab.texts(in_head_office(".verdict"))
    == ["No safe release yet Every newer release loses a fix that they rely on, so stay on 8.0.8."]
  expect tab.count(stop("8.1.5")) == 0
  tab.visit("/?customer=Dapple+Textiles&date=2026-12-01")
  expect tab.has_text(in_head_office(".verdict"), "Earliest safe release: 8.1.5")
  expect tab.has_text(in_head_office(".verdict"), "Take it in place of the planned 8.1.4.")
}

test "an unpublished release isn't named as the way to the version that a customer plans to reach" {
  tab = open_tab("/?customer=Amberline+Foods&date=2026-11-30")
  expect tab.texts(in_head_office(".verdict p")) == [
    "Published on Nov 3, it keeps every fix that they rely on. They plan to reach 8.1, where nothing is safe yet.",
  ]

  // On the next day 8.1.5 comes out, and it's lower than 9.0.2.
  tab.visit("/?customer=Amberline+Foods&date=2026-12-01")
  expect tab.texts(in_head_office(".verdict h4")) == ["Earliest safe release: 8.1.5"]
}

test "a plan that's safe is called safe, and a site with no plan is said to have none" {
  tab = open_tab("/?customer=Bluecap+Dairy")
  expect tab.texts(in_head_office(".verdict")) == [
    "Earliest safe release: 8.0.8 Published on Oct 27, it keeps every fix that they rely on. Their planned upgrade to 8.0.8 is safe.",
  ]
  tab.visit("/?customer=Birchwood+Schools")
  expect tab.texts(in_head_office(".verdict")) == [
    "Earliest safe release: 8.0.8 Published on Oct 27, it keeps every fix that they rely on. They have no upgrade planned.",
  ]
}

test "a fix that the filters hide still rules a release out" {
  // 8.1.3 keeps their fixes in Tax, and loses seven others.
  tab = open_tab("/?customer=Greyfriar+Press&module=tax")
  expect tab.texts(in_head_office(".verdict h4")) == ["Earliest safe release: 9.0.2"]
  expect tab.texts(stop("8.1.3")) == ["8.1.3 loses 7"]
}

test "a site is flagged from the very day that its plan loses a fix" {
  // They install 8.0.8 on Nov 3, and it has a fix to overtime that their planned 8.1.4 lacks.
  tab = open_tab("/?customer=Amberline+Foods&date=2026-11-02")
  expect tab.texts(css("dialog h3")) == ["Head office"]
  tab.visit("/?customer=Amberline+Foods&date=2026-11-03")
  expect tab.texts(css("dialog h3")) == ["Head office Plan loses a fix"]
}

test "each newer release is colored by its losses, and the one that's listed is pressed" {
  pressed = in_head_office(".stop[aria-pressed=true] b")
  tab = open_tab("/?customer=Greyfriar+Press")
  expect tab.texts(in_head_office(".stop.heat-clear b")) == ["9.0.2"]
  expect tab.texts(in_head_office(".stop.heat-scorching b")) == ["8.1.0", "8.1.1"]
  expect tab.texts(pressed) == ["9.0.1"]
  tab.click(stop("8.1.4"))
  expect tab.texts(pressed) == ["8.1.4"]

  // With no plan, it's the recommended one.
  tab.visit("/?customer=Birchwood+Schools")
  expect tab.texts(pressed) == ["8.0.8"]
}

test "each installation gets its own advice, whatever the filters" {
  tab = open_tab("/?from=7.4.11&severity=critical")
  tab.click("Nettlefold Cycles")
  expect tab.texts(css(".verdict h4"))
    == ["Earliest safe release: 7.4.12", "No safe release yet", "Earliest safe release: 8.0.8"]
  expect tab.has_text(in_head_office(".verdict"), "To reach 8.0 as planned, go straight to 8.0.8.")
  expect tab.count(css(".badge", text: "Plan loses a fix")) == 3
  tab.press("escape")
  expect tab.count(role(:dialog)) == 0 and tab.address() == "/?from=7.4.11&severity=critical"
}

test "a customer who isn't affected can be found by name" {
  tab = open_tab("/")
  tab.type("Find any customer", "nobody")
  expect tab.is_visible("No customer has that name")
  open_sheet(tab, "driftwood cafes")
  expect tab.texts(css("#customer-name")) == ["Driftwood Cafés"]
  expect tab.count(css(".badge")) == 0
  tab.back()
  expect tab.count(role(:dialog)) == 0
}

test "a name with an ampersand survives a reload, and an unknown one opens nothing" {
  tab = open_tab("/?from=8.1.4&to=9.0.1")
  tab.click("Fennel & Rye")
  tab.reload()
  expect tab.texts(css("#customer-name")) == ["Fennel & Rye"]
  tab.visit("/?customer=Nobody")
  expect tab.count(role(:dialog)) == 0
}

test "opening a customer stops the playing" {
  tab = open_tab("/")
  tab.click("Play")
  tab.click("Dunmore Timber")
  wait(1s)
  expect tab.has_text(role(:dialog), "As of Nov 6, 2026")
}

test "a site with nowhere to go, or that isn't there yet, says so" {
  tab = open_tab("/?customer=Calloway+Freight&date=2026-12-31")
  expect tab.is_visible("This is the newest release.")
  tab.visit("/?customer=Calloway+Freight&date=2026-04-01")
  expect tab.is_visible("This site hadn't been installed yet.")
}

// A site's warning only counts if it comes right under the verdict.
fn warning_at(site: Str) -> Text { css("[data-site='{site}'] .verdict + .warning") }

test "a patch that would spoil a safe plan gets a warning, whatever is filtered or clicked" {
  warning = [
    "Take 8.1.4 or 9.0.1, but not one after the other. 8.1.4 → 9.0.1 brings back 2 bugs.",
    "An invitation link works after it's revoked FIX-2297 · Critical · Sign-in",
    "Single sign-on drops a user's second role FIX-2270 · High · Sign-in",
    "From 8.1.4, the earliest safe release in 9.0 is 9.0.2.",
  ].join(" ")
  tab = open_tab("/?customer=Bluecap+Dairy{each("", "&severity=low&module=ledger")}")
  expect tab.texts(css("[data-site='Retail'] .verdict")) == [
    "Earliest safe release: 8.1.4 Published on Oct 13, it keeps every fix that they rely on. Their planned upgrade to 9.0.1 is safe.",
  ]
  expect tab.texts(warning_at("Retail")) == [warning]
  expect tab.count(in_head_office(".warning")) == 0
  tab.click(css("[data-site='Retail'] [data-stop='9.0.2']"))
  expect tab.texts(warning_at("Retail")) == [warning]
}

test "a patch that would spoil the release to go straight to gets a warning" {
  warning = [
    "Take 8.1.4 or 9.0.1, but not one after the other. 8.1.4 → 9.0.1 brings back 2 bugs.",
    "A canceled transfer never returns its stock FIX-2218 · High · Inventory",
    "Revaluation uses the previous day's rate FIX-2245 · High · Ledger",
    "From 8.1.4, the earliest safe release in 9.0 is 9.0.2.",
  ].join(" ")
  tab = open_tab("/?customer=Pennyroyal+Teas")
  expect tab.has_text(in_head_office(".verdict"), "go straight to 9.0.1.")
  expect tab.texts(warning_at("Head office")) == [warning]
}

// A warning's sentences, with the small print of its fixes between them.
fn warning_lines(tab: BrowserTab, site: Str) -> List<Text> {
  tab.texts(css("[data-site='{site}'] .warning :is(p, small)"))
}

test "a warning names an onward release from the day that it's published" {
  (date, ending) = each(
    ("11-02", "From 8.1.4, nothing in 9.0 is safe yet."),
    ("11-03", "From 8.1.4, the earliest safe release in 9.0 is 9.0.2."),
  )
  expect warning_lines(open_tab("/?customer=Bluecap+Dairy&date=2026-{date}"), "Retail") == [
    "Take 8.1.4 or 9.0.1, but not one after the other. 8.1.4 → 9.0.1 brings back 2 bugs.",
    "FIX-2297 · Critical · Sign-in",
    "FIX-2270 · High · Sign-in",
    ending,
  ]
}

test "each installation gets its own warning, or none" {
  tab = open_tab("/?customer=Larkspur+Farms")
  expect warning_lines(tab, "Americas") == [
    "Take 8.0.8 or 9.0.2, but not one after the other. 8.0.8 → 9.0.2 brings back 2 bugs.",
    "FIX-2259 · Critical · Billing",
    "FIX-2288 · Low · Reports",
    "From 8.0.8, nothing in 9.0 is safe yet.",
  ]
  expect warning_lines(tab, "Europe") == [
    "Take 8.1.3 or 9.0.0, but not one after the other. 8.1.3 → 9.0.0 brings back 2 bugs.",
    "FIX-2203 · Medium · Payroll",
    "FIX-2210 · Low · Sign-in",
    "From 8.1.3, the earliest safe release in 9.0 is 9.0.1.",
  ]
  expect tab.has_text(in_head_office(".verdict"), "Their planned upgrade to 8.0.8 is safe.")
  expect warning_lines(tab, "Head office").is_empty()
}

// The grid says that 8.0.8 → 9.0.2 loses two fixes, which are in Billing and Reports.
test "a warning counts only the installation's own modules" {
  tab = open_tab("/?customer=Brightwater+Marine")
  expect warning_lines(tab, "Europe") == [
    "Take 8.0.8 or 9.0.2, but not one after the other. 8.0.8 → 9.0.2 brings back 1 bug.",
    "FIX-2288 · Low · Reports",
    "From 8.0.8, nothing in 9.0 is safe yet.",
  ]
  tab.visit("/?customer=Cinder+Peak+Mining")
  expect tab.texts(css("[data-site='Europe'] .verdict")) == [
    "Earliest safe release: 8.0.8 Published on Oct 27, it keeps every fix that they rely on. Their planned upgrade to 9.0.2 is safe.",
  ]
  expect warning_lines(tab, "Europe").is_empty()
}

test "there's no warning without a later release" {
  (customer, site, verdict) = each(
    ("Nettlefold+Cycles", "Retail", "They plan to reach 9.0, where nothing is safe yet."),
    ("Nettlefold+Cycles", "Europe", "No safe release yet"),
    ("Cinder+Peak+Mining", "Head office", "They have no upgrade planned."),
  )
  tab = open_tab("/?customer={customer}")
  expect tab.has_text(css("[data-site='{site}'] .verdict"), verdict)
  expect warning_lines(tab, site).is_empty()
}

test "on the opening day 24 of the 95 installations have a warning, and the headline stays" {
  set_time_limit(480s)

  tab = open_tab("/")
  sheets = expect_same_sheets(tab, Question { day: opening_day })
  verdicts = sheets.flat_map(it => it.warned_verdicts)
  expect (verdicts.size, sheets.sum(it => it.sites.size)) == (24, 95)
  expect verdicts.count(it => it.contains("Their planned upgrade")) == 20
  expect verdicts.count(it => it.contains("go straight to")) == 4
  expect tab.texts(headline()) == ["34 of 60 customers"]
}

fn expect_agreement(customer: Customer, date: Str, filters: Str) {
  var query = "date={date}{filters}"
  url.add_param(edit query, "customer", customer.name)
  tab = open_tab("/?{query}")
  sections = Question { day: day_of(date) }.sheet(customer)
  expect tab.texts(css("[data-site]")) == sections.map(it => it.text)
  for section in sections {
    within = "[data-site='{section.site}']"
    expect tab.texts(css("{within} .is-recommended b")) == section.marked
    expect tab.count(css("{within} .verdict.is-safe")) == section.marked.size
  }

  tab.close()
}

// The lists' lengths share no factor, so that the customers meet them in different pairs.
test "every customer's sheet agrees with a plain model, whatever the filters" {
  set_time_limit(120s)

  // Among these are the records' ends, and the days on each side of three releases.
  dates = ["04-01", "07-20", "07-21", "11-02", "11-03", "11-30", "12-01", "12-31"]
  filters = ["", "&module=tax", "&severity=low", "&fix=2231", "&from=7.4.12&to=8.0.3"]
  i = each(0..vendor.customers.size)
  expect_agreement(vendor.customers[i], "2026-{dates[i % dates.size]}", filters[i % filters.size])
}

test "each of a customer's many sites can be scrolled to" {
  set_time_limit(120s)

  tab = opened(made_up(Shape {
    lines: 2,
    patches: 2,
    fixes: 4,
    modules: 2,
    sites: 30,
    customers: 1,
  }))

  tab.visit("/?customer=Customer+0")
  var seen = Set<Text>()
  for _ in 0..30 {
    for heading in tab.texts(css("dialog h3")) { _ = seen.add(heading) }

    tab.scroll_by(css("dialog"), 0.0, 600.0)
  }

  expect seen.size == 30
}
