import csv
import test_tabs { BrowserTab, css, open_tab }
import ./targets { choice, read_table, rows, square }

with test_tabs

test "the customers with most at stake come first" {
  tab = open_tab("/")
  expect tab.texts(css("#customer-count")) == ["34 customers, each counted once"]
  expect tab.texts(rows())[..2] == [
    "Dunmore Timber 7.4.12 → 8.1.3 Critical 5 8.0.8 None yet",
    "Greyfriar Press 8.0.8 → 9.0.1 Critical 5 9.0.2 9.0.2",
  ]
}

test "a square leaves the customers who plan that upgrade" {
  tab = open_tab("/")
  tab.click(square("8.0.8 → 8.1.4"))
  expect tab.texts(rows()) == [
    "Amberline Foods 8.0.8 → 8.1.4 Critical 1 9.0.2 None yet",
    "Dapple Textiles 8.0.8 → 8.1.4 Medium 1 None yet None yet",
  ]
}

test "a customer with three installations at risk has one row" {
  tab = open_tab("/")
  expect tab.texts(css("#customers tbody tr", showing: "Nettlefold")) == [
    "Nettlefold Cycles 7.4.11 → 8.0.7 8.0.8 → 9.0.1 7.4.12 → 9.0.2 Critical 4 7.4.12 None yet 8.0.8 8.0.8 None yet None yet",
  ]
}

test "a filter changes the losses that are listed, and not the advice" {
  tab = open_tab("/?from=8.0.8&to=9.0.1")
  tab.click(choice("Payroll"))

  // 9.0.2 repairs Bramble's payroll bug, but not the low one in Reports.
  expect tab.texts(rows()) == [
    "Bramble Hotels 8.0.8 → 9.0.1 Critical 1 None yet None yet",
    "Greyfriar Press 8.0.8 → 9.0.1 Critical 1 9.0.2 9.0.2",
  ]
}

// Each line of the table, as its customer and its advice.
fn advice_in_table(tab: BrowserTab) -> List<(Text, Text)> {
  read_table(tab).lines.map(it => (it.customer, "{it.upgrade}, {it.safe}, {it.move_to}"))
}

fn lines_for(advice: [(Text, Text)], name: Str) -> List<Text> {
  advice.filter(it => it.0 == name).map(it => it.1)
}

test "a plan is moved to the first release of its version that has the last of its repairs" {
  advice = advice_in_table(open_tab("/"))
  expect lines_for(advice, "Ironbridge Castings") == ["7.4.12 → 8.1.3, 8.0.8, 8.1.4"]
  expect lines_for(advice, "Redfern Logistics") == ["7.4.12 → 9.0.0, 8.0.8, 9.0.2"]
  expect lines_for(advice, "Cinder Peak Mining").has("7.4.12 → 8.0.6, 8.0.8, 8.0.8")
  expect lines_for(advice, "Brightwater Marine") == ["7.4.12 → 8.0.6, 8.0.7, 8.0.7"]
  expect lines_for(advice, "Bramble Hotels") == ["8.0.8 → 9.0.1, None yet, None yet"]
}

test "a plan has nowhere to move to while its version lacks a repair, and each site has a line" {
  advice = advice_in_table(open_tab("/?date=2026-12-31"))
  expect lines_for(advice, "Kestrel Couriers") == ["8.0.9 → 9.0.3, 8.1.5, None yet"]
  expect lines_for(advice, "Tamarack Paper")
    == ["8.1.5 → 9.0.2, None yet, None yet", "7.4.13 → 9.0.2, 8.0.9, 9.0.3"]
}

test "a square leaves one line for each installation that plans it" {
  tab = open_tab("/")
  tab.click(square("7.4.11 → 8.0.7"))
  advice = advice_in_table(tab)
  expect advice.map(it => it.0).sorted()
    == ["Gannet Air Cargo", "Nettlefold Cycles", "Stillwater Optics"]
  expect advice.all(it => it.1 == "7.4.11 → 8.0.7, 7.4.12, 8.0.8")
}

test "Move plan to looks like Earliest safe, and doesn't sort the table" {
  tab = open_tab("/?from=8.0.8&to=8.1.4")
  expect tab.texts(css("#customers thead th")).last() == "Move plan to"
  expect tab.texts(css("#customers th button")) == ["Customer", "Worst", "Lost"]
  expect tab.texts(css("#customers td:last-child .muted")) == ["None yet", "None yet"]
  tab.visit("/?from=7.4.11&to=8.0.7")
  expect tab.texts(css("#customers td:last-child .success")) == ["8.0.8", "8.0.8", "8.0.8"]
}

test "a new filter goes back to the first page" {
  tab = open_tab("/")
  tab.click("Page 2")
  expect not tab.is_visible("Dunmore Timber")
  tab.click(choice("Critical"))
  expect tab.is_visible("Dunmore Timber")
}

test "an empty list says why" {
  tab = open_tab("/?date=2026-04-01")
  expect tab.is_visible("Nobody's next upgrade loses a fix that they rely on.")
  tab.click(choice("Tax"))
  expect tab.is_visible("Nobody's next upgrade loses a fix of this kind.")
  tab.visit("/?from=7.4.12&to=8.0.3")
  expect tab.is_visible("Nobody is planning such an upgrade.")
  tab.visit("/?from=7.4.11&to=8.0.7&module=tax")
  expect tab.is_visible(
    "Nobody who plans such an upgrade relies on a lost fix that passes the filters."
  )
  tab.visit("/?from=7.4.12&to=8.0.9")
  expect tab.is_visible("8.0.9 isn't published yet on this date.")
}

data Saved {
  customer: Text,
  site: Text,
  running: Text,
  planned: Text,
  lost: Text,
  safe: Text,
  move_to: Text,
}

Saved is csv.Csv {
  customer as "Customer"
  site as "Site"
  running as "Running"
  planned as "Planned"
  lost as "Fixes lost"
  safe as "Earliest safe release"
  move_to as "Move plan to"
}

test "the download has every page of the list, under the same filters" {
  tab = open_tab("/")
  tab.click("Download CSV")
  tab.click(choice("Tax"))
  tab.click("Download CSV")
  [everyone, tax] = tab.downloads() else panic("there were two downloads")
  expect everyone.name == "affected-customers-2026-11-06.csv"

  // One of the 34 customers has two installations at risk, and another has three.
  expect csv.decode<Saved>(everyone.text(), ',').size == 37
  saved = csv.decode<Saved>(tax.text(), ',')
  expect saved.map(it => "{it.customer}/{it.site}/{it.running}/{it.planned}/{it.lost}/{it.safe}")
    == [
      "Brightwater Marine/Head office/7.4.12/8.0.6/FIX-2224/8.0.7",
      "Pennyroyal Teas/Head office/8.1.3/9.0.0/FIX-2152/8.1.4",
      "Redfern Logistics/Head office/7.4.12/9.0.0/FIX-2152/8.0.8",
    ]
}

test "the download says where to move each installation's plan" {
  lines = downloaded_lines(open_tab("/?date=2026-12-31"))
  expect lines[0]
    == "Customer,Site,Running,Planned,Fixes lost,Earliest safe release,Move plan to,Lost if both are taken"
  expect lines.filter(it => it.starts_with("Tamarack")) == [
    "Tamarack Paper,Head office,8.1.5,9.0.2,FIX-2284 FIX-2288,None yet,None yet,",
    "Tamarack Paper,Retail,7.4.13,9.0.2,FIX-2259,8.0.9,9.0.3,",
  ]
}

test "the table and the download give the same advice for every installation" {
  tab = open_tab(each("/", "/?date=2026-12-31", "/?module=payroll", "/?to=9.0.1&severity=high"))
  tab.click("Download CSV")
  saved = csv.decode<Saved>(tab.downloads()[0].text(), ',')
    .map(it => (it.customer, "{it.running} → {it.planned}, {it.safe}, {it.move_to}"))
  expect advice_in_table(tab).sorted_by(it => it.0) == saved.sorted_by(it => it.0)
}

fn downloaded_lines(tab: BrowserTab) -> List<Text> {
  tab.click("Download CSV")
  tab.downloads()[0].text().replace("\u{feff}", "").lines().map(it => Text(it))
}

test "the table marks two releases that spoil each other, and the download says what they lose" {
  tab = open_tab("/")
  expect tab.texts(css("#customer-count")) == ["34 customers, each counted once"]
  expect read_table(tab).marked() == [
    "Bellwether Mills 8.0.7 → 9.0.1",
    "Larkspur Farms 8.0.7 → 9.0.1",
    "Orchard Row Grocers 8.0.7 → 9.0.1",
    "Pennyroyal Teas 8.1.3 → 9.0.0",
  ]

  lines = downloaded_lines(tab)
  expect lines.size == 1 + 37
  expect lines.filter(it => not it.ends_with(",") or it.starts_with("Bramble")).sorted() == [
    "Bellwether Mills,Retail,8.0.7,9.0.1,FIX-2245,8.0.8,9.0.2,FIX-2288",
    "Bramble Hotels,Head office,8.0.8,9.0.1,FIX-2231 FIX-2245 FIX-2288,None yet,None yet,",
    "Customer,Site,Running,Planned,Fixes lost,Earliest safe release,Move plan to,Lost if both are taken",
    "Larkspur Farms,Americas,8.0.7,9.0.1,FIX-2218 FIX-2245,8.0.8,9.0.2,FIX-2259 FIX-2288",
    "Orchard Row Grocers,Head office,8.0.7,9.0.1,FIX-2218 FIX-2245,8.0.8,9.0.2,FIX-2259",
    "Pennyroyal Teas,Head office,8.1.3,9.0.0,FIX-2185 FIX-2152,8.1.4,9.0.1,FIX-2218 FIX-2245",
  ]
}

test "a filter hides neither the mark nor its fixes" {
  tab = open_tab("/?module=ledger")
  expect read_table(tab).marked().has("Orchard Row Grocers 8.0.7 → 9.0.1")
  expect downloaded_lines(tab)
    .has("Orchard Row Grocers,Head office,8.0.7,9.0.1,FIX-2245,8.0.8,9.0.2,FIX-2259")
}

test "the marks follow the date" {
  tab = open_tab("/?date=2026-12-31")
  spoiled = downloaded_lines(tab)[1..]
    .map(it => it.split(',').list().map(cell => Text(cell)))
    .filter(it => it.last() != "")
    .sorted()
  expect spoiled.map(it => "{it[0]}/{it[1]}/{it[7]}") == [
    "Dunmore Timber/Asia Pacific/FIX-2311",
    "Meridian Ferries/Head office/FIX-2311",
    "Pennyroyal Teas/Head office/FIX-2284 FIX-2288",
  ]
  expect read_table(tab).marked() == spoiled.map(it => "{it[0]} {it[2]} → {it[3]}")
}

test "a mark names its two releases, and words by the table explain it while there is one" {
  tab = open_tab("/?from=8.1.3&to=9.0.0")
  expect tab.name_of(css("#customers td:last-child .mark"))
    == "Take 8.1.4 or 9.0.1, but not one after the other"
  expect tab.texts(css("#mark-key")) == [
    "Take one of the two marked releases, but not one after the other, which would bring back a bug.",
  ]
  tab.visit("/?from=7.4.11&to=8.0.7")
  expect tab.count(css("#mark-key, #customers .mark")) == 0
}

test "the last page stays filled when the date shortens the list" {
  tab = open_tab("/")
  tab.click("Page 5")
  tab.type("Timeline", "70")
  expect tab.texts(css("#customer-count")) == ["10 customers, each counted once"]
  expect tab.count(rows()) == 3
}

test "a heading sorts the whole list" {
  tab = open_tab("/")
  tab.click(css("#customers th button", text: "Customer"))
  expect tab.texts(css("#customers .name"))[..2] == ["Amberline Foods", "Bellwether Mills"]
}
