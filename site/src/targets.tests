// Names for the parts of the page, and steps, that several tests use.
import test_tabs { BoundingBox, BrowserTab, css, open_tab }
import ./files { Source }
import ./model { Question }
import ./small { text_of }

pub fn square(upgrade: Str) -> Text { css("[data-upgrade='{upgrade}']") }

pub fn choice(label: Str) -> Text { css("[data-choice='{label}']") }

pub fn headline() -> Text { css("#headline strong") }

pub fn rows() -> Text { css("#customers tbody tr") }

pub fn give_files(tab: BrowserTab, files: [Source]) {
  for file in files { tab.add_file(file.name, "text/csv", text_of(file).bytes) }

  tab.drop_files(css("#records-zone"), files.map(it => it.name[..]))
}

// Returns a new tab that has accepted the files.
pub fn opened(files: [Source]) -> BrowserTab {
  tab = open_tab("/")
  give_files(tab, files)
  expect tab.is_visible("Back to the sample")
  tab
}

pub fn download_records(tab: BrowserTab) -> List<Source> {
  before = tab.downloads().size
  tab.click("Download these records")
  tab.downloads()[before..].map(it => Source { name: it.name, text: it.text() })
}

// Boxes that are less than a pixel apart look as if they touch.
pub fn touches(a: BoundingBox, b: BoundingBox) -> Bool {
  grown = BoundingBox { x: a.x - 1.0, y: a.y - 1.0, width: a.width + 2.0, height: a.height + 2.0 }
  grown.overlaps(b)
}

// What the table of customers says of one installation.
pub data TableLine { customer: Text, upgrade: Text, safe: Text, move_to: Text, is_marked: Bool }

// A row is all that the table says of one customer, and may have several lines.
pub data TableText { rows: List<Text> = [], lines: List<TableLine> = [] }

// The customer and the upgrade of each line whose two releases are marked.
pub fn TableText.marked(self) -> List<Text> {
  @lines.filter(it => it.is_marked).map(it => "{it.customer} {it.upgrade}").sorted()
}

// Reads the table of customers, turning its pages to the last.
pub fn read_table(tab: BrowserTab) -> TableText {
  var read = TableText {}
  loop {
    read.rows.extend(tab.texts(rows()))
    for i, name in tab.texts(css("#customers .name")) {
      read.lines.append(lines_in_row(tab, i + 1, name))
    }

    if tab.count("Next page") == 0 or tab.is_disabled("Next page") { return read }
    tab.click("Next page")
  }
}

fn lines_in_row(tab: BrowserTab, number: Int, customer: Str) -> List<TableLine> {
  row = "#customers tbody tr:nth-child({number})"

  // These are the columns "Next upgrade", "Earliest safe" and "Move plan to".
  columns = [2, 5, 6].map(it => "{row} > :nth-child({it}) div")
  [upgrades, safe, moves] = columns.map(it => tab.texts(css(it))) else panic("there are three")
  expect safe.size == upgrades.size and moves.size == upgrades.size

  var lines = List<TableLine>()
  for i, upgrade in upgrades {
    marks = columns[1..].map(it => tab.count(css("{it}:nth-child({i + 1}) .mark")))
    expect marks == [0, 0] or marks == [1, 1]
    is_marked = marks == [1, 1]
    lines.push(TableLine { customer, upgrade, safe: safe[i], move_to: moves[i], is_marked })
  }

  lines
}

pub fn open_sheet(tab: BrowserTab, name: Str) {
  tab.type("Find any customer", name)
  tab.press("enter")
}

// What a sheet says of each site, and those of its verdicts that have a warning under them.
pub data SheetText { sites: List<Text>, warned_verdicts: List<Text> }

// Finds each customer and compares their sheet with the model's. Returns what the sheets said.
pub fn expect_same_sheets(tab: BrowserTab, question: Question) -> List<SheetText> {
  var sheets = List<SheetText>()
  for customer in question.records.vendor.customers {
    open_sheet(tab, customer.name)
    sites = tab.texts(css("[data-site]"))
    expect sites == question.sheet(customer).map(it => it.text)
    sheets.push(SheetText { sites, warned_verdicts: tab.texts(css(".verdict:has(+ .warning)")) })
    tab.click("Close")
  }

  sheets
}
