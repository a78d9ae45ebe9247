// Names for the parts of the page, and steps, that several tests use.
import test_tabs { BoundingBox, BrowserTab, css }
import ./files { Source }
import ./small { text_of }

pub fn square(upgrade: Str) -> Text { css("[data-upgrade='{upgrade}']") }

pub fn choice(label: Str) -> Text { css("[data-choice='{label}']") }

pub fn headline() -> Text { css("#headline strong") }

pub fn give_files(tab: BrowserTab, files: [Source]) {
  for file in files { tab.add_file(file.name, "text/csv", text_of(file).bytes) }

  tab.drop_files(css("#records-zone"), files.map(it => it.name[..]))
}

pub fn download_records(tab: BrowserTab) -> List<Source> {
  before = tab.downloads().size
  tab.click("Download these records")
  tab.downloads()[before..].map(it => Source { name: it.name, text: it.text() })
}

// Boxes that are less than a pixel apart look as if they touch.
pub fn touches(a: BoundingBox, b: BoundingBox) -> Bool {
  grown = BoundingBox { x: a.x - 1.0, y: a.y - 1.0, width: a.width + 2.0, height: a.height + 2.0 }
  grown.overlaps(b)
}

// The customer and the upgrade of each line on this page of the table whose two releases are
// marked.
pub fn marked_on_page(tab: BrowserTab) -> List<Text> {
  var marked = List<Text>()
  if tab.count(css("#customers .mark")) == 0 { return marked }
  for i, name in tab.texts(css("#customers .name")) {
    row = "#customers tbody tr:nth-child({i + 1})"
    if tab.count(css("{row} .mark")) == 0 { continue }
    for line, upgrade in tab.texts(css("{row} > :nth-child(2) div")) {
      marks =
        [5, 6].map(it => tab.count(css("{row} > :nth-child({it}) div:nth-child({line + 1}) .mark")))
      expect marks == [0, 0] or marks == [1, 1]
      if marks == [1, 1] { marked.push("{name} {upgrade}") }
    }
  }

  marked
}
