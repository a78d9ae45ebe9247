// The layout, with records of many sizes.
import test_tabs { BoundingBox, BrowserTab, css, open_tab }
import ./calendar { date_of, day_of }
import ./files { Kind }
import ./large { Shape, large, made_up }
import ./small { changed, files_of, renamed, small_files, text_of }
import ./targets { give_files, headline, opened, rows, touches }

with test_tabs

fn are_apart(boxes: [BoundingBox]) -> Bool {
  for i, box in boxes {
    if boxes[..i].any(it => it.overlaps(box)) { return false }
  }

  true
}

fn expect_tidy_at_each_width(tab: BrowserTab) {
  for width in [360, 700, 1130, 1400] {
    tab.resize(width, 900)
    expect not tab.overflows_horizontally(css("html, dialog, #customers, #customers div, #delays"))

    legend = tab.bounding_box(css(".legend"))
    expect not tab.bounding_boxes(css("[role=grid] .square")).any(it => touches(legend, it))
    expect not tab.overflows_horizontally(css("[data-upgrade], [role=grid] th, [role=grid] th *"))
    expect tab.bounding_boxes(css("[data-upgrade]")).all(it => it.height >= 13.0)

    // A release that has room for its number is wider than it's high.
    numbered = tab.bounding_boxes(css(".release")).filter(it => it.width > it.height + 1.0)
    labels = numbered + tab.bounding_boxes(css(".tick, .month"))
    expect tab.texts(css(".month")).size >= 2 and are_apart(labels)
    expect labels.all(it => 0.0 <= it.x and it.x + it.width <= F64(width))
  }
}

test "the sample is tidy at each width, and keeps all of its timeline's labels" {
  set_time_limit(120s)

  tab = open_tab("/")
  expect_tidy_at_each_width(tab)
  tab.resize(360, 900)
  expect tab.texts(css(".month")).join(" ") == "Apr May Jun Jul Aug Sep Oct Nov Dec"
  expect tab.texts(css(".release .if-room")).size == 21
}

test "the small records are tidy at each width, and their months have years" {
  set_time_limit(120s)

  tab = opened(small_files())
  expect_tidy_at_each_width(tab)
  expect tab.texts(css(".month")).has("Jul 2026")
}

fn expect_table_to_fit(tab: BrowserTab, widths: [Int], may_wrap: Bool = false) {
  for width in widths {
    tab.resize(width, 900)
    expect not tab.overflows_horizontally(css("html, #customers, #customers :is(div, th, td)"))

    // A card draws each heading from an attribute, which isn't part of the page's text.
    if width <= 768 {
      expect tab.count(css("#customers td:last-child[data-label='Move plan to']"))
        == tab.count(rows())
    } else {
      expect tab.texts(css("#customers thead th")).last() == "Move plan to"
    }

    // Each line is as high as its upgrade's, so that the columns stay in step.
    panel = tab.bounding_box(css("#customers"))
    moves = tab.bounding_boxes(css("#customers td:last-child div"))
    upgrades = tab.bounding_boxes(css("#customers td:nth-child(2) div"))
    expect may_wrap or moves.map(it => it.height.round()) == upgrades.map(it => it.height.round())

    // A mark is as high as its line's type, so this also says that the type can be read.
    mark = css("#customers .mark svg")
    marks = if tab.count(mark) > 0 { tab.bounding_boxes(mark) } else { [] }
    expect marks.all(it => it.height >= 11.0)
    expect (moves + marks).all(it => panel.x < it.x and it.x + it.width < panel.x + panel.width)
  }
}

// The rows are cards up to 768 px, and the panel is narrowest just above 1120.
test "the table fits its panel from 360 px up, and its last column can be read" {
  set_time_limit(240s)

  var widths: List<Int> = [700, 768, 769, 1120, 1121, 1130, 1400, 2560]
  for width in 360..1500 by 60 { widths.push(width) }

  expect_table_to_fit(if each(true, false) { open_tab("/") } else { opened(small_files()) }, widths)
}

// A phone, a tablet, and the narrow panels that the table has when it's beside the grid.
const tight_widths: List<Int> = [360, 700, 1121, 1160, 1200, 1400]

test "the table fits its panel with the sample's marked rows" {
  set_time_limit(120s)

  tab = open_tab(each("/?from=8.0.7", "/?to=9.0.0"))
  expect tab.count(css("#customers .mark")) > 0
  expect_table_to_fit(tab, tight_widths)
}

test "the table fits its panel with releases as long as 10.0.19042" {
  set_time_limit(120s)

  pairs = [("2.9.", "10.0.1904"), ("2.10.", "11.0.2262"), ("2.9", "10.0"), ("2.10", "11.0")]
  tab = opened(renamed(small_files(), pairs))
  expect tab.texts(css("#customers .version"))[0] == "10.0.19042 → 11.0.22621"
  expect_table_to_fit(tab, tight_widths)
}

// Port is marked here. It shares its row with Depot, which has a release in both columns too.
test "the table fits its panel with marked releases of any length, without breaking a name" {
  set_time_limit(240s)

  digits = each(0, 1, 2, 4, 7, 11)
  [major, minor, patch] =
    [2, 1, 0].map(it => "0".repeat((digits + it) / 3)) else panic("there are three")
  var files = changed(small_files(), "Port,cold chain", "Port,Cold Chain;Routing")
  files = changed(files, "2027-04-06", "2026-04-06")
  for (line, long) in [("2.9", "{major}2.{minor}09"), ("2.10", "{major}2.{minor}10")] {
    files[0].text = text_of(files[0]).replace("{line}.", "{long}.{patch}")
  }

  tab = opened(files)
  expect tab.count(css("#customers .mark")) == 2
  for width in tight_widths + [480, 768, 769, 900, 1120, 1300, 2560] {
    // A phone's card has no columns to keep in step, and no room for the longest upgrades.
    expect_table_to_fit(tab, [width], may_wrap: digits >= 7 and width <= 480)
    expect tab.bounding_box(css("#customers .name")).width >= 56.0
  }
}

test "the large records are tidy at each width" {
  set_time_limit(240s)

  tab = opened(made_up(large))
  expect tab.has_text(css("#introduction"), "60 releases, 300 fixes and 600 customers")
  expect tab.texts(css("[data-upgrade]")).any(it => it.size == 3)
  expect_tidy_at_each_width(tab)
}

test "many versions of one release each are tidy at each width" {
  set_time_limit(120s)

  shape = Shape { lines: 25, patches: 1, fixes: 9, modules: 2, sites: 9, customers: 9 }
  expect_tidy_at_each_width(opened(made_up(shape)))
}

test "fifty years, long version numbers and long names are tidy at each width" {
  set_time_limit(120s)

  var files = changed(changed(small_files(), "2025-11-03", "2000-01-01"), "2027-04", "2049-12")
  files = renamed(files, [("2.10", "2026.10"), ("10.2", "10.65535")])
  for word in ["Acme", "Depot", "Routing", "Invoicing", "Alarms"] {
    files = renamed(files, [(word, word.repeat(15)[..])])
  }

  tab = opened(files)
  tab.click(css("[aria-label=Module] button", showing: "RoutingRouting"))
  expect_tidy_at_each_width(tab)
  tab.click(css("#customers .name"))
  expect_tidy_at_each_width(tab)
}

test "with too many releases for a grid, the page says so and gives its other answers" {
  set_time_limit(120s)

  added = List.filled_by(2994, i => "\n1.{i / 1000}.{i % 1000},2025-11-03").join("")
  tab = opened(changed(small_files(), "2027-04-06", "2027-04-06{added}"))
  expect tab.has_text(css("#introduction"), "3,000 releases")
  expect tab.is_visible("The grid of upgrades can't be drawn for more than 100 releases.")
  expect tab.texts(css("#customer-count")) == ["1 customer, each counted once"]
  expect tab.texts(css("[data-fix='11'] .wait")) == ["2.10 28 days"]
}

test "the grid is drawn for 100 releases, and left out for 101" {
  set_time_limit(120s)

  size = each(100, 101)
  added = List.filled_by(size - 6, i => "\n1.0.{i},2025-11-03").join("")
  tab = opened(changed(small_files(), "2027-04-06", "2027-04-06{added}"))
  expect tab.count(css("[data-upgrade]")) == if size == 100 { 99 * 98 / 2 } else { 0 }
}

test "500 weekly releases give their advice" {
  set_time_limit(120s)

  lines = List.filled_by(10, i => "1.{i}")
  first = day_of("2016-01-04")
  releases = List.filled_by(500, i => "\n1.{i / 50}.{i % 50},{date_of(first + 7 * i)}").join("")
  repairs = lines.map(it => "{it}.25").join(" ")
  tab = opened(
    files_of(
      "{Kind.releases.headings}{releases}",
      "{Kind.fixes.headings}\n1,high,Tax,A bug,{lines.join(" ")},{repairs}",
      "{Kind.installations.headings}\nAcme,Main,Tax,2026-01-01,1.0.25,1.1.0",
    )
  )

  expect tab.texts(headline()) == ["1 of 1 customers"]
  expect tab.texts(rows()) == ["Acme 1.0.25 → 1.1.0 High 1 1.0.26 1.1.25"]
}

test "each of the delays of a hundred versions can be scrolled to" {
  set_time_limit(120s)

  shape = Shape { lines: 101, patches: 1, fixes: 80, modules: 2, sites: 2, customers: 2 }
  tab = opened(made_up(shape))
  tab.click("Show all 80 fixes")
  expect tab.count(css("[data-fix]")) < 80
  var seen = Set<Text>()
  for _ in 0..80 {
    for title in tab.texts(css("[data-fix] .title")) { _ = seen.add(title) }

    tab.scroll_by(css("html"), 0.0, 1500.0)
  }

  expect seen.size == 80
}

test "thousands of mistakes are counted, and the last can be scrolled to" {
  set_time_limit(120s)

  tab = open_tab("/")
  give_files(tab, changed(small_files(), "2027-04-06", "2027-04-06{"\nx\"y,z".repeat(5000)}"))
  expect tab.has_text(css("#mistakes"), "5,000 mistakes")
  for _ in 0..3 { tab.scroll_by(css("#mistakes ul"), 0.0, 200_000.0) }

  expect tab.has_text(css("#mistakes ul"), "releases.csv, row 5007:")
}
