import test_tabs { css, open_tab, role }
import ./model
import ./targets { choice, headline, square, touches }
import ./sample

with test_tabs

test "the grid has a square for each possible upgrade, with the fixes that it loses" {
  tab = open_tab("/")

  // 20 releases are out on the opening day, which makes 20 × 19 / 2 pairs.
  expect tab.count(css("[data-upgrade]")) == 190
  expect tab.texts(css("#grid-summary")) == ["70 of 190 possible upgrades lose a fix."]
  expect tab.texts(css("[data-upgrade]")) == model.Question { day: sample.opening_day }.squares()
  expect tab.texts(square("7.4.12 → 8.0.3")) == ["15"]
  expect tab.count(square("7.4.12 → 8.0.9")) == 0
}

test "a square is colored by its losses, and ringed if it affects a customer" {
  tab = open_tab("/")
  expect tab.name_of(square("7.4.11 → 8.0.7"))
    == "7.4.11 → 8.0.7 loses 1 fix, affecting 3 customers"
  expect tab.attribute(square("7.4.11 → 8.0.7"), "class")?.contains("heat-faint has-customers")
    == true
  expect tab.attribute(square("7.4.12 → 8.0.3"), "class")?.contains("heat-scorching") == true
  expect tab.count(css("[data-upgrade].has-customers")) == 18
}

test "the rings and their customers follow the filters" {
  tab = open_tab("/?module=tax")
  expect tab.count(css("[data-upgrade].has-customers")) == 3
  expect tab.name_of(square("7.4.12 → 8.0.6")) == "7.4.12 → 8.0.6 loses 1 fix, affecting 1 customer"

  // With no filter this one is ringed, for a fix in Payroll.
  expect tab.name_of(square("7.4.11 → 8.0.7")) == "7.4.11 → 8.0.7 loses 0 fixes"
}

test "a square is picked by a click, and let go by another" {
  tab = open_tab("/")
  tab.click(square("7.4.11 → 8.0.7"))
  expect tab.address() == "/?from=7.4.11&to=8.0.7"
  expect tab.attribute(square("7.4.11 → 8.0.7"), "aria-pressed") == "true"
  expect tab.count(css("[data-upgrade].is-dimmed")) == 189
  expect tab.name_of(css("tbody .is-marked button")) == "Upgrades from 7.4.11"
  expect tab.name_of(css("thead .is-marked button")) == "Upgrades to 8.0.7"
  expect tab.texts(css("#picked-square")) == ["7.4.11 → 8.0.7 loses 1 fix, affecting 3 customers"]
  tab.click(square("7.4.11 → 8.0.7"))
  expect tab.address() == "/" and tab.count(css(".is-dimmed")) == 0
}

test "a heading picks its whole row or column, unless its release isn't out" {
  tab = open_tab("/")
  tab.click("Upgrades from 8.1.4")
  expect tab.texts(css("[data-upgrade]:not(.is-dimmed)")) == ["10", "5", "1"]
  tab.click("Upgrades to 8.0.3")
  expect tab.texts(css("[data-upgrade]:not(.is-dimmed)")) == ["", "2", "5", "8", "12", "15"]
  expect tab.is_disabled("Upgrades to 8.0.9")
}

test "a picked column gets a chip, and leaves the customers who plan to go there" {
  tab = open_tab("/")
  tab.click("Upgrades to 9.0.1")
  expect tab.texts(css(".picked")) == ["To 9.0.1"]
  expect tab.texts(headline()) == ["17 of 60 customers"]
}

test "the squares count only the chosen severity and module" {
  tab = open_tab("/")
  tab.click(choice("Critical"))

  // These are 2138, 2185, 2231 and 2259, and only the last is in Billing.
  expect tab.texts(square("7.4.12 → 8.0.3")) == ["4"]
  tab.click(choice("Billing"))
  expect tab.texts(square("7.4.12 → 8.0.3")) == ["1"]
}

test "the arrows move among squares and headings, past releases that aren't out" {
  tab = open_tab("/")
  tab.press_in(square("7.4.12 → 8.0.8"), "right")
  expect tab.is_focused(square("7.4.12 → 8.1.0"))
  tab.press("down")
  expect tab.is_focused(square("8.0.3 → 8.1.0"))
  tab.press("end")
  tab.press("right")
  tab.press("left")
  tab.press("enter")
  expect tab.address() == "/?from=8.0.3&to=9.0.1"
  tab.press("home")
  expect tab.is_focused(role(:button, "Upgrades from 8.0.3"))
  tab.press("up")
  expect tab.is_focused(role(:button, "Upgrades from 7.4.12"))
}

test "an arrow with Ctrl doesn't move about the grid" {
  tab = open_tab("/")
  tab.press_in(square("7.4.12 → 8.0.3"), "ctrl+right")
  expect tab.is_focused(square("7.4.12 → 8.0.3"))
  tab.press("right")
  expect tab.is_focused(square("7.4.12 → 8.0.4"))
}

test "the grid keeps one stop for Tab, even when the date takes its square away" {
  tab = open_tab("/")
  tab.focus(square("7.4.12 → 9.0.2"))
  expect tab.count(css("[role=grid] [tabindex='0']")) == 1
  tab.type("Timeline", "0")
  expect tab.name_of(css("[role=grid] [tabindex='0']")) == "Upgrades to 8.0.3"
}

test "in a narrow window, the arrows don't take the focus under the row headings" {
  tab = open_tab("/")
  tab.resize(360, 800)
  tab.press_in(square("7.4.12 → 8.0.5"), "left")
  tab.press("left")
  heading = tab.bounding_box("Upgrades from 7.4.12")
  expect tab.bounding_box(square("7.4.12 → 8.0.3")).x >= heading.x + heading.width
}

test "at any width, each square that the arrows reach is in full view" {
  set_time_limit(120s)

  width = each(320, 390, 480, 700)
  tab = open_tab("/?date=2026-12-31")
  tab.resize(width, 800)
  tab.focus(square("7.4.7 → 9.0.3"))
  heading = tab.bounding_box("Upgrades from 7.4.7")
  frame = tab.bounding_box(css(".scroller"))
  for key in ["left", "right"] {
    for _ in 1..tab.count(css("[data-upgrade^='7.4.7 ']")) {
      tab.press(key)
      focused = tab.bounding_box(css("[data-upgrade]:focus"))
      expect heading.x + heading.width <= focused.x
      expect focused.x + focused.width <= frame.x + frame.width
    }
  }
}

test "the legend's caption doesn't run onto the grid in a window 1130 px wide" {
  tab = open_tab("/")
  tab.resize(1130, 900)
  expect not touches(tab.bounding_box(css(".caption")), tab.bounding_box(square("8.1.1 → 8.1.2")))
}

// The last pick has a longer description than the others.
test "at any width, the legend is inside the grid's panel and touches no square" {
  set_time_limit(240s)

  // The layout changes just above 640 and 1120 px, and the legend moves at about 1253.
  var widths: List<Int> = [640, 641, 700, 1120, 1121, 1125, 1130, 1252, 1254, 1400, 2560]
  for width in 360..1500 by 17 { widths.push(width) }

  tab = open_tab(each("/", "/?from=8.0.8&to=9.0.1", "/?from=7.4.12&to=8.0.6"))
  misplaced_at = widths.filter(width => {
    tab.resize(width, 900)
    panel = tab.bounding_box(css(".panel:has(.legend)"))
    squares = tab.bounding_boxes(css("[role=grid] .square"))
    tab.bounding_boxes(css(".legend *")).any(part => {
      squares.any(it => touches(part, it))
        or part.x + part.width > panel.x + panel.width
        or part.y + part.height > panel.y + panel.height
    })
  })

  expect misplaced_at == []
}
