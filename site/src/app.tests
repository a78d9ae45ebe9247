import test_tabs { css, open_tab }
import ./targets { square }

with test_tabs

test "the page fits a phone, and the grid opens on its losses" {
  tab = open_tab("/")
  tab.resize(360, 800)
  expect not tab.overflows_horizontally(css("html"))
  last = tab.bounding_box(square("7.4.12 → 9.0.2"))
  expect last.x + last.width < 360.0
  tab.click("Nettlefold Cycles")
  expect not tab.overflows_horizontally(css("dialog"))
}
