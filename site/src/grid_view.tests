import test_tabs { css, open_tab }
import ./model

with test_tabs

fn square(upgrade: Str) -> Text { css("[data-upgrade='{upgrade}']") }

test "the grid has a square for each possible upgrade, with the fixes that it loses" {
  tab = open_tab("/")

  // 20 releases are out on the opening day, which makes 20 × 19 / 2 pairs.
  expect tab.count(css("[data-upgrade]")) == 190
  expect tab.texts(css("#grid-summary")) == ["70 of 190 possible upgrades lose a fix."]
  expect tab.texts(css("[data-upgrade]")) == model.squares(sample.opening_day)
  expect tab.texts(square("7.4.12 → 8.0.3")) == ["15"]
  expect tab.count(square("7.4.12 → 8.0.9")) == 0
}

test "a square is colored by its losses, and ringed if it affects a customer" {
  tab = open_tab("/")
  expect tab.name_of(square("7.4.11 → 8.0.7"))
    == "7.4.11 → 8.0.7 loses 1 fix, affecting 3 customers"
  expect tab.attribute(square("7.4.11 → 8.0.7"), "class")?.contains("heat-faint has-customers")
    == true
  expect tab.attribute(square("7.4.12 → 8.0.3"), "class")?.contains("heat-scorching") == true
  expect tab.count(css("[data-upgrade].has-customers")) == 18
}
