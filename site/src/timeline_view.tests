import test_tabs { css, open_tab, role, wait }
import ./targets { choice, headline, square }

with test_tabs

test "a release joins the grid on the day that it's published" {
  tab = open_tab("/")
  tab.type("As of", "2026-11-09")
  expect tab.count(square("7.4.13 → 8.0.8")) == 0
  tab.type("As of", "2026-11-10")
  expect tab.texts(square("7.4.13 → 8.0.8")) == ["2"]
  expect tab.texts(css(".lane .is-out")).size == 18
}

test "the slider, the field and the headline keep to one date" {
  tab = open_tab("/")
  expect tab.texts(headline()) == ["34 of 60 customers"]
  tab.type("Timeline", "70")
  expect tab.value("As of") == "2026-06-10" and tab.address() == "/?date=2026-06-10"
  expect tab.texts(headline()) == ["10 of 58 customers"]
  tab.back()
  expect tab.value("As of") == "2026-11-06" and tab.value("Timeline") == "219"
}

test "a date outside the records is refused, and the page stays as it was" {
  tab = open_tab("/")
  tab.type("As of", "2031-01-01")
  expect tab.texts(role(:alert)).has("The records run from Apr 1 to Dec 31, 2026.")
  expect tab.texts(headline()) == ["34 of 60 customers"]
  tab.focus("Timeline")
  expect tab.value("As of") == "2026-11-06"
}

test "an emptied date comes back when the field is left" {
  tab = open_tab("/")
  tab.type("As of", "")
  tab.focus("Timeline")
  expect tab.value("As of") == "2026-11-06"
}

test "playing stops on the last day, and then starts over" {
  tab = open_tab("/?date=2026-12-28")
  tab.click("Play")
  wait(2s)
  expect tab.value("As of") == "2026-12-31"
  tab.click("Play")
  wait(250ms)
  tab.click("Pause")
  wait(2s)
  expect tab.value("As of") == "2026-04-04"
}

test "dragging the slider stops the playing" {
  tab = open_tab("/")
  tab.click("Play")
  wait(200ms)
  tab.type("Timeline", "0")
  wait(1s)
  expect tab.value("As of") == "2026-04-01" and tab.is_visible("Play")
}

test "a press on the chart goes to the day that's drawn there" {
  tab = open_tab("/")
  slider = tab.bounding_box("Timeline")
  marker = tab.bounding_box(css(".release", text: ".10"))
  tab.point_at("Timeline", marker.x + marker.width / 2.0 - slider.x, 40.0)
  tab.pointer_down()
  tab.pointer_up()
  expect tab.value("As of") == "2026-07-07"
  expect (tab.bounding_box(css(".future")).x - marker.x - marker.width / 2.0).abs() < 1.0
}

test "the chart draws the customers who pass the filter" {
  tab = open_tab("/")
  unfiltered = tab.attribute(css(".area"), "d")
  tab.click(choice("Sign-in"))
  expect tab.attribute(css(".everyone"), "d") == unfiltered
  expect tab.attribute(css(".edge"), "d")
    == "M0 100H0V100H57V98H62V95H69V92H78V89H83V86H86V89H90V86H97V95H143V98H153V95H158V98H160V95H167V98H169V95H174V98H184V95H190V100H209V98H211V92H214V89H216V83H223V89H225V86H228V83H229V80H230V86H235V89H240V86H246V92H255V95H261V98H270V100H274"
}

test "Back stops the playing, and returns to the date that it began on" {
  tab = open_tab("/?date=2026-06-10")
  tab.click("Play")
  wait(500ms)
  tab.back()
  wait(500ms)
  expect tab.address() == "/?date=2026-06-10" and tab.is_visible("Play")
  tab.click("Play")
  wait(250ms)
  expect tab.address() == "/?date=2026-06-13"
}
