import test_tabs { css, open_tab, role, wait }
import ./targets { choice, square }

with test_tabs

test "each button says how many customers it would leave" {
  tab = open_tab("/")
  expect tab.texts(css("[aria-label=Severity] b")) == ["25", "20", "8", "9"]
  expect tab.texts(css("[aria-label=Module] b")) == ["13", "11", "15", "3", "14", "7", "6"]

  // The three customers on this upgrade all lose the critical fix to overtime.
  tab.click(square("7.4.11 → 8.0.7"))
  expect tab.texts(css("[aria-label=Severity] b")) == ["3", "0", "0", "0"]
  tab.click(choice("Low"))
  expect tab.texts(css("[aria-label=Severity] b")) == ["3", "0", "0", "0"]
  expect tab.texts(choice("Payroll")) == ["Payroll 0"]
}

test "filters add up, and come off one at a time or all at once" {
  tab = open_tab("/")
  tab.click(choice("High"))
  tab.click(choice("Critical"))
  tab.click(choice("Payroll"))
  tab.click(square("7.4.11 → 8.0.7"))
  expect tab.texts(css(".picked")) == ["7.4.11 → 8.0.7", "Critical", "Payroll"]
  tab.click(choice("Payroll"))
  tab.click("Remove filter: 7.4.11 → 8.0.7")
  expect tab.texts(css(".picked")) == ["Critical"]
  tab.click("Clear filters")
  expect tab.count(css(".picked")) == 0 and tab.address() == "/"
}

test "a reload keeps the filters, and Back undoes the last one" {
  tab = open_tab("/")
  tab.click(choice("Tax"))
  tab.click(choice("High"))
  tab.reload()
  expect tab.texts(css(".picked")) == ["High", "Tax"]
  tab.back()
  expect tab.texts(css(".picked")) == ["Tax"]
}

test "a chip removes only its own part of the filter" {
  labels: List<Text> = ["From 7.4.11", "Critical", "Payroll", "FIX-2231"]
  removed = labels[each(0..4)]
  tab = open_tab("/?from=7.4.11&severity=critical&module=payroll&fix=2231")
  tab.click("Remove filter: {removed}")
  expect tab.texts(css(".picked")) == labels.filter(it => it != removed)
}

test "a button's tooltip doesn't keep its count once that has changed" {
  tab = open_tab("/?date=2026-04-14")
  tab.click("Play")
  tab.hover(choice("High"))
  wait(700ms)
  expect tab.texts(choice("High")) != ["High 0"]
  expect not tab.texts(role(:tooltip)).has("0 customers would lose a fix of this kind")
}
