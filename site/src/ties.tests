// What the page says of the tied records in small.tests.
import test_tabs { BrowserTab, css }
import ./files { Source }
import ./small { changed, tied_files }
import ./targets { choice, headline, open_sheet, opened }

with test_tabs

fn opened_on(date: Str, files: [Source]) -> BrowserTab {
  tab = opened(files)
  tab.type("As of", date)
  tab
}

fn fixes_in(tab: BrowserTab, selector: Str) -> List<Text> {
  tab.texts(css("{selector} small")).map(it => Text(it.cut(' ').0))
}

test "among fixes of one severity, a plan's losses keep the file's order, and a warning's go by id" {
  tab = opened_on("2027-01-09", tied_files())
  tab.click("Download CSV")
  expect tab.downloads()[0].text().lines()[1..]
    == ["Acme,Main,1.0.1,3.0.0,FIX-40 FIX-30,1.0.2,3.0.1,FIX-10 FIX-20"]
  tab.click("Acme")
  expect fixes_in(tab, "dialog .warning") == ["FIX-10", "FIX-20"]
  expect tab.texts(css(".losses h4")) == ["1.0.1 → 3.0.0 brings back 2 bugs"]
  expect fixes_in(tab, ".losses") == ["FIX-40", "FIX-30"]
}

test "among releases of one day, a delay names the lowest" {
  tab = opened_on("2027-01-09", tied_files())
  expect tab.texts(css("[data-fix='40'] .wait")) == ["2.0 0 days", "3.0 28 days"]
  tab.click(css("[data-fix='40'] button"))
  expect tab.texts(css("#delays .dates")) == [
    "1.0.1 had it on Feb 2, 2026, and 2.0.1 on Feb 2, 2026.",
    "1.0.1 had it on Feb 2, 2026, and 3.0.1 on Mar 2, 2026.",
  ]
}

test "there are no delays until the day of the first repair, and then they have lasted no days" {
  tab = opened_on("2026-02-01", tied_files())
  expect tab.texts(css("#delays .nothing")) == ["No fix has needed copying yet."]
  tab.click(choice("High"))
  expect tab.texts(css("#delays .nothing")) == ["No fix of this kind has needed copying yet."]
  tab.visit("/?date=2026-02-02")
  for id in [40, 30] {
    expect tab.texts(css("[data-fix='{id}'] .wait")) == ["2.0 0 days", "3.0 0 days so far"]
  }
}

test "a bug that's new to a customer is no loss, and is in no warning and no delay" {
  var files = changed(tied_files(), "\n10,", "\n50,critical,Tax,Returns are lost,3.0,\n10,")
  files = changed(files, "2026-02-09,1.0.1,3.0.0", "2026-03-02,1.0.1,3.0.1")
  tab = opened_on("2027-01-09", files)
  expect tab.texts(headline()) == ["0 of 1 customers"]
  expect fixes_in(tab, "#delays").sorted() == ["FIX-10", "FIX-20", "FIX-30", "FIX-40"]
  open_sheet(tab, "Acme")
  expect tab.has_text(css(".verdict"), "Their planned upgrade to 3.0.1 is safe.")
  expect fixes_in(tab, "dialog .warning") == ["FIX-10", "FIX-20"]
}
