import csv
import test_tabs { BrowserTab, css, open_tab, role, wait }
import ./files { Source }
import ./sample
import ./small { changed, files_of, small_files, small_with, text_of, with_four_mistakes }
import ./targets {
  choice, download_records, give_files, headline, open_sheet, opened, rows, square,
}

with test_tabs

fn go_to(tab: BrowserTab, date: Str) { tab.type("As of", date) }

fn as_from_excel(file: Source, name: Str) -> Source {
  var sheet = csv.Writer.for_programs(',')
  for i, row in csv.rows(text_of(file), ',') {
    sheet.write_row(row.reversed() + [if i == 0 { "notes" } else { "seen, and \"checked\"" }])
  }

  Source { name, text: "\u{feff}{sheet.take_text()},,,,,,\r\n" }
}

test "opened records take the sample's place, as of today and with no filter" {
  [releases, fixes, sites] = small_files() else panic("there are three")
  files = if each(true, false) {
    [releases, fixes, sites]
  } else {
    [as_from_excel(sites, "a.csv"), as_from_excel(releases, "b.csv"), as_from_excel(fixes, "c.csv")]
  }

  tab = open_tab("/?date=2026-08-01&module=payroll")
  expect tab.has_text(css("body"), "Tallyhouse")
  give_files(tab, files)
  expect tab.address() == "/"
    and tab.value("As of") == "2027-03-01"
    and tab.count(css(".picked")) == 0
  expect tab.attribute("As of", "min") == "2025-11-03"
    and tab.attribute("As of", "max") == "2027-04-06"
  expect tab.has_text(css("#introduction"), "have 6 releases, 3 fixes and 3 customers.")
  expect not tab.has_text(css("body"), "Tallyhouse")

  expect tab.texts(headline()) == ["1 of 3 customers"]
  expect tab.has_text(css("#headline"), "on Mar 1, 2027.")
  expect tab.texts(css("[aria-label=Module] button")) == ["Cold Chain 1", "Routing 1"]
  expect tab.texts(css("#unmatched b")) == ["Invoicing"]
  expect tab.texts(css("#grid-summary")) == ["3 of 10 possible upgrades lose a fix."]
  expect ["2.9.1 → 2.10.0", "2.9.2 → 2.10.0", "2.9.2 → 2.10.1"].flat_map(
    it => tab.texts(square(it))
  ) == ["1", "2", "1"]
  expect tab.texts(rows())
    == ["Acme Haulage 2.9.2 → 2.10.1 2.9.1 → 2.10.0 Critical 2 None yet 2.9.2 None yet 2.10.1"]
  expect tab.texts(css("[data-fix='11'] .wait")) == ["2.10 28 days"]
  expect tab.texts(css("[data-fix='12'] .wait")) == ["2.10 364 days so far"]
  expect tab.count(css("[data-fix]")) == 2
}

test "opened records answer for other dates" {
  tab = opened(small_files())
  for (date, said) in [
    ("2025-11-03", "0 of 0"), ("2026-01-14", "0 of 1"), ("2026-01-15", "1 of 2"),
  ] {
    go_to(tab, date)
    expect tab.texts(headline()) == ["{said} customers"]
  }

  go_to(tab, "2026-03-04")
  expect tab.texts(css("#customers .version"))[0] == "2.9.1 → 2.10.0"
  expect tab.texts(choice("Routing")) == ["Routing 0"]
  go_to(tab, "2026-03-05")
  expect tab.texts(css("#customers .version"))[0] == "2.9.2 → 2.10.1"
  expect tab.texts(choice("Routing")) == ["Routing 1"]
  go_to(tab, "2027-04-06")
  expect tab.texts(css("#customers .success")) == ["2.10.2", "2.9.2", "2.10.2", "2.10.1"]
  expect tab.texts(rows())
    == ["Acme Haulage 2.9.2 → 2.10.1 2.9.1 → 2.10.0 Critical 2 2.10.2 2.9.2 2.10.2 2.10.1"]
  expect tab.texts(css("[data-fix='12'] .wait")) == ["2.10 400 days"]
  expect tab.attribute(css("[data-fix='12'] .wait"), "data-tip")
    == "2.9.2 had it on Mar 2, 2026, and 2.10.2 on Apr 6, 2027"
  go_to(tab, "2027-04-07")
  expect tab.texts(role(:alert)).has("The records run from Nov 3, 2025 to Apr 6, 2027.")
}

test "a sheet advises and warns from opened records" {
  tab = opened(small_files())
  open_sheet(tab, "Birch")
  expect tab.texts(css(".verdict")) == [
    "Earliest safe release: 2.9.2 Published on Mar 2, 2026, it keeps every fix that they rely on. Their planned upgrade to 2.10.1 is safe.",
  ]
  expect tab.texts(css("dialog .warning")) == [
    "Take 2.9.2 or 2.10.1, but not one after the other. 2.9.2 → 2.10.1 brings back 1 bug. A closed road is still offered FIX-12 · High · Routing From 2.9.2, nothing in 2.10 is safe yet.",
  ]
  tab.click("Close")
  go_to(tab, "2027-04-06")
  open_sheet(tab, "Birch")
  expect tab.has_text(css("dialog .warning"), "the earliest safe release in 2.10 is 2.10.2.")
}

test "a site can go back to an older release, and plan a patch of its own version" {
  tab = opened(small_files())
  open_sheet(tab, "Cove")
  expect tab.has_text(css(".facts"), "Runs 2.9.1,")
  expect tab.texts(css(".stop.is-recommended")) == ["2.9.2 safe Planned"]
  expect tab.count(css("dialog .warning")) == 0
  tab.click("Close")
  go_to(tab, "2026-02-12")
  open_sheet(tab, "Cove")
  expect tab.has_text(css(".facts"), "Runs 2.10.1,")
    and tab.is_visible("This is the newest release.")
}

test "files with mistakes are refused, and open once they're corrected" {
  tab = opened(small_files())
  tab.click(choice("Routing"))
  before = tab.texts(css(".masthead, .filters, .panels"))
  give_files(tab, with_four_mistakes())
  expect tab.texts(css("#mistakes li")) == [
    "releases.csv, row 8: 2.10.3 can't come out before 2.10.2.",
    "fixes.csv, row 3: The severity urgent isn't critical, high, medium or low.",
    "installations.csv, row 3: 2.10.1 isn't published until 2026-02-09.",
    "installations.csv, row 9: It has the same site and date as row 6.",
  ]
  expect tab.texts(css(".masthead, .filters, .panels")) == before
  tab.reload()
  expect tab.texts(css(".masthead, .filters, .panels")) == before
  give_files(tab, with_four_mistakes())

  give_files(tab, changed(small_files(), "2027-04-06", "2027-04-06\n2.10.3,2027-05-01"))
  expect tab.count(css("#mistakes")) == 0 and tab.has_text(css("#introduction"), "7 releases")
  give_files(tab, small_files()[..2])
  expect tab.has_text(css("#mistakes li"), "The installations are missing.")
  expect tab.has_text(css("#introduction"), "7 releases")
  tab.click("Dismiss the mistakes")
  expect tab.count(css("#mistakes")) == 0
}

test "files with an early plan are refused, and open once it starts on the release's day" {
  tab = open_tab("/")
  give_files(tab, changed(small_files(), "2025-11-10,2.9.0,", "2025-11-10,2.9.0,2.10.0"))
  expect tab.texts(css("#mistakes li"))
    == ["installations.csv, row 5: 2.10.0 isn't published until 2025-12-01."]
  expect tab.texts(headline()) == ["34 of 60 customers"]
  give_files(tab, changed(small_files(), "2025-11-10,2.9.0,", "2025-12-01,2.9.0,2.10.0"))
  expect tab.count(css("#mistakes")) == 0 and tab.texts(headline()) == ["1 of 3 customers"]
}

const with_a_stray_comma = """
  customer,site,since,running,planned,modules,notes
  Acme,Depot,2026-03-05,2.9.2,2.10.1,Cold Chain, Routing,
  Birch,Main,2026-02-15,2.9.1,,Cold Chain;Routing,
  """

test "a stray comma before a blank last cell is refused, and the loss shows once it's mended" {
  tab = open_tab("/")
  give_files(tab, small_with(with_a_stray_comma))
  expect tab.texts(css("#mistakes li"))
    == ["installations.csv, row 2: It has too many cells. Put quotes around any that has a comma."]
  expect tab.texts(headline()) == ["34 of 60 customers"]

  give_files(tab, small_with(with_a_stray_comma.replace("Chain, Routing", "Chain; Routing")))
  expect tab.texts(headline()) == ["1 of 2 customers"]
  tab.click("Acme")
  expect tab.texts(css(".losses small")) == ["FIX-12 · High · Routing · Not yet repaired in 2.10"]
}

test "the button opens a file, and one that isn't UTF-8 is refused by name" {
  tab = open_tab("/")
  tab.add_file("old.csv", "text/csv", [0x43, 0x61, 0x66, 0xe9])
  tab.type(css("input[type=file]"), "old.csv")
  expect tab.texts(css("#mistakes li"))[0] == "old.csv: It can't be read. Save it as CSV UTF-8."
  expect tab.texts(headline()) == ["34 of 60 customers"]
}

test "changing records stops the playing, and leaves nothing of the last ones" {
  tab = open_tab("/")
  fresh = tab.screen()
  tab.click("Page 2")
  tab.click(css("#delays .more"))
  tab.click("Play")
  give_files(tab, small_files())
  wait(500ms)
  expect tab.address() == "/" and tab.count(rows()) == 1
  tab.click(choice("Critical"))
  tab.click("Back to the sample")
  expect tab.screen() == fresh
}

test "records of one release, out today or later, open on that day with no year in their dates" {
  (date, said) = each(("2027-03-01", "Mar 1."), ("2049-12-31", "Dec 31."))
  tab = opened(
    files_of(
      "version,published\n1.0.0,{date}",
      "id,severity,module,title,faulty_lines,repairs\n9223372036854775807,LOW,Tax,A bug,1.0,1.0.0",
      "customer,site,modules,since,running,planned\nAcme,Shop,Tax,{date},1.0.0,",
    )
  )
  expect tab.has_text(css("#introduction"), "1 release, 1 fix and 1 customer.")
  expect tab.has_text(css("#headline"), "plans on {said}")
  expect tab.texts(css("#grid-summary")) == ["0 of 0 possible upgrades lose a fix."]
  tab.click("Play")
  wait(500ms)
  expect tab.value("As of") == date and tab.is_visible("Play")
}

test "module buttons go by the alphabet, and each has an address of its own" {
  added = ["zoning", "Écrans", "a_b", "A-b"].map(it => Text(it))
  fixes = List.filled_by(added.size, i => "\n{i},low,{added[i]},A bug,2.9,").join("")
  tab = opened(changed(small_files(), "faulty_lines,repairs", "faulty_lines,repairs{fixes}"))
  expect tab.texts(css("[aria-label=Module] button")).join(", ")
    == "a_b 0, A-b 0, Cold Chain 1, Écrans 0, Routing 1, zoning 0"
  for module in added {
    tab.click(choice(module))
    expect tab.texts(css(".picked")) == [module]
  }
}

test "a misspelled module hides a loss, so a notice names it" {
  tab = open_tab("/")
  expect tab.count(css("#unmatched")) == 0
  give_files(tab, changed(small_files(), "Critical,Cold Chain", "Critical,Cold Chian"))
  go_to(tab, "2026-01-15")
  expect tab.texts(headline()) == ["0 of 2 customers"]
  if each(true, false) { tab.reload() }
  expect tab.texts(css("#unmatched")) == [
    "Only the fixes file names Cold Chian. Only the installations file names Cold Chain and Invoicing. A misspelled module would hide a loss.",
  ]
  give_files(tab, changed(small_files(), "; Invoicing", ""))
  expect tab.count(css("#unmatched")) == 0
}

test "the sample's records, downloaded and opened, give the sample's answers" {
  set_time_limit(120s)

  tab = open_tab("/")
  tab.click("Download CSV")
  files = download_records(tab)
  expect files.map(it => it.name) == ["releases.csv", "fixes.csv", "installations.csv"]
  give_files(tab, files)
  expect tab.has_text(css("#introduction"), "24 releases, 30 fixes and 60 customers")
  for (date, said) in [
    ("04-01", "0 of 58"), ("08-01", "11 of 60"), ("12-31", "24 of 60"), ("11-06", "34 of 60"),
  ] {
    go_to(tab, "2026-{date}")
    expect tab.texts(headline()) == ["{said} customers"]
  }

  tab.click("Download CSV")
  expect tab.downloads().size == 5 and tab.downloads()[4] == tab.downloads()[0]

  var warnings = 0
  for customer in sample.vendor.customers {
    open_sheet(tab, customer.name)
    expect tab.texts(css("#customer-name")) == [customer.name]
    warnings += tab.count(css("dialog .warning"))
    tab.click("Close")
  }

  expect warnings == 24
}

test "opened records come back the same, with a name that looks like a formula" {
  tab = opened(changed(small_files(), "Birch Grocers", `"=Birch, ""the"" Grocers"`))
  open_sheet(tab, "Birch")
  before = tab.screen()
  tab.click("Close")
  files = download_records(tab)
  tab.click("Back to the sample")
  give_files(tab, files)
  open_sheet(tab, "Birch")
  expect tab.texts(css("#customer-name")) == [`=Birch, "the" Grocers`]
  expect tab.screen() == before
}

const two_surnames = """
  customer,site,modules,since,running,planned
  Weiß GmbH,Main,Cold Chain;Routing,2026-03-05,2.9.2,2.10.0
  Weiss GmbH,Main,Cold Chain;Routing,2026-04-05,2.10.1,
  """

test "Weiß and Weiss are two customers, on the page, in a download and after a reload" {
  tab = opened(small_with(two_surnames))
  if each(true, false) { tab.reload() }
  expect tab.texts(headline()) == ["1 of 2 customers"]
  tab.click("Download CSV")
  expect tab.downloads()[0].text().contains("Weiß GmbH,Main,2.9.2,2.10.0,FIX-11 FIX-12,")
  saved = csv.rows(text_of(download_records(tab)[2]), ',')
  expect saved[1..].map(it => it[0]) == ["Weiß GmbH", "Weiss GmbH"]
}

test "the finder opens the surname that's typed, whichever comes first in the file" {
  (typed, name) = each(("weiß", "Weiß GmbH"), ("Weiss", "Weiss GmbH"), ("WEISS GMBH", "Weiss GmbH"))
  lines = two_surnames.lines()
  tab = opened(small_with(each([0, 1, 2], [0, 2, 1]).map(it => Text(lines[it])).join("\n")))
  open_sheet(tab, typed)
  expect tab.texts(css("#customer-name")) == [name]
}

test "Maße and Masse are two modules, each with a button and an address" {
  tab = opened(changed(changed(small_files(), ",Routing,A", ",Maße,A"), ",routing,", ",Masse,"))
  expect tab.count(css("[aria-label=Module] button")) == 3
  for module in ["Maße", "Masse"] {
    tab.click(choice(module))
    tab.reload()
    expect tab.texts(css(".picked")) == [module]
  }
}

test "an address that was shared with ss for a module's ß still picks that module" {
  tab = opened(changed(small_files(), ",Routing,A", ",Straße,A"))
  tab.visit("/?module=strasse")
  expect tab.texts(css(".picked")) == ["Straße"]
}

test "Sign-in is sign_in in the sample's address, and sign-in once its records are opened" {
  tab = open_tab("/")
  tab.click(choice("Sign-in"))
  expect tab.address() == "/?module=sign_in"
  give_files(tab, download_records(tab))
  tab.click(choice("Sign-in"))
  expect tab.address() == "/?module=sign-in"
  tab.visit("/?module=sign_in")
  expect tab.is_visible("Back to the sample") and tab.count(css(".picked")) == 0
}
