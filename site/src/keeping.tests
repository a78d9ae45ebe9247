import test_tabs { BrowserTab, TabStorageArea, css, open_blank_tab, open_tab, wait }
import ./small { changed, small_files }
import ./targets { choice, give_files, headline, opened, rows }

with test_tabs

fn all_stored(tab: BrowserTab) -> Text {
  TabStorageArea.all
    .flat_map(area => tab.stored_keys(area).map(name => "{name} {tab.stored(area, name) else ""}"))
    .join(" ")
}

fn shows_the_sample(tab: BrowserTab) -> Bool {
  tab.texts(headline()) == ["34 of 60 customers"] and tab.value("As of") == "2026-11-06"
}

test "records and choices survive a reload, until the sample is asked for" {
  tab = opened(small_files())
  tab.type("As of", "2026-03-05")
  tab.click(choice("Cold Chain"))
  tab.click("Acme Haulage")
  tab.reload()
  expect tab.texts(css("#customer-name")) == ["Acme Haulage"]
  expect tab.has_text(css("dialog header"), "As of Mar 5, 2026")
  tab.click("Close")
  expect tab.texts(css(".picked")) == ["Cold Chain"]
  expect tab.texts(rows()) == ["Acme Haulage 2.9.1 → 2.10.0 Critical 1 2.9.2 2.10.1"]
  expect all_stored(tab).contains("Acme") and tab.count(css("#trouble")) == 0

  tab.type("Find any customer", "Acme Haulage")
  tab.press("escape")
  tab.click("Back to the sample")
  expect shows_the_sample(tab) and not all_stored(tab).contains("Acme")
  tab.reload()
  expect shows_the_sample(tab) and not all_stored(tab).contains("Acme")
}

test "with its storage full, the page opens records, says so, and brings back no earlier ones" {
  tab = open_tab("/")
  if each(true, false) { give_files(tab, changed(small_files(), "Cove", "Dune")) }
  tab.set_storage_full(true)
  give_files(tab, changed(small_files(), "Cove", "Coverdale"))
  expect tab.texts(headline()) == ["1 of 3 customers"]
  expect tab.texts(css("#trouble"))
    == ["This browser couldn't keep these records, so they won't survive a reload."]
  tab.reload()
  expect shows_the_sample(tab) and tab.count(css("#trouble")) == 0
}

test "the warning about full storage goes once records have been kept" {
  tab = open_tab("/")
  tab.set_storage_full(true)
  give_files(tab, small_files())
  tab.set_storage_full(false)
  give_files(tab, small_files())
  expect tab.count(css("#trouble")) == 0
}

test "kept records that can't be read aren't shown in part, and can be erased" {
  tab = open_blank_tab()
  tab.store(:local, storage_key, each("Acme", "[]", `["version,published\n1.0.0,2026-01-01"]`))
  tab.visit("/")
  expect shows_the_sample(tab) and tab.has_text(css("#trouble"), "can't be read")
  tab.click("Back to the sample")
  expect tab.count(css("#trouble")) == 0 and tab.stored(:local, storage_key) is none
}

// What the page kept of the small records while it let Birch plan 2.10.0 from 2025-11-10.
const kept_with_an_early_plan = [
  `["\ufeffversion,published\r\n2.9.0,2025-11-03\r\n2.9.1,2026-01-12\r\n2.9.2,2026-03-02\r\n`,
  `2.10.0,2025-12-01\r\n2.10.1,2026-02-09\r\n2.10.2,2027-04-06\r\n",`,
  `"\ufeffid,severity,module,title,faulty_lines,repairs\r\n`,
  `11,critical,Cold Chain,\"Alarms stay silent, even when tested\",2.9 2.10,2.9.1 2.10.1\r\n`,
  `12,high,Routing,A closed road is still offered,2.9 2.10,2.9.2 2.10.2\r\n`,
  `13,low,Routing,Stops print in the wrong order,2.9,2.9.1\r\n",`,
  `"\ufeffcustomer,site,modules,since,running,planned\r\n`,
  `\"Acme Haulage\",\"Depot\",\"Cold Chain;Routing\",\"2026-01-15\",\"2.9.1\",\"2.10.0\"\r\n`,
  `\"Acme Haulage\",\"Depot\",\"Cold Chain;Routing\",\"2026-03-05\",\"2.9.2\",\"2.10.1\"\r\n`,
  `Acme Haulage,Port,Cold Chain,2026-01-20,2.9.1,2.10.0\r\n`,
  `Birch Grocers,Main,Routing,2025-11-10,2.9.0,\r\n`,
  `Birch Grocers,Main,Routing,2025-12-01,2.9.0,2.10.0\r\n`,
  `Birch Grocers,Main,Routing,2026-02-15,2.9.1,2.10.1\r\n`,
  `\"Cove Fisheries\",\"Main\",\"Cold Chain;Invoicing\",\"2026-02-10\",\"2.10.1\",\"\"\r\n`,
  `\"Cove Fisheries\",\"Main\",\"Cold Chain;Invoicing\",\"2026-03-04\",\"2.9.1\",\"2.9.2\"\r\n"]`,
].join("")

test "records that were kept with an early plan still open, and the plan starts with its release" {
  (date, said) = each(
    ("2025-11-30", "This is the newest release."),
    ("2025-12-01", "Their planned upgrade to 2.10.0 is safe."),
  )
  tab = open_blank_tab()
  tab.store(:local, storage_key, kept_with_an_early_plan)
  tab.visit("/?date={date}&customer=Birch+Grocers")
  expect tab.count(css("#trouble")) == 0 and tab.has_text(css("[data-site='Main']"), said)
}

test "two tabs show the same records, whichever changes them" {
  (first, second) = (open_tab("/?module=tax"), open_tab("/"))
  give_files(second, small_files())
  wait(100ms)
  expect first.texts(headline()) == ["1 of 3 customers"] and first.address() == "/"

  give_files(first, changed(small_files(), "Birch Grocers,Main", "Cove Fisheries,Dock"))
  give_files(second, changed(small_files(), "ACME HAULAGE", "Dune"))
  wait(100ms)
  expect first.texts(headline()) == ["2 of 4 customers"]
  expect second.texts(headline()) == ["2 of 4 customers"]

  first.click("Back to the sample")
  wait(100ms)
  expect shows_the_sample(second)
}

test "a reload on a later day opens on that day" {
  tab = opened(small_files())
  tab.hide()
  wait(24h)
  tab.show()
  tab.reload()
  expect tab.value("As of") == "2027-03-02"
}
