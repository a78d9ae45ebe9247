// Releases, versions and fixes are written as their own files write them.
import random
import test_tabs { BrowserTab, css, open_tab, role, wait }
import ./files { Source }
import ./large { Shape, made_up }
import ./small { changed, renamed, small_files, text_of }
import ./targets { download_records, give_files, opened, rows, square }

with test_tabs

fn with_zeros() -> List<Source> {
  renamed(small_files(), [("2.9", "22.04"), ("2.10", "24.04"), ("\n11,", "\n011,")])
}

type Route = opened | reloaded | downloaded | written_short

test "22.04.1 and fix 011 keep their zeros, however the records got here" {
  set_time_limit(120s)

  route = each(Route.all)
  var files = with_zeros()
  if route is :written_short {
    files[2].text = text_of(files[2]).replace("22.04.1", "22.4.1")
  }

  tab = opened(files)
  if route is :reloaded { tab.reload() }
  if route is :downloaded { give_files(tab, download_records(tab)) }

  expect tab.texts(rows()) == [
    "Acme Haulage 22.04.2 → 24.04.1 22.04.1 → 24.04.0 Critical 2 None yet 22.04.2 None yet 24.04.1",
  ]
  tab.click("Download CSV")
  expect tab.downloads()
      .last()
      ?.text()
      .contains("Acme Haulage,Port,22.04.1,24.04.0,FIX-011,22.04.2,24.04.1")
    == true
  expect tab.texts(css("th.line")) == ["To 22.04", "To 24.04", "From 22.04", "From 24.04"]
  expect tab.texts(css(".lane .tick")) == ["22.04", "24.04"]
  expect tab.texts(css("[data-fix='11'] :is(small, .wait)"))
    == ["FIX-011 · Critical · Cold Chain · 1 customer", "24.04 28 days"]
  tab.click("Acme Haulage")
  expect tab.has_text(
    css("[data-site='Port'] .verdict"),
    "To reach 24.04 as planned, go straight to 24.04.1.",
  )
}

test "a patch keeps its zeros where it's shown by itself" {
  tab = opened(changed(with_zeros(), "22.04.1,2026-01-12", "22.04.01,2026-01-12"))
  expect tab.texts(css(".release"))[..3] == [".0", ".01", ".2"]
  expect tab.texts(css("tbody .patch"))[..3] == [".0", ".01", ".2"]
}

test "an address names a release or a fix by its number, with or without the zeros" {
  tab = opened(with_zeros())
  tab.click(square("22.04.1 → 24.04.0"))
  tab.click(css("[data-fix='11'] button"))
  expect tab.address() == "/?from=22.04.1&to=24.04.0&fix=011"
  tab.visit(each("/?from=22.04.1&to=24.04.0&fix=011", "/?from=22.4.1&to=024.4.00&fix=11"))
  expect tab.texts(css(".picked")) == ["22.04.1 → 24.04.0", "FIX-011"]
}

test "a mistake spells a release as the releases file does, and two spellings are one release" {
  set_time_limit(120s)

  (right, wrong, said) = each(
    ("2027-04-06", "2027-04-06\n22.4.1,2026-01-12", "releases.csv, row 8: 22.04.1 is given twice."),
    ("2026-01-12", "2025-11-02", "releases.csv, row 3: 22.04.1 can't come out before 22.04.0."),
    ("\n12,", "\n0011,", "fixes.csv, row 3: Fix 0011 is given twice."),
    ("order,22.04,", "order,22.4 22.04,", "fixes.csv, row 4: 22.04 comes twice in faulty_lines."),
    ("22.04,22.04.1", "22.04,22.04.1 22.4.1", "fixes.csv, row 4: 22.04.1 comes twice in repairs."),
    (
      "22.04,22.04.1",
      "22.04,24.4.1",
      "fixes.csv, row 4: It's repaired in 24.04.1, whose line isn't listed as faulty.",
    ),
    (
      "2025-11-10,22.04.0,",
      "2025-11-10,22.4.0,24.4.0",
      "installations.csv, row 5: 24.04.0 isn't published until 2025-12-01.",
    ),
    (
      "2026-02-10,24.04.1,",
      "2026-02-10,24.4.1,22.4.1",
      "installations.csv, row 7: The planned 22.04.1 isn't newer than the running 24.04.1.",
    ),
  )
  tab = open_tab("/")
  give_files(tab, changed(with_zeros(), right, wrong))
  expect tab.texts(css("#mistakes li")) == [said]
}

test "a pick and a sheet give way to records that have none of their releases" {
  (first, second) = (open_tab("/?from=8.0.7&to=9.0.1&fix=2245"), open_tab("/"))
  first.click("Orchard Row Grocers")
  first.click(css("[data-site='Head office'] [data-stop='9.0.2']"))
  give_files(second, with_zeros())
  wait(100ms)
  expect first.count(role(:alert)) == 0 and first.screen() == second.screen()
}

const word_parts = ascii_set_where(c => c is '0'..='9' | 'A'..='Z' | 'a'..='z' | '.' | '-')

// Changes each word, such as 2.9.1, .1 or FIX-7, without the period that may end its sentence.
fn reworded(text: Str, change: fn(Str) -> Text) -> Text {
  var out = List<u8>(), at = 0
  while at < text.size {
    end = text.bytes.skip(at, word_parts)
    if end == at {
      out.push(text[at])
      at += 1
      continue
    }

    word = text[at..end].strip_suffix(".") else text[at..end]
    out.extend("{change(word)}{text[at + word.size..end]}")
    at = end
  }

  out.utf8_lossy()
}

// Writes each release and version with zeros of its own, wherever it's named.
fn padded(file: Source, seed: u64) -> Source {
  var rng = random.new(seed)
  text = reworded(text_of(file), word => {
    if not word.starts_with("2.") { return word }
    var parts = word.split('.').list().map(it => Text(it))
    for i, edit part in parts {
      // The grid shows a patch by itself, so its zeros go by its number.
      zeros = if i == 2 { (part.to_int() else 0) + Int(seed % 3) } else { rng.below(3) }
      part = "{"0".repeat(zeros % 3)}{part}"
    }

    parts.join(".")
  })

  Source { ..file, text }
}

// All that the page says and downloads, under each kind of pick and on each sheet.
fn all_that_is_said(files: [Source]) -> List<Text> {
  tab = opened(files)
  var said = tab.texts(css(".lane .tick"))
  for part in ["thead th:last-child", "tbody:first-of-type tr:first-child td:last-child"] {
    said.push(tab.name_of(css("[role=grid] {part} button")))
  }

  tab.click("Download CSV")
  said.push(tab.downloads().last()?.text() else panic("there's a download"))
  saved = download_records(tab).map(text_of)
  said.extend([saved[0], saved[1].lines()[1..].map(it => "FIX-{it}").join("\n"), saved[2]])

  first_fix = tab.attribute(css("[data-fix]:first-child"), "data-fix") else panic("there's a delay")
  var queries: List<Text> = ["from=2.8.1", "to=2.9.1", "from=2.8.1&to=2.10.0", "fix={first_fix}"]
  queries.push("to=2.10.2&date=2024-03-01")
  for i in 0..4 { queries.push("customer=Customer+{i}") }

  for query in queries {
    tab.visit("/?{query}")
    said.extend(tab.texts(css("main, dialog")))
  }

  tab.visit("/")
  tab.click("Back to the sample")
  tab.close()
  said
}

test "zeros change nothing but the spelling, which is always that of the releases and fixes" {
  set_time_limit(240s)

  seed = u64(each(1..=3))
  plain = made_up(
    Shape { lines: 3, patches: 3, fixes: 9, modules: 2, sites: 8, customers: 4 },
    seed: seed,
  )
  var files = List.filled_by(3, i => padded(plain[i], seed + u64(i)))

  var spellings = Map<Text, Text>()
  for i, row in text_of(plain[0]).lines() {
    (number, name) = (row.cut(',').0, text_of(files[0]).lines()[i].cut(',').0)
    ((line, some(patch)), (line_name, some(patch_name))) =
      (number.cut_last('.'), name.cut_last('.')) else continue
    spellings[number] = name
    spellings[".{patch}"] = ".{patch_name}"
    if patch == "0" { spellings[line] = line_name }
  }

  for id in 1..=9 {
    zeros = "0".repeat(id % 3)
    files[1].text = text_of(files[1]).replace("\n{id},", "\n{zeros}{id},")
    spellings["FIX-{id}"] = "FIX-{zeros}{id}"
  }

  expected = all_that_is_said(plain).map(text => reworded(text, it => spellings.get(it) else it))
  for i, text in all_that_is_said(files) { expect text == expected[i] }
}
