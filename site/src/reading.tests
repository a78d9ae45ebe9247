import csv
import ./calendar { day_of }
import ./files { Kind }
import ./helpers { status }
import ./small {
  as_csv, changed, files_of, small_files, small_with, text_of, tied_files, with_each_slip,
  with_four_mistakes,
}
import ./writing { file_of }

fn mistakes_in(files: [Source]) -> List<Text> {
  _ = read_records(files) catch refusal {
    return refusal.mistakes.map(it => "{it.place() else "-"}: {it.what}")
  }

  []
}

fn mistakes_with(right: Str, wrong: Str) -> List<Text> {
  mistakes_in(changed(small_files(), right, wrong))
}

test "a site's rows are gathered in order of date, and it may go back or plan a patch" {
  vendor = read_records(small_files())
  expect vendor.releases.map(it => vendor.labels.release(it.version)).join(" ")
    == "2.9.0 2.9.1 2.9.2 2.10.0 2.10.1 2.10.2"
  expect vendor.fixes.map(it => it.severity) == [:critical, :high, :low]
  expect vendor.customers[0].installations[0].history == [
    status(day_of("2026-01-15"), "2.9.1", "2.10.0"),
    status(day_of("2026-03-05"), "2.9.2", "2.10.1"),
  ]
  expect vendor.customers[2].installations[0].history
    == [status(day_of("2026-02-10"), "2.10.1"), status(day_of("2026-03-04"), "2.9.1", "2.9.2")]
}

test "a fix's versions and repairs may come in any order" {
  shuffled = changed(small_files(), "2.9 2.10,2.9.2 2.10.2", "2.10 2.9,2.10.2 2.9.2")
  expect read_records(shuffled) == read_records(small_files())
}

test "customers, sites and modules keep their first spelling, with the fixes read first" {
  var files =
    changed(small_files(), "Depot,Cold Chain;Routing,2026-03", "Dépôt,ROUTING;cold chain;,2026-03")
  files = changed(files, "Depot", "DE\u{301}PÔT")
  vendor = read_records(changed(files, "Invoicing,2026-03", "INVOICING,2026-03").reversed())
  expect vendor.fixes.map(it => it.module) == ["Cold Chain", "Routing", "Routing"]
  expect vendor.customers.flat_map(customer => {
    customer.installations.map(it => "{customer.name}, {it.site}: {it.modules.join("+")}")
  })
    == [
      "Acme Haulage, Dépôt: Routing+Cold Chain",
      "Acme Haulage, Port: Cold Chain",
      "Birch Grocers, Main: Routing",
      "Cove Fisheries, Main: Cold Chain+Invoicing",
    ]
}

// A part of a name as two rows write it, and whether README.md calls those the same spelling.
table Part  | first: Str | second: Str | is_same: Bool {
  capital   | "s"        | "S"         | true
  sharp     | "ß"        | "ß"         | true
  big_sharp | "ß"        | "ẞ"         | true
  doubled   | "ss"       | "SS"        | true
  space     | " "        | " "         | true
  typed     | "é"        | "E\u{301}"  | true
  sigma     | "ς"        | "Σ"         | true
  ligature  | "ﬁ"        | "FI"        | true
  armenian  | "և"        | "ԵՒ"        | true
  spelled   | "ß"        | "ss"        | false
  shouted   | "ß"        | "SS"        | false
  moved     | "ßss"      | "ssß"       | false
  joined    | "ß g"      | "ßg"        | false
  accent    | "é"        | "e"         | false
}

test "two names are one just when they differ in case, the spaces around them or a typed accent" (
  parts: List<Part>,
) {
  // Each pair of neighbors is tried, since a long name nearly always has a part that differs.
  for at in 0..min(parts.size, 8) {
    pair = parts[at..min(at + 2, parts.size)]
    first = "W{pair.map(it => Text(it.first)).join("-")}n"
    second = " w{pair.map(it => Text(it.second)).join("-")}N\u{a0}"
    vendor = read_records(
      files_of(
        "version,published\n1.0.0,2026-01-01",
        "{Kind.fixes.headings}\n1,low,{first},Bug,1.0,\n2,low,{second},Bug,1.0,",
        [
          Text(Kind.installations.headings),
          "Acme,{first},Tax,2026-01-01,1.0.0,",
          "Acme,{second},Tax,2026-01-02,1.0.0,",
          "{first},Main,{first},2026-01-01,1.0.0,",
          "{second},Shop,{second},2026-01-01,1.0.0,",
        ].join("\n"),
      )
    )

    names = if pair.all(it => it.is_same) {
      [first].list()
    } else {
      [first, Text(unicode.trim(second))]
    }

    expect vendor.customers[1..].map(it => it.name) == names
    expect vendor.customers[0].installations.map(it => it.site) == names
    expect Set.of(vendor.fixes.map(it => it.module)).keys() == names
    used = vendor.customers[1..].flat_map(it => it.installations).flat_map(it => it.modules)
    expect used == vendor.fixes.map(it => it.module)
  }
}

test "four mistakes are listed as just four" {
  expect mistakes_in(with_four_mistakes()) == [
    "releases.csv, row 8: 2.10.3 can't come out before 2.10.2.",
    "fixes.csv, row 3: The severity urgent isn't critical, high, medium or low.",
    "installations.csv, row 3: 2.10.1 isn't published until 2026-02-09.",
    "installations.csv, row 9: It has the same site and date as row 6.",
  ]
}

test "a mistake in a release is blamed on its own row alone" {
  (right, wrong, said) = each(
    ("2026-01-12", "", "3: The published cell is blank."),
    ("2026-01-12", "1/12/2026", "3: 1/12/2026 isn't a date such as 2026-03-09."),
    ("2026-01-12", "2026-02-30", "3: 2026-02-30 isn't a date such as 2026-03-09."),
    ("2026-01-12", "2050-01-01", "3: 2050-01-01 is outside the years 2000 to 2049."),
    ("2025-11-03", "1999-12-31", "2: 1999-12-31 is outside the years 2000 to 2049."),
    ("2026-01-12", "2025-11-02", "3: 2.9.1 can't come out before 2.9.0."),
    ("2.9.1,2026-01-12", "2.9.1", "3: It has too few cells."),
    ("2027-04-06", "2027-04-06\n2.9.01,2026-01-12", "8: 2.9.1 is given twice."),
    ("2027-04-06", "2027-04-06\n2.9.1,2026-01-20", "8: 2.9.1 is given twice."),
    ("2027-04-06", "2027-04-06\n3.0,2027-01-01", "8: 3.0 isn't a release such as 8.1.3."),
  )
  expect mistakes_with(right, wrong) == ["releases.csv, row {said}"]
}

test "a mistake in a fix is blamed on its own row alone" {
  (wrong, said) = each(
    ("12,low,Tax,Bug,2.9,", "Fix 12 is given twice."),
    ("1.5,low,Tax,Bug,2.9,", "The id 1.5 isn't a whole number."),
    ("13,low,Tax,Bug,2.9 2.1,", "2.1 has no releases."),
    ("13,low,Tax,Bug,9,2.9.1", "9 isn't a version such as 8.1."),
    ("13,low,Tax,Bug,2.9 2.9,", "2.9 comes twice in faulty_lines."),
    ("13,low,Tax,Bug,2.9,2.9.7", "2.9.7 isn't among the releases."),
    ("13,low,Tax,Bug,2.9,2.9.1 2.9.1", "2.9.1 comes twice in repairs."),
    ("13,low,Tax,Bug,2.9,2.10.1", "It's repaired in 2.10.1, whose line isn't listed as faulty."),
    ("13,low,, ,2.9,", "The module cell is blank. The title cell is blank."),
    (
      ",,Tax,Bug,,",
      "The id cell is blank. The severity cell is blank. The faulty_lines cell is blank.",
    ),
  )
  expect mistakes_with("13,low,routing,Stops print in the wrong order,2.9,2.9.1", wrong)
    == ["fixes.csv, row 4: {said}"]
}

test "a mistake in an installation is blamed on its own row alone" {
  (wrong, said) = each(
    ("Main,Routing,2026-01-11,2.9.1,", "2.9.1 isn't published until 2026-01-12."),
    ("Main,Routing,2026-02-08,2.9.1,2.10.1", "2.10.1 isn't published until 2026-02-09."),
    (
      "Main,Routing,2026-02-15,2.9.1,2.9.1",
      "The planned 2.9.1 isn't newer than the running 2.9.1.",
    ),
    (
      "Main,Routing,2026-03-15,2.10.0,2.9.2",
      "The planned 2.9.2 isn't newer than the running 2.10.0.",
    ),
    ("Main,Routing,2026-02-15,2.9.1,2.11.0", "2.11.0 isn't among the releases."),
    ("Main,Routing,2026-02-15,2.9.1,2.10", "2.10 isn't a release such as 8.1.3."),
    ("Main,Routing,2050-01-01,2.9.1,", "2050-01-01 is outside the years 2000 to 2049."),
    ("main,Routing,2025-11-10,2.9.0,", "It has the same site and date as row 5."),
    (
      "main,Routing,2025-11-10,2.9.0,2.10.0",
      "2.10.0 isn't published until 2025-12-01. It has the same site and date as row 5.",
    ),
    (
      "Main,Routing;Tax,2026-02-15,2.9.1,",
      "Its modules differ from those of row 5, for the same site.",
    ),
    ("Main,Routing;routing,2026-02-15,2.9.1,", "Routing comes twice in modules."),
    ("Main, ; ,2026-02-15,2.9.1,", "It names no module."),
    (",,2026-02-15,2.9.1,", "The site cell is blank. The modules cell is blank."),
    ("Main,Routing,,,2.10.1", "The since cell is blank. The running cell is blank."),
  )
  expect mistakes_with("Main,Routing,2026-02-15,2.9.1,2.10.1", wrong)
    == ["installations.csv, row 6: {said}"]
}

// Tries each slip in each cell of the small fixes and installations. Returns how many it tried.
fn expect_each_refused(slips: fn(Str, Str) -> List<Text>) -> Size {
  var tried = 0
  for file in small_files()[1..] {
    for slipped in with_each_slip(text_of(file), slips) {
      expect not mistakes_with(text_of(file), slipped).is_empty()
      tried += 1
    }
  }

  tried
}

test "wherever a version or a release is named, it has to be one that's on record" {
  tried = expect_each_refused((_, cell) => {
    named = cell.words().list().filter(it => it.has('.'))
    named.map(it => cell.replace(it, "{it}9"))
  })

  expect tried == 22
}

test "no cell may be blank, but for a plan or a fix's repairs" {
  blank = each("", " ")
  tried =
    expect_each_refused((column, _) => if column is "planned" | "repairs" { [] } else { [blank] })
  expect tried == 50
}

test "no list may name anything twice" {
  tried = expect_each_refused((column, cell) => match column {
    "faulty_lines" | "repairs" => cell.words().list().map(it => "{cell} {it}")
    "modules" => cell.split(';').list().map(it => "{cell};{it}")
    else => []
  })

  expect tried == 21
}

test "no row of any file may be given twice" {
  for file in small_files() {
    text = text_of(file)
    for row in text.lines()[1..] { expect mistakes_with(text, "{text}\n{row}").size == 1 }
  }
}

// Adds blank cells to each row, under the headings that are given.
fn with_columns(file: Source, headings: [Str]) -> Source {
  lines = text_of(file).lines()
  rows = lines[1..].map(it => "\n{it}{",".repeat(headings.size)}").join("")
  Source { ..file, text: "{lines[0]}{headings.map(it => ",{it}").join("")}{rows}" }
}

test "a comma among a fix's repairs is refused, though the cell that it pushes out is blank" {
  var files = small_files()
  files[1] = with_columns(files[1], ["notes"])
  expect mistakes_in(files) == []
  expect mistakes_in(changed(files, "2.9.2 2.10.2", "2.10.2, 2.9.2"))
    == ["fixes.csv, row 3: It has too many cells. Put quotes around any that has a comma."]
}

test "a semicolon among a site's modules is refused, where semicolons separate the cells" {
  installations = """
    customer;site;since;running;planned;modules;notes
    Acme;Depot;2026-03-05;2.9.2;2.10.1;Cold Chain;Routing;
    Birch;Main;2026-02-15;2.9.1;;"Cold Chain;Routing";
    """
  expect mistakes_in(small_with(installations)) == [
    "installations.csv, row 2: It has too many cells. Put quotes around any that has a semicolon.",
  ]
}

test "blank headings count as headings, and an empty row may be of any length" {
  var files = small_files()
  files[0] = with_columns(files[0], ["", ""])
  files[0].text = text_of(files[0]) + each("", "\n,,,,,,")
  expect read_records(files) == read_records(small_files())
}

test "one separator too many is a mistake in its row, wherever it is and whatever follows it" (
  file: u8,
  row: u8,
  at: u8,
  blank_columns: u8,
) {
  separator = each(Text(","), ";")
  var files = small_files()
  source = with_columns(files[file % 3], ["notes", "", "owner"][..blank_columns % 4])
  var rows = csv.rows(text_of(source), ',')
  number = 2 + Int(row) % (rows.size - 1)
  for has_stray in [false, true] {
    if has_stray {
      edit cells = rows[number - 1]
      column = Int(at) % cells.size
      (before, after) = cells[column].cut(' ')
      parts = [Text(before), Text(after else "")]
      cells = cells[..column] + parts + cells[column + 1..]
    }

    text = rows.map(cells => cells.map(it => "\"{it}\"").join(separator)).join("\n")
    files[file % 3].text = text
    said = mistakes_in(files)
    expect said.size == if has_stray { 1 } else { 0 }
    expect said.all(it => it.starts_with("{source.name}, row {number}: It has too many cells."))
  }
}

test "dates at the edges of what's allowed are read" {
  (right, edge) = each(
    ("2025-11-03", "2000-01-01"),
    ("2027-04-06", "2049-12-31"),
    ("2027-04-06", "2026-02-09"),
    ("2026-03-05", "2026-03-02"),
    ("2026-02-15", "2026-02-09"),
  )
  expect mistakes_with(right, edge) == []
}

test "without the releases, the other files are checked for all but which releases there are" {
  expect mistakes_in(with_four_mistakes()[1..]).map(it => Text(it.cut(':').0))
    == ["-", "fixes.csv, row 3", "installations.csv, row 9"]
  expect mistakes_with("version,", "name,") == ["releases.csv: It has no column called version."]
}

test "a mistake spells a release as its own row does only if there are no releases to go by" {
  files = changed(tied_files(), "1.0.1,3.0.0", "1.00.1,01.0.0")
  expect mistakes_in(files)
    == ["installations.csv, row 2: The planned 1.0.0 isn't newer than the running 1.0.1."]
  expect mistakes_in(files[1..]) == [
    "-: The releases are missing. Their headings are version, published.",
    "installations.csv, row 2: The planned 01.0.0 isn't newer than the running 1.00.1.",
  ]
}

test "a part of a release's number may be 65535, and no more" {
  last = "1.0.0,2026-01-05"
  expect read_records(changed(tied_files(), last, "{last}\n3.0.65535,2026-04-06")).releases.size
    == 9
  expect mistakes_in(changed(tied_files(), last, "{last}\n3.0.65536,2026-04-06"))
    == ["releases.csv, row 10: 3.0.65536 isn't a release such as 8.1.3."]
}

test "a plan is refused until the day that its release comes out, even a version's first" {
  (right, refused) = ("2025-11-10,2.9.0,", "installations.csv, row 5:")
  for since in ["2025-11-10", "2025-11-30"] {
    expect mistakes_with(right, "{since},2.9.0,2.10.0")
      == ["{refused} 2.10.0 isn't published until 2025-12-01."]
  }

  expect mistakes_with(right, "{right}2.10.1")
    == ["{refused} 2.10.1 isn't published until 2026-02-09."]
  vendor = read_records(changed(small_files(), right, "2025-12-01,2.9.0,2.10.0"))
  expect vendor.customers[1].installations[0].history == [
    status(day_of("2025-12-01"), "2.9.0", "2.10.0"),
    status(day_of("2026-02-15"), "2.9.1", "2.10.1"),
  ]
}

test "an early plan is refused whatever its site's other rows say" {
  (next_row, its_mistake) = each(
    ("Main,Routing,2025-11-09", ""),
    ("Main,Routing,2025-12-01", ""),
    ("Main,Routing,2025-12-02", ""),
    ("Shop,Routing,2026-02-15", ""),
    ("Main,Routing,2025-11-10", "It has the same site and date as row 5."),
    ("Main,Routing,", "The since cell is blank."),
    (",Routing,2026-02-15", "The site cell is blank."),
  )
  files = changed(small_files(), "2025-11-10,2.9.0,", "2025-11-10,2.9.0,2.10.0")
  var said: List<Text> = ["installations.csv, row 5: 2.10.0 isn't published until 2025-12-01."]
  if not its_mistake.is_empty() { said.push("installations.csv, row 6: {its_mistake}") }
  expect mistakes_in(changed(files, "Main,Routing,2026-02-15,2.9.1,2.10.1", "{next_row},2.9.0,"))
    == said
}

test "an early plan is listed beside its row's other faults" {
  expect mistakes_with("Main,Routing,2025-11-10,2.9.0,", ",Routing,2025-11-10,,2.10.0") == [
    "installations.csv, row 5: The site cell is blank. The running cell is blank. 2.10.0 isn't published until 2025-12-01.",
  ]
}

// A cell is overwritten with any text, or with the same column's cell from another row.
data Slip { file: u8, row: u8, column: u8, text: Text?, other_row: u8 }

fn with_slip(file: Source, slip: Slip) -> Source {
  var rows = csv.rows(text_of(file), ',')
  (row, column) = (Int(slip.row) % rows.size, Int(slip.column) % rows[0].size)
  rows[row][column] = slip.text else rows[1 + Int(slip.other_row) % (rows.size - 1)][column]
  Source { ..file, text: as_csv(rows) }
}

test "changed records are refused, or open with all of their rows and read back the same" (
  slips: List<Slip>,
) {
  var files = small_files()
  for slip in slips {
    files[slip.file % 3] = with_slip(files[slip.file % 3], slip)
    vendor = read_records(files) catch refusal {
      expect not refusal.mistakes.is_empty()
      files = small_files()
      continue
    }

    sites = vendor.customers.flat_map(it => it.installations)
    expect (vendor.releases.size, vendor.fixes.size) == (6, 3)
    expect sites.sum(it => it.history.size) == 7
    expect read_records(Kind.all.map(it => Source { name: it.name, text: file_of(vendor, it) }))
      == vendor
  }
}

test "no text crashes the reader, wherever it's put in a file" (text: Text, file: u8, at: u16) {
  var files = small_files()
  whole = text_of(files[file % 3])
  cut = Int(at) % whole.size
  for damaged in ["{whole[..cut]}{text}{whole[cut..]}", "{whole[..cut]}{text}", text] {
    files[file % 3].text = damaged
    expect mistakes_in(files).all(it => it.contains(": "))
  }
}
