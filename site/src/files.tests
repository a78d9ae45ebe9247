const releases_text = "version,published\n1.0.0,2026-01-01"
const fixes_text = "id,severity,module,title,faulty_lines,repairs\n1,low,Tax,A bug,1.0,"
const sites_text = "customer,site,modules,since,running,planned\nAcme,Shop,Tax,2026-01-01,1.0.0,"

fn named(texts: [Str]) -> List<Source> {
  List.filled_by(texts.size, i => Source { name: "{i + 1}.csv", text: texts[i] })
}

fn whole_file_mistakes(sources: [Source]) -> List<Text> {
  tell_apart(sources).1.map(it => "{it.place() else "-"}: {it.what}")
}

// Each row of a file of releases, as its number and then its cells or its faults.
fn rows_of(text: Str) -> List<Text> {
  (files, _) = tell_apart(named([text]))
  files[:releases].rows.map(row => "{row.number} {(row.cells.values() + row.faults).join("|")}")
}

test "files are told apart by their headings, in any order" {
  (files, mistakes) = tell_apart(named([sites_text, releases_text, fixes_text]))
  expect Kind.all.map(kind => files[kind].name) == ["2.csv", "3.csv", "1.csv"]
  expect mistakes == []
}

test "columns come in any order, and extra ones, empty rows and spaces are ignored" {
  text = each(
    "\n,,\nnotes, Published ,VERSION\nlate,\u{a0}2026-01-01, \"1.0.0\" \n , ,\n",
    "\u{feff}\r\n\r\n\"version\",published,,\r\n1.0.0,2026-01-01,,\r\n,,,\r\n",
    "\n\nversion;published\n1.0.0;2026-01-01",
    "\n\nversion,published,notes,notes\n1.0.0,2026-01-01",
    "\n\nid,title,module,version,published\n7,First,Tax,1.0.0,2026-01-01",
  )
  expect rows_of(text) == ["4 1.0.0|2026-01-01"]
}

test "a row has its number in a spreadsheet, where a cell may have several lines" {
  expect rows_of("version,published,notes\na,b,\"one\ntwo\"\n\nc,d,") == ["2 a|b", "4 c|d"]
}

test "a row that can't be split is a fault, and the rows after it are still read" {
  expect rows_of("version,published\n\"a\nb\"x,c\nd\n\ne,f,g\nh\"i,j\nk,l\n\"m,n\no,p") == [
    "2 It can't be read, because there's text after a cell's closing quote.",
    "3 It has too few cells.",
    "5 It has too many cells. Put quotes around any that has a comma.",
    "6 It can't be read, because an unquoted cell contains a quote.",
    "7 k|l",
    "8 It can't be read, because a quote isn't closed.",
    "9 o|p",
  ]
}

test "extra cells are a fault even if they're blank" {
  expect rows_of("id,title,module,version,published\n7,First,Tax,1.0.0,2026-01-01,,")
    == ["2 It has too many cells. Put quotes around any that has a comma."]
}

test "a missing or doubled file is a mistake" {
  expect whole_file_mistakes(named([releases_text, fixes_text, releases_text])) == [
    "3.csv: It's a second file of releases, after 1.csv.",
    "-: The installations are missing. Their headings are customer, site, modules, since, running, planned.",
  ]
  expect whole_file_mistakes([]).size == 3
}

test "a missing or doubled column is a mistake, and so is having no rows" {
  texts = ["version,published,Version\n1,2,3", "id,severity,module,title,repairs\n,,", sites_text]
  expect whole_file_mistakes(named(texts)) == [
    "1.csv: It has more than one column called version.",
    "2.csv: It has no column called faulty_lines. It has no rows.",
  ]
}

test "a fourth file is a mistake, even if it's empty or isn't text" {
  three = named([releases_text, fixes_text, sites_text])
  expect whole_file_mistakes(three + [Source { name: "x", text: none }])
    == ["x: It can't be read. Save it as CSV UTF-8."]
  expect whole_file_mistakes(three + [Source { name: "x", text: each("", "a,b\n1,2", "\"") }])
    == ["x: It doesn't begin with the headings of releases, fixes or installations."]
}
