// The three files of records: which is which, and the cells of their rows.
import csv
import unicode

pub table Kind  | headings: Str {
  releases      | "version,published"
  fixes         | "id,severity,module,title,faulty_lines,repairs"
  installations | "customer,site,modules,since,running,planned"
}

pub fn Kind.columns(self) -> List<Text> { @headings.split(',').list().map(it => Text(it)) }

// A file as it was chosen. It has no text if it couldn't be read as UTF-8.
pub data Source { name: Text, text: Text? }

// A missing file has no name, and a mistake in a whole file has no row.
pub data Mistake { file: Text? = none, row: Size? = none, what: Text }

pub fn Mistake.place(self) -> Text? {
  file = try @file
  if @row is some(number) { "{file}, row {number}" } else { file }
}

pub Mistake is Shown {
  fn text(self) -> LogLine {
    if @place() is some(place) { "{place}: {@what}" } else { "{@what}" }
  }
}

// `number` is the one that a spreadsheet shows. `cells` go by column, and lack any that can't be
// told, for which there's a mistake already. `faults` has a sentence for each thing that's wrong.
pub data Row { number: Size, cells: Map<Text, Text> = Map(), faults: List<Text> = [] }

pub data RecordFile { name: Text = "", rows: List<Row> = [] }

pub fn RecordFile.mistakes(self) -> List<Mistake> {
  @rows
    .filter(row => not row.faults.is_empty())
    .map(row => Mistake { file: @name, row: row.number, what: row.faults.join(" ") })
}

// Returns the file of each kind, and the mistakes that are in whole files.
pub fn tell_apart(sources: [Source]) -> (Map<Kind, RecordFile>, List<Mistake>) {
  var files = Map<Kind, RecordFile>(), mistakes = List<Mistake>()
  for source in sources {
    faults = add_file(edit files, source)
    if not faults.is_empty() {
      mistakes.push(Mistake { file: source.name, what: faults.join(" ") })
    }
  }

  for kind in Kind.all {
    if files.has(kind) { continue }
    columns = kind.columns().join(", ")
    mistakes.push(Mistake { what: "The {kind.name} are missing. Their headings are {columns}." })
  }

  (files, mistakes)
}

// Returns what's wrong with the file as a whole.
fn add_file(edit files: Map<Kind, RecordFile>, source: Source) -> List<Text> {
  text = source.text else return ["It can't be read. Save it as CSV UTF-8."]

  // Excel separates cells by semicolons in countries that write a decimal comma.
  grid = read_grid(text, ',')
    else read_grid(text, ';')
    else return ["It doesn't begin with the headings of releases, fixes or installations."]
  if files.get(grid.kind) is some(first) {
    return ["It's a second file of {grid.kind.name}, after {first.name}."]
  }

  var faults = List<Text>(), positions = Map<Text, Size>()
  for column in grid.kind.columns() {
    match (grid.headings.find(column), grid.headings.count(it => it == column)) {
      (none, _) => faults.push("It has no column called {column}.")
      (some(position), 1) => positions[column] = position
      else => faults.push("It has more than one column called {column}.")
    }
  }

  if grid.rows.is_empty() { faults.push("It has no rows.") }
  rows = grid.rows.map(it => by_column(it, positions, grid.headings.size, grid.separator))
  files[grid.kind] = RecordFile { name: source.name, rows }
  faults
}

type Cells = split(List<Text>) | unreadable(why: Text)
data RawRow { number: Size, cells: Cells }
data Grid { kind: Kind, separator: csv.Separator, headings: List<Text>, rows: List<RawRow> }

// Returns none unless the first row has some of a kind's headings.
fn read_grid(text: Str, separator: csv.Separator) -> Grid? {
  rows = split_rows(text, separator)
  :split(first) = (try rows.first()).cells else return none
  headings = first.map(it => unicode.lower(it))

  // An extra column may be named like another kind's, so a full set counts before a larger part.
  kind = try Kind.all.max_by(kind => {
    found = kind.columns().count(it => headings.has(it))
    (found == kind.columns().size, found)
  })

  if not kind.columns().any(it => headings.has(it)) { return none }
  Grid { kind, separator, headings, rows: rows[1..] }
}

// Returns the rows that aren't empty. A reader stops at a misplaced quote, so a new one takes over
// on the next line.
fn split_rows(text: Str, separator: csv.Separator) -> List<RawRow> {
  tidy = csv.repair(text, separator, csv.Leniency { trim_around_quotes: true })
  var rows = List<RawRow>(), rest: Str = tidy, rows_before = 0
  loop {
    var reader = csv.reader(rest, separator)
    loop {
      has_row = reader.next() catch e {
        rows_before += reader.row_number
        rows.push(RawRow { number: rows_before, cells: :unreadable("{e.kind.message()}") })
        for _ in 0..e.line { rest = rest.cut('\n').1 else "" }
        break
      }

      if not has_row { return rows }
      cells = reader.row.map(plain_cell)
      if cells.all(it => it.is_empty()) { continue }
      rows.push(RawRow { number: rows_before + reader.row_number, cells: :split(cells) })
    }
  }
}

// A download has a ' before whatever a spreadsheet would run as a formula. That comes off, but one
// that a download wouldn't have put there is part of the text, as in '76 Trucking.
fn plain_cell(cell: Str) -> Text {
  trimmed = unicode.trim(cell)
  if not trimmed.has('\'') { return trimmed }
  unmarked = csv.unescape_formula(trimmed)
  var sheet = csv.Writer.for_people(',')
  sheet.write_row([unmarked])
  written = csv.rows(sheet.take_text(), ',') catch _ { panic("a written row can be read") }
  if written == [[trimmed]] { unicode.trim(unmarked) } else { trimmed }
}

// A row of the wrong length may have lost a plan, or had a title or a list split at a comma.
fn by_column(
  row: RawRow,
  positions: Map<Text, Size>,
  width: Size,
  separator: csv.Separator,
) -> Row {
  // No cell is ever dropped without a word, whatever is in it.
  claim if row.cells is :split(cells) and cells.size > width { not result.faults.is_empty() }

  separator_name = if separator == ';' { "semicolon" } else { "comma" }
  fault = match row.cells {
    :unreadable(why) => "It can't be read, because {why}."
    :split(cells) if positions.any((_, position) => position >= cells.size) =>
      "It has too few cells."
    :split(cells) if cells.size > width =>
      "It has too many cells. Put quotes around any that has a {separator_name}."
    :split(cells) => return Row {
      number: row.number,
      cells: Map.of(positions.keys(), it => (it, cells[positions[it]])),
    }
  }

  Row { number: row.number, faults: [fault] }
}
