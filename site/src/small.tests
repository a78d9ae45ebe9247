// Records that are small enough to check by hand, and ways to change them.
import csv
import ./files { Source }

const releases_text = """
  version,published
  2.9.0,2025-11-03
  2.9.1,2026-01-12
  2.9.2,2026-03-02
  2.10.0,2025-12-01
  2.10.1,2026-02-09
  2.10.2,2027-04-06
  """

const fixes_text = """
  id,severity,module,title,faulty_lines,repairs
  11,Critical,Cold Chain,"Alarms stay silent, even when tested",2.9 2.10,2.9.1 2.10.1
  12,high,Routing,A closed road is still offered,2.9 2.10,2.9.2 2.10.2
  13,low,routing,Stops print in the wrong order,2.9,2.9.1
  """

const installations_text = """
  customer,site,modules,since,running,planned
  Acme Haulage,Depot,Cold Chain;Routing,2026-03-05,2.9.2,2.10.1
  Acme Haulage,Depot,Cold Chain;Routing,2026-01-15,2.9.1,2.10.0
  ACME HAULAGE,Port,cold chain,2026-01-20,2.9.1,2.10.0
  Birch Grocers,Main,Routing,2025-11-10,2.9.0,
  Birch Grocers,Main,Routing,2026-02-15,2.9.1,2.10.1
  Cove Fisheries,Main,Cold Chain; Invoicing,2026-02-10,2.10.1,
  Cove Fisheries,Main,Cold Chain; Invoicing,2026-03-04,2.9.1,2.9.2
  """

pub fn small_files() -> List<Source> { files_of(releases_text, fixes_text, installations_text) }

pub fn files_of(releases: Str, fixes: Str, installations: Str) -> List<Source> {
  [
    Source { name: "releases.csv", text: releases },
    Source { name: "fixes.csv", text: fixes },
    Source { name: "installations.csv", text: installations },
  ]
}

pub fn text_of(file: Source) -> Text { file.text else panic("a test's file is text") }

// Replaces `right` wherever it is in the one file that has it.
pub fn changed(files: [Source], right: Str, wrong: Str) -> List<Source> {
  if files.count(it => text_of(it).contains(right)) != 1 { panic("one file has to have that") }
  files.map(it => Source { ..it, text: text_of(it).replace(right, wrong) })
}

// Replaces each short text with its long one, in all three files.
pub fn renamed(files: [Source], pairs: [(Str, Str)]) -> List<Source> {
  files.map(file => {
    var text = text_of(file)
    for (short, long) in pairs { text = text.replace(short, long) }

    Source { ..file, text }
  })
}

pub fn with_four_mistakes() -> List<Source> {
  var files = changed(small_files(), "2027-04-06", "2027-04-06\n2.10.3,2026-01-01")
  files = changed(files, "12,high", "12,urgent")
  files = changed(files, "2026-01-15,2.9.1,2.10.0", "2026-01-15,2.9.1,2.10.1")
  changed(files, "2.9.1,2.9.2", "2.9.1,2.9.2\nbirch grocers,MAIN,Routing,2026-02-15,2.9.1,")
}

// The small records, with other rows of installations.
pub fn small_with(installations: Str) -> List<Source> {
  files_of(releases_text, fixes_text, installations)
}

const tied_releases = """
  version,published
  3.0.2,2026-03-02
  3.0.1,2026-03-02
  3.0.0,2026-01-19
  2.0.1,2026-02-02
  2.0.0,2026-01-05
  1.0.2,2026-03-02
  1.0.1,2026-02-02
  1.0.0,2026-01-05
  """

const tied_fixes = """
  id,severity,module,title,faulty_lines,repairs
  40,high,Tax,Rates are stale,1.0 2.0 3.0,1.0.1 2.0.1 3.0.1
  30,high,Tax,Totals are wrong,1.0 2.0 3.0,1.0.1 2.0.1 3.0.1
  20,low,Tax,Dates are cut off,1.0 3.0,1.0.2
  10,low,Tax,Labels overlap,1.0 3.0,1.0.2
  """

const tied_installations = """
  customer,site,modules,since,running,planned
  Acme,Main,Tax,2026-02-09,1.0.1,3.0.0
  """

// These releases tie on date and these fixes on severity. Both are listed from the highest down, so
// the files' order and the numbers' give different answers.
pub fn tied_files() -> List<Source> { files_of(tied_releases, tied_fixes, tied_installations) }

// Returns the file once for each change that `slips` makes to one cell, given its column's name.
pub fn with_each_slip(file: Str, slips: fn(Str, Str) -> List<Text>) -> List<Text> {
  rows = csv.rows(file, ',')
  var files = List<Text>()
  for row in 1..rows.size {
    for column, name in rows[0] {
      for slip in slips(name, rows[row][column]) {
        var slipped = copy rows
        slipped[row][column] = slip
        files.push(as_csv(slipped))
      }
    }
  }

  files
}

pub fn as_csv(rows: [List<Text>]) -> Text {
  var sheet = csv.Writer.for_programs(',')
  for row in rows { sheet.write_row(row) }

  sheet.take_text()
}
