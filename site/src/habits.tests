import csv
import ./calendar { day_of }
import ./helpers { version }
import ./sample { vendor }

const releases_file = """
  version,published
  1.0.0,2026-01-01
  1.0.1,2026-02-01
  2.0.0,2026-01-15
  2.0.1,2026-03-01
  3.0.0,2026-02-15
  """

const fixes_file = """
  id,severity,module,title,faulty_lines,repairs
  1,high,tax,A wrong rate,1.0 2.0 3.0,1.0.1 2.0.1
  2,low,payroll,A late payslip,2.0 3.0,2.0.1
  """

const habits_file = """
  customer,site,modules,line,patch_lag,planned_line,testing_lag
  Café Acme,Shop,tax,1.0,0,2.0,0
  Café Acme,Depot,tax payroll,1.0,5,3.0,5
  Birch,Office,payroll,2.0,0,,0
  """

// Reads the three files above, with a slip in whichever has the text `right`.
fn read_with(right: Str, wrong: Str) -> Vendor {
  files = [releases_file, fixes_file, habits_file]
  expect files.count(it => it.contains(right)) == 1
  read_sample(
    releases_file.replace(right, wrong),
    fixes_file.replace(right, wrong),
    habits_file.replace(right, wrong),
  )
}

test "sound records are read, with a customer's sites together" {
  read = read_sample(releases_file, fixes_file, habits_file)
  expect (read.releases.size, read.fixes.size) == (5, 2)
  expect read.customers.map(it => "{it.name} {it.installations.size}") == ["Café Acme 2", "Birch 1"]
}

test "a word that can't be read is refused by name" {
  expect read_with("tax payroll", "tax payrol") fails Mistake { what: "payrol isn't a module", .. }
}

test "a plan to go backward, or to stay in the same version, is refused" {
  expect read_with("2.0,0,,0", "2.0,0,{each("1.0", "2.0")},0") fails Mistake { .. }
}

test "a plan for a version that doesn't exist is refused" {
  expect read_with("1.0,0,2.0,0", "1.0,0,2.2,0") fails Mistake { .. }
}

test "a bug in a version that doesn't exist is refused" {
  expect read_with("payslip,2.0 3.0", "payslip,2.0 3.1") fails Mistake { .. }
}

test "a site with no modules is refused" {
  expect read_with("Shop,tax", "Shop,") fails Mistake { .. }
}

test "a customer is one customer, however the rows write the name" {
  spelling = each("café acme", "Café Acme ", "Cafe\u{301} Acme")
  read = read_with("Café Acme,Depot", "{spelling},Depot")
  expect read.customers.map(it => "{it.name} {it.installations.size}") == ["Café Acme 2", "Birch 1"]
}

test "a release can't have two dates" {
  expect read_with("3.0.0,2026-02-15", "3.0.0,2026-02-15\n2.0.1,2026-01-20") fails Mistake { .. }
}

test "a patch can't come out before the one that it follows" {
  expect read_with("2.0.1,2026-03-01", "2.0.1,2026-01-14") fails Mistake { .. }
}

test "a repair can't be in a version that's said to lack the bug" {
  expect read_with("payslip,2.0 3.0", "payslip,3.0") fails Mistake { .. }
}

// Returns the file with each change that `slips` makes to one cell, given its column's name.
fn with_each_slip(file: Str, slips: fn(Str, Str) -> List<Text>) -> List<Text> {
  rows = csv.rows(file, ',')
  var files = List<Text>()
  for row in 1..rows.size {
    for column, name in rows[0] {
      for slip in slips(name, rows[row][column]) {
        var changed = copy rows
        changed[row][column] = slip
        files.push(changed.map(it => it.join(",")).join("\n"))
      }
    }
  }

  files
}

// Returns how many slips were tried.
fn expect_each_refused(slips: fn(Str, Str) -> List<Text>) -> Size {
  bad_fixes = with_each_slip(fixes_file, slips)
  for file in bad_fixes { expect read_sample(releases_file, file, habits_file) fails _ }

  bad_sites = with_each_slip(habits_file, slips)
  for file in bad_sites { expect read_sample(releases_file, fixes_file, file) fails _ }

  bad_fixes.size + bad_sites.size
}

test "wherever a version or a release is named, it has to be one that's on record" {
  tried = expect_each_refused((_, cell) => {
    named = cell.words().list().filter(it => it.has('.'))
    named.map(it => cell.replace(it, "{it}9"))
  })

  expect tried == 13
}

test "no cell may be blank, but for a plan or a fix's repairs" {
  blank = each("", " ")
  tried = expect_each_refused((column, _) => {
    if column is "planned_line" | "repairs" { [] } else { [blank] }
  })

  expect tried == 28
}

test "no row of any file may be given twice" {
  files: List<Text> = [releases_file, fixes_file, habits_file]
  for row in files.flat_map(file => file.lines()[1..].map(it => Text(it))) {
    expect read_with(row, "{row}\n{row}") fails Mistake { .. }
  }
}

test "no list may name anything twice" {
  tried = expect_each_refused((column, cell) => {
    is_list = column is "faulty_lines" | "repairs" | "modules"
    if is_list { cell.words().list().map(it => "{cell} {it}") } else { [] }
  })

  expect tried == 12
}

test "an installation follows its habits" {
  habits = Habits {
    customer: "Acme",
    site: "Head office",
    modules: "tax",
    line: "7.4",
    patch_lag: 10,
    planned_line: "9.0",
    testing_lag: 3,
  }

  site = installation_of(habits, vendor.releases)
  expect site.status_on(day_of("2026-07-16"))?.running == version("7.4.9")
  expect site.status_on(day_of("2026-07-17"))?.running == version("7.4.10")
  expect site.status_on(day_of("2026-07-23"))?.planned is none
  expect site.status_on(day_of("2026-07-24"))?.planned == version("9.0.0")
}
