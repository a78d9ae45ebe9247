import ./calendar { day_of }
import ./helpers { version }
import ./sample { vendor }
import ./small { with_each_slip }

const releases_file = """
  version,published
  1.0.0,2026-01-01
  1.0.1,2026-02-01
  2.0.0,2026-01-15
  2.0.1,2026-03-01
  3.0.0,2026-02-15
  """

const fixes_file = """
  id,severity,module,title,faulty_lines,repairs
  1,high,tax,A wrong rate,1.0 2.0 3.0,1.0.1 2.0.1
  2,low,payroll,A late payslip,2.0 3.0,2.0.1
  """

const habits_file = """
  customer,site,modules,line,patch_lag,planned_line,testing_lag
  Café Acme,Shop,tax,1.0,0,2.0,0
  Café Acme,Depot,tax payroll,1.0,5,3.0,5
  Birch,Office,payroll,2.0,0,,0
  """

// Reads the three files above, with a slip in whichever has the text `right`.
fn read_with(right: Str, wrong: Str) -> Vendor {
  files = [releases_file, fixes_file, habits_file]
  expect files.count(it => it.contains(right)) == 1
  read_sample(
    releases_file.replace(right, wrong),
    fixes_file.replace(right, wrong),
    habits_file.replace(right, wrong),
  )
}

test "an installation follows its habits" {
  habits = Habits {
    customer: "Acme",
    site: "Head office",
    modules: "tax",
    line: "7.4",
    patch_lag: 10,
    planned_line: "9.0",
    testing_lag: 3,
  }

  site = installation_of(habits, vendor.releases)
  expect site.status_on(day_of("2026-07-16"))?.running == version("7.4.9")
  expect site.status_on(day_of("2026-07-17"))?.running == version("7.4.10")
  expect site.status_on(day_of("2026-07-23"))?.planned is none
  expect site.status_on(day_of("2026-07-24"))?.planned == version("9.0.0")
}

test "sound habits are read, with a customer's sites together" {
  read = read_sample(releases_file, fixes_file, habits_file)
  expect (read.releases.size, read.fixes.size) == (5, 2)
  expect read.customers.map(it => "{it.name} {it.installations.size}") == ["Café Acme 2", "Birch 1"]
}

test "a customer is one customer, however its habits write the name" {
  spelling = each("café acme", "Café Acme ", "Cafe\u{301} Acme")
  read = read_with("Café Acme,Depot", "{spelling},Depot")
  expect read.customers.map(it => "{it.name} {it.installations.size}") == ["Café Acme 2", "Birch 1"]
}

test "a habit's module that no fix has is refused by name" {
  expect read_with("tax payroll", "tax payrol") fails Mistake { what: "payrol isn't a module", .. }
}

test "a habit of planning to go backward, or to stay in the same version, is refused" {
  expect read_with("2.0,0,,0", "2.0,0,{each("1.0", "2.0")},0") fails Mistake { .. }
}

test "a habit of planning a version that doesn't exist is refused" {
  expect read_with("1.0,0,2.0,0", "1.0,0,2.2,0") fails Mistake { .. }
}

test "a site's habits may not be given twice" {
  for row in habits_file.lines()[1..] { expect read_with(row, "{row}\n{row}") fails Mistake { .. } }
}

// Returns how many slips were tried.
fn expect_each_refused(slips: fn(Str, Str) -> List<Text>) -> Size {
  files = with_each_slip(habits_file, slips)
  for file in files { expect read_sample(releases_file, fixes_file, file) fails _ }

  files.size
}

test "each version that habits name has to have releases" {
  tried = expect_each_refused((_, cell) => if cell.has('.') { ["{cell}9"] } else { [] })
  expect tried == 5
}

test "no cell of a site's habits may be blank, but for its plan" {
  blank = each("", " ")
  tried = expect_each_refused((column, _) => if column == "planned_line" { [] } else { [blank] })
  expect tried == 18
  expect read_with("Shop,tax", "Shop,{blank}") fails Mistake { .. }
}

test "a site's habits may not name a module twice" {
  tried = expect_each_refused((column, cell) => {
    if column == "modules" { cell.words().list().map(it => "{cell} {it}") } else { [] }
  })

  expect tried == 4
}

// reading.tests has each kind of mistake that these two files can have.
test "a mistake in the sample's releases or fixes stops it from being read" {
  expect read_with("2.0.1,2026-03-01", "2.0.1,2026-01-14") fails Mistake {
    what: "2.0.1 can't come out before 2.0.0.",
    ..,
  }

  expect read_with("payslip,2.0 3.0", "payslip,2.0 3.1") fails Mistake {
    what: "3.1 has no releases.",
    ..,
  }
}
