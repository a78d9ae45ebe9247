// Reads the sample's three files, in which an installation is written as its habits.
import csv
import time
import unicode
import ./customers { Customer, Installation, Status }
import ./fixes { Fix, Module, Severity }
import ./records { Vendor }
import ./releases { Day, Line, Release, Version, lines_of }

pub data Mistake { what: Text }

pub Mistake is Shown {
  fn text(self) -> LogLine { "{@what}" }
}

data ReleaseRow { version: Text, published: time.Date }
ReleaseRow is csv.Csv

data FixRow {
  id: Int,
  severity: Severity,
  module: Text,
  title: Text,
  faulty_lines: Text,
  repairs: Text,
}

FixRow is csv.Csv

// An installation's history is made up from its habits. It takes each patch of its own line
// `patch_lag` days after that's published. It plans to move to the latest patch of `planned_line`
// that it has finished testing, which takes `testing_lag` days.
data InstallationRow {
  customer: Text,
  site: Text,
  modules: Text,
  line: Text,
  patch_lag: u8,
  planned_line: Text?,
  testing_lag: u8,
}

InstallationRow is csv.Csv

pub fn read_vendor(releases_file: Str, fixes_file: Str, installations_file: Str) -> Vendor {
  releases = read_releases(csv.decode<ReleaseRow>(releases_file, ','))
  fixes = csv.decode<FixRow>(fixes_file, ',').map(row => read_fix(row, releases))
  refuse_repeats(fixes.map(it => it.label()), "the fixes")
  customers = read_customers(csv.decode<InstallationRow>(installations_file, ','), releases, fixes)
  Vendor { releases, fixes, customers }
}

// Returns the releases in order of version.
fn read_releases(rows: [ReleaseRow]) -> List<Release> {
  releases = rows.map(read_release).sorted_by(it => it.version)
  refuse_repeats(releases.map(it => it.version.label()), "the releases")
  for i in 1..releases.size {
    (before, after) = (releases[i - 1], releases[i])
    if before.version.line == after.version.line and after.published < before.published {
      refuse("{after.version.label()} can't come out before {before.version.label()}")
    }
  }

  releases
}

fn read_release(row: ReleaseRow) -> Release {
  version = Version.parse(row.version) else refuse("{row.version} isn't a version")
  Release { version, published: row.published.day_number() }
}

fn read_fix(row: FixRow, releases: [Release]) -> Fix {
  lines = required(row.faulty_lines, "the faulty lines of fix {row.id}")
  fix = Fix {
    id: row.id,
    title: required(row.title, "the title of fix {row.id}"),
    severity: row.severity,
    module: required(row.module, "the module of fix {row.id}"),
    faulty_lines: words_in(lines).map(it => find_line(it, releases)),
    repairs: words_in(row.repairs).map(it => find_version(it, releases)),
  }

  if fix.repairs.first_where(it => not fix.has_bug(it)) is some(repair) {
    refuse("fix {row.id} has a repair in {repair.label()}, whose line isn't listed as faulty")
  }

  fix
}

// A customer goes by the first of its rows' spellings.
fn read_customers(rows: [InstallationRow], releases: [Release], fixes: [Fix]) -> List<Customer> {
  var customers = Map<Text, Customer>()
  for row in rows {
    name = required(row.customer, "the customer at {row.site}")
    modules = required(row.modules, "the modules of {name}")
    edit customer =
      customers.get_or_insert(unicode.name_key(name), Customer { name, installations: [] })
    customer.installations.push(Installation {
      site: required(row.site, "a site of {name}"),
      modules: words_in(modules).map(it => find_module(it, fixes)),
      history: history_of(row, releases),
    })

    refuse_repeats(customer.installations.map(it => it.site), "the sites of {name}")
  }

  customers.values()
}

fn history_of(row: InstallationRow, releases: [Release]) -> List<Status> {
  line = find_line(row.line, releases)
  planned_line = row.planned_line.map(it => find_line(it, releases))
  if planned_line is some(planned) and planned <= line {
    refuse("{row.customer} plans to go to {planned.label()}, which isn't newer than {row.line}")
  }

  own = releases.filter(it => it.version.line == line)
  wanted = releases.filter(it => it.version.line == planned_line)
  first = own.min_by(it => it.published) else panic("a line that was found has a release")

  var changes: List<Day> = [first.published]
  for release in own { changes.push(release.published + row.patch_lag) }
  for release in wanted { changes.push(release.published + row.testing_lag) }

  Set.of(changes).keys().filter(day => first.is_out(day)).sorted().map(day => Status {
    since: day,
    running: latest(own, day - row.patch_lag) else first.version,
    planned: latest(wanted, day - row.testing_lag),
  })
}

fn latest(releases: [Release], day: Day) -> Version? {
  releases.filter(it => it.is_out(day)).map(it => it.version).max()
}

// A version that matched nothing would read as no plan, no bug or no repair, so it's looked up.
fn find_line(text: Str, releases: [Release]) -> Line {
  lines_of(releases).first_where(it => it.label() == text) else refuse("{text} has no releases")
}

fn find_version(text: Str, releases: [Release]) -> Version {
  releases.first_where(it => it.version.label() == text)?.version
    else refuse("{text} isn't a release")
}

fn find_module(text: Str, fixes: [Fix]) -> Module {
  fixes.first_where(it => it.module == text)?.module else refuse("{text} isn't a module")
}

fn words_in(cell: Str) -> List<Text> {
  words = cell.words().list().map(it => Text(it))
  refuse_repeats(words, "\"{cell}\"")
  words
}

fn refuse_repeats(names: [Text], list: Str) {
  var seen = Set<Text>()
  for name in names {
    if not seen.add(unicode.name_key(name)) { refuse("{name} comes twice in {list}") }
  }
}

fn required(cell: Str, what: Str) -> Text {
  text = unicode.trim(cell)
  if text.is_empty() { refuse("{what} can't be blank") }
  text
}

fn refuse(what: Str) -> never { fail Mistake { what } }
