// Reads the sample's three files. Its installations are written as habits, so their dated rows are
// made up here, and then read as anyone's are.
import csv
import ./customers { Customer, Installation, Status }
import ./files { Mistake, Source }
import ./names { name_key }
import ./reading { read_records, read_releases_alone }
import ./records { Vendor }
import ./releases { Day, Line, Release, Version, lines_of }
import ./writing { installations_file }

// An installation's history is made up from its habits. It takes each patch of its own line
// `patch_lag` days after that's published. It plans to move to the latest patch of `planned_line`
// that it has finished testing, which takes `testing_lag` days.
data InstallationRow {
  customer: Text,
  site: Text,
  modules: Text,
  line: Text,
  patch_lag: u8,
  planned_line: Text?,
  testing_lag: u8,
}

InstallationRow is csv.Csv

pub fn read_vendor(releases_file: Str, fixes_file: Str, habits_file: Str) -> Vendor {
  releases_source = Source { name: "releases", text: releases_file }
  catalog = read_releases_alone(releases_source) catch refusal { fail refusal.mistakes[0] }
  rows = csv.decode<InstallationRow>(habits_file, ',')
  var sites = Set<(Text, Text)>()
  for row in rows {
    if not sites.add((name_key(row.customer), name_key(row.site))) {
      refuse("{row.site} comes twice in the sites of {row.customer}")
    }
  }

  dated_rows = installations_file(rows.map(it => follow(it, catalog.releases)), catalog.labels)
  sources = [
    releases_source,
    Source { name: "fixes", text: fixes_file },
    Source { name: "dated rows", text: dated_rows },
  ]
  vendor = read_records(sources) catch refusal { fail refusal.mistakes[0] }
  for module in vendor.customers.flat_map(it => it.installations).flat_map(it => it.modules) {
    if not vendor.fixes.any(it => it.module == module) { refuse("{module} isn't a module") }
  }

  vendor
}

fn follow(row: InstallationRow, releases: [Release]) -> Customer {
  modules = row.modules.words().list().map(it => Text(it))
  site = Installation { site: row.site, modules, history: history_of(row, releases) }
  Customer { name: row.customer, installations: [site] }
}

fn history_of(row: InstallationRow, releases: [Release]) -> List<Status> {
  line = find_line(row.line, releases)
  planned_line = row.planned_line.map(it => find_line(it, releases))
  if planned_line is some(planned) and planned <= line {
    refuse("{row.customer} plans to go to a version that isn't newer than {row.line}")
  }

  own = releases.filter(it => it.version.line == line)
  wanted = releases.filter(it => it.version.line == planned_line)
  first = own.min_by(it => it.published) else panic("a line that was found has a release")

  var changes: List<Day> = [first.published]
  for release in own { changes.push(release.published + row.patch_lag) }
  for release in wanted { changes.push(release.published + row.testing_lag) }

  Set.of(changes).keys().filter(day => first.is_out(day)).sorted().map(day => Status {
    since: day,
    running: latest(own, day - row.patch_lag) else first.version,
    planned: latest(wanted, day - row.testing_lag),
  })
}

fn latest(releases: [Release], day: Day) -> Version? {
  releases.filter(it => it.is_out(day)).map(it => it.version).max()
}

// A version that matched nothing would read as no plan, no bug or no repair, so it's looked up.
fn find_line(text: Str, releases: [Release]) -> Line {
  lines_of(releases).first_where(it => Line.parse(text) == it) else refuse("{text} has no releases")
}

fn refuse(what: Str) -> never { fail Mistake { what } }
