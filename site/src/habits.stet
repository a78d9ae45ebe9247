// The sample's installations are written as habits, and not as dated rows. This makes up the rows,
// which reading.stet then reads as it does anyone's.
import csv
import ./customers { Installation, Status }
import ./files { Mistake, Source }
import ./names { name_key }
import ./reading { read_records, read_releases_alone }
import ./records { Vendor }
import ./releases { Day, Line, Release, Version, lines_of }
import ./writing { installations_file, site_rows }

// One site's habits. It takes each patch of its own line `patch_lag` days after that's published.
// It plans to move to the latest patch of `planned_line` that it has finished testing, which takes
// `testing_lag` days.
data Habits {
  customer: Text,
  site: Text,
  modules: Text,
  line: Text,
  patch_lag: u8,
  planned_line: Text?,
  testing_lag: u8,
}

Habits is csv.Csv

// This is only for the sample, and runs when the page is built. It fails with the first mistake.
pub fn read_sample(releases_file: Str, fixes_file: Str, habits_file: Str) -> Vendor {
  all_habits = csv.decode<Habits>(habits_file, ',')
  refuse_repeated_sites(all_habits)

  releases = Source { name: "releases", text: releases_file }
  fixes = Source { name: "fixes", text: fixes_file }
  sources = [releases, fixes, dated_rows(all_habits, releases)]
  vendor = read_records(sources) catch refusal { fail refusal.mistakes[0] }
  refuse_unknown_modules(vendor)
  vendor
}

// The reader could take two rows of habits for one site's history.
fn refuse_repeated_sites(all_habits: [Habits]) {
  var sites = Set<(Text, Text)>()
  for habits in all_habits {
    if not sites.add((name_key(habits.customer), name_key(habits.site))) {
      refuse("{habits.site} comes twice in the sites of {habits.customer}")
    }
  }
}

// Opened records only get a notice for this, but the sample should never need one.
fn refuse_unknown_modules(vendor: Vendor) {
  for module in vendor.customers.flat_map(it => it.installations).flat_map(it => it.modules) {
    if not vendor.fixes.any(it => it.module == module) { refuse("{module} isn't a module") }
  }
}

// Returns the file of installations that these habits lead to.
fn dated_rows(all_habits: [Habits], releases: Source) -> Source {
  known = read_releases_alone(releases) catch refusal { fail refusal.mistakes[0] }
  rows = all_habits.flat_map(habits => {
    site_rows(habits.customer, installation_of(habits, known.releases), known.labels)
  })

  Source { name: "dated rows", text: installations_file(rows) }
}

fn installation_of(habits: Habits, releases: [Release]) -> Installation {
  modules = habits.modules.words().list().map(it => Text(it))
  Installation { site: habits.site, modules, history: history_of(habits, releases) }
}

fn history_of(habits: Habits, releases: [Release]) -> List<Status> {
  line = released_line(habits.line, releases)
  planned_line = habits.planned_line.map(it => released_line(it, releases))
  if habits.planned_line is some(word) and planned_line is some(planned) and planned <= line {
    refuse("{habits.customer} plans to go to {word}, which isn't newer than {habits.line}")
  }

  own = releases.filter(it => it.version.line == line)
  wanted = releases.filter(it => it.version.line == planned_line)
  first = own.min_by(it => it.published) else panic("a released line has a release")

  var changes: List<Day> = [first.published]
  for release in own { changes.push(release.published + habits.patch_lag) }
  for release in wanted { changes.push(release.published + habits.testing_lag) }

  Set.of(changes).keys().filter(day => first.is_out(day)).sorted().map(day => Status {
    since: day,
    running: latest(own, day - habits.patch_lag) else first.version,
    planned: latest(wanted, day - habits.testing_lag),
  })
}

fn latest(releases: [Release], day: Day) -> Version? {
  releases.filter(it => it.is_out(day)).map(it => it.version).max()
}

// A planned line with no releases would give rows with no plan, which the reader would accept.
fn released_line(word: Str, releases: [Release]) -> Line {
  lines_of(releases).first_where(it => Line.parse(word) == it) else refuse("{word} has no releases")
}

fn refuse(what: Str) -> never { fail Mistake { what } }
