// Reads a vendor's records from three CSV files, and refuses those that have a mistake.
import csv
import time
import ./customers { Customer, Installation, Status }
import ./fixes { Fix, Module, Severity }
import ./records { Vendor }
import ./releases { Day, Line, Release, Version }

pub data Mistake { what: Text }

pub Mistake is Shown {
  fn text(self) -> LogLine { "{@what}" }
}

data ReleaseRow { version: Text, published: time.Date }
ReleaseRow is csv.Csv

data FixRow {
  id: Int,
  severity: Severity,
  module: Module,
  title: Text,
  faulty_lines: Text,
  repairs: Text,
}

FixRow is csv.Csv

// An installation's history is made up from its habits. It takes each patch of its own line
// `patch_lag` days after that's published. It plans to move to the latest patch of `planned_line`
// that it has finished testing, which takes `testing_lag` days.
data InstallationRow {
  customer: Text,
  site: Text,
  modules: Text,
  line: Text,
  patch_lag: u8,
  planned_line: Text?,
  testing_lag: u8,
}

InstallationRow is csv.Csv

pub fn read_vendor(releases_file: Str, fixes_file: Str, installations_file: Str) -> Vendor {
  releases = csv.decode<ReleaseRow>(releases_file, ',').map(read_release)
  Vendor {
    releases: releases.sorted_by(it => it.version),
    fixes: csv.decode<FixRow>(fixes_file, ',').map(read_fix),
    customers: read_customers(csv.decode<InstallationRow>(installations_file, ','), releases),
  }
}

fn read_release(row: ReleaseRow) -> Release {
  Release { version: read_version(row.version), published: row.published.day_number() }
}

fn read_fix(row: FixRow) -> Fix {
  Fix {
    id: row.id,
    title: row.title,
    severity: row.severity,
    module: row.module,
    faulty_lines: row.faulty_lines.words().list().map(read_line),
    repairs: row.repairs.words().list().map(read_version),
  }
}

fn read_customers(rows: [InstallationRow], releases: [Release]) -> List<Customer> {
  var installations = Map<Text, List<Installation>>()
  for row in rows {
    installations.get_or_insert(row.customer, []).push(Installation {
      site: row.site,
      modules: row.modules.words().list().map(read_module),
      history: history_of(row, releases),
    })
  }

  installations.map((name, sites) => Customer { name, installations: sites })
}

fn history_of(row: InstallationRow, releases: [Release]) -> List<Status> {
  line = read_line(row.line)
  planned_line = row.planned_line.map(read_line)
  if planned_line is some(planned) and planned <= line {
    refuse("{row.customer} plans to go to {planned.label()}, which isn't newer than {row.line}")
  }

  own = releases.filter(it => it.version.line == line)
  wanted = releases.filter(it => it.version.line == planned_line)
  first = own.min_by(it => it.published) else refuse("{row.line} has no releases")

  var changes: List<Day> = [first.published]
  for release in own { changes.push(release.published + row.patch_lag) }
  for release in wanted { changes.push(release.published + row.testing_lag) }

  changes.filter(day => first.is_out(day)).sorted().map(day => Status {
    since: day,
    running: latest(own, day - row.patch_lag) else first.version,
    planned: latest(wanted, day - row.testing_lag),
  })
}

fn latest(releases: [Release], day: Day) -> Version? {
  releases.filter(it => it.is_out(day)).map(it => it.version).max()
}

fn read_line(text: Str) -> Line { Line.parse(text) else refuse("{text} isn't a line") }

fn read_version(text: Str) -> Version { Version.parse(text) else refuse("{text} isn't a version") }

fn read_module(text: Str) -> Module { Module.from_name(text) else refuse("{text} isn't a module") }

fn refuse(what: Str) -> never { fail Mistake { what } }
