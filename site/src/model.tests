// A slow and plain reading of the spec, which page tests compare the page with. It reads the
// sample's records, and calls none of the rules.
import ./customers { Installation, Status }
import ./fixes { Fix, Module, Severity }
import ./releases { Day, Line, Version }
import ./sample { vendor }

pub data Question { day: Day, severity: Severity? = none, module: Module? = none }

fn Question.fixes(self) -> List<Fix> {
  vendor.fixes
    .filter(fix => (@severity else fix.severity) == fix.severity)
    .filter(fix => (@module else fix.module) == fix.module)
}

fn line_rank(line: Line) -> Int { Int(line.major) * 100 + line.minor }

fn rank(version: Version) -> Int { line_rank(version.line) * 100 + version.patch }

fn published(day: Day) -> List<Version> {
  vendor.releases.filter(it => it.published <= day).map(it => it.version).sorted_by(rank)
}

fn is_repaired(fix: Fix, version: Version) -> Bool {
  fix.repairs.any(it => it.line == version.line and rank(it) <= rank(version))
}

fn is_broken(fix: Fix, version: Version) -> Bool {
  fix.faulty_lines.has(version.line) and not is_repaired(fix, version)
}

fn lost(fixes: [Fix], from: Version, to: Version) -> List<Fix> {
  fixes.filter(fix => is_repaired(fix, from) and is_broken(fix, to))
}

// What the grid's squares say, row by row.
pub fn Question.squares(self) -> List<Text> {
  var texts = List<Text>()
  for i, from in published(@day) {
    for to in published(@day)[i + 1..] {
      count = lost(@fixes(), from, to).size
      texts.push(if count == 0 { "" } else { "{count}" })
    }
  }

  texts
}

// What the rows of the table of customers say, in alphabetical order.
pub fn Question.customer_rows(self) -> List<Text> {
  var rows = List<Text>()
  for customer in vendor.customers {
    var upgrades = "", advice = "", all_lost = List<Fix>()
    for site in customer.installations {
      status = site.history.filter(it => it.since <= @day).last() else continue
      planned = status.planned else continue
      here = lost(@fixes(), status.running, planned).filter(fix => site.modules.has(fix.module))
      if here.is_empty() { continue }
      upgrades.add(" {status.running.label()} → {planned.label()}")
      advice.add(" {@recommendation(site, status)}")
      all_lost.extend(here)
    }

    worst =
      Severity.all.first_where(level => all_lost.any(it => it.severity == level)) else continue
    count = Set.of(all_lost.map(it => it.id)).size
    rows.push("{customer.name}{upgrades} {worst.label} {count}{advice}")
  }

  rows.sorted()
}

fn Question.recommendation(self, site: Installation, status: Status) -> Text {
  used = vendor.fixes.filter(fix => site.modules.has(fix.module))
  for to in published(@day) {
    if rank(to) > rank(status.running) and lost(used, status.running, to).is_empty() {
      return to.label()
    }
  }

  "None yet"
}

// What the bars of the delays say, in alphabetical order. Each wait is counted a day at a time.
pub fn Question.waits(self) -> List<Text> {
  past_year = List.filled_by(365, i => published(@day - 1 - i))
  today = published(@day)
  var texts = List<Text>()
  for fix in @fixes() {
    for line in fix.faulty_lines {
      if not is_due(fix, line, today) { continue }
      days = past_year.count(out => is_due(fix, line, out) and is_missing(fix, line, out))
      ending = if is_missing(fix, line, today) { " so far" } else { "" }
      texts.push("{line.label()} {days.with_noun("day", "days")}{ending}")
    }
  }

  texts.sorted()
}

fn is_due(fix: Fix, line: Line, out: [Version]) -> Bool {
  out.any(it => it.line == line)
    and out.any(it => line_rank(it.line) < line_rank(line) and is_repaired(fix, it))
}

fn is_missing(fix: Fix, line: Line, out: [Version]) -> Bool {
  not out.any(it => it.line == line and is_repaired(fix, it))
}
