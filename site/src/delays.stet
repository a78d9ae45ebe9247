// How long newer lines waited for fixes that an older line already had.
import ./filter { Filter }
import ./fixes { Fix }
import ./releases { Day, Line, Release, Upgrade, possible_upgrades }
import ./records { Vendor }

// One line's wait for one fix. `source` is the first release of an older line to have the fix, and
// `arrival` is the first of this line, or none if it's still waiting.
pub data Delay { key line: Line, source: Release, arrival: Release?, days: Size }

pub fn Delay.is_open(self) -> Bool { @arrival is none }

// On this day the line is out, and lacks a fix that an older line has.
spec fn is_waiting(releases: [Release], fix: Fix, line: Line, day: Day) -> Bool {
  releases.any(it => it.published <= day and it.version.line == line)
    and releases.any(
      it => it.published <= day and it.version.line < line and fix.has_repair(it.version)
    )
    and not releases.any(
      it => it.published <= day and it.version.line == line and fix.has_repair(it.version)
    )
}

// Returns none if the line has nothing to wait for: it never had the bug, it isn't out yet, or no
// older line has the fix. Releases after `day` aren't known yet, so they play no part.
pub fn delay_for(releases: [Release], fix: Fix, line: Line, day: Day) -> Delay? {
  spec known = releases.filter(it => it.published <= day)
  claim (result is not none)
    == (fix.faulty_lines.has(line)
      and known.any(it => it.version.line == line)
      and known.any(it => it.version.line < line and fix.has_repair(it.version)))
  claim if result is some(delay) {
    delay.is_open() == not known.any(it => it.version.line == line and fix.has_repair(it.version))
  }

  // The days that are counted are just those before today on which the line was waiting.
  claim if result is some(delay) {
    ended = delay.arrival?.published else day
    every past: Day {
      (past < day and is_waiting(releases, fix, line, past)) == (ended - delay.days <= past < ended)
    }
  }

  // The sheet says "Repaired in" this release, which is as good as recommending it.
  claim if result?.arrival is some(release) {
    known.has(release) and release.version.line == line and fix.has_repair(release.version)
  }

  // The two releases that the page names were the first to have the fix, there and here.
  claim if result is some(delay) {
    known.has(delay.source)
      and delay.source.version.line < line
      and fix.has_repair(delay.source.version)
  }

  claim if result is some(delay) {
    every other in known {
      if fix.has_repair(other.version) {
        (if other.version.line < line { delay.source.published <= other.published })
          and (if other.version.line == line {
            delay.arrival is some(first) and first.published <= other.published
          })
      }
    }
  }

  if not fix.faulty_lines.has(line) { return none }
  out = out_by_date(releases, day)
  repaired = having(fix, out)
  prove every it in out { known.has(it) }
  prove every it in known { out.has(it) }
  prove every it in repaired { known.has(it) and fix.has_repair(it.version) }
  prove every it in known { repaired.has(it) == fix.has_repair(it.version) }
  prove every past: Day {
    if past < day {
      is_waiting(releases, fix, line, past) == is_waiting_among(out, repaired, line, past)
    }
  }

  delay_among(out, repaired, line, day)
}

spec fn is_by_date(releases: [Release]) -> Bool {
  every later in 0..releases.size {
    every earlier in 0..later { releases[earlier].published <= releases[later].published }
  }
}

fn out_by_date(releases: [Release], day: Day) -> List<Release> {
  claim is_by_date(result)
  claim every it: Release { result.has(it) == (releases.has(it) and it.published <= day) }

  releases.filter(it => it.is_out(day)).sorted_by(it => it.published)
}

fn having(fix: Fix, releases: [Release]) -> List<Release> {
  claim if is_by_date(releases) { is_by_date(result) }
  claim every it: Release {
    result.has(it) == (releases.has(it) and fix.has_repair(it.version))
  }

  releases.filter(it => fix.has_repair(it.version))
}

spec fn is_waiting_among(out: [Release], repaired: [Release], line: Line, day: Day) -> Bool {
  out.any(it => it.published <= day and it.version.line == line)
    and repaired.any(it => it.published <= day and it.version.line < line)
    and not repaired.any(it => it.published <= day and it.version.line == line)
}

// `out` has the published releases in order of date, and `repaired` those of them that have the
// fix. Both serve for all of a fix's lines.
fn delay_among(out: [Release], repaired: [Release], line: Line, day: Day) -> Delay? {
  proved require is_by_date(out) and is_by_date(repaired)
  proved require repaired.all(it => it.published <= day)
  claim (result is not none)
    == (out.any(it => it.version.line == line) and repaired.any(it => it.version.line < line))
  claim if result is some(delay) {
    delay.line == line
      and delay.source == first_out(repaired, it => it.version.line < line)
      and delay.arrival == first_out(repaired, it => it.version.line == line)
  }

  claim if result is some(delay) {
    ended = delay.arrival?.published else day
    every past: Day {
      (past < day and is_waiting_among(out, repaired, line, past))
        == (ended - delay.days <= past < ended)
    }
  }

  launch = try first_out(out, it => it.version.line == line)
  source = try first_out(repaired, it => it.version.line < line)
  arrival = first_out(repaired, it => it.version.line == line)

  // A line can't be late before it exists, and one that had the fix first didn't wait at all.
  start = max(source.published, launch.published)
  end = arrival?.published else day
  Delay { line, source, arrival, days: max(0, end - start) }
}

// A lost fix never goes unexplained: the destination's line always has a delay for it.
pub proof fn a_lost_fix_has_a_delay(releases: [Release], fix: Fix, upgrade: Upgrade, day: Day) {
  require possible_upgrades(releases, day).has(upgrade) and fix.is_lost_on(upgrade)
  claim delay_for(releases, fix, upgrade.to.line, day) is not none
}

// Returns the wanted release that came out first, among releases that are in order of date.
fn first_out(releases: [Release], is_wanted: fn(Release) -> Bool) -> Release? {
  claim (result is none) == not releases.any(is_wanted)
  claim if result is some(first) { releases.has(first) and is_wanted(first) }
  claim if result is some(first) and is_by_date(releases) {
    every other in releases { not is_wanted(other) or first.published <= other.published }
  }

  releases.first_where(is_wanted)
}

// A fix, and the wait for it in each newer line. There's at least one.
pub data FixDelays { fix: Fix, delays: List<Delay> }

pub fn FixDelays.is_open(self) -> Bool { @delays.any(it => it.is_open()) }

pub fn FixDelays.longest(self) -> Size {
  @delays.map(it => it.days).max() else panic("a row has a delay")
}

spec fn passes(vendor: Vendor, fix: Fix, line: Line, day: Day, filter: Filter) -> Bool {
  is_picked = possible_upgrades(vendor.releases, day).any(it => {
    (filter.from is none or filter.from == it.from)
      and (filter.to is none or filter.to == it.to)
      and it.to.line == line
      and fix.is_lost_on(it)
  })

  filter.admits_fix(fix) and (is_picked or (filter.from is none and filter.to is none))
}

// Returns the delays that pass the filter. If that picks upgrades, they're the delays of the fixes
// that those upgrades lose, in the lines that they go to.
pub fn delays_on(vendor: Vendor, day: Day, filter: Filter) -> List<FixDelays> {
  claim every row in result {
    vendor.fixes.has(row.fix) and not row.delays.is_empty() and every delay in row.delays {
      delay_for(vendor.releases, row.fix, delay.line, day) == delay
        and passes(vendor, row.fix, delay.line, day, filter)
    }
  }

  claim every fix in vendor.fixes {
    every line in fix.faulty_lines {
      if delay_for(vendor.releases, fix, line, day) is some(delay)
          and passes(vendor, fix, line, day, filter) {
        result.any(row => row.fix == fix and row.delays.has(delay))
      }
    }
  }

  // A wait that was listed twice would count twice in the summary.
  claim every fix in vendor.fixes {
    result.count(row => row.fix == fix) <= vendor.fixes.count(it => it == fix)
  }

  tested claim every row in result {
    every line in row.fix.faulty_lines {
      row.delays.count(it => it.line == line) <= row.fix.faulty_lines.count(it => it == line)
    }
  }

  upgrades = if filter.picks_upgrades() { possible_upgrades(vendor.releases, day) } else { [] }
  picked = upgrades.filter(it => filter.admits_upgrade(it))
  var found = List<FixDelays>()
  for at, fix in vendor.fixes {
    invariant every other: Fix {
      found.count(row => row.fix == other) <= vendor.fixes[..at].count(it => it == other)
    }

    invariant every done in vendor.fixes[..at] {
      every line in done.faulty_lines {
        if delay_for(vendor.releases, done, line, day) is some(delay)
            and passes(vendor, done, line, day, filter) {
          found.any(row => row.fix == done and row.delays.has(delay))
        }
      }
    }

    if not filter.admits_fix(fix) { continue }
    delays = delays_of(vendor.releases, fix, day)
      .filter(it => not filter.picks_upgrades() or is_lost_into(it.line, fix, picked))
    prove every line in fix.faulty_lines {
      if delay_for(vendor.releases, fix, line, day) is some(delay)
          and passes(vendor, fix, line, day, filter) {
        delays.has(delay)
      }
    }

    if not delays.is_empty() { found.push(FixDelays { fix, delays }) }
  }

  found
}

// Returns the delay of each of the fix's lines, and looks for its repaired releases just once.
fn delays_of(releases: [Release], fix: Fix, day: Day) -> List<Delay> {
  claim result == fix.faulty_lines.filter_map(line => delay_for(releases, fix, line, day))

  out = out_by_date(releases, day)
  repaired = having(fix, out)
  fix.faulty_lines.filter_map(line => delay_among(out, repaired, line, day))
}

fn is_lost_into(line: Line, fix: Fix, upgrades: [Upgrade]) -> Bool {
  upgrades.any(it => it.to.line == line and fix.is_lost_on(it))
}

// An open wait has no length yet, so it's kept out of the median.
pub data DelaySummary { open_count: Size, longest_open: Size?, median_closed: F64? }

pub fn summarize(rows: [FixDelays]) -> DelaySummary {
  all = rows.flat_map(it => it.delays)
  open = all.filter(it => it.is_open()).map(it => it.days)
  closed = all.filter(it => not it.is_open()).map(it => it.days)
  DelaySummary { open_count: open.size, longest_open: open.max(), median_closed: median(closed) }
}

fn median(numbers: [Size]) -> F64? {
  if numbers.is_empty() { return none }
  ordered = numbers.sorted()
  F64(ordered[(ordered.size - 1) / 2] + ordered[ordered.size / 2]) / 2.0
}
