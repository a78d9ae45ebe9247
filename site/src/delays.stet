// How long newer lines waited for fixes that an older line already had.
import ./filter { Filter }
import ./fixes { Fix }
import ./releases { Day, Line, Release, Upgrade, possible_upgrades }
import ./records { Vendor }

// One line's wait for one fix. `source` is the first release of an older line to have the fix, and
// `arrival` is the first of this line, or none if it's still waiting.
pub data Delay { key line: Line, source: Release, arrival: Release?, days: Size }

pub fn Delay.is_open(self) -> Bool { @arrival is none }

// On this day the line is out, and lacks a fix that an older line has.
spec fn is_waiting(releases: [Release], fix: Fix, line: Line, day: Day) -> Bool {
  releases.any(it => it.published <= day and it.version.line == line)
    and releases.any(
      it => it.published <= day and it.version.line < line and fix.has_repair(it.version)
    )
    and not releases.any(
      it => it.published <= day and it.version.line == line and fix.has_repair(it.version)
    )
}

// Returns none if the line has nothing to wait for: it never had the bug, it isn't out yet, or no
// older line has the fix. Releases after `day` aren't known yet, so they play no part.
pub fn delay_for(releases: [Release], fix: Fix, line: Line, day: Day) -> Delay? {
  spec known = releases.filter(it => it.published <= day)
  claim (result is not none)
    == (fix.faulty_lines.has(line)
      and known.any(it => it.version.line == line)
      and known.any(it => it.version.line < line and fix.has_repair(it.version)))
  claim if result is some(delay) {
    delay.is_open() == not known.any(it => it.version.line == line and fix.has_repair(it.version))
  }

  // The days that are counted are just those before today on which the line was waiting.
  claim if result is some(delay) {
    ended = delay.arrival?.published else day
    every past: Day {
      (past < day and is_waiting(releases, fix, line, past)) == (ended - delay.days <= past < ended)
    }
  }

  // The sheet says "Repaired in" this release, which is as good as recommending it.
  claim if result?.arrival is some(release) {
    known.has(release) and release.version.line == line and fix.has_repair(release.version)
  }

  // The two releases that the page names were the first to have the fix, there and here.
  claim if result is some(delay) {
    known.has(delay.source)
      and delay.source.version.line < line
      and fix.has_repair(delay.source.version)
  }

  claim if result is some(delay) {
    every other in known {
      if fix.has_repair(other.version) {
        (if other.version.line < line { delay.source.published <= other.published })
          and (if other.version.line == line {
            delay.arrival is some(first) and first.published <= other.published
          })
      }
    }
  }

  if not fix.faulty_lines.has(line) { return none }
  out = releases.filter(it => it.is_out(day))
  launch = try first_out(out, it => it.version.line == line)
  source = try first_out(out, it => it.version.line < line and fix.has_repair(it.version))
  arrival = first_out(out, it => it.version.line == line and fix.has_repair(it.version))

  // A line can't be late before it exists, and one that had the fix first didn't wait at all.
  start = max(source.published, launch.published)
  end = arrival?.published else day
  prove every past: Day {
    if past < day {
      is_waiting(releases, fix, line, past) == (start <= past < end)
    }
  }

  Delay { line, source, arrival, days: max(0, end - start) }
}

// A lost fix never goes unexplained: the destination's line always has a delay for it.
pub proof fn a_lost_fix_has_a_delay(releases: [Release], fix: Fix, upgrade: Upgrade, day: Day) {
  require possible_upgrades(releases, day).has(upgrade) and fix.is_lost_on(upgrade)
  claim delay_for(releases, fix, upgrade.to.line, day) is not none
}

fn first_out(releases: [Release], is_wanted: fn(Release) -> Bool) -> Release? {
  releases.filter(is_wanted).min_by(it => it.published)
}

// A fix, and the wait for it in each newer line. There's at least one.
pub data FixDelays { fix: Fix, delays: List<Delay> }

pub fn FixDelays.is_open(self) -> Bool { @delays.any(it => it.is_open()) }

pub fn FixDelays.longest(self) -> Size {
  @delays.map(it => it.days).max() else panic("a row has a delay")
}

spec fn passes(vendor: Vendor, fix: Fix, line: Line, day: Day, filter: Filter) -> Bool {
  is_picked = possible_upgrades(vendor.releases, day).any(it => {
    (filter.from is none or filter.from == it.from)
      and (filter.to is none or filter.to == it.to)
      and it.to.line == line
      and fix.is_lost_on(it)
  })

  filter.admits_fix(fix) and (is_picked or (filter.from is none and filter.to is none))
}

// Returns the delays that pass the filter. If that picks upgrades, they're the delays of the fixes
// that those upgrades lose, in the lines that they go to.
pub fn delays_on(vendor: Vendor, day: Day, filter: Filter) -> List<FixDelays> {
  claim every row in result {
    vendor.fixes.has(row.fix) and not row.delays.is_empty() and every delay in row.delays {
      delay_for(vendor.releases, row.fix, delay.line, day) == delay
        and passes(vendor, row.fix, delay.line, day, filter)
    }
  }

  claim every fix in vendor.fixes {
    every line in fix.faulty_lines {
      if delay_for(vendor.releases, fix, line, day) is some(delay)
          and passes(vendor, fix, line, day, filter) {
        result.any(row => row.fix == fix and row.delays.has(delay))
      }
    }
  }

  // A wait that was listed twice would count twice in the summary.
  claim every fix in vendor.fixes {
    result.count(row => row.fix == fix) <= vendor.fixes.count(it => it == fix)
  }

  tested claim every row in result {
    every line in row.fix.faulty_lines {
      row.delays.count(it => it.line == line) <= row.fix.faulty_lines.count(it => it == line)
    }
  }

  upgrades = if filter.picks_upgrades() { possible_upgrades(vendor.releases, day) } else { [] }
  picked = upgrades.filter(it => filter.admits_upgrade(it))
  var found = List<FixDelays>()
  for fix in vendor.fixes {
    if not filter.admits_fix(fix) { continue }
    delays = fix.faulty_lines.sorted()
      .filter(line => not filter.picks_upgrades() or is_lost_into(line, fix, picked))
      .filter_map(line => delay_for(vendor.releases, fix, line, day))
    if not delays.is_empty() { found.push(FixDelays { fix, delays }) }
  }

  found
}

fn is_lost_into(line: Line, fix: Fix, upgrades: [Upgrade]) -> Bool {
  upgrades.any(it => it.to.line == line and fix.is_lost_on(it))
}

// An open wait has no length yet, so it's kept out of the median.
pub data DelaySummary { open_count: Size, longest_open: Size?, median_closed: F64? }

pub fn summarize(rows: [FixDelays]) -> DelaySummary {
  all = rows.flat_map(it => it.delays)
  open = all.filter(it => it.is_open()).map(it => it.days)
  closed = all.filter(it => not it.is_open()).map(it => it.days)
  DelaySummary { open_count: open.size, longest_open: open.max(), median_closed: median(closed) }
}

fn median(numbers: [Size]) -> F64? {
  if numbers.is_empty() { return none }
  ordered = numbers.sorted()
  F64(ordered[(ordered.size - 1) / 2] + ordered[ordered.size / 2]) / 2.0
}
