// How long newer lines waited for fixes that an older line already had.
import ./filter { Filter }
import ./fixes { Fix }
import ./releases { Day, Line, Release, Upgrade, possible_upgrades }
import ./records { Vendor }

// One line's wait for one fix. `source` is the first release of an older line to have the fix, and
// `arrival` is the first of this line, or none if it's still waiting.
pub data Delay { key line: Line, source: Release, arrival: Release?, days: Size }

pub fn Delay.is_open(self) -> Bool { @arrival is none }

// On this day the line is out, and lacks a fix that an older line has.
spec fn is_waiting(releases: [Release], fix: Fix, line: Line, day: Day) -> Bool {
  releases.any(it => it.published <= day and it.version.line == line)
    and releases.any(
      it => it.published <= day and it.version.line < line and fix.has_repair(it.version)
    )
    and not releases.any(
      it => it.published <= day and it.version.line == line and fix.has_repair(it.version)
    )
}

// The claims here are the rule for a delay, and `Rollout.delay_in` works it out.
//
// Returns none if the line has nothing to wait for: it never had the bug, it isn't out yet, or no
// older line has the fix. Releases after `day` aren't known yet, so they play no part.
pub fn delay_for(releases: [Release], fix: Fix, line: Line, day: Day) -> Delay? {
  spec known = releases.filter(it => it.published <= day)
  claim (result is not none)
    == (fix.faulty_lines.has(line)
      and known.any(it => it.version.line == line)
      and known.any(it => it.version.line < line and fix.has_repair(it.version)))
  claim if result is some(delay) { delay.line == line }
  claim if result is some(delay) {
    delay.is_open() == not known.any(it => it.version.line == line and fix.has_repair(it.version))
  }

  // The days that are counted are just those before today on which the line was waiting.
  claim if result is some(delay) {
    ended = delay.arrival?.published else day
    every past: Day {
      (past < day and is_waiting(releases, fix, line, past)) == (ended - delay.days <= past < ended)
    }
  }

  // The sheet says "Repaired in" this release, which is as good as recommending it.
  claim if result?.arrival is some(release) {
    known.has(release) and release.version.line == line and fix.has_repair(release.version)
  }

  // The two releases that the page names were the first to have the fix, there and here.
  claim if result is some(delay) {
    known.has(delay.source)
      and delay.source.version.line < line
      and fix.has_repair(delay.source.version)
  }

  claim if result is some(delay) {
    every other in known {
      if fix.has_repair(other.version) {
        (if other.version.line < line { delay.source.published <= other.published })
          and (if other.version.line == line {
            delay.arrival is some(first) and first.published <= other.published
          })
      }
    }
  }

  // For the prover: a rollout has only the known releases, and they settle every earlier day.
  prove every past: Day {
    if past < day {
      is_waiting(releases, fix, line, past) == is_waiting(known, fix, line, past)
    }
  }

  if not fix.faulty_lines.has(line) { return none }
  Rollout(releases, fix, day).delay_in(line)
}

// A lost fix never goes unexplained: the destination's line always has a delay for it.
pub proof fn a_lost_fix_has_a_delay(releases: [Release], fix: Fix, upgrade: Upgrade, day: Day) {
  require possible_upgrades(releases, day).has(upgrade) and fix.is_lost_on(upgrade)
  claim delay_for(releases, fix, upgrade.to.line, day) is not none
}

// How far a fix has got by `day`: the releases that are out, and those of them that have the fix.
// Every delay is read from one of these. It's a value of its own for speed, since a fix can have
// hundreds of lines, and they can share it.
data Rollout { day: Day, published: List<Release>, repaired: List<Release> }

// Both lists are in order of date. Releases of one day keep the records' order, which is by number,
// so a delay names the lowest of them.
fn Rollout.new(releases: [Release], fix: Fix, day: Day) -> Rollout {
  // The claims from here to `earliest_where` add no rule. They're what `delay_for`'s proof needs.
  spec known = releases.filter(it => it.published <= day)
  claim result.day == day and is_by_date(result.published) and is_by_date(result.repaired)
  claim result.published.all(it => known.has(it)) and known.all(it => result.published.has(it))
  claim result.repaired.all(it => known.has(it) and fix.has_repair(it.version))
  claim known.all(it => result.repaired.has(it) == fix.has_repair(it.version))

  published = releases.filter(it => it.is_out(day)).sorted_by(it => it.published)
  repaired = published.filter(it => fix.has_repair(it.version))
  Rollout { day, published, repaired }
}

spec fn is_by_date(releases: [Release]) -> Bool {
  every later in 0..releases.size {
    every earlier in 0..later { releases[earlier].published <= releases[later].published }
  }
}

// Returns the delay of a line that has the bug.
fn Rollout.delay_in(self, line: Line) -> Delay? {
  launch = try earliest_where(@published, it => it.version.line == line)
  source = try earliest_where(@repaired, it => it.version.line < line)
  arrival = earliest_where(@repaired, it => it.version.line == line)

  // A line can't be late before it exists, and one that had the fix first didn't wait at all.
  start = max(source.published, launch.published)
  end = arrival?.published else @day
  Delay { line, source, arrival, days: max(0, end - start) }
}

// Returns the wanted release that came out first.
fn earliest_where(by_date: [Release], is_wanted: fn(Release) -> Bool) -> Release? {
  claim (result is none) == not by_date.any(is_wanted)
  claim if result is some(first) { by_date.has(first) and is_wanted(first) }
  claim if result is some(first) and is_by_date(by_date) {
    every other in by_date { not is_wanted(other) or first.published <= other.published }
  }

  by_date.first_where(is_wanted)
}

// A fix, and the wait for it in each newer line. There's at least one.
pub data FixDelays { fix: Fix, delays: List<Delay> }

pub fn FixDelays.is_open(self) -> Bool { @delays.any(it => it.is_open()) }

pub fn FixDelays.longest(self) -> Size {
  @delays.map(it => it.days).max() else panic("a row has a delay")
}

// The filter lets this line's delay for this fix through.
spec fn passes(vendor: Vendor, fix: Fix, line: Line, day: Day, filter: Filter) -> Bool {
  is_picked = possible_upgrades(vendor.releases, day).any(it => {
    (filter.from is none or filter.from == it.from)
      and (filter.to is none or filter.to == it.to)
      and it.to.line == line
      and fix.is_lost_on(it)
  })

  filter.admits_fix(fix) and (is_picked or (filter.from is none and filter.to is none))
}

// Returns the delays that pass the filter. If that picks upgrades, they're the delays of the fixes
// that those upgrades lose, in the lines that they go to.
pub fn delays_on(vendor: Vendor, day: Day, filter: Filter) -> List<FixDelays> {
  claim every row in result {
    vendor.fixes.has(row.fix) and not row.delays.is_empty() and every delay in row.delays {
      delay_for(vendor.releases, row.fix, delay.line, day) == delay
        and passes(vendor, row.fix, delay.line, day, filter)
    }
  }

  claim every fix in vendor.fixes {
    every line in fix.faulty_lines {
      if delay_for(vendor.releases, fix, line, day) is some(delay)
          and passes(vendor, fix, line, day, filter) {
        result.any(row => row.fix == fix and row.delays.has(delay))
      }
    }
  }

  // A wait that was listed twice would count twice in the summary.
  claim every fix in vendor.fixes {
    result.count(row => row.fix == fix) <= vendor.fixes.count(it => it == fix)
  }

  tested claim every row in result {
    every line in row.fix.faulty_lines {
      row.delays.count(it => it.line == line) <= row.fix.faulty_lines.count(it => it == line)
    }
  }

  picked = picked_upgrades(vendor, day, filter)
  var rows = List<FixDelays>()
  for fix in vendor.fixes {
    delays = passing_delays(vendor, fix, day, filter, picked)
    if not delays.is_empty() { rows.push(FixDelays { fix, delays }) }
  }

  rows
}

// There can be a hundred thousand upgrades, so they're listed only if the filter picks some.
fn picked_upgrades(vendor: Vendor, day: Day, filter: Filter) -> List<Upgrade> {
  if not filter.picks_upgrades() { return [] }
  possible_upgrades(vendor.releases, day).filter(it => filter.admits_upgrade(it))
}

// Returns one fix's delays that pass the filter. `picked` is found once for all the fixes.
fn passing_delays(
  vendor: Vendor,
  fix: Fix,
  day: Day,
  filter: Filter,
  picked: [Upgrade],
) -> List<Delay> {
  // These are `delays_on`'s first two claims for a single fix, so that its loop needs no proof.
  proved require picked == picked_upgrades(vendor, day, filter)
  claim every delay in result {
    delay_for(vendor.releases, fix, delay.line, day) == delay
      and passes(vendor, fix, delay.line, day, filter)
  }

  claim every line in fix.faulty_lines {
    if delay_for(vendor.releases, fix, line, day) is some(delay)
        and passes(vendor, fix, line, day, filter) {
      result.has(delay)
    }
  }

  if not filter.admits_fix(fix) { return [] }
  rollout = Rollout(vendor.releases, fix, day)
  fix.faulty_lines
    .filter_map(line => rollout.delay_in(line))
    .filter(it => not filter.picks_upgrades() or is_lost_into(it.line, fix, picked))
}

// Whether one of the upgrades goes to the line, and loses the fix.
fn is_lost_into(line: Line, fix: Fix, upgrades: [Upgrade]) -> Bool {
  upgrades.any(it => it.to.line == line and fix.is_lost_on(it))
}

// An open wait has no length yet, so it's kept out of the median.
pub data DelaySummary { open_count: Size, longest_open: Size?, median_closed: F64? }

pub fn summarize(rows: [FixDelays]) -> DelaySummary {
  all = rows.flat_map(it => it.delays)
  open = all.filter(it => it.is_open()).map(it => it.days)
  closed = all.filter(it => not it.is_open()).map(it => it.days)
  DelaySummary { open_count: open.size, longest_open: open.max(), median_closed: median(closed) }
}

fn median(numbers: [Size]) -> F64? {
  if numbers.is_empty() { return none }
  ordered = numbers.sorted()
  F64(ordered[(ordered.size - 1) / 2] + ordered[ordered.size / 2]) / 2.0
}
