import ./helpers { fix, line, release, vendor_of, version }

fn calendar() -> List<Release> {
  [
    release("1.0.0", 0),
    release("1.0.1", 10),
    release("1.0.2", 40),
    release("2.0.0", 5),
    release("2.0.1", 24),
    release("3.0.0", 30),
    release("3.0.1", 50),
  ]
}

// Returns the days waited, and whether the line is still waiting.
fn wait_in(waiting: Str, repaired: Str, day: Day) -> (Size, Bool)? {
  delay = try delay_for(calendar(), fix(1, "1.0 2.0 3.0", repaired), line(waiting), day)
  (delay.days, delay.is_open())
}

test "a wait starts with the older line's fix, and grows until the copy is published" {
  expect wait_in("2.0", "1.0.1 2.0.1", 9) is none
  expect wait_in("2.0", "1.0.1 2.0.1", 10) == (0, true)
  expect wait_in("2.0", "1.0.1 2.0.1", 23) == (13, true)
  expect wait_in("2.0", "1.0.1 2.0.1", 24) == (14, false)
  expect wait_in("2.0", "1.0.1 2.0.1", 900) == (14, false)
}

test "a line that's launched without a fix waits from its launch" {
  expect wait_in("3.0", "1.0.1 3.0.1", 29) is none
  expect wait_in("3.0", "1.0.1 3.0.1", 60) == (20, false)
}

test "a line that had the fix first waited no days, and an older line never waits" {
  expect wait_in("2.0", "1.0.2 2.0.1", 60) == (0, false)
  expect wait_in("1.0", "1.0.2 2.0.1", 60) is none
}

test "a wait runs from whichever older line had the fix first" {
  expect wait_in("3.0", "1.0.2 2.0.1", 60) == (30, true)
}

fn waits(filter: Filter) -> List<Text> {
  fixes = [
    fix(1, "1.0 2.0 3.0", "1.0.1 2.0.1", module: "Tax"),
    fix(2, "1.0 2.0", "1.0.2", module: "Payroll"),
    fix(3, "1.0", "1.0.1"),
  ]
  rows = delays_on(vendor_of(calendar(), fixes), 60, filter)
  rows.flat_map(row => row.delays.map(it => "{row.fix.id} in {it.line.major}.{it.line.minor}"))
}

test "a filter keeps the delays behind the fixes that it picks" {
  expect waits(Filter {}) == ["1 in 2.0", "1 in 3.0", "2 in 2.0"]
  expect waits(Filter { module: "Payroll" }) == ["2 in 2.0"]
  expect waits(Filter { from: version("1.0.1"), to: version("2.0.0") }) == ["1 in 2.0"]
  expect waits(Filter { from: version("1.0.1"), to: version("2.0.1") }).is_empty()
  expect waits(Filter { from: version("2.0.1") }) == ["1 in 3.0"]
}

test "the median is the middle wait, or halfway between the middle two" {
  expect median([]) is none
  expect median([30, 2, 7]) == 7.0
  expect median([30, 2, 7, 10]) == 8.5
}

test "open waits are counted apart from closed ones" {
  fixes = [fix(1, "1.0 2.0 3.0", "1.0.1 2.0.1"), fix(2, "1.0 2.0", "1.0.2")]
  rows = delays_on(vendor_of(calendar(), fixes), 60, Filter {})
  expect summarize(rows) == DelaySummary { open_count: 2, longest_open: 30, median_closed: 14.0 }
}
