import ./calendar { day_of }
import ./large { Shape, made_up }
import ./reading { read_records }

test "the path steps only where the count changes, and ends on the last day" {
  expect step_path([0, 0, 2, 2, 4, 1, 1], 4) == "M0 100H0V100H2V50H4V0H5V75H6"
}

test "each month is marked on its first day" {
  starts = month_starts(day_of("2026-11-15"), day_of("2027-01-01"))
  expect starts == [day_of("2026-12-01"), day_of("2027-01-01")]
}

test "each day's count is the headline's on that day, for sites that go back and forth" {
  shape = Shape { lines: 3, patches: 4, fixes: 8, modules: 3, sites: 12, customers: 7 }
  vendor = read_records(made_up(shape, seed: u64(each(1..=3))))
  filter = each(Filter {}, Filter { module: "Module 01" })
  first = day_of("2024-02-01")
  counts = daily_counts(vendor, filter, first, first + 1199)
  expect counts == List.filled_by(1200, i => count_affected(vendor, first + i, filter))
  expect Set.of(counts).size > 1
}

test "a month's label has room up to the next date that's as round, or the timeline's end" {
  starts = ["2026-02-01", "2026-04-01", "2026-07-01", "2027-01-01", "2030-01-01", "2049-12-01"]
  expect starts.map(it => room_for_month(day_of(it), day_of("2049-12-11")))
    == [28, 89, 181, 365, 3652, 10]
}
