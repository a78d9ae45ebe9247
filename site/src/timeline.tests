import ./calendar { day_of }

test "the path steps only where the count changes, and ends on the last day" {
  expect step_path([0, 0, 2, 2, 4, 1, 1], 4) == "M0 100H0V100H2V50H4V0H5V75H6"
}

test "each month is marked on its first day" {
  starts = month_starts(day_of("2026-11-15"), day_of("2027-01-01"))
  expect starts == [day_of("2026-12-01"), day_of("2027-01-01")]
}
