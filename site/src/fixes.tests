import ./helpers { fix, upgrade }

test "a fix is lost until the newer line has it too" {
  late = fix(1, "1.0 2.0", "1.0.2 2.0.5")
  expect late.is_lost_on(upgrade("1.0.2", "2.0.4"))
  expect late.is_lost_on(upgrade("1.0.10", "2.0.0"))
  expect not late.is_lost_on(upgrade("1.0.2", "2.0.5"))
  expect not late.is_lost_on(upgrade("1.0.2", "2.0.10"))
}

test "a fix isn't lost if the destination never had the bug" {
  expect not fix(1, "1.0", "1.0.2").is_lost_on(upgrade("1.0.2", "2.0.0"))
}

test "a fix isn't lost by someone who didn't have it" {
  expect not fix(1, "1.0 2.0", "1.0.2").is_lost_on(upgrade("1.0.1", "2.0.0"))
  expect not fix(1, "2.0", "2.0.3").is_lost_on(upgrade("1.0.1", "2.0.0"))
}

test "a repair in one line does nothing for the next" {
  skipped = fix(1, "1.0 2.0 3.0", "1.0.2 2.0.0")
  expect lost_on([skipped], upgrade("1.0.2", "2.0.0")).is_empty()
  expect lost_on([skipped], upgrade("1.0.2", "3.0.9")) == [skipped]
}

test "the first of a line's two repairs counts" {
  twice = fix(1, "1.0 2.0", "2.0.5 1.0.2 2.0.3")
  expect twice.is_lost_on(upgrade("1.0.2", "2.0.2"))
  expect not twice.is_lost_on(upgrade("1.0.2", "2.0.3"))
}
