import ./fixes { Module }
import ./helpers { fix, installation, line, release, version }

// These are out of order on purpose, and 3.0 gets the tax fix before 2.0 does.
fn recommended(modules: List<Module>, running: Str, day: Day, within: Line? = none) -> Text? {
  releases = [
    release("3.0.1", 30),
    release("1.0.0", 0),
    release("2.0.1", 40),
    release("2.0.0", 5),
    release("3.0.0", 8),
    release("1.0.1", 10),
    release("1.0.2", 50),
  ]
  fixes = [fix(1, "1.0 2.0 3.0", "1.0.1 2.0.1 3.0.1", module: :tax)]
  found =
    try earliest_safe(releases, fixes, installation(modules), version(running), day, within: within)
  found.version.label()
}

test "nothing is recommended until a safe release is published" {
  expect recommended([:tax], "1.0.1", 29) is none
  expect recommended([:tax], "1.0.1", 30) == "3.0.1"
}

test "the lowest safe version wins, even if a higher one came out first" {
  expect recommended([:tax], "1.0.1", 40) == "2.0.1"
  expect recommended([:tax], "1.0.1", 50) == "1.0.2"
}

test "a fix in an unused module doesn't hold anyone back" {
  expect recommended([:payroll], "1.0.1", 29) == "2.0.0"
}

test "the newest release has nowhere to go" {
  expect recommended([:tax], "3.0.1", 1_000_000) is none
}

test "the search can keep to the line that a customer wants" {
  expect recommended([:tax], "1.0.1", 50, within: line("3.0")) == "3.0.1"
  expect recommended([:tax], "1.0.1", 39, within: line("2.0")) is none
}
