import ./fixes { Module }
import ./helpers { fix, installation, line, release, status, vendor_of, version }

// These are out of order on purpose, and 3.0 gets the tax fix before 2.0 does.
fn recommended(modules: List<Module>, running: Str, day: Day, within: Line? = none) -> Version? {
  releases = [
    release("3.0.1", 30),
    release("1.0.0", 0),
    release("2.0.1", 40),
    release("2.0.0", 5),
    release("3.0.0", 8),
    release("1.0.1", 10),
    release("1.0.2", 50),
  ]
  fixes = [fix(1, "1.0 2.0 3.0", "1.0.1 2.0.1 3.0.1", module: "Tax")]
  site = installation(modules)
  earliest_safe(releases, fixes, site, version(running), day, within: within)?.version
}

test "nothing is recommended until a safe release is published" {
  expect recommended(["Tax"], "1.0.1", 29) is none
  expect recommended(["Tax"], "1.0.1", 30) == version("3.0.1")
}

test "the lowest safe version wins, even if a higher one came out first" {
  expect recommended(["Tax"], "1.0.1", 40) == version("2.0.1")
  expect recommended(["Tax"], "1.0.1", 50) == version("1.0.2")
}

test "a fix in an unused module doesn't hold anyone back" {
  expect recommended(["Payroll"], "1.0.1", 29) == version("2.0.0")
}

test "the newest release has nowhere to go" {
  expect recommended(["Tax"], "3.0.1", 1_000_000) is none
}

test "the search can keep to the line that a customer wants" {
  expect recommended(["Tax"], "1.0.1", 50, within: line("3.0")) == version("3.0.1")
  expect recommended(["Tax"], "1.0.1", 39, within: line("2.0")) is none
}

// The patch 1.0.1 adds four fixes that 2.0.0 lacks. The records are out of order on purpose.
fn warning_on(day: Day, modules: List<Module> = ["Tax"], planned: Str = "2.0.0") -> Warning? {
  releases = [
    release("3.0.0", 0),
    release("2.0.3", 30),
    release("2.0.2", 20),
    release("2.0.1", 10),
    release("2.0.0", 0),
    release("1.0.1", 5),
    release("1.0.0", 0),
  ]
  fixes = [
    fix(10, "1.0 2.0", "1.0.1 2.0.1", severity: :low),
    fix(2, "1.0 2.0", "1.0.1", severity: :critical, module: "Payroll"),
    fix(9, "1.0 2.0", "1.0.1 2.0.2", severity: :low),
    fix(11, "1.0 2.0", "1.0.1 2.0.1", severity: :critical),
  ]
  vendor = vendor_of(releases, fixes)
  advice_for(vendor, installation(modules), status(0, "1.0.0", planned), day).warning
}

test "a warning lists the worst fix first and then goes by number, whatever the records' order" {
  expect warning_on(5)?.lost.map(it => it.id) == some([11, 9, 10])
}

test "the onward release is the lowest published one of the planned line that keeps every fix" {
  expect warning_on(19) is some(Warning { onward: none, .. })
  expect warning_on(each(20, 30))?.onward?.version == version("2.0.2")
  expect warning_on(30, modules: ["Tax", "Payroll"]) is some(Warning { onward: none, .. })
}

test "there's no warning unless a fix in their modules would be gained and then lost" {
  // Until the patch is out, their plan is the recommended release.
  expect warning_on(4) is none
  expect warning_on(5, modules: ["Ledger"]) is none
  expect warning_on(20, planned: each("", "1.0.1", "2.0.2", "3.0.0")) is none
}
