import ./helpers { fix, installation, release, status, vendor_of, version }

// Both of Acme's installations would lose the low fix, and one would lose the critical fix too.
// The release that repairs both comes out on day 10.
fn acme(filter: Filter, day: Day = 10) -> Entry {
  sites = [
    installation(["Tax", "Payroll"], [status(0, "1.0.1", "2.0.0")]),
    installation(["Payroll"], [status(0, "1.0.1", "2.0.0")]),
    installation(["Ledger"], [status(0, "1.0.1", "2.0.0")]),
  ]
  vendor = vendor_of(
    [release("1.0.1", 0), release("2.0.0", 0), release("2.0.1", 0), release("2.0.2", 10)],
    [
      fix(1, "1.0 2.0", "1.0.1 2.0.2", severity: :low, module: "Payroll"),
      fix(2, "1.0 2.0", "1.0.1 2.0.1", severity: :critical, module: "Tax"),
    ],
    customers: [Customer { name: "Acme", installations: sites }],
  )

  [entry] = report_on(vendor, day, filter) else panic("Acme is listed once")
  entry
}

test "an entry has the installations at risk, and each lost fix once" {
  expect acme(Filter {}).risks.map(it => it.lost.size) == [2, 1]
  expect acme(Filter {}).lost.map(it => it.id) == [2, 1]
}

test "a fix that the filter hides still decides the recommendation" {
  entry = acme(Filter { severity: :critical })
  expect entry.lost.map(it => it.id) == [2]
  expect entry.risks.map(it => it.recommended?.version) == [some(version("2.0.2"))]
}

test "a plan is moved only to a published release, which repairs the hidden fixes too" {
  filter = each(Filter { severity: :critical }, Filter { module: "Tax" }, Filter { fix_id: 2 })
  expect acme(filter).risks.map(it => it.move_to?.version) == [some(version("2.0.2"))]
  expect acme(filter, day: 9).risks.map(it => it.move_to?.version) == [none]
}

test "a fix isn't listed for sharing its number with one that's lost" {
  lost = fix(1, "1.0 2.0", "1.0.1")
  site = installation(["Tax"], [status(0, "1.0.1", "2.0.0")])
  vendor = vendor_of(
    [release("1.0.1", 0), release("2.0.0", 0)],
    [lost, fix(1, "1.0", "1.0.1", severity: :critical)],
    customers: [Customer { name: "Acme", installations: [site] }],
  )

  expect report_on(vendor, 0, Filter {}).map(it => it.lost) == [[lost]]
}
