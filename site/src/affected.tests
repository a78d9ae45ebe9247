import ./helpers { fix, installation, release, status, vendor_of, version }

// Acme has two installations at risk, Birch doesn't use the modules that are fixed, Cove has no
// plan until day 20, and Dune is going to a release that has both fixes.
fn small_vendor() -> Vendor {
  vendor_of(
    ["1.0.1", "1.0.2", "2.0.0", "2.0.1", "2.0.2"].map(it => release(it, 0)),
    [
      fix(1, "1.0 2.0", "1.0.1 2.0.2", severity: :critical, module: "Tax"),
      fix(2, "1.0 2.0", "1.0.1 2.0.1", severity: :low, module: "Payroll"),
    ],
    customers: [
      customer("Acme", [
        installation(["Tax", "Payroll"], [status(0, "1.0.1", "2.0.0")]),
        installation(["Tax"], [status(0, "1.0.2", "2.0.1")]),
      ]),
      customer("Birch", [installation(["Ledger"], [status(0, "1.0.1", "2.0.0")])]),
      customer("Cove", [
        installation(["Payroll"], [status(0, "1.0.1"), status(20, "1.0.1", "2.0.0")]),
      ]),
      customer("Dune", [installation(["Tax", "Payroll"], [status(0, "1.0.1", "2.0.2")])]),
    ],
  )
}

fn customer(name: Str, installations: List<Installation>) -> Customer {
  Customer { name, installations }
}

fn names(day: Day, filter: Filter) -> List<Text> {
  affected_customers(small_vendor(), day, filter).map(it => it.name)
}

test "a customer counts once, however many installations and fixes are at stake" {
  expect names(19, Filter {}) == ["Acme"]
  expect count_affected(small_vendor(), 19, Filter {}) == 1
  expect names(20, Filter {}) == ["Acme", "Cove"]
}

test "a cell keeps the customers who plan that very upgrade" {
  expect names(20, Filter { from: version("1.0.2"), to: version("2.0.1") }) == ["Acme"]
  expect names(20, Filter { from: version("1.0.1"), to: version("2.0.1") }).is_empty()
  expect names(20, Filter { to: version("2.0.0") }) == ["Acme", "Cove"]
}

test "one fix has to match both the severity and the module" {
  expect names(20, Filter { severity: :critical }) == ["Acme"]
  expect names(20, Filter { module: "Payroll" }) == ["Acme", "Cove"]
  expect names(20, Filter { severity: :critical, module: "Payroll" }).is_empty()
}

test "two records with one name aren't distinct" {
  expect has_distinct_names([customer("Acme", []), customer("Birch", [])])
  expect not has_distinct_names([customer("Acme", []), customer(" ACME", [])])
  expect not has_distinct_names([customer("Acme", []), customer("Birch", []), customer("Acme", [])])
}
