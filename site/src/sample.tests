import ./releases { Version }

fn is_out(wanted: Version, day: Day) -> Bool {
  vendor.releases.any(it => it.version == wanted and it.published <= day)
}

test "releases are listed once each, and a line's patches come out in order" {
  for i in 1..vendor.releases.size {
    (before, after) = (vendor.releases[i - 1], vendor.releases[i])
    expect before.version < after.version
    expect before.version.line != after.version.line or before.published < after.published
  }
}

test "each repair is in a real release of a line that has the bug" {
  expect Set.of(vendor.fixes.map(it => it.id)).size == vendor.fixes.size
  for fix in vendor.fixes {
    expect fix.repairs.all(it => is_out(it, last_day) and fix.has_bug(it))
    expect Set.of(fix.faulty_lines).size == fix.faulty_lines.size
  }
}

test "nobody runs or plans an unpublished release, or plans to go backward" {
  for site in vendor.customers.flat_map(it => it.installations) {
    expect site.history == site.history.sorted_by(it => it.since)
    for status in site.history {
      expect is_out(status.running, status.since)
      planned = status.planned else continue
      expect is_out(planned, status.since) and status.running < planned
    }
  }
}

test "a customer's sites have different names" {
  for customer in vendor.customers {
    expect Set.of(customer.installations.map(it => it.site)).size == customer.installations.size
  }
}

test "each of the fixes' modules has one button" {
  expect modules.sorted() == Set.of(vendor.fixes.map(it => it.module)).keys().sorted()
}
