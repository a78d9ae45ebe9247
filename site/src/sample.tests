// What has to be true of the sample, beyond what the reader and the types ask of any records.

test "no two of a line's patches in the sample come out on one day" {
  days = vendor.releases.map(it => (it.version.line, it.published))
  expect Set.of(days).size == days.size
}

test "each of the sample's repairs is published before its timeline ends" {
  for repair in vendor.fixes.flat_map(it => it.repairs) {
    expect vendor.releases.any(it => it.version == repair and it.published <= last_day)
  }
}

test "each of the fixes' modules has one button" {
  expect modules.sorted() == Set.of(vendor.fixes.map(it => it.module)).keys().sorted()
}
