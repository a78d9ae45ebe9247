// A slow and plain reading of the spec, which page tests compare the page with. It reads the
// sample's records, and calls none of the rules.
import ./fixes { Fix }
import ./releases { Day, Version }
import ./sample { vendor }

pub fn rank(version: Version) -> Int {
  (Int(version.line.major) * 100 + version.line.minor) * 100 + version.patch
}

pub fn published(day: Day) -> List<Version> {
  vendor.releases.filter(it => it.published <= day).map(it => it.version).sorted_by(rank)
}

fn is_repaired(fix: Fix, version: Version) -> Bool {
  fix.repairs.any(it => rank(it) / 100 == rank(version) / 100 and rank(it) <= rank(version))
}

fn is_broken(fix: Fix, version: Version) -> Bool {
  fix.faulty_lines.has(version.line) and not is_repaired(fix, version)
}

pub fn lost(from: Version, to: Version) -> List<Fix> {
  vendor.fixes.filter(fix => is_repaired(fix, from) and is_broken(fix, to))
}

// What the grid's squares say, row by row.
pub fn squares(day: Day) -> List<Text> {
  var texts = List<Text>()
  for i, from in published(day) {
    for to in published(day)[i + 1..] {
      count = lost(from, to).size
      texts.push(if count == 0 { "" } else { "{count}" })
    }
  }

  texts
}
