// Version numbers, the releases that carry them, and the upgrades between those. These are only
// numbers, and labels.stet says how each is written.
import time

pub type Day = time.DayNumber

// A product version that the vendor maintains, such as 8.1, with all of its patches.
pub data Line { major: u16, minor: u16 }
pub Line is Ordered

pub fn Line.parse(text: Str) -> Line? {
  (major, rest) = text.cut('.')
  Line { major: try parse_part(major), minor: try parse_part(try rest) }
}

// One patch of a line, such as 8.1.3.
pub data Version { line: Line, patch: u16 }
pub Version is Ordered

pub fn Version.parse(text: Str) -> Version? {
  (line, patch) = text.cut_last('.')
  Version { line: try Line.parse(line), patch: try parse_part(try patch) }
}

fn parse_part(text: Str) -> u16? { u16.of(try text.parse_digits(10)) }

// The other rules lean on `<`, so this pins down what it means: 7.4.9 is older than 7.4.10, and
// both are older than 8.0.0, whichever was published first.
pub proof fn versions_compare_by_number(a: Version, b: Version) {
  claim (a < b) == ((a.line.major, a.line.minor, a.patch) < (b.line.major, b.line.minor, b.patch))
}

pub data Release { key version: Version, published: Day }

pub fn Release.is_out(self, day: Day) -> Bool { @published <= day }

pub data Upgrade { from: Version, to: Version }

// Returns every move from one published release to a newer one.
pub fn possible_upgrades(releases: [Release], day: Day) -> List<Upgrade> {
  claim every upgrade in result {
    upgrade.from < upgrade.to
      and releases.any(it => it.version == upgrade.from and it.published <= day)
      and releases.any(it => it.version == upgrade.to and it.published <= day)
  }

  claim every from in releases {
    every to in releases {
      if from.version < to.version and from.published <= day and to.published <= day {
        result.has(Upgrade { from: from.version, to: to.version })
      }
    }
  }

  out = releases.filter(it => it.is_out(day))
  out.flat_map(from => {
    out
      .filter(to => from.version < to.version)
      .map(to => Upgrade { from: from.version, to: to.version })
  })
}

// Returns the lines that have a release, oldest first.
pub fn lines_of(releases: [Release]) -> List<Line> {
  var lines = List<Line>()
  for release in releases {
    if not lines.has(release.version.line) { lines.push(release.version.line) }
  }

  lines.sorted()
}
