// How releases and lines are spelled, which is as in the releases file, with any leading zeros.
//
// This is the only place where a spelling is kept. The reader makes one Labels for a set of
// records, and whatever shows or writes a release asks that: `vendor.labels`, or in a view
// `shown.labels`.
import ./releases { Line, Upgrade, Version }

pub type Labels { pub readonly releases: Map<Version, Text>, pub readonly lines: Map<Line, Text> }

// A line is written as its lowest release writes it.
pub fn Labels.new(take names: Map<Version, Text>) -> Labels {
  var lines = Map<Line, Text>()
  for version in names.keys().sorted() {
    if not lines.has(version.line) { lines[version.line] = names[version].cut_last('.').0 }
  }

  Labels { releases: names, lines }
}

pub fn Labels.release(self, version: Version) -> Text {
  @releases.get(version) else panic("the records name only their own releases")
}

// The end of a release's label, as in ".3".
pub fn Labels.patch(self, version: Version) -> Text {
  ".{@release(version).cut_last('.').1 else panic("a release's label has three parts")}"
}

pub fn Labels.line(self, line: Line) -> Text {
  @lines.get(line) else panic("the records name only their own lines")
}

pub fn Labels.upgrade(self, upgrade: Upgrade) -> Text {
  "{@release(upgrade.from)} → {@release(upgrade.to)}"
}
