// How the releases file writes each release. A Version is only its numbers, by which it's matched
// and ordered, so whatever shows one has to look it up here.
import ./releases { Line, Release, Upgrade, Version }

pub type Labels { pub readonly releases: Map<Version, Text>, pub readonly lines: Map<Line, Text> }

// A line is written as its lowest release writes it.
pub fn Labels.new(take names: Map<Version, Text>) -> Labels {
  var lines = Map<Line, Text>()
  for version in names.keys().sorted() {
    if not lines.has(version.line) { lines[version.line] = names[version].cut_last('.').0 }
  }

  Labels { releases: names, lines }
}

pub fn Labels.of(releases: [Release]) -> Labels {
  Labels(Map.of(releases, it => (it.version, it.name)))
}

pub fn Labels.release(self, version: Version) -> Text {
  @releases.get(version) else panic("the records name only their own releases")
}

pub fn Labels.line(self, line: Line) -> Text {
  @lines.get(line) else panic("the records name only their own lines")
}

pub fn Labels.upgrade(self, upgrade: Upgrade) -> Text {
  "{@release(upgrade.from)} → {@release(upgrade.to)}"
}
