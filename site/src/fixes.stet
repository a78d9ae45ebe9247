// Fixes, and the rule for when an upgrade loses one.
import ./releases { Line, Upgrade, Version }

// The worst comes first.
pub table Severity | label: Str {
  critical         | "Critical"
  high             | "High"
  medium           | "Medium"
  low              | "Low"
}

// A part of the vendor's product, by its name. The records spell each one in just one way.
pub type Module = Text

// `faulty_lines` are those that were written with the bug. `repairs` has the first patch of each
// line to carry the fix, and the line's later patches keep it. `written_id` has any leading zeros.
pub data Fix {
  key id: Int,
  written_id: Text,
  title: Text,
  severity: Severity,
  module: Module,
  faulty_lines: List<Line>,
  repairs: List<Version>,
}
  // There can be hundreds of lines, so these are searched by halves.
  where faulty_lines.is_sorted() and repairs.is_sorted()

pub fn Fix.label(self) -> Text { "FIX-{@written_id}" }

pub fn Fix.has_bug(self, version: Version) -> Bool {
  claim result == @faulty_lines.has(version.line)

  @faulty_lines.get(@faulty_lines.partition_point(it => it < version.line)) == version.line
}

pub fn Fix.has_repair(self, version: Version) -> Bool {
  claim result == any repair in @repairs {
    repair.line == version.line and repair.patch <= version.patch
  }

  first = @repairs.get(@repairs.partition_point(it => it.line < version.line)) else return false
  first.line == version.line and first.patch <= version.patch
}

// A bug that the old release never had is a new bug and not a lost fix, so the old release has to
// have the repair.
pub fn Fix.is_lost_on(self, upgrade: Upgrade) -> Bool {
  claim if result {
    @faulty_lines.has(upgrade.to.line) and not @has_repair(upgrade.to)
  }

  not @has_repair(upgrade.to) and @has_repair(upgrade.from) and @has_bug(upgrade.to)
}

// Nobody is warned off a later patch of the line that they're already on.
pub proof fn a_patch_loses_nothing(fix: Fix, upgrade: Upgrade) {
  require upgrade.from.line == upgrade.to.line and upgrade.from < upgrade.to
  claim not fix.is_lost_on(upgrade)
}

pub fn lost_on(fixes: [Fix], upgrade: Upgrade) -> List<Fix> {
  claim result == fixes.filter(fix => {
    fix.has_repair(upgrade.from)
      and fix.faulty_lines.has(upgrade.to.line)
      and not fix.has_repair(upgrade.to)
  })

  fixes.filter(fix => fix.is_lost_on(upgrade))
}

// Fixes of one severity stay in the file's order. That's how a plan's losses are listed.
pub fn worst_first(fixes: [Fix]) -> List<Fix> { fixes.sorted_by(fix => Int(fix.severity)) }

// Fixes of one severity go by number instead. That's how a warning's are listed (rule 5).
pub fn worst_first_then_by_number(fixes: [Fix]) -> List<Fix> {
  fixes.sorted_by(fix => (Int(fix.severity), fix.id))
}
