// What a person has narrowed the dashboard to. A part that's none lets everything through.
import ./fixes { Fix, Module, Severity }
import ./releases { Day, Release, Upgrade, Version }

pub data Filter {
  from: Version? = none,
  to: Version? = none,
  severity: Severity? = none,
  module: Module? = none,
  fix_id: Int? = none,
}

pub fn Filter.is_empty(self) -> Bool { self == Filter {} }

pub fn Filter.picks_fixes(self) -> Bool { not Filter { ..self, from: none, to: none }.is_empty() }

pub fn Filter.picks_upgrades(self) -> Bool { @from is not none or @to is not none }

// A pick outlasts a change of date, so it can name a release that isn't out yet.
pub fn Filter.first_unpublished(self, releases: [Release], day: Day) -> Release? {
  picked = releases.filter(it => @from == it.version or @to == it.version)
  picked.first_where(it => not it.is_out(day))
}

pub fn Filter.picked_fix(self, fixes: [Fix]) -> Fix? { fixes.first_where(it => @fix_id == it.id) }

pub fn Filter.admits_upgrade(self, upgrade: Upgrade) -> Bool {
  (@from is none or @from == upgrade.from) and (@to is none or @to == upgrade.to)
}

pub fn Filter.admits_fix(self, fix: Fix) -> Bool {
  // A fix is hidden just when it differs from something that was chosen.
  spec wrong_severity = @severity is some(chosen) and chosen != fix.severity
  spec wrong_module = @module is some(chosen) and chosen != fix.module
  spec wrong_fix = @fix_id is some(chosen) and chosen != fix.id
  claim result != (wrong_severity or wrong_module or wrong_fix)

  (@severity is none or @severity == fix.severity)
    and (@module is none or @module == fix.module)
    and (@fix_id is none or @fix_id == fix.id)
}
