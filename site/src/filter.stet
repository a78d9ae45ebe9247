// What a person has narrowed the dashboard to. A part that's none lets everything through.
import ./fixes { Fix, Module, Severity }
import ./releases { Upgrade, Version }

pub data Filter {
  from: Version? = none,
  to: Version? = none,
  severity: Severity? = none,
  module: Module? = none,
  fix_id: Int? = none,
}

pub fn Filter.is_empty(self) -> Bool { self == Filter {} }

pub fn Filter.picks_upgrades(self) -> Bool { @from is not none or @to is not none }

pub fn Filter.admits_upgrade(self, upgrade: Upgrade) -> Bool {
  (@from is none or @from == upgrade.from) and (@to is none or @to == upgrade.to)
}

pub fn Filter.admits_fix(self, fix: Fix) -> Bool {
  (@severity is none or @severity == fix.severity)
    and (@module is none or @module == fix.module)
    and (@fix_id is none or @fix_id == fix.id)
}
