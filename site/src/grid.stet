// The numbers in the grid of upgrades.
import ./affected { count_affected, gets_a_bug_back }
import ./filter { Filter }
import ./fixes { lost_on }
import ./records { Vendor }
import ./releases { Day, Upgrade, Version, possible_upgrades }

// `customers` is how many plan this upgrade and rely on a fix that it loses.
pub data Cell { lost: Size, customers: Size }

spec fn is_right_cell(
  cell: Cell,
  vendor: Vendor,
  day: Day,
  filter: Filter,
  upgrade: Upgrade,
) -> Bool {
  once_clicked = Filter {
    from: upgrade.from,
    to: upgrade.to,
    severity: filter.severity,
    module: filter.module,
    fix_id: filter.fix_id,
  }

  cell.lost == lost_on(vendor.fixes, upgrade).count(fix => filter.admits_fix(fix))
    and cell.customers
      == vendor.customers.count(it => gets_a_bug_back(it, vendor.fixes, day, once_clicked))
}

// Returns a cell for each upgrade that's possible on the day. The grid is where upgrades are
// picked, so it follows only the parts of the filter that are about fixes.
pub fn cells_on(vendor: Vendor, day: Day, filter: Filter) -> Map<Upgrade, Cell> {
  claim every upgrade, cell in result { cell == cell_for(vendor, day, filter, upgrade) }
  claim every upgrade: Upgrade {
    result.has(upgrade) == possible_upgrades(vendor.releases, day).has(upgrade)
  }

  claim every upgrade, cell in result { is_right_cell(cell, vendor, day, filter, upgrade) }

  // No square is ringed for a customer unless it also shows a lost fix.
  claim every _, cell in result { cell.customers == 0 or cell.lost > 0 }

  // Nobody is counted as affected by an upgrade that has no square to find them by.
  claim every customer in vendor.customers {
    every site in customer.installations {
      if site.status_on(day)?.next_upgrade() is some(upgrade) { result.has(upgrade) }
    }
  }

  Map.of(possible_upgrades(vendor.releases, day), it => (it, cell_for(vendor, day, filter, it)))
}

fn cell_for(vendor: Vendor, day: Day, filter: Filter, upgrade: Upgrade) -> Cell {
  claim is_right_cell(result, vendor, day, filter, upgrade)

  Cell {
    lost: lost_on(vendor.fixes, upgrade).count(fix => filter.admits_fix(fix)),
    customers: count_affected(vendor, day, Filter { ..filter, from: upgrade.from, to: upgrade.to }),
  }
}

// A square of the grid, or with one side left out, a whole row or column.
pub data Pick { from: Version? = none, to: Version? = none }

// The scale is fixed, so that a color means the same on every date and under every filter.
pub table Heat | label: Str {
  clear        | "0"
  faint        | "1"
  warm         | "2–3"
  hot          | "4–6"
  burning      | "7–11"
  scorching    | "12+"
}

pub table heat_of(lost: Size) -> Heat {
  0      => :clear
  1      => :faint
  2..=3  => :warm
  4..=6  => :hot
  7..=11 => :burning
  else   => :scorching
}
