// The list of affected customers, with what each one would lose and where it could go instead.
import ./advice {
  Warning, advice_for, is_right_move, is_right_recommendation, is_right_warning, move_for,
}
import ./affected { affected_customers, comes_back, is_at_risk }
import ./customers { Customer, Installation }
import ./filter { Filter }
import ./fixes { Fix, worst_first }
import ./records { Vendor }
import ./releases { Day, Release, Upgrade }

// An installation whose next upgrade loses fixes. `lost` has those that pass the filter.
// `move_to` is the release to book in place of the planned one, in the same line. `warning` is the
// sheet's, for when the recommended release and that one spoil each other.
pub data Risk {
  key site: Text,
  upgrade: Upgrade,
  lost: List<Fix>,
  recommended: Release?,
  move_to: Release?,
  warning: Warning?,
}

// `lost` has each fix once, even if several installations would lose it, with the worst first.
pub data Entry { key name: Text, risks: List<Risk>, lost: List<Fix> }

// The filter decides which lost fixes are listed, and has no say in the advice.
spec fn is_right_risk(
  risk: Risk,
  vendor: Vendor,
  site: Installation,
  day: Day,
  filter: Filter,
) -> Bool {
  site.status_on(day) is some(status)
    and risk.site == site.site
    and risk.upgrade.from == status.running
    and status.planned == risk.upgrade.to
    and risk.lost == vendor.fixes.filter(fix => comes_back(fix, site, day, filter))
    and is_right_recommendation(risk.recommended, vendor, site, status.running, day, none)
    and is_right_move(risk.move_to, vendor, site, risk.upgrade, day)
    and risk.warning == advice_for(vendor, site, status, day).warning
    and warns_of_its_releases(risk, vendor, site, day)
}

// Whoever reads two releases in the list is warned exactly when taking both would lose a fix.
spec fn warns_of_its_releases(risk: Risk, vendor: Vendor, site: Installation, day: Day) -> Bool {
  match (risk.recommended, risk.move_to) {
    (some(first), some(later)) =>
      is_right_warning(risk.warning, vendor, site, first.version, later.version, day)
    else => risk.warning is none
  }
}

// An entry has a line for each installation at risk, in order, and for no other.
spec fn has_right_risks(
  entry: Entry,
  vendor: Vendor,
  customer: Customer,
  day: Day,
  filter: Filter,
) -> Bool {
  at_risk = customer.installations.filter(site => {
    vendor.fixes.any(fix => comes_back(fix, site, day, filter))
  })

  entry.risks.size == at_risk.size and every i in 0..at_risk.size {
    is_right_risk(entry.risks[i], vendor, at_risk[i], day, filter)
  }
}

// An entry has each fix that any of the installations would lose, once, with the worst first.
spec fn has_right_losses(
  entry: Entry,
  vendor: Vendor,
  customer: Customer,
  day: Day,
  filter: Filter,
) -> Bool {
  lost = vendor.fixes.filter(fix => {
    customer.installations.any(site => comes_back(fix, site, day, filter))
  })

  is_permutation(entry.lost, lost) and every i in 1..entry.lost.size {
    Int(entry.lost[i - 1].severity) <= Int(entry.lost[i].severity)
  }
}

pub fn report_on(vendor: Vendor, day: Day, filter: Filter) -> List<Entry> {
  spec affected = affected_customers(vendor, day, filter)
  claim result.size == affected.size
  claim every i in 0..result.size { result[i].name == affected[i].name }
  claim every i in 0..result.size { has_right_risks(result[i], vendor, affected[i], day, filter) }
  claim every i in 0..result.size {
    has_right_losses(result[i], vendor, affected[i], day, filter)
  }

  // The table shows each entry's worst fix, so there has to be one.
  claim every entry in result { not entry.risks.is_empty() and not entry.lost.is_empty() }

  // Whatever the filter, nobody is sent backward, or to a release that isn't out.
  claim every entry in result {
    every risk in entry.risks {
      if risk.recommended is some(release) {
        risk.upgrade.from < release.version and release.published <= day
      }
    }
  }

  affected_customers(vendor, day, filter).map(it => entry_for(vendor, it, day, filter))
}

fn entry_for(vendor: Vendor, customer: Customer, day: Day, filter: Filter) -> Entry {
  proved require vendor.customers.has(customer)
  claim has_right_risks(result, vendor, customer, day, filter)
  claim has_right_losses(result, vendor, customer, day, filter)

  risks = customer.installations.filter_map(site => risk_for(vendor, site, day, filter))
  lost = vendor.fixes.filter(fix => risks.any(risk => risk.lost.has(fix)))
  prove every site in customer.installations {
    every fix in vendor.fixes {
      if comes_back(fix, site, day, filter) {
        risk_for(vendor, site, day, filter) is some(risk) and risks.has(risk) and risk.lost.has(fix)
      }
    }
  }

  prove every fix in vendor.fixes {
    risks.any(risk => risk.lost.has(fix))
      == customer.installations.any(site => comes_back(fix, site, day, filter))
  }

  Entry { name: customer.name, risks, lost: worst_first(lost) }
}

fn risk_for(vendor: Vendor, site: Installation, day: Day, filter: Filter) -> Risk? {
  proved require vendor.customers.any(it => it.installations.has(site))
  claim (result is not none) == vendor.fixes.any(fix => comes_back(fix, site, day, filter))
  claim if result is some(risk) { is_right_risk(risk, vendor, site, day, filter) }

  if not is_at_risk(site, vendor.fixes, day, filter) { return none }
  current = try site.status_on(day)
  upgrade = try current.next_upgrade()
  advice = advice_for(vendor, site, current, day)
  Risk {
    site: site.site,
    upgrade,
    lost: vendor.fixes.filter(fix => filter.admits_fix(fix) and site.would_lose(fix, upgrade)),
    recommended: advice.recommended,
    move_to: move_for(vendor, site, upgrade, day),
    warning: advice.warning,
  }
}
