// Which customers would get a bug back on their next upgrade.
import ./customers { Customer, Installation, Status }
import ./filter { Filter }
import ./fixes { Fix }
import ./releases { Day }
import ./records { Vendor, has_distinct_names }

// One and the same installation and fix have to pass every part of the filter. A critical loss in
// Tax and a low one in Payroll don't add up to a critical one in Payroll.
pub spec fn comes_back(fix: Fix, site: Installation, day: Day, filter: Filter) -> Bool {
  site.status_on(day) is some(status)
    and status.planned is some(planned)
    and (filter.from is none or filter.from == status.running)
    and (filter.to is none or filter.to == planned)
    and (filter.severity is none or filter.severity == fix.severity)
    and (filter.module is none or filter.module == fix.module)
    and (filter.fix_id is none or filter.fix_id == fix.id)
    and site.modules.has(fix.module)
    and fix.has_repair(status.running)
    and fix.faulty_lines.has(planned.line)
    and not fix.has_repair(planned)
}

pub spec fn gets_a_bug_back(customer: Customer, fixes: [Fix], day: Day, filter: Filter) -> Bool {
  any site in customer.installations {
    any fix in fixes { comes_back(fix, site, day, filter) }
  }
}

pub fn is_at_risk(site: Installation, fixes: [Fix], day: Day, filter: Filter) -> Bool {
  claim result == fixes.any(fix => comes_back(fix, site, day, filter))

  site.status_on(day) is some(status) and is_risky(status, site, fixes, filter)
}

// Whether the site is at risk for as long as it has this status.
pub fn is_risky(status: Status, site: Installation, fixes: [Fix], filter: Filter) -> Bool {
  upgrade = status.next_upgrade() else return false
  filter.admits_upgrade(upgrade)
    and fixes.any(fix => filter.admits_fix(fix) and site.would_lose(fix, upgrade))
}

pub fn is_affected(customer: Customer, fixes: [Fix], day: Day, filter: Filter) -> Bool {
  claim result == gets_a_bug_back(customer, fixes, day, filter)

  customer.installations.any(site => is_at_risk(site, fixes, day, filter))
}

pub fn affected_customers(vendor: Vendor, day: Day, filter: Filter) -> List<Customer> {
  claim result == vendor.customers.filter(it => gets_a_bug_back(it, vendor.fixes, day, filter))
  claim has_distinct_names(result)

  vendor.customers.filter(it => is_affected(it, vendor.fixes, day, filter))
}

// Every count of affected customers on the page comes from here.
pub fn count_affected(vendor: Vendor, day: Day, filter: Filter) -> Size {
  claim result == affected_customers(vendor, day, filter).size

  // The delays ask this of each fix, so the others are set aside once, and not for each site.
  admitted = vendor.fixes.filter(fix => filter.admits_fix(fix))
  vendor.customers.count(it => is_affected(it, admitted, day, filter))
}

// Whether anyone plans an upgrade that the filter picks, safe or not.
pub fn is_planned(vendor: Vendor, day: Day, filter: Filter) -> Bool {
  claim result == any customer in vendor.customers {
    any site in customer.installations {
      site.status_on(day) is some(status)
        and status.planned is some(planned)
        and (filter.from is none or filter.from == status.running)
        and (filter.to is none or filter.to == planned)
    }
  }

  vendor.customers.any(customer => customer.installations.any(site => {
    site.status_on(day)?.next_upgrade() is some(upgrade) and filter.admits_upgrade(upgrade)
  }))
}
