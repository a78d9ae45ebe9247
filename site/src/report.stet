// The list of affected customers, with what each one would lose and where it could go instead.
import csv
import ./advice { earliest_safe }
import ./affected { affected_customers, is_at_risk }
import ./customers { Customer, Installation }
import ./filter { Filter }
import ./fixes { Fix }
import ./records { Vendor }
import ./releases { Day, Release, Upgrade }

// An installation whose next upgrade loses fixes. `lost` has those that pass the filter.
pub data Risk { key site: Text, upgrade: Upgrade, lost: List<Fix>, recommended: Release? }

// `lost` has each fix once, even if several installations would lose it, with the worst first.
pub data Entry { key name: Text, risks: List<Risk>, lost: List<Fix> }

pub fn report_on(vendor: Vendor, day: Day, filter: Filter) -> List<Entry> {
  spec affected = affected_customers(vendor, day, filter)
  claim result.size == affected.size
  claim every i in 0..result.size { result[i].name == affected[i].name }

  // Whatever the filter, nobody is sent backward, or to a release that isn't out.
  claim every entry in result {
    every risk in entry.risks {
      if risk.recommended is some(release) {
        risk.upgrade.from < release.version and release.published <= day
      }
    }
  }

  affected_customers(vendor, day, filter).map(it => entry_for(vendor, it, day, filter))
}

fn entry_for(vendor: Vendor, customer: Customer, day: Day, filter: Filter) -> Entry {
  risks = customer.installations.filter_map(site => risk_for(vendor, site, day, filter))
  lost = vendor.fixes.filter(fix => risks.any(risk => risk.lost.any(it => it.id == fix.id)))
  Entry { name: customer.name, risks, lost: worst_first(lost) }
}

fn risk_for(vendor: Vendor, site: Installation, day: Day, filter: Filter) -> Risk? {
  // A filter hides fixes from the list, but never from the advice.
  claim if result is some(risk) {
    site.status_on(day) is some(status)
      and risk.recommended
        == earliest_safe(vendor.releases, vendor.fixes, site, status.running, day)
  }

  if not is_at_risk(site, vendor.fixes, day, filter) { return none }
  upgrade = try (try site.status_on(day)).next_upgrade()
  Risk {
    site: site.site,
    upgrade,
    lost: site.losses(vendor.fixes, upgrade).filter(fix => filter.admits_fix(fix)),
    recommended: earliest_safe(vendor.releases, vendor.fixes, site, upgrade.from, day),
  }
}

pub fn worst_first(fixes: [Fix]) -> List<Fix> { fixes.sorted_by(fix => Int(fix.severity)) }

// A spreadsheet has a row for each installation, since that's what gets upgraded.
pub fn as_csv(entries: [Entry]) -> Text {
  var sheet = csv.Writer.for_people(',')
  sheet.write_row(["Customer", "Site", "Running", "Planned", "Fixes lost", "Earliest safe release"])
  for entry in entries {
    for risk in entry.risks {
      sheet.write_row([
        entry.name,
        risk.site,
        risk.upgrade.from.label(),
        risk.upgrade.to.label(),
        worst_first(risk.lost).map(it => it.label()).join(" "),
        risk.recommended?.version.label() else "None yet",
      ])
    }
  }

  // Excel needs this mark to read the file as UTF-8.
  "\u{feff}{sheet.take_text()}"
}
