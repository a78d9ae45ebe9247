// All that the vendor knows.
import unicode
import ./customers { Customer, Status }
import ./fixes { Fix }
import ./labels { Labels }
import ./releases { Day, Release, Version }

// A customer has one record, however many installations it has. That's what lets a count of
// records be a count of customers.
pub data Vendor {
  releases: List<Release>,
  fixes: List<Fix>,
  customers: List<Customer>,
  labels: Labels,
} where has_distinct_names(customers) and has_possible_plans(customers, releases)

pub fn has_distinct_names(customers: [Customer]) -> Bool {
  claim result == every later in 0..customers.size {
    every earlier in 0..later {
      plain_name(customers[earlier].name) != plain_name(customers[later].name)
    }
  }

  var seen = Set<Text>()
  for customer in customers {
    if not seen.add(plain_name(customer.name)) { return false }
  }

  true
}

// `name_key` would match accents too, but a constant's `where` can't call it.
fn plain_name(name: Str) -> Text { unicode.lower(unicode.trim(name)) }

// Each installation runs a published release, and any plan of its is for a newer, published one.
fn has_possible_plans(customers: [Customer], releases: [Release]) -> Bool {
  customers.all(customer => {
    customer.installations.all(site => site.history.all(it => is_possible(it, releases)))
  })
}

fn is_possible(status: Status, releases: [Release]) -> Bool {
  if not is_published(status.running, releases, status.since) { return false }
  planned = status.planned else return true
  status.running < planned and is_published(planned, releases, status.since)
}

fn is_published(version: Version, releases: [Release], day: Day) -> Bool {
  releases.any(it => it.version == version and it.is_out(day))
}
