// All that the vendor knows.
import ./customers { Customer, Status }
import ./fixes { Fix }
import ./releases { Day, Release, Version }

// A customer has one record, however many installations it has. That's what lets a count of
// records be a count of customers.
pub data Vendor { releases: List<Release>, fixes: List<Fix>, customers: List<Customer> }
  where has_distinct_names(customers) and has_possible_plans(customers, releases)

pub fn has_distinct_names(customers: [Customer]) -> Bool {
  claim result == every later in 0..customers.size {
    every earlier in 0..later { customers[earlier].name != customers[later].name }
  }

  for later, customer in customers {
    if customers[..later].any(it => it.name == customer.name) { return false }
  }

  true
}

// Each installation runs a published release, and any plan of its is for a newer, published one.
fn has_possible_plans(customers: [Customer], releases: [Release]) -> Bool {
  customers.all(customer => {
    customer.installations.all(site => site.history.all(it => is_possible(it, releases)))
  })
}

fn is_possible(status: Status, releases: [Release]) -> Bool {
  if not is_published(status.running, releases, status.since) { return false }
  planned = status.planned else return true
  status.running < planned and is_published(planned, releases, status.since)
}

fn is_published(version: Version, releases: [Release], day: Day) -> Bool {
  releases.any(it => it.version == version and it.is_out(day))
}
