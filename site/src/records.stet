// All that the vendor knows.
import ./customers { Customer }
import ./fixes { Fix }
import ./releases { Release }

// A customer has one record, however many installations it has. That's what lets a count of
// records be a count of customers.
pub data Vendor { releases: List<Release>, fixes: List<Fix>, customers: List<Customer> }
  where has_distinct_names(customers)

pub fn has_distinct_names(customers: [Customer]) -> Bool {
  claim result == every later in 0..customers.size {
    every earlier in 0..later { customers[earlier].name != customers[later].name }
  }

  for later, customer in customers {
    if customers[..later].any(it => it.name == customer.name) { return false }
  }

  true
}
