// The shape of the timeline's chart.
import ./affected { count_affected, is_affected, is_at_risk, is_risky }
import ./calendar { date_of }
import ./customers { Installation }
import ./filter { Filter }
import ./fixes { Fix }
import ./records { Vendor }
import ./releases { Day }

// The chart is this many units high, and a unit wide for each day.
pub const chart_height = 100

// Returns how many customers are affected on each day, from the first to the last.
pub fn daily_counts(vendor: Vendor, filter: Filter, first: Day, last: Day) -> List<Size> {
  claim result.size == max(0, last - first + 1)
  claim every i, count in result { count == count_affected(vendor, first + i, filter) }

  // A site's risk changes only with its status, so each status is judged once, and not every day.
  by_customer = vendor.customers.map(customer => {
    customer.installations.flat_map(site => stretches_at_risk(site, vendor.fixes, filter))
  })

  var counts = List<Size>()
  for day in first..=last {
    invariant counts.size == day - first

    // The days so far have the headline's counts.
    invariant every i, count in counts { count == count_affected(vendor, first + i, filter) }

    prove every i, customer in vendor.customers {
      by_customer[i].any(it => it.has(day)) == is_affected(customer, vendor.fixes, day, filter)
    }

    counts.push(by_customer.count(stretches => stretches.any(it => it.has(day))))
  }

  counts
}

// The days from `since` up to `until`, or from then on.
data Stretch { since: Day, until: Day? }

fn Stretch.has(self, day: Day) -> Bool {
  @since <= day and not (@until is some(end) and end <= day)
}

fn stretches_at_risk(site: Installation, fixes: [Fix], filter: Filter) -> List<Stretch> {
  claim every day: Day {
    result.any(it => it.has(day)) == is_at_risk(site, fixes, day, filter)
  }

  var stretches = List<Stretch>()
  for i, status in site.history {
    invariant every day: Day {
      stretches.any(it => it.has(day)) == any earlier in 0..i {
        is_risky(site.history[earlier], site, fixes, filter)
          and site.history[earlier].since <= day
          and (earlier + 1 == site.history.size or day < site.history[earlier + 1].since)
      }
    }

    if is_risky(status, site, fixes, filter) {
      stretches.push(Stretch { since: status.since, until: site.history.get(i + 1)?.since })
    }
  }

  stretches
}

// Returns an SVG path that steps from each count to the next, with `top` at the top of the chart.
pub fn step_path(counts: [Size], top: Size) -> Text {
  require top > 0

  var path = "M0 {chart_height}"
  for offset, count in counts {
    if offset == 0 or count != counts[offset - 1] {
      path.add("H{offset}V{chart_height - count * chart_height / top}")
    }
  }

  "{path}H{max(0, counts.size - 1)}"
}

pub fn month_starts(first: Day, last: Day) -> List<Day> {
  date_of(first).through(date_of(last)).filter(it => it.day == 1).map(it => it.day_number())
}

// Returns how many days a month's label may take up. Rounder dates get more, so that the labels
// which fit at any width are evenly spaced.
pub fn room_for_month(start: Day, last: Day) -> Int {
  date = date_of(start)
  min(fewest_days_in_step(date.year * 12 + date.month - 1), last - start)
}

fn fewest_days_in_step(months: Int) -> Int {
  steps = [(240, 7305), (120, 3652), (60, 1826), (12, 365), (6, 181), (3, 89)]
  steps.first_where(((step, _)) => months % step == 0)?.1 else 28
}
