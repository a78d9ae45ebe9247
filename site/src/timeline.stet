// The shape of the timeline's chart.
import ./affected { count_affected }
import ./calendar { date_of }
import ./filter { Filter }
import ./records { Vendor }
import ./releases { Day }

// The chart is this many units high, and a unit wide for each day.
pub const chart_height = 100

// Returns how many customers are affected on each day, from the first to the last.
pub fn daily_counts(vendor: Vendor, filter: Filter, first: Day, last: Day) -> List<Size> {
  claim result.size == max(0, last - first + 1)
  claim every i, count in result { count == count_affected(vendor, first + i, filter) }

  var counts = List<Size>()
  for day in first..=last { counts.push(count_affected(vendor, day, filter)) }

  counts
}

// Returns an SVG path that steps from each count to the next, with `top` at the top of the chart.
pub fn step_path(counts: [Size], top: Size) -> Text {
  require top > 0

  var path = "M0 {chart_height}"
  for offset, count in counts {
    if offset == 0 or count != counts[offset - 1] {
      path.add("H{offset}V{chart_height - count * chart_height / top}")
    }
  }

  "{path}H{max(0, counts.size - 1)}"
}

pub fn month_starts(first: Day, last: Day) -> List<Day> {
  date_of(first).through(date_of(last)).filter(it => it.day == 1).map(it => it.day_number())
}
