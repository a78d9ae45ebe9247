// One set of records, with all else that the page needs in order to show them.
import locale
import ./calendar { date_of }
import ./fixes { Module }
import ./records { Vendor }
import ./releases { Day }

// The days that the timeline runs over, and the one that the page opens on.
pub data Span { first: Day, opening: Day, last: Day } where first <= opening <= last

pub fn Span.crosses_a_new_year(self) -> Bool { date_of(@first).year != date_of(@last).year }

// Returns the span of records that were opened, which have at least one release.
pub fn span_of(vendor: Vendor, today: Day) -> Span {
  require not vendor.releases.is_empty()
  spec sites = vendor.customers.flat_map(it => it.installations)

  claim vendor.releases.any(it => it.published == result.first)
  claim result.last == today
    or vendor.releases.any(it => it.published == result.last)
    or sites.any(site => site.history.any(it => it.since == result.last))
  claim result.opening == if today < result.first { result.first } else { today }

  // No release or row, and not today, is beyond the timeline's end.
  claim today <= result.last
  claim vendor.releases.all(it => result.first <= it.published <= result.last)
  claim sites.all(site => site.history.all(it => it.since <= result.last))

  published = vendor.releases.map(it => it.published)
  rows = vendor.customers.flat_map(it => it.installations).flat_map(it => it.history)
  first = published.min() else panic("there's a release")
  last = (published + rows.map(it => it.since) + [today]).max() else panic("there's today")
  Span { first, opening: max(first, today), last }
}

// `modules` are those that have a button, in order.
pub data Dataset { vendor: Vendor, modules: List<Module>, span: Span, is_sample: Bool = false }

pub fn Dataset.of_opened(take vendor: Vendor, today: Day) -> Dataset {
  var modules = Set.of(vendor.fixes.map(it => it.module)).keys()
  locale.sort_by(edit modules, it => it)
  span = span_of(vendor, today)
  Dataset { vendor, modules, span }
}
