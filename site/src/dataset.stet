// One set of records, with all else that the page needs in order to show them.
import ./fixes { Module }
import ./records { Vendor }
import ./releases { Day }

// The days that the timeline runs over, and the one that the page opens on.
pub data Span { first: Day, opening: Day, last: Day } where first <= opening <= last

// `modules` are those that have a button, in order.
pub data Dataset { vendor: Vendor, modules: List<Module>, span: Span }
