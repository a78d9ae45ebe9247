// A made-up vendor, read from the files in sample/ when the page is built.
import ./calendar { day_of }
import ./dataset { Dataset, Span }
import ./fixes { Module }
import ./habits { read_sample }
import ./records { Vendor }
import ./releases { Day }

pub const first_day: Day = day_of("2026-04-01")
pub const last_day: Day = day_of("2026-12-31")

// The page opens on a day when several fixes are on their way across.
pub const opening_day: Day = day_of("2026-11-06")

// The modules, in the order of their buttons.
pub const modules: List<Module> = [
  "Ledger", "Billing", "Payroll", "Tax", "Inventory", "Reports", "Sign-in",
]

const releases_file: Str = embed "sample/releases.csv"
const fixes_file: Str = embed "sample/fixes.csv"
const habits_file: Str = embed "sample/installations.csv"

pub const vendor: Vendor = read_sample(releases_file, fixes_file, habits_file) catch e {
  panic("the sample can't be read: {e}")
}

pub const tallyhouse: Dataset = Dataset {
  vendor,
  modules,
  span: Span { first: first_day, opening: opening_day, last: last_day },
  is_sample: true,
}
