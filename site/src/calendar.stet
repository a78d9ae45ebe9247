// The rules count in days. This turns those into dates, and back.
import locale
import time
import ./releases { Day }

pub fn day_of(text: Str) -> Day {
  date = time.Date.parse(text) else panic("a date in the source is written as 2026-03-09")
  date.day_number()
}

pub fn date_of(day: Day) -> time.Date { time.Date.from_day_number(day) }

// As in "Nov 24".
pub fn short_date(day: Day) -> Text { locale.date(date_of(day), :month_and_day) }

// As in "Nov 24, 2026".
pub fn full_date(day: Day) -> Text { locale.date(date_of(day)) }
