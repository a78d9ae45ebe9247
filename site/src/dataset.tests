import ./calendar { day_of }
import ./reading { read_records }
import ./small { changed, small_files }

fn span_on(today: Str, last_row: Str = "2026-03-04") -> Text {
  span = span_of(read_records(changed(small_files(), "2026-03-04", last_row)), day_of(today))
  "{date_of(span.first)} {date_of(span.opening)} {date_of(span.last)}"
}

test "the timeline runs to today or the files' latest date, and opens on the day nearest today" {
  expect span_on("2027-03-01") == "2025-11-03 2027-03-01 2027-04-06"
  expect span_on("2028-01-01") == "2025-11-03 2028-01-01 2028-01-01"
  expect span_on("2025-01-01") == "2025-11-03 2025-11-03 2027-04-06"
  expect span_on("2027-03-01", last_row: "2029-05-05") == "2025-11-03 2027-03-01 2029-05-05"
}
