// The records that the page is showing, and the ways to change them.
import locale
import ./calendar
import ./dataset { Dataset }
import ./files { Mistake, Source }
import ./reading { read_records }
import ./records { Vendor }
import ./releases { Day }
import ./sample
import ./state

// Every view reads this one value, and it's only ever replaced whole.
pub var dataset = sample.tallyhouse

// Counts the changes of records, so that a view can start over at each.
pub var generation = 0

// Why the files that were last chosen were refused.
pub var mistakes = List<Mistake>()

pub live vendor = @dataset.vendor
pub live span = @dataset.span

// As in "Nov 24", with the year too if the timeline has more than one.
pub fn date_text(day: Day) -> Text {
  if @span.crosses_a_new_year() { calendar.full_date(day) } else { calendar.short_date(day) }
}

pub action open_files(files: List<File>) {
  restart if running

  var sources = List<Source>()
  for file in files {
    sources.push(Source { name: Files.name(file), text: await Files.read_text(file) })
  }

  opened = read_records(sources) catch refusal {
    @mistakes = refusal.mistakes
    return
  }

  show(as_of_today(opened))
}

pub fn return_to_sample() {
  open_files.stop()
  show(sample.tallyhouse)
}

pub fn dismiss_mistakes() { @mistakes = [] }

fn as_of_today(take opened: Vendor) -> Dataset {
  today = locale.local_date(Clock.now()) else panic("a browser knows its own time zone")
  Dataset.of_opened(opened, today.day_number())
}

fn show(take next: Dataset) {
  @dataset = next
  @generation += 1
  @mistakes = []
  state.clear_choices()
}
