// The records that the page is showing, and the ways to change them.
import locale
import storage
import ./calendar
import ./dataset { Dataset }
import ./files { Mistake, Source }
import ./keeping
import ./reading { read_records }
import ./records { Vendor }
import ./releases { Day }
import ./sample
import ./state

// What went wrong with the browser's copy of the records.
pub type Trouble = not_kept | unreadable

data Showing { dataset: Dataset, trouble: Trouble? = none }

// What the browser held when this tab last read or wrote it.
var last_kept = keeping.kept_text()

// Every view reads this one value, whose records are only ever replaced whole.
var showing = restored(@last_kept)

// Counts the changes of records, so that a view can start over at each.
pub var generation = 0

// Why the files that were last chosen were refused.
pub var mistakes = List<Mistake>()

pub live dataset = @showing.dataset
pub live trouble = @showing.trouble
pub live vendor = @dataset.vendor
pub live labels = @vendor.labels
pub live span = @dataset.span

// As in "Nov 24", with the year too if the timeline has more than one.
pub fn date_text(day: Day) -> Text {
  if @span.crosses_a_new_year() { calendar.full_date(day) } else { calendar.short_date(day) }
}

pub action open_files(files: List<File>) {
  restart if running

  // The records change, on the page and in the browser, only once all the files have been read.
  claim before show(_) { read_records returned _ }
  claim before keeping.keep(_) { read_records returned _ }

  var sources = List<Source>()
  for file in files {
    sources.push(Source { name: Files.name(file), text: await Files.read_text(file) })
  }

  opened = read_records(sources) catch refusal {
    @mistakes = refusal.mistakes
    return
  }

  show(Showing { dataset: as_of_today(opened) })

  // They're kept only once they're drawn, so a reload gets out of any that are too large to draw.
  await next_draw()
  if not keeping.keep(@vendor) { @showing.trouble = :not_kept }
  @last_kept = keeping.kept_text()
}

pub fn return_to_sample() {
  open_files.stop()
  keeping.erase()
  @last_kept = keeping.kept_text()
  show(restored(none))
}

// All tabs show the same records, so that erasing them in one leaves them in none.
live other_tabs = storage.watch(keeping.storage_key, on.outside_change: follow_other_tab())

fn follow_other_tab() {
  kept = keeping.kept_text()
  if kept == @last_kept { return }
  @last_kept = kept
  show(restored(kept))
}

fn restored(kept: Text?) -> Showing {
  text = kept else return Showing { dataset: sample.tallyhouse }
  match keeping.read_kept(text) {
    some(opened) => Showing { dataset: as_of_today(opened) }
    none => Showing { dataset: sample.tallyhouse, trouble: :unreadable }
  }
}

pub fn dismiss_mistakes() { @mistakes = [] }

fn as_of_today(take opened: Vendor) -> Dataset {
  today = locale.local_date(Clock.now()) else panic("a browser knows its own time zone")
  Dataset.of_opened(opened, today.day_number())
}

fn show(take next: Showing) {
  @showing = next
  @generation += 1
  @mistakes = []
  state.clear_choices()
}
