// The page's state, which is read from its address, and the ways to change it.
import router
import ./choices { Choices }
import ./filter { Filter }
import ./releases { Day }
import ./shown

const time_per_day = 70ms

live chosen = Choices.read(router.url, shown.dataset)

pub live day = @chosen.day
pub live filter = @chosen.filter
pub live customer = shown.vendor.customers.first_where(it => @chosen.customer == it.name)

pub var is_playing = false

pub fn set_filter(next: Filter) {
  router.step(Choices { ..@chosen, filter: next }.address(shown.dataset))
}

pub fn open_customer(name: Str) {
  pause()
  router.step(Choices { ..@chosen, customer: name }.address(shown.dataset))
}

pub fn close_customer() {
  router.return_to(Choices { ..@chosen, customer: none }.address(shown.dataset))
}

pub fn choose_day(next: Day) {
  pause()
  move_to(next)
}

// The moves of one drag, or one playing, are a single step for Back.
fn move_to(next: Day) {
  router.step(Choices { ..@chosen, day: next }.address(shown.dataset), "date")
}

pub fn clear_choices() {
  pause()
  router.replace("/")
}

pub fn pause() { @is_playing = false }

pub fn toggle_playing() {
  if not @is_playing and @day == shown.span.last { move_to(shown.span.first) }
  @is_playing = not @is_playing
}

task play {
  run while @is_playing

  loop {
    await sleep(time_per_day)
    if @day < shown.span.last { move_to(@day + 1) } else { pause() }
  }
}

// Otherwise the next tick would undo Back, or change the date under a sheet that Forward opened.
task pause_at_back_or_forward {
  restart on router.url, router.arrival

  if router.arrival is :back_forward { pause() }
}

// Returns what a choice becomes when `pressed` is clicked. A second click clears it.
pub fn toggled<T: Equal + Copy + Owned>(current: T?, pressed: T) -> T? {
  if current == pressed { none } else { pressed }
}
