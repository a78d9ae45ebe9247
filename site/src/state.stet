// The page's state, which is read from its address, and the ways to change it.
import router
import ./affected { count_affected }
import ./choices { Choices }
import ./filter { Filter }
import ./sample { vendor }

live chosen = Choices.read(router.url)

pub live day = @chosen.day
pub live filter = @chosen.filter

pub live affected_count = count_affected(vendor, @day, @filter)

pub fn set_filter(next: Filter) { router.step(Choices { ..@chosen, filter: next }.address()) }

// Returns what a choice becomes when `pressed` is clicked. A second click clears it.
pub fn toggled<T: Equal + Copy + Owned>(current: T?, pressed: T) -> T? {
  if current == pressed { none } else { pressed }
}
