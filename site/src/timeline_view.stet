// The chosen date: a field, a play button, and a chart that doubles as a slider.
import icons { Icon }
import locale
import time
import ./calendar { date_of, full_date }
import ./filter { Filter }
import ./releases { Day, Line, lines_of }
import ./shown
import ./state
import ./timeline { chart_height, daily_counts, month_starts, room_for_month, step_path }

live everyone = daily_counts(shown.vendor, Filter {}, shown.span.first, shown.span.last)
live peak = max(1, @everyone.max() else 0)

live filtered = if state.filter.is_empty() {
  @everyone
} else {
  daily_counts(shown.vendor, state.filter, shown.span.first, shown.span.last)
}

// The most characters in a label to the left of the track, and in a release's.
live longest_tick = longest(shown.labels.lines.values() + ["{@peak}"])
live longest_patch = longest(shown.vendor.releases.map(it => shown.labels.patch(it.version)))

fn longest(labels: [Text]) -> Size { labels.map(it => it.char_count()).max() else 0 }

fn percent_of(days: Int) -> F64 {
  F64(days) * 100.0 / F64(max(1, shown.span.last - shown.span.first))
}

fn percent_along(day: Day) -> F64 { percent_of(day - shown.span.first) }

pub view Timeline() {
  <section class="timeline" aria-label="Date">
    <div class="controls">
      <p>
        "Affected customers, day by day, above each version's releases. Drag to change the date."
      </p>
      <DateField/>
      <button class="play" on.click={state.toggle_playing()}>
        if state.is_playing {
          <Icon name={icons.pause}/>"Pause"
        } else {
          <Icon name={icons.play}/>"Play"
        }
      </button>
    </div>
    <div class="track" style.--tick-length={@longest_tick} style.--patch-length={@longest_patch}>
      <Chart/>
      for line in lines_of(shown.vendor.releases) key line { <Lane line={line}/> }
      <Months/>
      <div class="future" style.left="{percent_along(state.day)}%"></div>
      <input
        type="range"
        aria-label="Timeline"
        aria-valuetext={full_date(state.day)}
        min="0"
        max={shown.span.last - shown.span.first}
        value={state.day - shown.span.first}
        on.input={state.choose_day(shown.span.first + value)}
      />
    </div>
  </section>
}

// The scale doesn't follow the filter, so the filtered customers show as a share of them all.
view Chart() {
  path = step_path(@filtered, @peak)

  <div class="chart" aria-hidden="true">
    <span class="tick top">"{@peak}"</span>
    <span class="tick bottom">"0"</span>
    <svg
      viewBox="0 0 {shown.span.last - shown.span.first} {chart_height}"
      preserveAspectRatio="none"
    >
      <path class="everyone" d="{step_path(@everyone, @peak)}V{chart_height}Z"/>
      <path class="area" d="{path}V{chart_height}Z"/>
      <path class="edge" d={path}/>
    </svg>
  </div>
}

view Lane(line: Line) {
  releases =
    shown.vendor.releases.filter(it => it.version.line == line and it.published >= shown.span.first)

  <div class="lane" aria-hidden="true">
    <span class="tick">{shown.labels.line(line)}</span>
    for i, release in releases {
      room = releases.get(i + 1).map(next => percent_of(next.published - release.published))
      <Spot day={release.published} room={room else 100.0} length={@longest_patch}>
        <span class="release" class.is-out={release.is_out(state.day)}>
          <span class="if-room">{shown.labels.patch(release.version)}</span>
        </span>
      </Spot>
    }
  </div>
}

view Months() {
  starts = month_starts(shown.span.first, shown.span.last)
  labels = starts.map(month_label)
  length = longest(labels)

  <div class="months" aria-hidden="true">
    for i, day in starts key day {
      <Spot day={day} room={percent_of(room_for_month(day, shown.span.last))} length={length}>
        <span class="month if-room">{labels[i]}</span>
      </Spot>
    }
  </div>
}

fn month_label(day: Day) -> Text {
  date = date_of(day)
  month = locale.date(date, :short_month)
  if shown.span.crosses_a_new_year() { "{month} {date.year}" } else { month }
}

// A place on the track for a label of up to `length` characters, which may take `room` percent.
// It's as wide as one character's share, so one rule in the styles hides any label that won't fit.
view Spot(day: Day, room: F64, length: Size, children: view()) {
  <span class="spot" style.left="{percent_along(day)}%" style.width="{room / F64(length + 1)}%">
    children()
  </span>
}

// The field has a date of its own, since one that's half typed is often outside the records.
view DateField() {
  var typed: time.Date? = date_of(state.day)
  live typed_day = @typed.map(it => it.day_number())
  live is_outside = @typed_day is some(day) and not shown.span.first <= day <= shown.span.last

  task follow_the_page {
    restart on state.day

    @typed = date_of(state.day)
  }

  <div class="date-field">
    <input
      type="date"
      aria-label="As of"
      min="{date_of(shown.span.first)}"
      max="{date_of(shown.span.last)}"
      value={edit @typed}
      on.focus={state.pause()}
      on.input={if @typed_day is some(day) and not @is_outside { state.choose_day(day) }}
      on.blur={@typed = date_of(state.day)}
    />
    if @is_outside {
      <small role="alert">
        "The records run from {shown.date_text(shown.span.first)} to {full_date(shown.span.last)}."
      </small>
    }
  </div>
}
