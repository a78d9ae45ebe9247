// The chosen date: a field, a play button, and a chart that doubles as a slider.
import icons { Icon }
import locale
import time
import ./calendar { date_of, full_date, short_date }
import ./filter { Filter }
import ./releases { Day, Line, lines_of }
import ./sample { first_day, last_day, vendor }
import ./state
import ./timeline { chart_height, daily_counts, month_starts, step_path }

live everyone = daily_counts(vendor, Filter {}, first_day, last_day)
live peak = max(1, @everyone.max() else 0)
live filtered = daily_counts(vendor, state.filter, first_day, last_day)

fn percent_along(day: Day) -> F64 { F64(day - first_day) * 100.0 / F64(last_day - first_day) }

pub view Timeline() {
  <section class="timeline" aria-label="Date">
    <div class="controls">
      <p>
        "Affected customers, day by day, above each version's releases. Drag to change the date."
      </p>
      <DateField/>
      <button class="play" on.click={state.toggle_playing()}>
        if state.is_playing {
          <Icon name={icons.pause}/>"Pause"
        } else {
          <Icon name={icons.play}/>"Play"
        }
      </button>
    </div>
    <div class="track">
      <Chart/>
      for line in lines_of(vendor.releases) key line { <Lane line={line}/> }
      <div class="months" aria-hidden="true">
        for day in month_starts(first_day, last_day) {
          <span style.left="{percent_along(day)}%">{locale.date(date_of(day), :short_month)}</span>
        }
      </div>
      <div class="future" style.left="{percent_along(state.day)}%"></div>
      <input
        type="range"
        aria-label="Timeline"
        aria-valuetext={full_date(state.day)}
        min="0"
        max={last_day - first_day}
        value={state.day - first_day}
        on.input={state.choose_day(first_day + value)}
      />
    </div>
  </section>
}

// The scale doesn't follow the filter, so the filtered customers show as a share of them all.
view Chart() {
  shown = step_path(@filtered, @peak)

  <div class="chart" aria-hidden="true">
    <span class="tick top">"{@peak}"</span>
    <span class="tick bottom">"0"</span>
    <svg viewBox="0 0 {last_day - first_day} {chart_height}" preserveAspectRatio="none">
      <path class="everyone" d="{step_path(@everyone, @peak)}V{chart_height}Z"/>
      <path class="area" d="{shown}V{chart_height}Z"/>
      <path class="edge" d={shown}/>
    </svg>
  </div>
}

view Lane(line: Line) {
  <div class="lane" aria-hidden="true">
    <span class="tick">{line.label()}</span>
    for release in vendor.releases
        if release.version.line == line and release.published >= first_day {
      <span
        class="release"
        class.is-out={release.is_out(state.day)}
        style.left="{percent_along(release.published)}%"
      >
        ".{release.version.patch}"
      </span>
    }
  </div>
}

// The field has a date of its own, since one that's half typed is often outside the records.
view DateField() {
  var typed: time.Date? = date_of(state.day)
  live typed_day = @typed.map(it => it.day_number())
  live is_outside = @typed_day is some(day) and not first_day <= day <= last_day

  task follow_the_page {
    restart on state.day

    @typed = date_of(state.day)
  }

  <div class="date-field">
    <input
      type="date"
      aria-label="As of"
      min="{date_of(first_day)}"
      max="{date_of(last_day)}"
      value={edit @typed}
      on.focus={state.pause()}
      on.input={if @typed_day is some(day) and not @is_outside { state.choose_day(day) }}
      on.blur={@typed = date_of(state.day)}
    />
    if @is_outside {
      <small role="alert">
        "The records run from {short_date(first_day)} to {full_date(last_day)}."
      </small>
    }
  </div>
}
