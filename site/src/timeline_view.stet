// The chosen date: a field, a play button, and a chart that doubles as a slider.
import icons { Icon }
import locale
import time
import ./calendar { date_of, full_date }
import ./filter { Filter }
import ./releases { Day, Line, lines_of }
import ./shown
import ./state
import ./timeline { chart_height, daily_counts, month_starts, step_path }

live everyone = daily_counts(shown.vendor, Filter {}, shown.span.first, shown.span.last)
live peak = max(1, @everyone.max() else 0)

live filtered = if state.filter.is_empty() {
  @everyone
} else {
  daily_counts(shown.vendor, state.filter, shown.span.first, shown.span.last)
}

fn percent_along(day: Day) -> F64 {
  F64(day - shown.span.first) * 100.0 / F64(max(1, shown.span.last - shown.span.first))
}

pub view Timeline() {
  <section class="timeline" aria-label="Date">
    <div class="controls">
      <p>
        "Affected customers, day by day, above each version's releases. Drag to change the date."
      </p>
      <DateField/>
      <button class="play" on.click={state.toggle_playing()}>
        if state.is_playing {
          <Icon name={icons.pause}/>"Pause"
        } else {
          <Icon name={icons.play}/>"Play"
        }
      </button>
    </div>
    <div class="track">
      <Chart/>
      for line in lines_of(shown.vendor.releases) key line { <Lane line={line}/> }
      <div class="months" aria-hidden="true">
        for day in month_starts(shown.span.first, shown.span.last) {
          <span style.left="{percent_along(day)}%">{locale.date(date_of(day), :short_month)}</span>
        }
      </div>
      <div class="future" style.left="{percent_along(state.day)}%"></div>
      <input
        type="range"
        aria-label="Timeline"
        aria-valuetext={full_date(state.day)}
        min="0"
        max={shown.span.last - shown.span.first}
        value={state.day - shown.span.first}
        on.input={state.choose_day(shown.span.first + value)}
      />
    </div>
  </section>
}

// The scale doesn't follow the filter, so the filtered customers show as a share of them all.
view Chart() {
  path = step_path(@filtered, @peak)

  <div class="chart" aria-hidden="true">
    <span class="tick top">"{@peak}"</span>
    <span class="tick bottom">"0"</span>
    <svg
      viewBox="0 0 {shown.span.last - shown.span.first} {chart_height}"
      preserveAspectRatio="none"
    >
      <path class="everyone" d="{step_path(@everyone, @peak)}V{chart_height}Z"/>
      <path class="area" d="{path}V{chart_height}Z"/>
      <path class="edge" d={path}/>
    </svg>
  </div>
}

view Lane(line: Line) {
  <div class="lane" aria-hidden="true">
    <span class="tick">{line.label()}</span>
    for release in shown.vendor.releases
        if release.version.line == line and release.published >= shown.span.first {
      <span
        class="release"
        class.is-out={release.is_out(state.day)}
        style.left="{percent_along(release.published)}%"
      >
        ".{release.version.patch}"
      </span>
    }
  </div>
}

// The field has a date of its own, since one that's half typed is often outside the records.
view DateField() {
  var typed: time.Date? = date_of(state.day)
  live typed_day = @typed.map(it => it.day_number())
  live is_outside = @typed_day is some(day) and not shown.span.first <= day <= shown.span.last

  task follow_the_page {
    restart on state.day

    @typed = date_of(state.day)
  }

  <div class="date-field">
    <input
      type="date"
      aria-label="As of"
      min="{date_of(shown.span.first)}"
      max="{date_of(shown.span.last)}"
      value={edit @typed}
      on.focus={state.pause()}
      on.input={if @typed_day is some(day) and not @is_outside { state.choose_day(day) }}
      on.blur={@typed = date_of(state.day)}
    />
    if @is_outside {
      <small role="alert">
        "The records run from {shown.date_text(shown.span.first)} to {full_date(shown.span.last)}."
      </small>
    }
  </div>
}
