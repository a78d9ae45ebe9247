// The delays in copying fixes, as a bar for each line that had to wait.
import locale
import ./affected { count_affected }
import ./delays { Delay, FixDelays, delays_on, summarize }
import ./filter { Filter }
import ./fix_view { FixTitle }
import ./fixes { Fix }
import ./shown
import ./state { set_filter, toggled }

const short_list_size = 6

// With more bars than this, the rest of the list is drawn as it's scrolled to.
const most_bars_at_once = 5000

// A wait never shrinks, so the last day has the longest bar. Every date shares that scale.
live longest_wait =
  delays_on(shown.vendor, shown.span.last, Filter {}).map(it => it.longest()).max() else 0

// This list is where a fix is picked, so the others stay in it.
live rows = delays_on(shown.vendor, state.day, Filter { ..state.filter, fix_id: none })
  .sorted_by(row => (not row.is_open(), -customers_losing(row.fix), -row.longest()))

fn customers_losing(fix: Fix) -> Size {
  count_affected(shown.vendor, state.day, Filter { ..state.filter, fix_id: fix.id })
}

pub view Delays() {
  var shows_all = false

  <section class="panel" id="delays" aria-labelledby="delays-title">
    <header>
      <h2 id="delays-title">"Delays in copying fixes across"</h2>
      <p>
        "How long each newer version went without a fix that an older one had. Click a fix to trace it."
      </p>
    </header>
    if @rows.is_empty() {
      <p class="nothing">{why_no_delays()}</p>
    } else {
      <Summary/>
      <DelayList shows_all={@shows_all}/>
      if @rows.size > short_list_size {
        <button class="ghost more" on.click={@shows_all = not @shows_all}>
          if @shows_all { "Show fewer" } else { "Show all {@rows.size} fixes" }
        </button>
      }
    }
  </section>
}

fn why_no_delays() -> Text {
  if state.filter.picks_upgrades() {
    return "No lost fix passes the filters, so there's no delay to show."
  }

  if state.filter.is_empty() { return "No fix has needed copying yet." }
  "No fix of this kind has needed copying yet."
}

view Summary() {
  summary = summarize(@rows)

  <dl>
    <div><dt>"Copies still to come"</dt><dd>"{summary.open_count}"</dd></div>
    <div>
      <dt>"Longest open wait"</dt>
      <dd>
        if summary.longest_open is some(days) { {in_days(days)} } else { "–" }
      </dd>
    </div>
    <div>
      <dt>"Median finished wait"</dt>
      <dd>
        match summary.median_closed {
          some(days) => "{locale.number(days)} {if days == 1.0 { "day" } else { "days" }}"
          none => "–"
        }
      </dd>
    </div>
  </dl>
}

fn in_days(days: Size) -> Text { days.with_noun("day", "days") }

// The first `short_list_size` rows are always drawn. This says which of the later ones are.
type LaterRows = only_the_picked | all_at_once | as_scrolled_to

fn later_rows(shows_all: Bool) -> LaterRows {
  if not shows_all or @rows.size <= short_list_size { return :only_the_picked }
  if @rows.sum(it => it.delays.size) > most_bars_at_once { :as_scrolled_to } else { :all_at_once }
}

fn LaterRows.draws_at_once(self, fix: Fix) -> Bool {
  match self {
    :only_the_picked => state.filter.fix_id == fix.id
    :all_at_once => true
    :as_scrolled_to => false
  }
}

view DelayList(shows_all: Bool) {
  live later = later_rows(shows_all)

  <ul>
    // These share one loop, so that a row keeps the focus as it moves into the first few or out.
    for i, row in @rows key row.fix.id {
      if i < short_list_size or @later.draws_at_once(row.fix) { <DelayRow row={row}/> }
    }
    if @later is :as_scrolled_to {
      for row in @rows[short_list_size..] key row.fix.id row_height 600 { <DelayRow row={row}/> }
    }
  </ul>
}

view DelayRow(row: FixDelays) {
  filter = state.filter
  customers = customers_losing(row.fix)

  <li data-fix={row.fix.id}>
    <button
      class="plain"
      aria-pressed={filter.fix_id == row.fix.id}
      on.click={set_filter(Filter { ..filter, fix_id: toggled(filter.fix_id, row.fix.id) })}
    >
      <FixTitle fix={row.fix}>
        if customers > 0 {
          " · " <b class="danger">{customers.with_noun("customer", "customers")}</b>
        }
      </FixTitle>
      <span class="bars">
        for delay in row.delays { <Bar delay={delay}/> }
      </span>
    </button>

    // A keyboard or a finger can't reach a bar's tooltip, so the picked fix has them written out.
    if filter.fix_id == row.fix.id {
      for delay in row.delays { <p class="dates">"{describe(delay)}."</p> }
    }
  </li>
}

view Bar(delay: Delay) {
  <span class="wait" class.is-open={delay.is_open()} data-tip={describe(delay)}>
    <span class="version">{shown.labels.line(delay.line)}</span>
    <span class="track">
      <span class="bar" style.width="{delay.days * 100 / max(1, @longest_wait)}%"></span>
    </span>
    <span class="days">
      if delay.is_open() { "{in_days(delay.days)} so far" } else { {in_days(delay.days)} }
    </span>
  </span>
}

fn describe(delay: Delay) -> Text {
  labels = shown.labels
  source = delay.source
  start = "{labels.release(source.version)} had it on {shown.date_text(source.published)}"
  arrival = delay.arrival else return "{start}, and {labels.line(delay.line)} is still waiting"
  "{start}, and {labels.release(arrival.version)} on {shown.date_text(arrival.published)}"
}
