// The grid, with a row for each release to upgrade from and a column for each to upgrade to.
import ./filter { Filter }
import ./grid { Cell, Heat, Pick, cells_on, heat_of }
import ./grid_cursor { after_key, stops_among }
import ./releases { Release, Upgrade, lines_of }
import ./shown
import ./state

// Nothing is newer than the last release, or older than the first.
live rows: List<Release> = shown.vendor.releases[..shown.vendor.releases.size - 1]
live columns: List<Release> = shown.vendor.releases[1..]

// The grid grows with the square of this, and with a few hundred releases a click takes a minute.
const most_releases = 100

// A window that's 47rem high holds this many rows.
const most_rows_in_view = 23

// A column has room for its heading, and for as many fixes as could be lost.
live patch_digits =
  shown.vendor.releases.map(it => shown.labels.patch(it.version).size - 1).max() else 0

live digits = max(max(2, @patch_digits), "{shown.vendor.fixes.size}".size)

live cells = cells_on(shown.vendor, state.day, state.filter)
live picked = Pick { from: state.filter.from, to: state.filter.to }

// Tab stops once in the grid: where the focus last was, unless the date has taken that away.
var last_focused = Pick {}
live stops = stops_among(@cells.keys())
live cursor = if @stops.has(@last_focused) { @last_focused } else { @stops.first() else Pick {} }

fn id_of(pick: Pick) -> HtmlName {
  from = pick.from.map(it => shown.labels.release(it)) else "any"
  to = pick.to.map(it => shown.labels.release(it)) else "any"
  "pick-{from}-{to}"
}

fn move_cursor(event: KeyEvent) {
  if event.alt or event.ctrl or event.meta { return }
  next = after_key(@stops, @cursor, event.key) else return
  event.prevent_default()
  @last_focused = next
  Window.focus(id_of(next))
}

// Picking the same thing again lets go of it.
fn toggle(pick: Pick) {
  next = if @picked == pick { Pick {} } else { pick }
  state.set_filter(Filter { ..state.filter, from: next.from, to: next.to })
}

pub view UpgradeGrid() {
  if shown.vendor.releases.size <= most_releases {
    <Grid/>
  } else {
    <section class="panel" aria-label="Fixes lost on each upgrade">
      <p class="nothing">
        "The grid of upgrades can't be drawn for more than {most_releases} releases."
      </p>
    </section>
  }
}

view Grid() {
  <section
    class="panel"
    class.is-tall={@rows.size > most_rows_in_view}
    aria-labelledby="grid-title"
  >
    <header>
      <h2 id="grid-title">"Fixes lost on each upgrade"</h2>
      <p id="grid-summary">
        "{@cells.count((_, cell) => cell.lost > 0)} of {@cells.size} possible upgrades lose a fix"
        if state.filter.picks_fixes() { " that passes the filters." } else { "." }
      </p>
    </header>
    <div
      class="map"
      class.has-corner={shown.dataset.is_sample}
      style.--column-count={@columns.size}
      style.--digits={@digits}
      style.--patch-digits={@patch_digits}
    >
      <div class="scroller">
        <table role="grid" aria-labelledby="grid-title" on.keydown={move_cursor(event)}>
          <ColumnHeadings/>
          for line in lines_of(@rows) key line {
            releases = @rows.filter(it => it.version.line == line)
            <tbody>
              for i, from in releases {
                <tr>
                  if i == 0 {
                    <th class="line from" scope="rowgroup" rowspan={releases.size}>
                      <span>"From {shown.labels.line(line)}"</span>
                    </th>
                  }
                  <PatchHeading release={from} is_row={true}/>
                  for to in @columns { <Square from={from} to={to}/> }
                </tr>
              }
            </tbody>
          }
        </table>
      </div>
      <Legend/>
    </div>
  </section>
}

view ColumnHeadings() {
  <thead>
    <tr>
      <td class="corner" colspan="2" rowspan="2"></td>
      for line in lines_of(@columns) key line {
        <th
          class="line to"
          scope="colgroup"
          colspan={@columns.count(it => it.version.line == line)}
        >
          <div><span>"To {shown.labels.line(line)}"</span></div>
        </th>
      }
    </tr>
    <tr>
      for to in @columns { <PatchHeading release={to} is_row={false}/> }
    </tr>
  </thead>
}

view PatchHeading(release: Release, is_row: Bool) {
  pick = if is_row { Pick { from: release.version } } else { Pick { to: release.version } }
  label = "Upgrades {if is_row { "from" } else { "to" }} {shown.labels.release(release.version)}"

  <th
    class="patch"
    scope={if is_row { "row" } else { "col" }}
    class.is-marked={(if is_row { @picked.from } else { @picked.to }) == release.version}
    class.starts-line={not is_row and starts_line(release)}
  >
    <PickButton pick={pick} label={label} disabled={not @stops.has(pick)}>
      {shown.labels.patch(release.version)}
    </PickButton>
  </th>
}

fn starts_line(release: Release) -> Bool {
  not shown.vendor.releases.any(
    it => it.version.line == release.version.line and it.version < release.version
  )
}

view Square(from: Release, to: Release) {
  upgrade = Upgrade { from: from.version, to: to.version }
  pick = Pick { from: from.version, to: to.version }

  <td class.starts-line={starts_line(to) and upgrade.from < upgrade.to}>
    if @cells.get(upgrade) is some(cell) {
      <PickButton
        pick={pick}
        label={describe(upgrade, cell)}
        class="square heat-{heat_of(cell.lost).name}"
        class.has-customers={cell.customers > 0}
        class.is-dimmed={not state.filter.admits_upgrade(upgrade)}
        data-upgrade={shown.labels.upgrade(upgrade)}
      >
        if cell.lost > 0 { "{cell.lost}" }
      </PickButton>
    } else if upgrade.from < upgrade.to {
      <span class="square unpublished"></span>
    }
  </td>
}

view PickButton(pick: Pick, label: Str, children: view(), ...button) {
  <button
    id={id_of(pick)}
    class="plain"
    tabindex={if @cursor == pick { 0 } else { -1 }}
    aria-label={label}
    aria-pressed={@picked == pick}
    data-tip={label}
    on.focus={@last_focused = pick}
    on.click={toggle(pick)}
    ...
  >
    children()
  </button>
}

fn describe(upgrade: Upgrade, cell: Cell) -> Text {
  loses = "{shown.labels.upgrade(upgrade)} loses {cell.lost.with_noun("fix", "fixes")}"
  if cell.customers == 0 { return loses }
  "{loses}, affecting {cell.customers.with_noun("customer", "customers")}"
}

view Legend() {
  <div class="legend">
    <div class="scale">
      for heat in Heat.all { <span class="square heat-{heat.name}">{heat.label}</span> }
      <span class="caption">"fixes lost"</span>
    </div>
    <p>
      <span class="square heat-warm has-customers"></span>"An affected customer plans this upgrade"
    </p>
    <p><span class="square unpublished"></span>"Not published yet"</p>
    if @picked.from is some(from) and @picked.to is some(to) {
      upgrade = Upgrade { from, to }

      // A finger gets no tooltip, so the picked square is described here too.
      if @cells.get(upgrade) is some(cell) { <p id="picked-square">{describe(upgrade, cell)}</p> }
    }
  </div>
}
