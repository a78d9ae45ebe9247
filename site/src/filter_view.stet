// The buttons for severities and modules, and the chips that show what else has been picked.
import icons { Icon }
import ./affected { count_affected }
import ./filter { Filter }
import ./fixes { Severity }
import ./releases { Upgrade }
import ./shown
import ./state { set_filter, toggled }

pub view FilterBar() {
  filter = state.filter

  <section class="filters" aria-label="Filters">
    <div class="choices" role="group" aria-label="Severity">
      <small>"Affected customers by severity"</small>
      for severity in Severity.all {
        <Choice
          label={severity.label}
          severity={severity}
          is_on={filter.severity == severity}
          shows={Filter { ..filter, severity }}
          on.press={set_filter(Filter { ..filter, severity: toggled(filter.severity, severity) })}
        />
      }
    </div>
    <div class="choices" role="group" aria-label="Module">
      <small>"Affected customers by module"</small>
      for module in shown.dataset.modules {
        <Choice
          label={module}
          is_on={filter.module == module}
          shows={Filter { ..filter, module }}
          on.press={set_filter(Filter { ..filter, module: toggled(filter.module, module) })}
        />
      }
    </div>
  </section>
}

// The number on a button is how many customers there are under the filter that it `shows`.
view Choice(label: Str, severity: Severity? = none, is_on: Bool, shows: Filter, on.press) {
  live count = count_affected(shown.vendor, state.day, shows)

  <button
    class="choice"
    class.is-empty={@count == 0}
    aria-pressed={is_on}
    data-choice={label}
    data-tip="{@count.with_noun("customer", "customers")} would lose a fix of this kind"
    on.click={on.press()}
  >
    if severity is some(level) { <span class="pip severity-{level.name}"></span> }
    "{label} "
    <b>"{@count}"</b>
  </button>
}

// Says in words what the lists are narrowed to, with a way out of each part.
pub view ActiveFilters() {
  filter = state.filter

  <div class="active" id="active-filters" tabindex="-1">
    if filter.is_empty() {
      <p class="muted">
        "Click a square, severity or module to narrow the lists, or a name for advice."
      </p>
    }
    if picked_upgrades(filter) is some(label) {
      <Chip label={label} without={Filter { ..filter, from: none, to: none }}/>
    }
    if filter.severity is some(severity) {
      <Chip label={severity.label} without={Filter { ..filter, severity: none }}/>
    }
    if filter.module is some(module) {
      <Chip label={module} without={Filter { ..filter, module: none }}/>
    }
    if filter.picked_fix(shown.vendor.fixes) is some(fix) {
      <Chip label={fix.label()} without={Filter { ..filter, fix_id: none }}/>
    }
    if not filter.is_empty() {
      <button class="link" on.click={set_filter(Filter {})}>"Clear filters"</button>
    }
  </div>
}

fn picked_upgrades(filter: Filter) -> Text? {
  match (filter.from, filter.to) {
    (some(from), some(to)) => shown.labels.upgrade(Upgrade { from, to })
    (some(from), none) => "From {shown.labels.release(from)}"
    (none, some(to)) => "To {shown.labels.release(to)}"
    (none, none) => none
  }
}

view Chip(label: Str, without: Filter) {
  <button class="picked" aria-label="Remove filter: {label}" on.click={set_filter(without)}>
    {label}
    <Icon name={icons.x}/>
  </button>
}
