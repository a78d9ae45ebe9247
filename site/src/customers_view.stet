// The table of affected customers.
import browser
import fields
import icons { Icon }
import extra/data_table { Column, Query }
import extra/data_table/pagination { Pagination }
import ./advice { Warning }
import ./affected { is_planned }
import ./calendar { date_of }
import ./customer_view { CustomerFinder }
import ./filter_view { ActiveFilters }
import ./fixes { Severity }
import ./releases { Release }
import ./report { Entry, report_on }
import ./shown
import ./state
import ./writing { report_file }

const page_size = 7

// What the table sorts an entry by.
data Row { name: Text, worst: Severity, lost: Size }
pub Row is fields.Fields

live entries = report_on(shown.vendor, state.day, state.filter)

fn row_for(entry: Entry) -> Row {
  worst = entry.lost.first() else panic("an affected customer loses a fix")
  Row { name: entry.name, worst: worst.severity, lost: entry.lost.size }
}

// The table's columns, in order. One that sorts has the name of a field of Row.
table Heading | label: Str      | sorts: Bool {
  name        | "Customer"      | true
  upgrade     | "Next upgrade"  | false
  worst       | "Worst"         | true
  lost        | "Lost"          | true
  safe        | "Earliest safe" | false
  move        | "Move plan to"  | false
}

fn columns() -> List<Column> {
  Heading.all.map(it => data_table.column(it.name, it.label, has_data: it.sorts))
}

pub view AffectedCustomers() {
  var query = Query { page_size }
  live table = data_table.table(
    @entries.map(row_for).sorted_by(row => -row.lost),
    row => row.name,
    columns(),
    @query,
    default_sort: "worst",
    on.query: @query = value,
  )

  task return_to_first_page {
    restart on state.filter

    @query.page = 1
  }

  <section class="panel" id="customers" aria-labelledby="customers-title">
    <header>
      <div class="title">
        <h2 id="customers-title">"Affected customers"</h2>
        <div><CustomerFinder/></div>
      </div>
      <ActiveFilters/>
    </header>
    if @entries.is_empty() {
      <p class="nothing">{why_nobody()}</p>
    } else {
      <data_table.Table table={@table} label="Affected customers" class="affected">
        view cell(row, field) {
          heading = Heading.from_name(field) else panic("each column is a Heading")
          if @entries.first_where(it => it.name == row.name) is some(entry) {
            <EntryCell entry={entry} row={row} heading={heading}/>
          }
        }
      </data_table.Table>
      if @entries.any(entry => entry.risks.any(it => it.warning is not none)) {
        <p id="mark-key">
          <Icon name={icons.triangle_alert}/>
          "Take one of the two marked releases, but not one after the other, "
          "which would bring back a bug."
        </p>
      }
      <footer>
        <p id="customer-count">
          "{@entries.size.with_noun("customer", "customers")}, each counted once"
        </p>
        <button class="ghost small" on.click={download()}>
          <Icon name={icons.download}/>"Download CSV"
        </button>
        if @table.page_count > 1 {
          <Pagination
            page={@table.page_number}
            page_count={@table.page_count}
            on.change={@query.page = value}
          />
        }
      </footer>
    }
  </section>
}

fn download() {
  Files.download(
    File([report_file(@entries, shown.labels)], "affected-customers-{date_of(state.day)}.csv")
  )
}

fn why_nobody() -> Text {
  filter = state.filter
  if filter.first_unpublished(shown.vendor.releases, state.day) is some(release) {
    return "{shown.labels.release(release.version)} isn't published yet on this date."
  }

  if filter.is_empty() {
    return "Nobody's next upgrade loses a fix that they rely on."
  }

  if not filter.picks_upgrades() { return "Nobody's next upgrade loses a fix of this kind." }
  if not is_planned(shown.vendor, state.day, filter) {
    return "Nobody is planning such an upgrade."
  }

  "Nobody who plans such an upgrade relies on a lost fix that passes the filters."
}

// A customer with several installations at risk gets a line for each.
view EntryCell(entry: Entry, row: Row, heading: Heading) {
  match heading {
    :name => <button class="plain name row-link" on.click={state.open_customer(entry.name)}>
      {entry.name}
    </button>
    :upgrade => for risk in entry.risks {
      <div class="version">{shown.labels.upgrade(risk.upgrade)}</div>
    }
    :worst => <span class="worst">
      <span class="pip severity-{row.worst.name}"></span>{row.worst.label}
    </span>
    :lost => "{row.lost}"
    :safe => for risk in entry.risks {
      <Recommendation answer={risk.recommended} warning={risk.warning}/>
    }
    :move => for risk in entry.risks {
      <Recommendation answer={risk.move_to} warning={risk.warning}/>
    }
  }
}

view Recommendation(answer: Release?, warning: Warning?) {
  match (answer, warning) {
    (none, _) => <div class="version muted">"None yet"</div>
    (some(release), none) => <div class="version success">
      {shown.labels.release(release.version)}
    </div>
    (some(release), some(spoiled)) => <div class="version warning">
      {shown.labels.release(release.version)}
      <span class="mark" role="img" aria-label={not_both(spoiled)}>
        <Icon name={icons.triangle_alert}/>
      </span>
    </div>
  }
}

fn not_both(warning: Warning) -> Text {
  first = shown.labels.release(warning.upgrade.from)
  "Take {first} or {shown.labels.release(warning.upgrade.to)}, but not one after the other"
}
