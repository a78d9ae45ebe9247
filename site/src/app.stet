import widgets/tooltips
import ./affected { count_affected }
import ./customer_view { CustomerSheet }
import ./customers_view { AffectedCustomers }
import ./delays_view { Delays }
import ./filter_view { FilterBar }
import ./grid_view { UpgradeGrid }
import ./records_view { RecordsBar }
import ./shown
import ./state
import ./table_fit { TableFit }
import ./timeline_view { Timeline }

view Page() {
  <header class="masthead">
    <div class="page-width">
      <div class="intro">
        <hgroup>
          <h1>"Upgrades That Lose a Fix"</h1>
          <p id="introduction">{introduction()}</p>
        </hgroup>
        <Headline/>
      </div>
      <Timeline key={shown.generation}/>
    </div>
  </header>
  <main class="page-width">
    <RecordsBar/>
    <FilterBar/>
    <TableFit class="panels" key={shown.generation}>
      <UpgradeGrid/>
      <div class="stack"><AffectedCustomers/><Delays/></div>
    </TableFit>
  </main>
  if state.customer is some(customer) { <CustomerSheet key={customer.name} customer={customer}/> }

  // An open tooltip keeps its words, so the key closes it whenever they may have changed.
  <tooltips.Tooltips key={(shown.generation, state.day, state.filter)} delay={120ms}/>
}

fn introduction() -> Text {
  if shown.dataset.is_sample {
    return "Tallyhouse, a made-up vendor, patches four versions at once. "
      + "A newer one can get a fix weeks after an older one."
  }

  releases = shown.vendor.releases.size.with_noun("release", "releases")
  fixes = shown.vendor.fixes.size.with_noun("fix", "fixes")
  customers = shown.vendor.customers.size.with_noun("customer", "customers")
  "Your records have {releases}, {fixes} and {customers}. "
    + "A newer version can get a fix weeks after an older one."
}

view Headline() {
  live affected = count_affected(shown.vendor, state.day, state.filter)
  live total = shown.vendor.customers.count(it => it.has_installed(state.day))

  <p id="headline" aria-live={if state.is_playing { "off" } else { "polite" }}>
    <strong><b>"{@affected}"</b>" of {@total} customers"</strong>
    " would get an old bug back on their next upgrade, going by their plans on "
    {shown.date_text(state.day)}
    if state.filter.is_empty() { "." } else { " and your filters." }
  </p>
}
