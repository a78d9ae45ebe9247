import widgets/tooltips
import ./affected { count_affected }
import ./calendar { short_date }
import ./customer_view { CustomerSheet }
import ./customers_view { AffectedCustomers }
import ./delays_view { Delays }
import ./filter_view { FilterBar }
import ./grid_view { UpgradeGrid }
import ./shown
import ./state
import ./timeline_view { Timeline }

view Page() {
  <header class="masthead">
    <div class="page-width">
      <div class="intro">
        <hgroup>
          <h1>"Upgrades That Lose a Fix"</h1>
          <p>
            "Tallyhouse, a made-up vendor, patches four versions at once. "
            "A newer one can get a fix weeks after an older one."
          </p>
        </hgroup>
        <Headline/>
      </div>
      <Timeline/>
    </div>
  </header>
  <main class="page-width">
    <FilterBar/>
    <div class="panels">
      <UpgradeGrid/>
      <div class="stack"><AffectedCustomers/><Delays/></div>
    </div>
  </main>
  if state.customer is some(customer) { <CustomerSheet key={customer.name} customer={customer}/> }

  // An open tooltip keeps its words, so the key closes it whenever they may have changed.
  <tooltips.Tooltips key={(state.day, state.filter)} delay={120ms}/>
}

view Headline() {
  live affected = count_affected(shown.vendor, state.day, state.filter)
  live total = shown.vendor.customers.count(it => it.has_installed(state.day))

  <p id="headline" aria-live={if state.is_playing { "off" } else { "polite" }}>
    <strong><b>"{@affected}"</b>" of {@total} customers"</strong>
    " would get an old bug back on their next upgrade, going by their plans on "
    {short_date(state.day)}
    if state.filter.is_empty() { "." } else { " and your filters." }
  </p>
}
