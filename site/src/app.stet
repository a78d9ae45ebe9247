import widgets/tooltips
import ./customers_view { AffectedCustomers }
import ./filter_view { FilterBar }
import ./grid_view { UpgradeGrid }

view Page() {
  <header class="masthead">
    <div class="page-width">
      <h1>"Upgrades That Lose a Fix"</h1>
      <p>
        "Tallyhouse ERP patches four versions at once, so a newer one can be weeks behind an older one. The data is made up."
      </p>
    </div>
  </header>
  <main class="page-width">
    <FilterBar/>
    <div class="panels">
      <UpgradeGrid/>
      <div class="stack"><AffectedCustomers/></div>
    </div>
  </main>
  <tooltips.Tooltips delay={120ms}/>
}
