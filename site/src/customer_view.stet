// The sheet for one customer, and the field that finds any customer by name.
import icons { Icon }
import text_search
import widgets/combobox
import widgets/dialog
import ./affected { is_at_risk }
import ./calendar { full_date }
import ./customers { Customer, Installation }
import ./filter { Filter }
import ./installation_view { InstallationAdvice }
import ./names { name_key }
import ./shown
import ./state

// A customer's other sites are drawn as they're scrolled to.
const sites_at_once = 5

fn loses_a_fix(site: Installation) -> Bool {
  is_at_risk(site, shown.vendor.fixes, state.day, Filter {})
}

pub view CustomerSheet(customer: Customer) {
  live sites = customer.installations.sorted_by(it => not loses_a_fix(it))

  <dialog.Sheet
    side={:right}
    class="customer"
    aria-labelledby="customer-name"
    on.close={state.close_customer()}
  >
    <header>
      <hgroup>
        <h2 id="customer-name">{customer.name}</h2>
        <p>"As of {full_date(state.day)}, counting every fix, whatever the filters"</p>
      </hgroup>
      <button class="ghost icon" aria-label="Close" on.click={state.close_customer()}>
        <Icon name={icons.x}/>
      </button>
    </header>
    for site in @sites[..min(@sites.size, sites_at_once)] { <Site site={site}/> }
    if @sites.size > sites_at_once {
      for site in @sites[sites_at_once..] row_height 600 { <Site site={site}/> }
    }
  </dialog.Sheet>
}

view Site(site: Installation) {
  <section data-site={site.site}>
    <h3>
      {site.site}
      if loses_a_fix(site) {
        <span class="badge danger">"Plan loses a fix"</span>
      }
    </h3>
    if site.status_on(state.day) is some(status) {
      <InstallationAdvice key={state.day} site={site} status={status}/>
    } else {
      <p class="nothing">"This site hadn't been installed yet."</p>
    }
  </section>
}

// The search takes ß for ss, and Enter opens its first name, so those spelled as typed come first.
fn names_like(typed: Str) -> List<Text> {
  found = shown.vendor.customers.map(it => it.name).filter(it => text_search.contains(it, typed))
  spelling = name_key(typed)
  found.sorted_by(it => not name_key(it).contains(spelling))
}

pub view CustomerFinder() {
  var typed = ""
  live names = names_like(@typed)

  <combobox.Combobox
    aria-label="Find any customer"
    placeholder="Find any customer"
    mode={:auto_highlight}
    no_options="No customer has that name"
    text={@typed}
    options={@names}
    on.input={@typed = value}
    on.pick={
      @typed = ""
      state.open_customer(value)
    }
  >
    view row(name) { {name} }
  </combobox.Combobox>
}
