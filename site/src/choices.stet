// All that a person has chosen. It lives in the page's address, so that a link or a reload shows
// the same thing, and Back undoes a choice.
import time
import url
import web
import ./calendar { date_of }
import ./dataset { Dataset, Span }
import ./filter { Filter }
import ./fixes { Module, Severity }
import ./names { name_key }
import ./records { Vendor }
import ./releases { Day, Version }

pub data Choices { day: Day, filter: Filter = Filter {}, customer: Text? = none }

// An address can be typed by hand, so whatever isn't in the records is ignored.
pub fn Choices.read(address: Str, dataset: Dataset) -> Choices {
  query = Map.of(web.query_pairs(address), pair => pair)
  Choices {
    day: read_day(query.get("date") else "", dataset.span),
    filter: read_filter(query, dataset),
    customer: dataset.vendor.customers.first_where(it => query.get("customer") == it.name)?.name,
  }
}

fn read_day(text: Str, span: Span) -> Day {
  date = time.Date.parse(text) else return span.opening
  date.day_number().clamp(span.first, span.last)
}

fn read_filter(query: Map<Text, Text>, dataset: Dataset) -> Filter {
  vendor = dataset.vendor
  Filter {
    from: read_version(query.get("from") else "", vendor),
    to: read_version(query.get("to") else "", vendor),
    severity: Severity.from_name(query.get("severity") else ""),
    module: read_module(query.get("module") else "", dataset),
    fix_id: vendor.fixes.first_where(fix => query.get("fix")?.to_int() == fix.id)?.id,
  }
}

// Addresses used to have ss for ß, and may have been shared so.
fn read_module(word: Str, dataset: Dataset) -> Module? {
  dataset.modules.first_where(it => word_for(it, dataset) == word)
    else dataset.modules.first_where(it => word_for(it, dataset).replace("ß", "ss") == word)
}

// What an address calls a module. The sample's Sign-in has always been "sign_in", but a vendor's
// own modules could differ in just that.
fn word_for(module: Module, dataset: Dataset) -> Text {
  word = name_key(module)
  if dataset.is_sample { word.replace("-", "_") } else { word }
}

fn read_version(text: Str, vendor: Vendor) -> Version? {
  vendor.releases.first_where(it => Version.parse(text) == it.version)?.version
}

pub fn Choices.address(self, dataset: Dataset) -> Href {
  labels = dataset.vendor.labels
  var query = ""
  if @day != dataset.span.opening { url.add_param(edit query, "date", "{date_of(@day)}") }
  if @filter.from is some(from) { url.add_param(edit query, "from", labels.release(from)) }
  if @filter.to is some(to) { url.add_param(edit query, "to", labels.release(to)) }
  if @filter.severity is some(severity) { url.add_param(edit query, "severity", severity.name) }
  if @filter.module is some(module) {
    url.add_param(edit query, "module", word_for(module, dataset))
  }

  if @filter.picked_fix(dataset.vendor.fixes) is some(fix) {
    url.add_param(edit query, "fix", fix.written_id)
  }

  if @customer is some(name) { url.add_param(edit query, "customer", name) }

  path = if query.is_empty() { "/" } else { "/?{query}" }
  Href.on_this_site(path) else panic("the query is encoded")
}
