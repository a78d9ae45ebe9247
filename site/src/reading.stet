// Reads a vendor's records from three CSV files, or lists every row that has a mistake.
//
// A row's faults are noted as it's read, and what a fault leaves unknown is none. Nothing is
// checked against an unknown, so that one mistake doesn't make sound rows look faulty.
import time
import unicode
import ./calendar { date_of }
import ./customers { Customer, Installation, Status }
import ./files { Mistake, RecordFile, Row, Source, tell_apart }
import ./fixes { Fix, Module, Severity }
import ./labels { Labels }
import ./names { name_key }
import ./records { Vendor }
import ./releases { Day, Line, Release, Version }

const first_year = 2000
const last_year = 2049

pub data Refusal { mistakes: List<Mistake> }

pub fn read_records(sources: [Source]) -> Vendor fails Refusal {
  (files, in_whole_files) = tell_apart(sources)
  var releases_file = copy files.get(:releases) else RecordFile {}
  var fixes_file = copy files.get(:fixes) else RecordFile {}
  var sites_file = copy files.get(:installations) else RecordFile {}

  var spellings = Spellings {}
  catalog = read_releases(edit releases_file.rows)
  fixes = read_fixes(edit fixes_file.rows, catalog, edit spellings)
  customers = read_customers(edit sites_file.rows, catalog, edit spellings)

  mistakes =
    in_whole_files + releases_file.mistakes() + fixes_file.mistakes() + sites_file.mistakes()
  if not mistakes.is_empty() { fail Refusal { mistakes } }
  Vendor { releases: catalog.releases(), fixes, customers, labels: catalog.labels }
}

// Reads a file of releases by itself, as records with no fixes and no customers.
pub fn read_releases_alone(source: Source) -> Vendor fails Refusal {
  (files, in_whole_files) = tell_apart([source])
  var file = copy files.get(:releases) else RecordFile {}
  catalog = read_releases(edit file.rows)

  // A mistake that names no file says that one of the other two is missing.
  mistakes = in_whole_files.filter(it => it.file is not none) + file.mistakes()
  if not mistakes.is_empty() { fail Refusal { mistakes } }
  Vendor { releases: catalog.releases(), fixes: [], customers: [], labels: catalog.labels }
}

// The releases, and their dates where those are known. It's whole unless some couldn't be read.
data Catalog { dates: Map<Version, Day?>, labels: Labels, is_whole: Bool }

// Returns the releases in order of version.
fn Catalog.releases(self) -> List<Release> {
  @dates.keys().sorted().map(version => Release {
    version,
    published: @dates[version] else panic("a release with no date is a mistake"),
  })
}

fn Catalog.date_of(self, version: Version) -> Day? { try @dates.get(version) }

// A release or a line that a row mentions, and the word that it has for it.
data Mention<T> { number: T, word: Text }

// A mistake spells a release as the releases file does. If that couldn't be read, it has only the
// row's own word to go by.
fn Catalog.release_label(self, release: Mention<Version>) -> Text {
  @labels.releases.get(release.number) else release.word
}

fn Catalog.line_label(self, line: Mention<Line>) -> Text {
  @labels.lines.get(line.number) else line.word
}

fn read_releases(edit rows: List<Row>) -> Catalog {
  var dates = Map<Version, Day?>(), names = Map<Version, Text>(), positions = Map<Version, Size>()
  for position in 0..rows.size {
    edit row = rows[position]
    mention = read_version(edit row)
    published = read_day(edit row, "published")
    Mention { number: version, word } = mention else continue
    if positions.has(version) {
      row.faults.push("{names[version]} is given twice.")
    } else {
      positions[version] = position
      names[version] = word
      dates[version] = published
    }
  }

  ordered = dates.keys().sorted()
  for i in 1..ordered.size {
    (before, after) = (ordered[i - 1], ordered[i])
    (some(earlier), some(later)) = (dates[before], dates[after]) else continue
    if before.line == after.line and later < earlier {
      rows[positions[after]].faults.push("{names[after]} can't come out before {names[before]}.")
    }
  }

  is_whole = not rows.is_empty() and rows.all(it => it.cells.has("version"))
  Catalog { dates, labels: Labels(names), is_whole }
}

fn read_version(edit row: Row) -> Mention<Version>? {
  text = try required(edit row, "version")
  Mention { number: try parse_version(edit row, text), word: text }
}

fn read_fixes(edit rows: List<Row>, catalog: Catalog, edit spellings: Spellings) -> List<Fix> {
  var fixes = List<Fix>(), ids = Set<Int>()
  for edit row in rows {
    id = read_id(edit row, edit ids)
    severity = read_severity(edit row)
    module = required(edit row, "module").map(it => spellings.first_of(it))
    title = required(edit row, "title")
    faulty = read_faulty_lines(edit row, catalog)
    repairs = read_repairs(edit row, catalog, faulty)
    fixes.push(Fix {
      id: id else continue,
      written_id: row.cells["id"],
      title: title else continue,
      severity: severity else continue,
      module: module else continue,
      faulty_lines: faulty else continue,
      repairs,
    })
  }

  fixes
}

fn read_id(edit row: Row, edit seen: Set<Int>) -> Int? {
  text = try required(edit row, "id")
  id = text.to_int() else return fault(edit row, "The id {text} isn't a whole number.")
  if not seen.add(id) { row.faults.push("Fix {text} is given twice.") }
  id
}

fn read_severity(edit row: Row) -> Severity? {
  text = try required(edit row, "severity")
  Severity.from_name(text.lower_ascii())
    else return fault(edit row, "The severity {text} isn't critical, high, medium or low.")
}

fn read_faulty_lines(edit row: Row, catalog: Catalog) -> List<Line>? {
  cell = try required(edit row, "faulty_lines")
  words = cell.words().list()
  lines = words.filter_map(word => find_line(edit row, word, catalog))
  note_repeats(edit row, lines.map(it => catalog.line_label(it)), "faulty_lines")
  if lines.size == words.size { lines.map(it => it.number).sorted() } else { none }
}

fn read_repairs(edit row: Row, catalog: Catalog, faulty: List<Line>?) -> List<Version> {
  cell = Text(row.cells.get("repairs") else "")
  repairs = cell.words().list().filter_map(word => find_version(edit row, word, catalog))
  note_repeats(edit row, repairs.map(it => catalog.release_label(it)), "repairs")
  for repair in repairs {
    if faulty is some(lines) and not lines.has(repair.number.line) {
      label = catalog.release_label(repair)
      row.faults.push("It's repaired in {label}, whose line isn't listed as faulty.")
    }
  }

  repairs.map(it => it.number).sorted()
}

// What a site's rows have said so far. `modules` and `dates` have the numbers of the rows that said
// it.
data Site {
  name: Text,
  modules: (List<Module>, Size)? = none,
  dates: Map<Day, Size> = Map(),
  statuses: List<Status> = [],
}

data Account { name: Text, sites: Map<Text, Site> = Map() }

// A customer or a site goes by the first of its rows' spellings.
fn read_customers(
  edit rows: List<Row>,
  catalog: Catalog,
  edit spellings: Spellings,
) -> List<Customer> {
  var accounts = Map<Text, Account>()
  for edit row in rows {
    names = (required(edit row, "customer"), required(edit row, "site"))
    modules = read_modules(edit row, edit spellings)
    since = read_day(edit row, "since")
    status = read_status(edit row, since, catalog)

    (some(name), some(site_name)) = names else continue
    edit account = accounts.get_or_insert(name_key(name), Account { name })
    edit site = account.sites.get_or_insert(name_key(site_name), Site { name: site_name })
    if since is some(day) { site.note_date(edit row, day) }
    if modules is some(listed) { site.note_modules(edit row, listed) }
    if status is some(known) { site.statuses.push(known) }
  }

  accounts.values().map(account => Customer {
    name: account.name,
    installations: account.sites.values().map(site => Installation {
      site: site.name,
      modules: site.modules?.0 else [],
      history: site.statuses.sorted_by(it => it.since),
    }),
  })
}

fn Site.note_date(edit self, edit row: Row, since: Day) {
  first = @dates.get_or_insert(since, row.number)
  if first != row.number {
    row.faults.push("It has the same site and date as row {first}.")
  }
}

fn Site.note_modules(edit self, edit row: Row, modules: List<Module>) {
  if @modules is some((earlier, number)) {
    if Set.of(earlier) != Set.of(modules) {
      row.faults.push("Its modules differ from those of row {number}, for the same site.")
    }
  } else {
    @modules = (modules, row.number)
  }
}

fn read_modules(edit row: Row, edit spellings: Spellings) -> List<Module>? {
  cell = try required(edit row, "modules")
  names = cell.split(';').list().map(it => Text(unicode.trim(it))).filter(it => not it.is_empty())
  if names.is_empty() { return fault(edit row, "It names no module.") }
  modules = names.map(it => spellings.first_of(it))
  note_repeats(edit row, modules, "modules")
  modules
}

fn read_status(edit row: Row, since: Day?, catalog: Catalog) -> Status? {
  // A row that plans a release too early has a fault, and no other row has a say in it.
  claim if result is some(status)
      and status.planned is some(planned)
      and catalog.date_of(planned) is some(published) {
    published <= status.since or not row.faults.is_empty()
  }

  running = read_running(edit row, since, catalog)
  plan = Text(row.cells.get("planned") else "")
  planned = if plan.is_empty() { none } else { find_published(edit row, plan, since, catalog) }
  if running is some(from) and planned is some(to) and to.number <= from.number {
    (to_label, from_label) = (catalog.release_label(to), catalog.release_label(from))
    row.faults.push("The planned {to_label} isn't newer than the running {from_label}.")
  }

  Status { since: try since, running: try running?.number, planned: planned?.number }
}

fn read_running(edit row: Row, since: Day?, catalog: Catalog) -> Mention<Version>? {
  text = try required(edit row, "running")
  find_published(edit row, text, since, catalog)
}

// A release that a row runs or plans has to be out on the row's own date.
fn find_published(edit row: Row, text: Str, since: Day?, catalog: Catalog) -> Mention<Version>? {
  version = try find_version(edit row, text, catalog)
  if since is some(day) and catalog.date_of(version.number) is some(published) and day < published {
    row.faults.push("{catalog.release_label(version)} isn't published until {date_of(published)}.")
  }

  version
}

// A line or a release that matched nothing would read as no bug, no repair or no plan, so each is
// looked up.
fn find_line(edit row: Row, text: Str, catalog: Catalog) -> Mention<Line>? {
  line = Line.parse(text) else return fault(edit row, "{text} isn't a version such as 8.1.")
  if catalog.is_whole and not catalog.labels.lines.has(line) {
    return fault(edit row, "{text} has no releases.")
  }

  Mention { number: line, word: text }
}

fn find_version(edit row: Row, text: Str, catalog: Catalog) -> Mention<Version>? {
  version = try parse_version(edit row, text)
  if catalog.is_whole and not catalog.dates.has(version) {
    return fault(edit row, "{text} isn't among the releases.")
  }

  Mention { number: version, word: text }
}

fn parse_version(edit row: Row, text: Str) -> Version? {
  Version.parse(text) else return fault(edit row, "{text} isn't a release such as 8.1.3.")
}

fn read_day(edit row: Row, column: Str) -> Day? {
  text = try required(edit row, column)
  date =
    time.Date.parse(text) else return fault(edit row, "{text} isn't a date such as 2026-03-09.")
  if first_year <= date.year <= last_year { return date.day_number() }
  fault(edit row, "{text} is outside the years {first_year} to {last_year}.")
}

// The first spelling of each module, by the key of its name.
data Spellings { first: Map<Text, Module> = Map() }

fn Spellings.first_of(edit self, name: Str) -> Module { @first.get_or_insert(name_key(name), name) }

fn note_repeats(edit row: Row, names: [Text], column: Str) {
  var seen = Set<Text>()
  for name in names {
    if not seen.add(name) { row.faults.push("{name} comes twice in {column}.") }
  }
}

fn required(edit row: Row, column: Str) -> Text? {
  text = Text(try row.cells.get(column))
  if text.is_empty() { return fault(edit row, "The {column} cell is blank.") }
  text
}

// Notes the fault, and returns none for what it leaves unknown.
fn fault<T>(edit row: Row, what: Str) -> T? {
  row.faults.push(what)
  none
}
