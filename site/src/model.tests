// A slow and plain reading of the spec, which page tests compare the page with. It reads the
// records, which are the sample's unless a question has others, and calls none of the rules.
import time
import ./customers { Customer, Installation, Status }
import ./fixes { Fix, Module, Severity }
import ./records { Vendor }
import ./releases { Day, Line, Version }
import ./sample

// `modules` are in the order of their buttons, and `days` is at least as long as any wait.
pub data Records { vendor: Vendor, modules: List<Module>, days: Size, shows_years: Bool }

const sample_records = Frozen.of(Records {
  vendor: sample.vendor,
  modules: sample.modules,
  days: 365,
  shows_years: false,
})

pub data Question {
  day: Day,
  from: Version? = none,
  to: Version? = none,
  severity: Severity? = none,
  module: Module? = none,
  fix_id: Int? = none,
  records: Frozen<Records> = sample_records,
}

fn Question.fixes(self) -> List<Fix> {
  @records.vendor.fixes
    .filter(fix => (@severity else fix.severity) == fix.severity)
    .filter(fix => (@module else fix.module) == fix.module)
    .filter(fix => (@fix_id else fix.id) == fix.id)
}

fn Question.picks(self, from: Version, to: Version) -> Bool {
  (@from else from) == from and (@to else to) == to
}

fn line_rank(line: Line) -> Int { Int(line.major) * 100 + line.minor }

fn rank(version: Version) -> Int { line_rank(version.line) * 100 + version.patch }

// A release is written as its own row writes it, and a version as its lowest release does. This
// takes the rows' own words from the records, and leaves Labels' methods and its lines alone.
fn Question.name(self, version: Version) -> Text { @records.vendor.labels.releases[version] }

fn Question.line_name(self, line: Line) -> Text {
  lowest =
    @records.vendor.releases.filter(it => it.version.line == line).min_by(it => rank(it.version))
  name = @name(lowest?.version else panic("it has a release"))
  parts = name.split('.').list()
  "{parts[0]}.{parts[1]}"
}

fn Question.published(self, day: Day) -> List<Version> {
  @records.vendor.releases.filter(it => it.published <= day).map(it => it.version).sorted_by(rank)
}

fn is_repaired(fix: Fix, version: Version) -> Bool {
  fix.repairs.any(it => it.line == version.line and rank(it) <= rank(version))
}

fn is_broken(fix: Fix, version: Version) -> Bool {
  fix.faulty_lines.has(version.line) and not is_repaired(fix, version)
}

fn lost(fixes: [Fix], from: Version, to: Version) -> List<Fix> {
  fixes.filter(fix => is_repaired(fix, from) and is_broken(fix, to))
}

fn Question.upgrades(self) -> List<(Version, Version)> {
  out = @published(@day)
  var pairs = List<(Version, Version)>()
  for i, from in out {
    for to in out[i + 1..] { pairs.push((from, to)) }
  }

  pairs
}

fn Question.square(self, from: Version, to: Version) -> Text {
  count = lost(@fixes(), from, to).size
  if count == 0 { "" } else { "{count}" }
}

// What the grid's squares say, row by row.
pub fn Question.squares(self) -> List<Text> { @upgrades().map(((from, to)) => @square(from, to)) }

// The same, for those that aren't dimmed.
pub fn Question.picked_squares(self) -> List<Text> {
  @upgrades().filter(((from, to)) => @picks(from, to)).map(((from, to)) => @square(from, to))
}

// The upgrade of each ringed square, and what its tooltip says.
pub fn Question.rings(self) -> List<(Text, Text)> {
  all = Question { ..self, from: none, to: none }.exposures()
  var rings = List<(Text, Text)>()
  for (from, to) in @upgrades() {
    count = count_names(all.filter(it => it.status.running == from and it.planned == to))
    if count == 0 { continue }
    upgrade = "{@name(from)} → {@name(to)}"
    fixes = lost(@fixes(), from, to).size.with_noun("fix", "fixes")
    customers = count.with_noun("customer", "customers")
    rings.push((upgrade, "{upgrade} loses {fixes}, affecting {customers}"))
  }

  rings
}

// An installation whose plan loses fixes that pass the filters.
data Exposure { name: Text, site: Installation, status: Status, planned: Version, lost: List<Fix> }

fn Question.status_of(self, site: Installation) -> Status? {
  site.history.filter(it => it.since <= @day).last()
}

fn Question.exposures(self) -> List<Exposure> {
  fixes = @fixes()
  var found = List<Exposure>()
  for customer in @records.vendor.customers {
    for site in customer.installations {
      status = @status_of(site) else continue
      planned = status.planned else continue
      here = lost(fixes, status.running, planned).filter(fix => site.modules.has(fix.module))
      if @picks(status.running, planned) and not here.is_empty() {
        found.push(Exposure { name: customer.name, site, status, planned, lost: here })
      }
    }
  }

  found
}

fn count_names(exposures: [Exposure]) -> Size { Set.of(exposures.map(it => it.name)).size }

pub fn Question.affected(self) -> Size { count_names(@exposures()) }

pub fn Question.headline(self) -> Text {
  total = @records.vendor.customers.count(
    it => it.installations.any(site => @status_of(site) is not none)
  )
  "{@affected()} of {total} customers"
}

// The numbers on the buttons for each severity, and then for each module.
pub fn Question.button_counts(self) -> List<Text> {
  Severity.all.map(severity => "{Question { ..self, severity }.affected()}")
    + @records.modules.map(module => "{Question { ..self, module }.affected()}")
}

// What the rows of the table of customers say, in alphabetical order.
pub fn Question.customer_rows(self) -> List<Text> {
  all = @exposures()
  var rows = List<Text>()
  for customer in @records.vendor.customers {
    own = all.filter(it => it.name == customer.name)
    all_lost = own.flat_map(it => it.lost)
    worst = worst_first(all_lost).first()?.severity else continue
    upgrades = own.map(it => "{@name(it.status.running)} → {@name(it.planned)}").join(" ")
    advice = own.map(it => @recommendation(it.site, it.status)).join(" ")
    moves = own.map(it => @move_plan_to(it)).join(" ")
    count = Set.of(all_lost.map(it => it.id)).size
    rows.push("{customer.name} {upgrades} {worst.label} {count} {advice} {moves}")
  }

  rows.sorted()
}

// The rows of the download, below its headings.
pub fn Question.csv_rows(self) -> List<Text> {
  @exposures().map(it => {
    ids = worst_first(it.lost).map(fix => "FIX-{fix.written_id}").join(" ")
    upgrade = "{@name(it.status.running)},{@name(it.planned)}"
    advice = "{@recommendation(it.site, it.status)},{@move_plan_to(it)}"
    both = (@spoiled(it.site, it.status)?.2 else []).map(fix => "FIX-{fix.written_id}").join(" ")
    "{it.name},{it.site.site},{upgrade},{ids},{advice},{both}"
  })
}

// The customer and the upgrade of each listed installation whose sheet has a warning.
pub fn Question.marked(self) -> List<Text> {
  @exposures()
    .filter(it => @warning(it.site, it.status) is not none)
    .map(it => "{it.name} {@name(it.status.running)} → {@name(it.planned)}")
    .sorted()
}

// The lowest published release of the planned version that repairs all that the plan loses, whether
// or not the filters show it.
fn Question.move_plan_to(self, exposure: Exposure) -> Text {
  fixes = lost(@used_by(exposure.site), exposure.status.running, exposure.planned)
  in_line = @published(@day).filter(it => it.line == exposure.planned.line)
  in_line.first_where(it => fixes.all(fix => is_repaired(fix, it))).map(it => @name(it))
    else "None yet"
}

fn worst_first(fixes: [Fix]) -> List<Fix> {
  Severity.all.flat_map(level => fixes.filter(it => it.severity == level))
}

fn Question.used_by(self, site: Installation) -> List<Fix> {
  @records.vendor.fixes.filter(fix => site.modules.has(fix.module))
}

fn Question.newer(self, status: Status) -> List<Version> {
  @published(@day).filter(to => rank(to) > rank(status.running))
}

fn Question.safe_releases(self, site: Installation, status: Status) -> List<Version> {
  @newer(status).filter(to => lost(@used_by(site), status.running, to).is_empty())
}

fn Question.recommendation(self, site: Installation, status: Status) -> Text {
  @safe_releases(site, status).first().map(it => @name(it)) else "None yet"
}

// All that a customer's sheet says of one site, and the releases that it marks as recommended.
pub data Section { site: Text, text: Text, marked: List<Text> = [] }

// The sheet depends on the day alone. Sites whose plans lose a fix come first.
pub fn Question.sheet(self, customer: Customer) -> List<Section> {
  var at_risk = List<Section>(), others = List<Section>()
  for site in customer.installations {
    status = @status_of(site) else {
      others.push(Section {
        site: site.site,
        text: "{site.site} This site hadn't been installed yet.",
      })

      continue
    }

    marked = @safe_releases(site, status).first().map(it => @name(it))
    is_at_risk = status.planned is some(to) and lost(@used_by(site), status.running, to).size > 0
    badge = if is_at_risk { " Plan loses a fix" } else { "" }
    section = Section {
      site: site.site,
      text: "{site.site}{badge} {@facts(site, status)} {@advice(site, status)}",
      marked: if marked is some(label) { [label] } else { [] },
    }

    if is_at_risk { at_risk.push(section) } else { others.push(section) }
  }

  at_risk + others
}

fn Question.facts(self, site: Installation, status: Status) -> Text {
  relied = @used_by(site).count(fix => is_repaired(fix, status.running)).with_noun("fix", "fixes")
  "Runs {@name(status.running)}, and relies on {relied} in {in_words(site.modules)}."
}

fn Question.advice(self, site: Installation, status: Status) -> Text {
  if @newer(status).is_empty() { return "This is the newest release." }

  var parts: List<Text> = [@verdict(site, status)]
  if @warning(site, status) is some(warning) { parts.push(warning) }
  parts.push("Fixes lost on each newer release. Click one to see which.")
  for to in @newer(status) {
    count = lost(@used_by(site), status.running, to).size
    parts.push(if count == 0 { "{@name(to)} safe" } else { "{@name(to)} loses {count}" })
    if status.planned == to { parts.push("Planned") }
  }

  if (status.planned else @safe_releases(site, status).first()) is some(to) {
    parts.push(@losses(site, status.running, to))
  }

  parts.join(" ")
}

fn Question.verdict(self, site: Installation, status: Status) -> Text {
  safe = @safe_releases(site, status)
  best = safe.first() else {
    reason = "Every newer release loses a fix that they rely on"
    return "No safe release yet {reason}, so stay on {@name(status.running)}."
  }

  release =
    @records.vendor.releases.first_where(it => it.version == best) else panic("it's published")
  keeps = "Published on {@short_date(release.published)}, it keeps every fix that they rely on."
  "Earliest safe release: {@name(best)} {keeps} {@about_plan(status.planned, safe)}"
}

fn Question.about_plan(self, plan: Version?, safe: [Version]) -> Text {
  planned = plan else return "They have no upgrade planned."
  if safe.has(planned) { return "Their planned upgrade to {@name(planned)} is safe." }
  line = @line_name(planned.line)
  match safe.find_where(it => it.line == planned.line) {
    some(0) => "Take it in place of the planned {@name(planned)}."
    some(i) => "To reach {line} as planned, go straight to {@name(safe[i])}."
    none => "They plan to reach {line}, where nothing is safe yet."
  }
}

// The two releases that a sheet advises, and the fixes lost between them, if there are any.
fn Question.spoiled(self, site: Installation, status: Status) -> (Version, Version, List<Fix>)? {
  safe = @safe_releases(site, status)
  (first, planned) = (try safe.first(), try status.planned)
  later = if safe.has(planned) {
    planned
  } else {
    try safe.first_where(it => it.line == planned.line)
  }

  fixes = worst_first(lost(@used_by(site), first, later).sorted_by(it => it.id))
  if fixes.is_empty() { none } else { (first, later, fixes) }
}

fn Question.warning(self, site: Installation, status: Status) -> Text? {
  (first, later, fixes) = try @spoiled(site, status)
  (from, to, line) = (@name(first), @name(later), @line_name(later.line))
  onward = @published(@day)
    .first_where(it => it.line == later.line and lost(@used_by(site), first, it).is_empty())
  [
    "Take {from} or {to}, but not one after the other.",
    "{from} → {to} brings back {fixes.size.with_noun("bug", "bugs")}.",
    fixes.map(title_of).join(" "),
    match onward {
      some(version) => "From {from}, the earliest safe release in {line} is {@name(version)}."
      none => "From {from}, nothing in {line} is safe yet."
    },
  ].join(" ")
}

fn Question.losses(self, site: Installation, from: Version, to: Version) -> Text {
  upgrade = "{@name(from)} → {@name(to)}"
  fixes = worst_first(lost(@used_by(site), from, to))
  if fixes.is_empty() { return "{upgrade} loses nothing that they rely on." }

  var text = "{upgrade} brings back {fixes.size.with_noun("bug", "bugs")}"
  for fix in fixes {
    text.add(match @published(@day).first_where(it => it.line == to.line and is_repaired(fix, it)) {
      some(repair) => " {title_of(fix)} · Repaired in {@name(repair)}"
      none => " {title_of(fix)} · Not yet repaired in {@line_name(to.line)}"
    })
  }

  text
}

data Wait { fix: Fix, line: Line, days: Size, is_open: Bool }

// Each wait is counted a day at a time. Picking a fix leaves the others in the list.
fn Question.waits(self) -> List<Wait> {
  past = List.filled_by(@records.days, i => @published(@day - 1 - i))
  today = @published(@day)
  picked = @upgrades().filter(((from, to)) => @picks(from, to))
  var waits = List<Wait>()
  for fix in Question { ..self, fix_id: none }.fixes() {
    for line in fix.faulty_lines {
      if not is_due(fix, line, today) { continue }
      is_behind_a_loss =
        picked.any(((from, to)) => to.line == line and lost([fix], from, to).size > 0)
      if (@from is not none or @to is not none) and not is_behind_a_loss { continue }
      days = past.count(out => is_due(fix, line, out) and is_missing(fix, line, out))
      waits.push(Wait { fix, line, days, is_open: is_missing(fix, line, today) })
    }
  }

  waits
}

// What the delays say: each fix's row, in alphabetical order, and the three figures above them.
pub fn Question.delays(self) -> (List<Text>, List<Text>) {
  waits = @waits()
  var rows = List<Text>()
  for fix in @records.vendor.fixes {
    bars = waits.filter(it => it.fix.id == fix.id).map(it => {
      "{@line_name(it.line)} {in_days(it.days)}{if it.is_open { " so far" } else { "" }}"
    })

    if bars.is_empty() { continue }
    count = Question { ..self, fix_id: fix.id }.affected()
    hurt = if count == 0 { "" } else { " · {count.with_noun("customer", "customers")}" }
    dates =
      waits.filter(it => it.fix.id == fix.id and @fix_id == fix.id).map(it => " {@dates_of(it)}.")
    rows.push("{title_of(fix)}{hurt} {bars.join(" ")}{dates.join("")}")
  }

  (rows.sorted(), if waits.is_empty() { [] } else { figures_for(waits) })
}

// What's written under the picked fix for one of its waits.
fn Question.dates_of(self, wait: Wait) -> Text {
  repaired = @records.vendor.releases
    .filter(it => it.published <= @day and is_repaired(wait.fix, it.version))
    .sorted_by(it => it.published)
  source = repaired.first_where(it => line_rank(it.version.line) < line_rank(wait.line))
    else panic("an older line has it")
  start = "{@name(source.version)} had it on {@short_date(source.published)}"
  match repaired.first_where(it => it.version.line == wait.line) {
    some(arrival) => "{start}, and {@name(arrival.version)} on {@short_date(arrival.published)}"
    none => "{start}, and {@line_name(wait.line)} is still waiting"
  }
}

fn figures_for(waits: [Wait]) -> List<Text> {
  open = waits.filter(it => it.is_open).map(it => it.days)
  var middle = waits.filter(it => not it.is_open).map(it => it.days).sorted()
  while middle.size > 2 { middle = middle[1..middle.size - 1] }
  median = match middle {
    [days] => in_days(days)
    [low, high] if (low + high) % 2 == 0 => in_days((low + high) / 2)
    [low, high] => "{(low + high) / 2}.5 days"
    else => "–"
  }

  ["{open.size}", open.max().map(in_days) else "–", median]
}

fn in_days(days: Int) -> Text { days.with_noun("day", "days") }

fn title_of(fix: Fix) -> Text {
  "{fix.title} FIX-{fix.written_id} · {fix.severity.label} · {fix.module}"
}

fn is_due(fix: Fix, line: Line, out: [Version]) -> Bool {
  out.any(it => it.line == line)
    and out.any(it => line_rank(it.line) < line_rank(line) and is_repaired(fix, it))
}

fn is_missing(fix: Fix, line: Line, out: [Version]) -> Bool {
  not out.any(it => it.line == line and is_repaired(fix, it))
}

fn in_words(items: [Text]) -> Text {
  if items.size <= 2 { return items.join(" and ") }
  "{items[..items.size - 1].join(", ")}, and {items[items.size - 1]}"
}

fn Question.short_date(self, day: Day) -> Text {
  date = time.Date.from_day_number(day)
  months = "Jan Feb Mar Apr May Jun Jul Aug Sep Oct Nov Dec".words().list()
  year = if @records.shows_years { ", {date.year}" } else { "" }
  "{months[date.month - 1]} {date.day}{year}"
}
