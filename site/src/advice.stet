// Which release to recommend to an installation.
import ./customers { Installation, Status }
import ./fixes { Fix, worst_first_then_by_number }
import ./records { Vendor }
import ./releases { Day, Line, Release, Upgrade, Version }

// This is written from the customer's side, and shares nothing with the rule for a lost fix but
// `has_repair`, which has a claim of its own.
spec fn keeps_everything(fixes: [Fix], site: Installation, running: Version, to: Version) -> Bool {
  every fix in fixes {
    if site.modules.has(fix.module) and fix.has_repair(running) {
      fix.has_repair(to) or not fix.faulty_lines.has(to.line)
    }
  }
}

// Returns the lowest version above `running` that's published and keeps every fix that the
// installation relies on. With `within`, it looks only in that line.
pub fn earliest_safe(
  releases: [Release],
  fixes: [Fix],
  site: Installation,
  running: Version,
  day: Day,
  within: Line? = none,
) -> Release? {
  claim if result is some(found) {
    releases.has(found)
      and running < found.version
      and found.published <= day
      and (within is none or within == found.version.line)
      and keeps_everything(fixes, site, running, found.version)
  }

  // No earlier release would have done, and the answer is none only if no release would.
  claim every other in releases {
    if running < other.version
        and other.published <= day
        and (within is none or within == other.version.line)
        and keeps_everything(fixes, site, running, other.version) {
      result is some(found) and found.version <= other.version
    }
  }

  candidates = newer_in_order(releases, running, day, within)

  // A release mostly loses what the one before it did, so each search starts at the last lost fix.
  var start: Size = 0
  for i, release in candidates {
    invariant start <= fixes.size
    invariant every passed in candidates[..i] {
      not keeps_everything(fixes, site, running, passed.version)
    }

    upgrade = Upgrade { from: running, to: release.version }
    start = find_loss(fixes, site, upgrade, start) else return release
  }

  none
}

// This and `find_loss` go through every release for every site, so they're written as plain loops,
// which are faster in a browser than `filter` and `find_where`.
fn newer_in_order(releases: [Release], running: Version, day: Day, within: Line?) -> List<Release> {
  spec wanted = releases.filter(it => {
    running < it.version and it.published <= day and (within is none or within == it.version.line)
  })

  claim is_permutation(result, wanted)
  claim every later in 0..result.size {
    every earlier in 0..later { result[earlier].version <= result[later].version }
  }

  var newer = List<Release>()
  for release in releases {
    is_in_line = within is none or within == release.version.line
    if is_in_line and running < release.version and release.is_out(day) { newer.push(release) }
  }

  newer.sort_with((a, b) => a.version < b.version)
  newer
}

// Returns the position of a fix that's lost, looking from `start` on and then before it.
fn find_loss(fixes: [Fix], site: Installation, upgrade: Upgrade, start: Size) -> Size? {
  proved require start <= fixes.size
  claim (result is none) == keeps_everything(fixes, site, upgrade.from, upgrade.to)
  claim if result is some(position) { position < fixes.size }

  for i in start..fixes.size {
    if site.would_lose(fixes[i], upgrade) { return i }
  }

  for i in 0..start {
    if site.would_lose(fixes[i], upgrade) { return i }
  }

  none
}

// Rule 2 in full, for the claims of each function that hands a recommendation to the page.
// `within` is the line to look in, or none for all of them.
pub spec fn is_right_recommendation(
  answer: Release?,
  vendor: Vendor,
  site: Installation,
  running: Version,
  day: Day,
  within: Line?,
) -> Bool {
  would_do = vendor.releases.filter(it => {
    running < it.version
      and it.published <= day
      and (within is none or within == it.version.line)
      and keeps_everything(vendor.fixes, site, running, it.version)
  })

  match answer {
    some(found) => would_do.has(found) and would_do.all(it => found.version <= it.version)
    none => would_do.is_empty()
  }
}

// Rule 6 in its own words: the lowest published release of the planned line that repairs all that
// the plan loses.
pub spec fn is_right_move(
  answer: Release?,
  vendor: Vendor,
  site: Installation,
  plan: Upgrade,
  day: Day,
) -> Bool {
  would_do = vendor.releases.filter(it => {
    it.version.line == plan.to.line
      and it.published <= day
      and repairs_all_that_is_lost(vendor.fixes, site, plan, it.version)
  })

  match answer {
    some(found) => would_do.has(found) and would_do.all(it => found.version <= it.version)
    none => would_do.is_empty()
  }
}

spec fn repairs_all_that_is_lost(
  fixes: [Fix],
  site: Installation,
  plan: Upgrade,
  to: Version,
) -> Bool {
  every fix in fixes {
    if site.modules.has(fix.module) and fix.is_lost_on(plan) { fix.has_repair(to) }
  }
}

// Returns the release to book in place of a plan that loses a fix. A line's later patches keep its
// repairs, so the first that has all the lost ones is the line's earliest safe release.
pub fn move_for(vendor: Vendor, site: Installation, plan: Upgrade, day: Day) -> Release? {
  proved require plan.from < plan.to and not site.is_safe_on(vendor.fixes, plan)
  claim is_right_move(result, vendor, site, plan, day)

  // Booking it never sets a plan back, or costs them any fix that they have today.
  claim if result is some(found) {
    plan.to < found.version and keeps_everything(vendor.fixes, site, plan.from, found.version)
  }

  earliest_safe(vendor.releases, vendor.fixes, site, plan.from, day, within: plan.to.line)
}

// What to say of the upgrade that an installation plans. The last three are for a plan that loses
// a fix: the recommended release is in the planned line, or another is, or nothing there is safe.
pub type PlanAdvice =
  | unplanned
  | safe(planned: Version)
  | take_recommended(planned: Version)
  | go_straight_to(Release)
  | nothing_safe_in(Line)

// The release that this advises besides the recommended one.
fn PlanAdvice.later_release(self) -> Version? {
  match self {
    :safe(planned) => planned
    :go_straight_to(release) => release.version
    :unplanned | :take_recommended(_) | :nothing_safe_in(_) => none
  }
}

// The recommended release and a later one are each safe, but the `upgrade` from one to the other
// loses fixes. `onward` is where someone who takes the first can go instead, in the same line.
pub data Warning { upgrade: Upgrade, lost: List<Fix>, onward: Release? }

// What someone who takes `first` and then `later` has to be told.
pub spec fn is_right_warning(
  answer: Warning?,
  vendor: Vendor,
  site: Installation,
  first: Version,
  later: Version,
  day: Day,
) -> Bool {
  warning = answer else return keeps_everything(vendor.fixes, site, first, later)
  lost = vendor.fixes.filter(fix => {
    site.modules.has(fix.module)
      and fix.has_repair(first)
      and fix.faulty_lines.has(later.line)
      and not fix.has_repair(later)
  })

  not lost.is_empty()
    and warning.upgrade == Upgrade { from: first, to: later }
    and is_permutation(warning.lost, lost)
    and is_worst_first_then_by_number(warning.lost)
    and is_right_recommendation(warning.onward, vendor, site, first, day, later.line)
}

spec fn is_worst_first_then_by_number(fixes: [Fix]) -> Bool {
  every i in 1..fixes.size {
    (before, after) = (fixes[i - 1], fixes[i])
    Int(before.severity) < Int(after.severity)
      or (before.severity == after.severity and before.id <= after.id)
  }
}

pub data Advice { newer: List<Release>, recommended: Release?, plan: PlanAdvice, warning: Warning? }

// Returns all that a customer's sheet advises for one installation. It takes no filter.
pub fn advice_for(vendor: Vendor, site: Installation, status: Status, day: Day) -> Advice {
  spec running = status.running
  claim result.newer == vendor.releases.filter(it => running < it.version and it.published <= day)
  claim is_right_recommendation(result.recommended, vendor, site, running, day, none)

  claim (result.plan is :unplanned) == (status.planned is none)
  claim if status.planned is some(planned) {
    (result.plan is :safe(_)) == keeps_everything(vendor.fixes, site, running, planned)
  }

  claim if status.planned is some(planned) {
    match result.plan {
      :unplanned => false
      :safe(named) => named == planned
      :take_recommended(named) =>
        named == planned and result.recommended?.version.line == planned.line
      :go_straight_to(release) => result.recommended != release
        and is_right_recommendation(release, vendor, site, running, day, planned.line)
      :nothing_safe_in(line) =>
        line == planned.line and is_right_recommendation(none, vendor, site, running, day, line)
    }
  }

  // Calling a plan safe is as good as recommending it, so it's never older or unpublished either.
  spec is_on_record =
    vendor.customers.any(it => it.installations.has(site)) and site.status_on(day) == status
  claim if is_on_record and result.plan is :safe(planned) {
    running < planned and vendor.releases.any(it => it.version == planned and it.published <= day)
  }

  // Nobody is told to stay put while they're also told of somewhere safe to go.
  claim if result.plan is :go_straight_to(_) { result.recommended is not none }

  // Whoever is advised of two releases is warned exactly when taking both would lose a fix.
  claim match (result.recommended, result.plan) {
    (some(first), :safe(later)) =>
      is_right_warning(result.warning, vendor, site, first.version, later, day)
    (some(first), :go_straight_to(later)) =>
      is_right_warning(result.warning, vendor, site, first.version, later.version, day)
    else => result.warning is none
  }

  // The whole planned line is newer than the recommendation, so looking only at newer releases for
  // the onward one passes over none.
  claim if is_on_record and result.warning?.upgrade is some(upgrade) {
    upgrade.from.line < upgrade.to.line
  }

  // Going on as a warning says doesn't cost them a fix that they have today, either.
  claim if result.warning?.onward is some(onward) {
    running < onward.version and keeps_everything(vendor.fixes, site, running, onward.version)
  }

  recommended = earliest_safe(vendor.releases, vendor.fixes, site, status.running, day)
  plan = advice_on_plan(vendor, site, status, day, recommended)
  warning = if recommended is some(first) and plan.later_release() is some(later) {
    warning_for(vendor, site, Upgrade { from: first.version, to: later }, day)
  } else {
    none
  }

  Advice {
    newer: vendor.releases.filter(it => status.running < it.version and it.is_out(day)),
    recommended,
    plan,
    warning,
  }
}

// The earliest safe release may be in an older line than the one that the customer wants.
fn advice_on_plan(
  vendor: Vendor,
  site: Installation,
  status: Status,
  day: Day,
  recommended: Release?,
) -> PlanAdvice {
  upgrade = status.next_upgrade() else return :unplanned
  if site.is_safe_on(vendor.fixes, upgrade) { return :safe(upgrade.to) }

  line = upgrade.to.line
  if recommended?.version.line == line { return :take_recommended(upgrade.to) }
  match earliest_safe(vendor.releases, vendor.fixes, site, upgrade.from, day, within: line) {
    some(found) => :go_straight_to(found)
    none => :nothing_safe_in(line)
  }
}

// The recommendation and the plan were each judged from the release that's running, but the
// recommended one may add fixes that the later one lacks.
fn warning_for(vendor: Vendor, site: Installation, upgrade: Upgrade, day: Day) -> Warning? {
  claim is_right_warning(result, vendor, site, upgrade.from, upgrade.to, day)

  // The onward release is a later patch than the one that's warned of, so it has all its repairs.
  claim if result?.onward is some(onward) {
    onward.version.line == upgrade.to.line and upgrade.to.patch < onward.version.patch
  }

  lost = site.losses(vendor.fixes, upgrade)
  if lost.is_empty() { return none }

  line = upgrade.to.line
  Warning {
    upgrade,
    lost: worst_first_then_by_number(lost),
    onward: earliest_safe(vendor.releases, vendor.fixes, site, upgrade.from, day, within: line),
  }
}
