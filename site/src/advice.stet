// Which release to recommend to an installation.
import ./customers { Installation }
import ./fixes { Fix }
import ./releases { Day, Line, Release, Upgrade, Version }

// This is written from the customer's side, and shares nothing with the rule for a lost fix but
// `has_repair`, which has a claim of its own.
spec fn keeps_everything(fixes: [Fix], site: Installation, running: Version, to: Version) -> Bool {
  every fix in fixes {
    if site.modules.has(fix.module) and fix.has_repair(running) {
      fix.has_repair(to) or not fix.faulty_lines.has(to.line)
    }
  }
}

// Returns the lowest version above `running` that's published and keeps every fix that the
// installation relies on. With `within`, it looks only in that line.
pub fn earliest_safe(
  releases: [Release],
  fixes: [Fix],
  site: Installation,
  running: Version,
  day: Day,
  within: Line? = none,
) -> Release? {
  claim if result is some(found) {
    releases.has(found)
      and running < found.version
      and found.published <= day
      and (within is none or within == found.version.line)
      and keeps_everything(fixes, site, running, found.version)
  }

  // No earlier release would have done, and the answer is none only if no release would.
  claim every other in releases {
    if running < other.version
        and other.published <= day
        and (within is none or within == other.version.line)
        and keeps_everything(fixes, site, running, other.version) {
      result is some(found) and found.version <= other.version
    }
  }

  releases
    .filter(it => within is none or within == it.version.line)
    .filter(it => running < it.version and it.is_out(day))
    .filter(it => site.is_safe_on(fixes, Upgrade { from: running, to: it.version }))
    .min_by(it => it.version)
}
