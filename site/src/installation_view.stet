// One installation's advice, with every newer release to compare. The filters play no part here.
import icons { Icon }
import locale
import ./advice { earliest_safe }
import ./calendar { short_date }
import ./customers { Installation, Status }
import ./delays { delay_for }
import ./fix_view { FixTitle }
import ./fixes { Fix }
import ./grid { heat_of }
import ./releases { Release, Upgrade, Version, lines_of }
import ./report { worst_first }
import ./sample { vendor }
import ./state

pub view InstallationAdvice(site: Installation, status: Status) {
  var tried: Version? = none

  running = status.running
  newer = vendor.releases.filter(it => running < it.version and it.is_out(state.day))
  safe = earliest_safe(vendor.releases, vendor.fixes, site, running, state.day)
  shown = @tried else status.planned else safe?.version

  <p class="facts">
    "Runs " <b>{running.label()}</b> ", and relies on "
    "{site.relied_on(vendor.fixes, running).size.with_noun("fix", "fixes")} in "
    "{locale.list(site.modules.map(it => Text(it.label)))}."
  </p>
  if newer.is_empty() {
    <p class="nothing">"This is the newest release."</p>
  } else {
    <Verdict site={site} status={status} safe={safe}/>
    <div class="road" role="group" aria-label="Newer releases">
      <p class="hint">"Fixes lost on each newer release. Click one to see which."</p>
      for line in lines_of(newer) key line {
        <div class="stretch">
          for release in newer if release.version.line == line {
            <Stop
              version={release.version}
              lost={site.losses(vendor.fixes, Upgrade { from: running, to: release.version }).size}
              is_planned={status.planned == release.version}
              is_recommended={safe == release}
              is_shown={shown == release.version}
              on.press={@tried = release.version}
            />
          }
        </div>
      }
    </div>
    if shown is some(to) {
      <Losses site={site} upgrade={Upgrade { from: running, to }}/>
    }
  }
}

view Verdict(site: Installation, status: Status, safe: Release?) {
  <div class="verdict" class.is-safe={safe is not none}>
    if safe is some(release) {
      <Icon name={icons.shield_check}/>
      <h4>"Earliest safe release: {release.version.label()}"</h4>
      <p>
        "Published on {short_date(release.published)}, it keeps every fix that they rely on. "
        {about_the_plan(site, status, release)}
      </p>
    } else {
      <Icon name={icons.octagon_alert}/>
      <h4>"No safe release yet"</h4>
      <p>
        "Every newer release loses a fix that they rely on, so stay on {status.running.label()}."
      </p>
    }
  </div>
}

// The earliest safe release may be in an older line than the one that the customer wants.
fn about_the_plan(site: Installation, status: Status, safe: Release) -> Text {
  upgrade = status.next_upgrade() else return "They have no upgrade planned."
  if site.is_safe_on(vendor.fixes, upgrade) {
    return "Their planned upgrade to {upgrade.to.label()} is safe."
  }

  line = upgrade.to.line
  if line == safe.version.line {
    return "Take it in place of the planned {upgrade.to.label()}."
  }

  match earliest_safe(vendor.releases, vendor.fixes, site, upgrade.from, state.day, within: line) {
    some(found) => "To reach {line.label()} as planned, go straight to {found.version.label()}."
    none => "They plan to reach {line.label()}, where nothing is safe yet."
  }
}

view Stop(
  version: Version,
  lost: Size,
  is_planned: Bool,
  is_recommended: Bool,
  is_shown: Bool,
  on.press,
) {
  <button
    class="plain stop heat-{heat_of(lost).name}"
    class.is-recommended={is_recommended}
    aria-pressed={is_shown}
    data-stop={version.label()}
    on.click={on.press()}
  >
    <b>{version.label()}</b>
    <small>
      if lost == 0 { "safe" } else { "loses {lost}" }
    </small>
    if is_planned { <span class="flag">"Planned"</span> }
  </button>
}

view Losses(site: Installation, upgrade: Upgrade) {
  lost = worst_first(site.losses(vendor.fixes, upgrade))

  <div class="losses" aria-live="polite">
    if lost.is_empty() {
      <h4>"{upgrade.label()} loses nothing that they rely on."</h4>
    } else {
      <h4>"{upgrade.label()} brings back {lost.size.with_noun("bug", "bugs")}"</h4>
      <ul>
        for fix in lost {
          <li><FixTitle fix={fix}>" · {where_repaired(fix, upgrade.to)}"</FixTitle></li>
        }
      </ul>
    }
  </div>
}

fn where_repaired(fix: Fix, to: Version) -> Text {
  match delay_for(vendor.releases, fix, to.line, state.day)?.arrival {
    some(release) => "Repaired in {release.version.label()}"
    none => "Not yet repaired in {to.line.label()}"
  }
}
