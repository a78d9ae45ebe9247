// One installation's advice, with every newer release to compare. The filters play no part here.
import icons { Icon }
import locale
import ./advice { Advice, PlanAdvice, Warning, advice_for }
import ./customers { Installation, Status }
import ./delays { delay_for }
import ./fix_view { FixTitle }
import ./fixes { Fix, worst_first }
import ./grid { heat_of }
import ./releases { Release, Upgrade, Version, lines_of }
import ./shown
import ./state

pub view InstallationAdvice(site: Installation, status: Status) {
  var tried: Version? = none

  running = status.running
  advice = advice_for(shown.vendor, site, status, state.day)
  listed = @tried else status.planned else advice.recommended?.version

  <p class="facts">
    "Runs " <b>{shown.labels.release(running)}</b> ", and relies on "
    "{site.relied_on(shown.vendor.fixes, running).size.with_noun("fix", "fixes")} in "
    "{locale.list(site.modules)}."
  </p>
  if advice.newer.is_empty() {
    <p class="nothing">"This is the newest release."</p>
  } else {
    <Verdict running={running} advice={advice}/>
    if advice.warning is some(warning) { <NotBoth warning={warning}/> }
    <div class="road" role="group" aria-label="Newer releases">
      <p class="hint">"Fixes lost on each newer release. Click one to see which."</p>
      for line in lines_of(advice.newer) key line {
        <div class="stretch">
          for release in advice.newer if release.version.line == line {
            <Stop
              release={release}
              lost={
                site.losses(shown.vendor.fixes, Upgrade { from: running, to: release.version }).size
              }
              is_planned={status.planned == release.version}
              is_recommended={advice.recommended == release}
              is_shown={listed == release.version}
              on.press={@tried = release.version}
            />
          }
        </div>
      }
    </div>
    if listed is some(to) {
      <Losses site={site} upgrade={Upgrade { from: running, to }}/>
    }
  }
}

view Verdict(running: Version, advice: Advice) {
  <div class="verdict" class.is-safe={advice.recommended is not none}>
    if advice.recommended is some(release) {
      <Icon name={icons.shield_check}/>
      <h4>"Earliest safe release: {shown.labels.release(release.version)}"</h4>
      <p>
        "Published on {shown.date_text(release.published)}, it keeps every fix that they rely on. "
        {about_the_plan(advice.plan)}
      </p>
    } else {
      <Icon name={icons.octagon_alert}/>
      <h4>"No safe release yet"</h4>
      <p>
        "Every newer release loses a fix that they rely on, so stay on {shown.labels.release(running)}."
      </p>
    }
  </div>
}

fn about_the_plan(plan: PlanAdvice) -> Text {
  match plan {
    :unplanned => "They have no upgrade planned."
    :safe(planned) => "Their planned upgrade to {shown.labels.release(planned)} is safe."
    :take_recommended(planned) => "Take it in place of the planned {shown.labels.release(planned)}."
    :go_straight_to(release) => {
      line = shown.labels.line(release.version.line)
      "To reach {line} as planned, go straight to {shown.labels.release(release.version)}."
    }
    :nothing_safe_in(line) =>
      "They plan to reach {shown.labels.line(line)}, where nothing is safe yet."
  }
}

view NotBoth(warning: Warning) {
  upgrade = warning.upgrade
  (first, later) = (shown.labels.release(upgrade.from), shown.labels.release(upgrade.to))
  line = shown.labels.line(upgrade.to.line)

  <div class="warning">
    <Icon name={icons.triangle_alert}/>
    <p>
      <strong>"Take {first} or {later}, but not one after the other."</strong>
      " {first} → {later} brings back {warning.lost.size.with_noun("bug", "bugs")}."
    </p>
    <ul>
      for fix in warning.lost { <li><FixTitle fix={fix}/></li> }
    </ul>
    <p>
      if warning.onward is some(onward) {
        "From {first}, the earliest safe release in {line} is {shown.labels.release(onward.version)}."
      } else {
        "From {first}, nothing in {line} is safe yet."
      }
    </p>
  </div>
}

view Stop(
  release: Release,
  lost: Size,
  is_planned: Bool,
  is_recommended: Bool,
  is_shown: Bool,
  on.press,
) {
  label = shown.labels.release(release.version)

  <button
    class="plain stop heat-{heat_of(lost).name}"
    class.is-recommended={is_recommended}
    aria-pressed={is_shown}
    data-stop={label}
    on.click={on.press()}
  >
    <b>{label}</b>
    <small>
      if lost == 0 { "safe" } else { "loses {lost}" }
    </small>
    if is_planned { <span class="flag">"Planned"</span> }
  </button>
}

view Losses(site: Installation, upgrade: Upgrade) {
  lost = worst_first(site.losses(shown.vendor.fixes, upgrade))

  <div class="losses" aria-live="polite">
    if lost.is_empty() {
      <h4>"{shown.labels.upgrade(upgrade)} loses nothing that they rely on."</h4>
    } else {
      <h4>"{shown.labels.upgrade(upgrade)} brings back {lost.size.with_noun("bug", "bugs")}"</h4>
      <ul>
        for fix in lost {
          <li><FixTitle fix={fix}>" · {where_repaired(fix, upgrade.to)}"</FixTitle></li>
        }
      </ul>
    }
  </div>
}

fn where_repaired(fix: Fix, to: Version) -> Text {
  delay =
    delay_for(shown.vendor.releases, fix, to.line, state.day) else panic("a lost fix has a delay")
  match delay.arrival {
    some(release) => "Repaired in {shown.labels.release(release.version)}"
    none => "Not yet repaired in {shown.labels.line(to.line)}"
  }
}
