// The map of all the releases, and the upgrades on it that would cost a phone a fix.
import icons { Icon }
import ../../src/hazards { Backlog, Hazard, LostFix, Report }
import ../../src/releases { Release }
import ./job_parts { BugLink, SeverityBadge, WarningPath }
import ./upgrade_map { Label, UpgradeMap }

pub view HazardMap(all: List<Release>, report: Report) {
  <UpgradeMap
    all={all}
    labels={report.backlogs.map(map_label)}
    warnings={report.hazards.map(it => it.path)}
  />
}

fn map_label(backlog: Backlog) -> Label {
  Backlog { release_id, left, warned, shelved } = backlog
  aside: Text? = if shelved > 0 { "{shelved} shelved" } else { none }
  if left == 0 and aside is some(caption) {
    return Label { release_id, caption, tone: "tone-shelved" }
  }

  if left == 0 {
    return Label { release_id, caption: "Up to date", tone: "tone-fixed" }
  }

  if warned == 0 {
    return Label { release_id, caption: "{left} to fix", aside, tone: "tone-open" }
  }

  Label { release_id, caption: "{left} to fix, {warned} urgent", aside, tone: "tone-warned" }
}

pub view HazardList(report: Report) {
  live fixes = Map.of(report.fixes, fix => (fix.number, fix))

  if report.hazards.is_empty() {
    <AllClear/>
    return
  }

  <div class="stack warning-panel">
    <h2 class="with-icon"><Icon name={icons.triangle_alert}/>"Upgrades that bring a bug back"</h2>
    <ul class="cards hazards">
      for hazard in report.hazards key hazard.path.stops {
        <HazardCard hazard={hazard} fixes={@fixes}/>
      }
    </ul>
  </div>
}

pub view AllClear() {
  <p class="alert success with-icon">
    <Icon name={icons.shield_check}/>"No upgrade would bring a repaired bug back."
  </p>
}

// A new release can lose every fix there's ever been, from each release before it.
const first_fixes = 5

view HazardCard(hazard: Hazard, fixes: Map<Int, LostFix>) {
  var shows_all = false
  live shown = if @shows_all { hazard.lost.size } else { min(hazard.lost.size, first_fixes) }

  <li class="card stack">
    <h3>
      <WarningPath warning={hazard.path}/> " loses {hazard.lost.size.with_noun("fix", "fixes")}"
    </h3>
    <div class="stack lost-fixes">
      for number in hazard.lost[..@shown] key number {
        fix = fixes[number]
        <p>
          <SeverityBadge severity={fix.severity}/> " "
          <BugLink number={fix.number} title={fix.title}/>
        </p>
      }
    </div>
    if hazard.lost.size > first_fixes {
      <button class="ghost small" on.click={@shows_all = not @shows_all}>
        if @shows_all { "Show the first {first_fixes}" } else { "Show all {hazard.lost.size}" }
      </button>
    }
  </li>
}
