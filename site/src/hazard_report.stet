// The map of all the releases, and the upgrades on it that would cost a phone a fix.
import icons { Icon }
import ../../src/hazards { Backlog, Hazard, Report }
import ../../src/releases { Release }
import ./job_parts { BugLink, SeverityBadge, WarningPath }
import ./upgrade_map { Label, UpgradeMap }

pub view HazardMap(all: List<Release>, report: Report) {
  <UpgradeMap
    all={all}
    labels={report.backlogs.map(map_label)}
    warnings={report.hazards.map(it => it.path)}
  />
}

fn map_label(backlog: Backlog) -> Label {
  Backlog { release_id, left, warned } = backlog
  if left == 0 {
    return Label { release_id, caption: "Up to date", tone: "tone-fixed" }
  }

  if warned == 0 {
    return Label { release_id, caption: "{left} to fix", tone: "tone-open" }
  }

  Label { release_id, caption: "{left} to fix, {warned} urgent", tone: "tone-warned" }
}

pub view HazardList(hazards: List<Hazard>) {
  if hazards.is_empty() {
    <AllClear/>
    return
  }

  <div class="stack warning-panel">
    <h2 class="with-icon"><Icon name={icons.triangle_alert}/>"Upgrades that bring a bug back"</h2>
    <ul class="cards hazards">
      for hazard in hazards key hazard.path.stops { <HazardCard hazard={hazard}/> }
    </ul>
  </div>
}

pub view AllClear() {
  <p class="alert success with-icon">
    <Icon name={icons.shield_check}/>"No upgrade would bring a repaired bug back."
  </p>
}

view HazardCard(hazard: Hazard) {
  <li class="card stack">
    <h3>
      <WarningPath warning={hazard.path}/> " loses {hazard.lost.size.with_noun("fix", "fixes")}"
    </h3>
    <div class="stack lost-fixes">
      for fix in hazard.lost {
        <p>
          <SeverityBadge severity={fix.severity}/> " "
          <BugLink number={fix.number} title={fix.title}/>
        </p>
      }
    </div>
  </li>
}
