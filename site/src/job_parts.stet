// The small pieces that describe a bug or a job, wherever it's shown.
import icons { Icon }
import extra/data_table { FilterOption }
import widgets/relative_time { RelativeTime }
import ../../share/work { Severity }
import ../../src/board { Bug, Job, Warning }

// A job has the same color and icon on every screen. style.css defines these classes.
pub fn tone(job: Job) -> Literal {
  if not job.warnings.is_empty() { return "tone-warned" }
  if job.is_shelved { return "tone-shelved" }
  match job.stage {
    :open => "tone-open"
    :claimed => "tone-claimed"
    :fixed => "tone-fixed"
    :unaffected => "tone-unaffected"
  }
}

pub view StageIcon(job: Job) {
  if not job.warnings.is_empty() {
    <Icon name={icons.triangle_alert}/>
    return
  }

  match job.stage {
    :open if job.is_shelved => <Icon name={icons.archive}/>
    :open => <Icon name={icons.circle_dashed}/>
    :claimed => <Icon name={icons.wrench}/>
    :fixed => <Icon name={icons.check}/>
    :unaffected => <Icon name={icons.minus}/>
  }
}

pub fn status(job: Job) -> Text {
  if job.is_shelved { "Shelved" } else { job.stage.label }
}

// Says how a job stands, as in "Fixed by Ann".
pub fn standing(job: Job) -> Text {
  if job.is_mine { return "{status(job)} by you" }
  if job.engineer is some(name) { "{status(job)} by {name}" } else { status(job) }
}

pub view StageBadge(job: Job) {
  <span class="stage {tone(job)}"><StageIcon job={job}/><span>{standing(job)}</span></span>
}

// Joins names as a sentence would, as in "A, B or C".
pub fn listed(names: [Text], conjunction: Str) -> Text {
  if names.size < 2 { return names.join("") }
  "{names[..names.size - 1].join(", ")} {conjunction} {names[names.size - 1]}"
}

pub view BugLink(number: Int, title: Str) {
  <a class="bug-link" href="/bugs/{number}"><span class="muted">"#{number} "</span>{title}</a>
}

pub view BugSummary(bug: Bug) {
  <div class="facts">
    <BugLink number={bug.number} title={bug.details.title}/>
    <span>
      <SeverityBadge severity={bug.details.severity}/>
      <span class="aside">" {bug.details.reference}"</span>
    </span>
  </div>
}

pub const severity_options: List<FilterOption> =
  Severity.all.map(it => FilterOption { value: it.name, label: it.label })

pub view SeverityBadge(severity: Severity) {
  <span class="severity severity-{severity.name}">{severity.label}</span>
}

// Draws the way from a fixed release to a broken one.
pub view WarningPath(warning: Warning) {
  <span class="path">
    for i, stop in warning.stops key i {
      if i > 0 { " → " }
      <b class.is-fixed={i == 0} class.is-broken={i == warning.stops.size - 1}>{stop}</b>
    }
  </span>
}

// A job's warnings, shortest first, whether it's outside its release's support, what was said when
// it last moved, and where it was inherited from.
pub view JobFacts(job: Job) {
  <div class="facts">
    for i, warning in job.warnings.sorted_by(it => it.stops.size) key i {
      <WarningPath warning={warning}/>
    }
    if job.is_shelved {
      <span class="uncovered">"Outside this release's support, so it still has the bug"</span>
    } else if not job.is_covered and not job.warnings.is_empty() {
      <span class="uncovered">
        "Outside this release's support, and only wanted for the warning"
      </span>
    }
    if not job.remark.is_blank() {
      if job.stage is :fixed { <code>{job.remark}</code> } else { <span>{job.remark}</span> }
    }
    if job.inherited_from is some(parent) {
      <span class="inherited">"Inherited from {parent}"</span>
    }
    if job.since is some(since) {
      <small class="muted"><RelativeTime at={since} is_past={true}/></small>
    }
  </div>
}

// For where there's only room for one of a job's warnings.
pub view ShortestWarning(job: Job) {
  warning = job.warnings.min_by(it => it.stops.size) else return

  <WarningPath warning={warning}/>
  if job.warnings.size > 1 {
    <span class="aside">" and {job.warnings.size - 1} more"</span>
  }
}
