// One bug, and how far its fix has got in each release.
import icons { Icon }
import locale
import extra/data_table
import ../../src/account
import ../../src/board { Bug, Job }
import ../../src/history
import ../../src/releases
import ./bug_forms { BugButtons }
import ./bug_history { BugHistory }
import ./claim_all { ClaimAll }
import ./job_actions { JobActions }
import ./job_parts { JobFacts, listed, SeverityBadge, StageBadge, status, tone }
import ./layout { Shell }
import ./upgrade_map { Label, UpgradeMap }

view BugScreen(number: Int) at "/bugs/{number}" in Shell {
  live me = await Server.account.me()
  live bug = await Server.board.bug(number)
  live all = await Server.releases.list()
  live entries = await Server.history.of_bug(number)

  <title>"#{number} {@bug.details.title}"</title>
  <header>
    <hgroup class="bug-heading">
      <h1><span class="muted">"#{number} "</span>{@bug.details.title}</h1>
      <p class="row">
        <SeverityBadge severity={@bug.details.severity}/>
        if not @bug.details.reference.is_blank() { <code>{@bug.details.reference}</code> }
        <span>"Filed {locale.date_time(@bug.filed_at)}"</span>
      </p>
    </hgroup>
    if @me.is_lead { <BugButtons bug={@bug}/> }
  </header>
  if not @bug.details.description.is_blank() { <p class="written">{@bug.details.description}</p> }
  <Verdict bug={@bug}/>
  <UpgradeMap
    all={@all}
    labels={@bug.jobs.map(map_label)}
    warnings={@bug.jobs.flat_map(job => job.warnings)}
    least_percent={85}
  />
  <div class="with-aside">
    <div>
      <div class="row jobs-heading" tabindex="-1"><h2>"Releases"</h2><ClaimAll bug={@bug}/></div>
      <JobTable jobs={@bug.jobs}/>
    </div>
    <aside class="stack"><h2>"History"</h2><BugHistory bug={number} entries={@entries}/></aside>
  </div>
}

fn map_label(job: Job) -> Label {
  Label { release_id: job.version.release_id, caption: status(job), tone: tone(job) }
}

view Verdict(bug: Bug) {
  warned = bug.jobs.filter(job => not job.warnings.is_empty()).map(job => job.release)
  left = bug.jobs.count(job => job.stage.lacks_fix() and not job.is_shelved)
  shelved = bug.jobs.filter(job => job.is_shelved).map(job => job.release)
  aside: Text = if shelved.is_empty() { "" } else { " {still_have_it(shelved)}" }

  if not warned.is_empty() {
    <p class="alert danger with-icon verdict">
      <Icon name={icons.triangle_alert}/>
      "A phone that has this fix could lose it by upgrading to {listed(warned, "or")}.{aside}"
    </p>
  } else if left > 0 {
    <p class="alert with-icon verdict">
      <Icon name={icons.info}/>
      "{left.with_noun("release", "releases")} still to fix. No upgrade brings this bug back.{aside}"
    </p>
  } else if not shelved.is_empty() {
    <p class="alert with-icon verdict"><Icon name={icons.archive}/>"No work is left.{aside}"</p>
  } else {
    <p class="alert success with-icon verdict">
      <Icon name={icons.shield_check}/>"No release has this bug."
    </p>
  }
}

fn still_have_it(shelved: [Text]) -> Text {
  verb = if shelved.size == 1 { "has" } else { "have" }
  "{listed(shelved, "and")} still {verb} this bug, and the fix is shelved there."
}

view JobTable(jobs: List<Job>) {
  live columns = [
    data_table.column("release", "Release", sortable: false),
    data_table.column("stage", "Status", sortable: false),
    data_table.column("facts", "Details", cell_class: "wrap", has_data: false),
    data_table.actions_column("Actions", width: 160),
  ]
  live one_page = data_table.Query { page_size: max(jobs.size, 1) }
  live table = data_table.table(jobs, job => job.version.release_id, @columns, @one_page)

  <data_table.Table table={@table} label="This bug in each release">
    view cell(job, field) {
      match field {
        "release" => <strong>{job.release}</strong>
        "stage" => <StageBadge job={job}/>
        "facts" => <JobFacts job={job}/>
        else => <JobActions job={job}/>
      }
    }
  </data_table.Table>
}
