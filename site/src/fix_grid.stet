// The grid has a row for each bug and a column for each release. A cell opens its job.
import extra/data_table { FilterOption, Query }
import ../../share/work { Progress }
import ../../src/board { Job }
import ../../src/grid { Column, Overview }
import ./job_parts { BugSummary, listed, severity_options, StageIcon, standing, status, tone }
import ./job_sheet { JobSheet }

const progress_options: List<FilterOption> =
  Progress.all.map(it => FilterOption { value: it.name, label: it.label })

pub view FixGrid(overview: Overview, query: Query, on.query: Query) {
  var opened: (Int, Text)? = none
  var shows_dormant = false
  live dormant = overview.columns.count(it => it.is_dormant)
  live columns = columns_for(overview.columns.filter(it => @shows_dormant or not it.is_dormant))
  live table = data_table.table(
    overview.bugs.rows,
    bug => "{bug.number}",
    @columns,
    query,
    server_total: overview.bugs.total,
    is_loading: overview.bugs.query != query,
    on.query: on.query(value),
  )

  <div class="stack">
    <div class="row">
      <data_table.Search table={@table} label="Search bugs"/>
      <data_table.Filter table={@table} field="severity"/>
      <data_table.Filter table={@table} field="progress"/>
      if @dormant > 0 {
        <DormantSwitch count={@dormant} is_on={edit @shows_dormant}/>
      }
    </div>
    <data_table.Table
      table={@table}
      label="Bugs by release"
      empty="No bugs have been filed."
      cards={false}
      class="fix-grid pin-first"
    >
      view cell(bug, field) {
        if bug.jobs.first_where(it => it.version.release_id == field) is some(job) {
          <JobCell job={job} on.open={@opened = (bug.number, field)}/>
        } else {
          <BugSummary bug={bug}/>
        }
      }
    </data_table.Table>
    <data_table.Footer table={@table}/>
  </div>
  if @opened is some((number, release_id)) {
    <JobSheet number={number} release_id={release_id} on.close={@opened = none}/>
  }
}

view DormantSwitch(count: Int, edit is_on: Bool) {
  <div class="row end dormant">
    if not @is_on {
      <span class="muted">"{count.with_noun("ended release", "ended releases")} hidden"</span>
    }
    <label><input type="checkbox" role="switch" checked={edit @is_on}/>"Show ended releases"</label>
  </div>
}

// The hidden columns are only there for their filters.
fn columns_for(releases: [Column]) -> List<data_table.Column> {
  about_bug: List<data_table.Column> = [
    data_table.column("title", "Bug", sortable: false, cell_class: "wrap"),
    data_table.column("severity", "Severity", options: severity_options, hidden: true),
    data_table.column("progress", "Progress", options: progress_options, hidden: true),
  ]
  about_bug + releases.map(it => data_table.column(it.id, it.name, has_data: false))
}

view JobCell(job: Job, on.open) {
  sources = listed(job.warnings.filter_map(it => it.stops.first()), "or")
  summary: Text = if sources.is_empty() {
    standing(job)
  } else {
    "{standing(job)}. Upgrading from {sources} brings the bug back"
  }

  <button
    class="plain stage {tone(job)}"
    aria-label="#{job.version.bug} in {job.release}: {summary}"
    data-tip={summary}
    on.click={on.open()}
  >
    <StageIcon job={job}/>
    <span>{cell_text(job)}</span>
  </button>
}

fn cell_text(job: Job) -> Text {
  if job.stage is not :claimed { return status(job) }
  if job.is_mine { "You" } else { job.engineer else "" }
}
