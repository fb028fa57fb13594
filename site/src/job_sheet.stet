// The drawer that a cell of the grid opens, with what an engineer needs to start on that job.
import icons { Icon }
import widgets/dialog
import ../../src/board { Bug, Job }
import ./job_actions { JobActions }
import ./job_parts { BugSummary, JobFacts, StageBadge }

// This asks for its own bug, since a move can take the row to another page of the grid.
pub view JobSheet(number: Int, release_id: Text, on.close) {
  live found = Server.board.bug(number)
  live job = @found?.jobs.first_where(it => it.version.release_id == release_id)

  <dialog.Sheet side={:right} aria-label="Job" on.close={on.close()}>
    <div class="stack">
      <div class="row">
        if @job is some(job) { <h2>"#{number} in {job.release}"</h2> }
        <button class="ghost icon end" aria-label="Close" on.click={on.close()}>
          <Icon name={icons.x}/>
        </button>
      </div>
      if @found is some(bug) and @job is some(job) {
        <JobDetails bug={bug} job={job}/>
      } else if @found is not none or @found.failure is not none {
        <p>{@found.failure?.message else "That release has been removed."}</p>
      }
    </div>
  </dialog.Sheet>
}

view JobDetails(bug: Bug, job: Job) {
  <BugSummary bug={bug}/>
  <div class="card stack">
    <p><StageBadge job={job}/></p>
    if not job.warnings.is_empty() { <p>"These upgrades take a phone from fixed to broken:"</p> }
    <JobFacts job={job}/>
    <JobActions job={job} is_compact={false}/>
  </div>
  if not bug.details.description.is_blank() { <p class="written">{bug.details.description}</p> }

  fixes = bug.jobs.filter(it => it.stage is :fixed)

  if job.stage.lacks_fix() and not fixes.is_empty() {
    <h3>"Fixes to start from"</h3>
    <ul class="list earlier-fixes">
      for fix in fixes {
        <li>
          <div>"{fix.release} "<small>"by {fix.engineer else ""}"</small></div>
          if not fix.remark.is_blank() { <code>{fix.remark}</code> }
        </li>
      }
    </ul>
  }
}
