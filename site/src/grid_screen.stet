// The first screen: how the work stands, what to do first, and the grid.
import icons { Icon }
import ../../src/account
import ../../src/grid { Totals }
import ../../src/queue { QueuedJob }
import ./bug_forms { NewBugDialog }
import ./fix_grid { FixGrid }
import ./hazard_report { AllClear }
import ./job_actions { JobActions, keeping, list_key }
import ./job_parts { BugLink, SeverityBadge, ShortestWarning, StageBadge }
import ./layout { Shell }
import ./table_query { unsorted_query }

view GridScreen(
  edit search: Text = "",
  edit filter: Text = "",
  edit sort: Text = "",  // Nothing reads it, but this lets the table clear it from the address.
  edit page: Int = 1,
  edit page_size: Int = 25,
) at "/" in Shell {
  live me = await Server.account.me()
  live overview = await Server.grid.overview(unsorted_query(@search, @filter, @page, @page_size))
  live query = unsorted_query(@search, @filter, @page, @page_size)
  var is_filing = false

  <title>"Fix grid"</title>
  if @overview.columns.is_empty() {
    <GettingStarted is_lead={@me.is_lead}/>
    return
  }

  <header class="grid-heading">
    <h1>"Fix grid"</h1>
    <Figures totals={@overview.totals}/>
    if @me.is_lead {
      <button class="primary" on.click={@is_filing = true}>
        <Icon name={icons.plus}/>"File a bug"
      </button>
    }
  </header>
  <FirstJobs jobs={@overview.first_jobs} warned={@overview.totals.warned}/>
  <FixGrid
    overview={@overview}
    query={@query}
    on.query={(@search, @filter, @sort, @page, @page_size) = value.parts()}
  />
  if @is_filing {
    <NewBugDialog releases={@overview.columns} on.close={@is_filing = false}/>
  }
}

view GettingStarted(is_lead: Bool) {
  <div class="empty">
    <Icon name={icons.git_fork}/>
    <h1>"Start with your releases"</h1>
    <p>
      "Once the lead has listed the releases, the upgrades between them and the bugs, the work shows up here."
    </p>
    if is_lead {
      <a class="button primary" href="/releases">"List the releases"</a>
    }
  </div>
}

view Figures(totals: Totals) {
  <ul class="row figures">
    <li><a href="/jobs?filter=holder:me"><b>"{totals.mine}"</b> " yours"</a></li>
    <li><a href="/jobs?filter=holder:nobody"><b>"{totals.unclaimed}"</b> " unclaimed"</a></li>
    <li><b>"{totals.fixed}"</b> " of {totals.affected} done"</li>
    if totals.shelved > 0 {
      <li><a href="/jobs?filter=holder:shelved"><b>"{totals.shelved}"</b> " shelved"</a></li>
    }
  </ul>
}

view FirstJobs(jobs: List<QueuedJob>, warned: Int) {
  live cards = keeping(jobs)

  if @cards.jobs.is_empty() {
    <AllClear/>
    return
  }

  <div class="stack warning-panel first-jobs">
    <div class="row">
      <h2 class="with-icon">
        <Icon name={icons.triangle_alert}/>
        "{warned.with_noun("job", "jobs")} where an upgrade brings a repaired bug back"
      </h2>
      if warned > jobs.size { <a class="end" href="/jobs">"See all {warned}"</a> }
    </div>
    <ul class="cards" tabindex="-1">
      for queued in @cards.jobs key list_key(queued) {
        <UrgentJob queued={queued} on.asking={@cards.set_asking(queued, value)}/>
      }
    </ul>
  </div>
}

view UrgentJob(queued: QueuedJob, on.asking: Bool) {
  <li class="card stack">
    <p><BugLink number={queued.job.version.bug} title={queued.title}/></p>
    <div class="row">
      <SeverityBadge severity={queued.severity}/><p><ShortestWarning job={queued.job}/></p>
    </div>
    <div class="row card-foot">
      <StageBadge job={queued.job}/><JobActions job={queued.job} on.asking={on.asking(value)}/>
    </div>
  </li>
}
