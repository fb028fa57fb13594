// What the first screen shows: the grid of bugs by releases, and the figures above it.
import extra/data_table { Query, ServerPage }
import server/backend { User }
import ../share/work { Progress }
import ./access
import ./queue { QueuedJob }
import ./search
import ./state { State }
import ./survey { Bug, Survey }

// Each is a count of jobs.
pub data Totals { warned: Int, unclaimed: Int, mine: Int, fixed: Int, affected: Int }

pub data Column { key id: Text, name: Text }

// The search and the filters narrow only `bugs`, so they can't hide that there are warnings.
pub data Overview {
  totals: Totals,
  first_jobs: List<QueuedJob>,
  columns: List<Column>,
  bugs: ServerPage<Bug>,
}

const max_first_jobs = 3

// The filters are "severity" and "progress".
export query overview(user: User, db: State, query: Query) -> Overview {
  work = Survey(db, access.viewer(user))
  all = work.bugs()
  var first_jobs = queue.by_urgency(queue.unfinished(all)).filter(it => it.job.is_warned())
  first_jobs.truncate(max_first_jobs)
  Overview {
    totals: totals(all),
    first_jobs,
    columns: work.releases.map((id, release) => Column { id, name: release.details.name }),
    bugs: query.page_of(rows(all, query)),
  }
}

fn totals(bugs: [Bug]) -> Totals {
  Totals {
    warned: bugs.sum(bug => bug.jobs.count(job => job.is_warned())),
    unclaimed: bugs.sum(bug => bug.jobs.count(job => job.stage is :open)),
    mine: bugs.sum(bug => bug.jobs.count(job => job.stage is :claimed and job.is_mine)),
    fixed: bugs.sum(bug => bug.jobs.count(job => job.stage is :fixed)),
    affected: bugs.sum(bug => bug.jobs.count(job => job.stage is not :unaffected)),
  }
}

fn rows(take bugs: List<Bug>, query: Query) -> List<Bug> {
  var found = search.bugs(bugs, query)
  found.retain(bug => search.passes(query, "progress", progress(bug).name))
  found.sort_by(bug => (Int(progress(bug)), Int(bug.details.severity), bug.number))
  found
}

fn progress(bug: Bug) -> Progress {
  if bug.jobs.any(job => job.is_warned()) { return :warned }
  if bug.jobs.any(job => job.stage.lacks_fix()) { :under_way } else { :finished }
}
