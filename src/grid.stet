// What the first screen shows: the grid of bugs by releases, and the figures above it.
import extra/data_table { Query, ServerPage }
import server/backend { User }
import ../share/work { Progress }
import ./access
import ./queue { QueuedJob }
import ./roles
import ./screen_rules {
  are_all_bugs, are_true_jobs_left, bugs_at_risk, has_warned_bugs_first, has_warning, is_all_clear,
  is_called, is_whole_bug, jobs_at_risk, jobs_in,
}
import ./search { has_page, is_unfiltered }
import ./state { State }
import ./survey { Bug, Survey }

// Each is a count of jobs.
pub data Totals { warned: Int, unclaimed: Int, mine: Int, fixed: Int, affected: Int }

pub data Column { key id: Text, name: Text }

// The search and the filters narrow only `bugs`, so they can't hide that there are warnings.
pub data Overview {
  totals: Totals,
  first_jobs: List<QueuedJob>,
  columns: List<Column>,
  bugs: ServerPage<Bug>,
}

const max_first_jobs = 3

// The filters are "severity" and "progress".
export query overview(user: User, db: State, query: Query) -> Overview {
  claim succeeds == roles.is_on_team(user.role)

  // The page says "No upgrade would bring a repaired bug back" when this count is 0.
  claim if succeeds { result.totals.warned == jobs_at_risk(db).size }
  claim if succeeds { (result.totals.warned == 0) == is_all_clear(db) }
  claim if succeeds { are_first_jobs(db, result.first_jobs) }
  claim if succeeds { are_all_columns(db, result.columns) }
  claim if succeeds { is_grid_page(db, query, result.bugs) }

  work = Survey(db, access.viewer(user))
  all = work.bugs()
  proof screen_rules.bugs_have_each_warning(db, all)
  proof screen_rules.all_clear_means_no_risk(db)
  jobs = queue.for_bugs(all)
  proof screen_rules.queue_has_each_warning(db, jobs)
  cards = first_jobs(jobs)
  prove are_first_jobs(db, cards)
  figures = totals(all)

  columns = work.releases.map((id, release) => Column { id, name: release.details.name })
  prove columns.map(it => it.id) == work.releases.keys()
  prove are_all_columns(db, columns)

  spec unsorted = all
  found = rows(all, query)
  proof if is_unfiltered(query) { screen_rules.warned_bugs_fill_the_front(db, unsorted, found) }
  prove every bug in found { is_whole_bug(db, bug) }
  bugs = search.page_of(found, query)
  prove is_grid_page(db, query, bugs)
  Overview { totals: figures, first_jobs: cards, columns, bugs }
}

// The cards are three jobs that are at risk, or as many as there are.
spec fn are_first_jobs(db: State, jobs: [QueuedJob]) -> Bool {
  jobs.size == min(3, jobs_at_risk(db).size)
    and are_true_jobs_left(db, jobs)
    and every it in jobs { it.job.warnings.size > 0 }
}

spec fn are_all_columns(db: State, columns: [Column]) -> Bool {
  is_permutation(columns.map(it => it.id), db.release_ids())
    and every column in columns { is_called(db, column.id, column.name) }
}

// Unless the grid is narrowed, it has a row for each bug, and those at risk fill its first places.
spec fn is_grid_page(db: State, query: Query, page: ServerPage<Bug>) -> Bool {
  (every bug in page.rows { is_whole_bug(db, bug) })
    and has_warned_bugs_first(page.rows)
    and (if is_unfiltered(query) { page.total == db.bug_numbers().size })
    and if is_unfiltered(query) and has_page(query, page.total) {
      page.rows.size == min(query.limit(), page.total - query.offset())
        and every i, bug in page.rows {
          has_warning(bug) == (query.offset() + i < bugs_at_risk(db).size)
        }
    }
}

fn first_jobs(take jobs: List<QueuedJob>) -> List<QueuedJob> {
  claim result.size == min(3, (old jobs).count(it => it.job.warnings.size > 0))
  claim every it in result { (old jobs).has(it) and it.job.warnings.size > 0 }

  jobs.retain(it => it.job.is_warned())
  jobs.truncate(max_first_jobs)
  jobs
}

fn totals(bugs: [Bug]) -> Totals {
  claim result.warned == jobs_in(bugs).count(job => job.warnings.size > 0)

  Totals {
    warned: bugs.sum(bug => bug.jobs.count(job => job.is_warned())),
    unclaimed: bugs.sum(bug => bug.jobs.count(job => job.stage is :open)),
    mine: bugs.sum(bug => bug.jobs.count(job => job.stage is :claimed and job.is_mine)),
    fixed: bugs.sum(bug => bug.jobs.count(job => job.stage is :fixed)),
    affected: bugs.sum(bug => bug.jobs.count(job => job.stage is not :unaffected)),
  }
}

fn rows(take bugs: List<Bug>, query: Query) -> List<Bug> {
  claim has_warned_bugs_first(result) and every bug in result { (old bugs).has(bug) }
  claim if is_unfiltered(query) { is_permutation(result, old bugs) }

  var found = search.bugs(bugs, query)
  found.retain(bug => search.passes(query, "progress", progress(bug).name))
  found.sort_by(bug => (Int(progress(bug)), Int(bug.details.severity), bug.number))
  found
}

fn progress(bug: Bug) -> Progress {
  if bug.jobs.any(job => job.is_warned()) { return :warned }
  if bug.jobs.any(job => job.stage.lacks_fix()) { :under_way } else { :finished }
}
