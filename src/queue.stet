// The jobs that are left to do, most urgent first.
import fields
import extra/data_table { Query, ServerPage }
import server/backend { User }
import ../share/work { Severity }
import ./access { Teammate }
import ./roles
import ./screen_rules {
  are_all_bugs, are_all_jobs_left, are_true_jobs_left, has_warnings_first, is_queue_for,
  jobs_at_risk, jobs_in, left_among, jobs_left,
}
import ./search { has_page, is_unfiltered }
import ./state { State }
import ./survey { Bug, Job, Survey }

pub data QueuedJob { title: Text, severity: Severity, job: Job }

pub QueuedJob is fields.Fields

// The filters are "severity", "release" and "holder".
export query page(user: User, db: State, query: Query) -> ServerPage<QueuedJob> {
  claim succeeds == roles.is_on_team(user.role)
  claim if succeeds {
    are_true_jobs_left(db, result.rows) and has_warnings_first(result.rows)
  }

  // Unless the list is narrowed, it has as many jobs as are left, and those at risk fill its first
  // places, however many pages that takes.
  claim if succeeds and is_unfiltered(query) { result.total == jobs_left(db).size }
  claim if succeeds and is_unfiltered(query) and has_page(query, result.total) {
    result.rows.size == min(query.limit(), result.total - query.offset())
      and every i, row in result.rows {
        (row.job.warnings.size > 0) == (query.offset() + i < jobs_at_risk(db).size)
      }
  }

  jobs = matching(db, access.viewer(user), query)
  proof if is_unfiltered(query) { screen_rules.risks_fill_the_front(db, jobs) }
  search.page_of(jobs, query)
}

fn matching(db: State, viewer: Teammate, query: Query) -> List<QueuedJob> {
  claim succeeds and are_true_jobs_left(db, result) and has_warnings_first(result)
  claim if succeeds and is_unfiltered(query) { are_all_jobs_left(db, result) }

  bugs = search.bugs(Survey(db, viewer).bugs(), query)
  left = unfinished(bugs)
  proof screen_rules.queue_is_true(db, bugs, left)
  proof if is_unfiltered(query) { screen_rules.queue_is_whole(db, bugs, left) }
  jobs = left.filter(it => passes(query, it.job))
  prove if is_unfiltered(query) { jobs == left }
  sorted = by_urgency(jobs)
  proof screen_rules.sorting_loses_nothing(db, jobs, sorted)
  sorted
}

fn passes(query: Query, job: Job) -> Bool {
  claim if query.filter == "" { result }

  search.passes(query, "release", job.version.release_id)
    and search.passes(query, "holder", holder(job))
}

fn holder(job: Job) -> Literal {
  if job.is_mine { "me" } else if job.engineer is none { "nobody" } else { "others" }
}

// All the jobs that those bugs have left, most urgent first.
pub fn for_bugs(bugs: [Bug]) -> List<QueuedJob> {
  claim has_warnings_first(result)
  claim every db: State {
    if are_all_bugs(db, bugs) { are_all_jobs_left(db, result) }
  }

  left = unfinished(bugs)
  sorted = by_urgency(left)
  prove every db: State {
    if are_all_bugs(db, bugs) { are_all_jobs_left(db, sorted) }
  } by {
    screen_rules.queue_is_whole(db, bugs, left)
    screen_rules.sorting_loses_nothing(db, left, sorted)
  }

  sorted
}

fn unfinished(bugs: [Bug]) -> List<QueuedJob> {
  claim is_queue_for(bugs, result)

  var jobs = List<QueuedJob>()
  for done, bug in bugs {
    invariant is_queue_for(bugs[..done], jobs)

    for at, job in bug.jobs {
      invariant jobs.map(it => it.job)
        == left_among(jobs_in(bugs[..done])) + left_among(bug.jobs[..at])

      if job.stage.lacks_fix() {
        jobs.push(QueuedJob { title: bug.details.title, severity: bug.details.severity, job })
      }
    }
  }

  jobs
}

// Warnings come first, then the worst bugs, and then the oldest.
fn by_urgency(jobs: [QueuedJob]) -> List<QueuedJob> {
  claim is_permutation(result, jobs)
  claim has_warnings_first(result)

  jobs.sorted_by(it => (not it.job.is_warned(), Int(it.severity), it.job.version.bug))
}
