// The jobs that are left to do, most urgent first.
import fields
import extra/data_table { Query, ServerPage }
import server/backend { User }
import ../share/work { Severity }
import ./access
import ./search
import ./state { State }
import ./survey { Bug, Job, Survey }

pub data QueuedJob { title: Text, severity: Severity, job: Job }

pub QueuedJob is fields.Fields

// The filters are "severity", "release" and "holder".
export query page(user: User, db: State, query: Query) -> ServerPage<QueuedJob> {
  bugs = search.bugs(Survey(db, access.viewer(user)).bugs(), query)
  jobs = unfinished(bugs).filter(it => {
    search.passes(query, "release", it.job.version.release_id)
      and search.passes(query, "holder", holder(it.job))
  })

  query.page_of(by_urgency(jobs))
}

fn holder(job: Job) -> Literal {
  if job.is_mine { "me" } else if job.engineer is none { "nobody" } else { "others" }
}

pub fn unfinished(bugs: [Bug]) -> List<QueuedJob> {
  var jobs = List<QueuedJob>()
  for bug in bugs {
    for job in bug.jobs {
      if job.stage.lacks_fix() {
        jobs.push(QueuedJob { title: bug.details.title, severity: bug.details.severity, job })
      }
    }
  }

  jobs
}

// Warnings come first, then the worst bugs, and then the oldest.
pub fn by_urgency(jobs: [QueuedJob]) -> List<QueuedJob> {
  claim is_permutation(result, jobs)
  claim every later in 0..result.size {
    every earlier in 0..later {
      if result[later].job.warnings.size > 0 { result[earlier].job.warnings.size > 0 }
    }
  }

  jobs.sorted_by(it => (not it.job.is_warned(), Int(it.severity), it.job.version.bug))
}
