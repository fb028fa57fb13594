// One bug with its jobs, and the types that every screen shows them by.
import server/backend { User }
import ./access
import ./state { State }
import ./survey { Survey }

pub type Bug = survey.Bug
pub type Job = survey.Job
pub type Warning = survey.Warning

export query bug(user: User, db: State, number: Int) -> Bug {
  claim if succeeds {
    every job in result.jobs {
      job.version.bug == number and survey.is_rightly_warned(db, job)
    }
  }

  Survey(db, access.viewer(user)).bug(number)
}
