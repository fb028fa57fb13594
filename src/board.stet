// One bug with its jobs, and the types that every screen shows them by.
import server/backend { User }
import ./access
import ./jobs { JobVersion }
import ./roles
import ./screen_rules { is_true_job, is_whole_bug }
import ./state { State }
import ./survey { Survey }

pub type Bug = survey.Bug
pub type Job = survey.Job
pub type Warning = survey.Warning

export query bug(user: User, db: State, number: Int) -> Bug {
  claim succeeds == (roles.is_on_team(user.role) and db.has_bug(number))
  claim if succeeds { result.number == number and is_whole_bug(db, result) }

  Survey(db, access.viewer(user)).bug(number)
}

// A job as it is now, unless it has gone. A page can't leave a query out, so it may ask for none.
export query latest(user: User, db: State, version: JobVersion?) -> Job? {
  claim succeeds == roles.is_on_team(user.role)
  claim if succeeds and result is some(job) { is_true_job(db, job) }

  viewer = access.viewer(user)
  JobVersion { bug: number, release_id, .. } = try version
  if not access.has_job(db, viewer, number, release_id) { return none }
  Survey(db, viewer).job(number, release_id)
}
