// The queries about bugs and their jobs.
import server/backend { User }
import ./access
import ./state { State }
import ./survey { Survey }

pub type Bug = survey.Bug
pub type Job = survey.Job
pub type Warning = survey.Warning

export query bug(user: User, db: State, number: Int) -> Bug {
  Survey(db, access.viewer(user)).bug(number)
}
