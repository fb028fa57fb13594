// One bug with its jobs, and the types that every screen shows them by.
import server/backend { User }
import ./access
import ./roles
import ./screen_rules { is_whole_bug }
import ./state { State }
import ./survey { Survey }

pub type Bug = survey.Bug
pub type Job = survey.Job
pub type Warning = survey.Warning

export query bug(user: User, db: State, number: Int) -> Bug {
  claim succeeds == (roles.is_on_team(user.role) and db.has_bug(number))
  claim if succeeds { result.number == number and is_whole_bug(db, result) }

  Survey(db, access.viewer(user)).bug(number)
}
