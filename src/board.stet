// Bugs and their jobs, as the screens show them.
import server/backend { User }
import ../share/work { Stage }
import ./access { Teammate }
import ./account
import ./state { BugDetails, State }

// The work of carrying one bug's fix to one release.
pub data Job {
  bug: Int,
  key release_id: Text,
  release: Text,
  stage: Stage,
  engineer: Text?,
  remark: Text,
  since: Moment?,
}

// A bug has a job for each release, even one that it doesn't affect.
pub data Bug { key number: Int, details: BugDetails, filed_at: Moment, jobs: List<Job> }

export query bug(user: User, db: State, number: Int) -> Bug {
  shown_bug(db, access.viewer(user), number)
}

fn shown_bug(db: State, viewer: Teammate, number: Int) -> Bug {
  saved = access.bug(db, viewer, number)
  jobs = access.releases(db, viewer)
    .map((id, release) => shown_job(db, viewer, number, id, release.details.name))
  Bug { number, details: saved.details, filed_at: saved.filed_at, jobs }
}

fn shown_job(db: State, viewer: Teammate, number: Int, release_id: Text, release: Str) -> Job {
  saved = access.job(db, viewer, number, release_id)
  Job {
    bug: number,
    release_id,
    release,
    stage: saved.stage,
    engineer: saved.engineer_id.map(id => Text(account.name_of(db, id))),
    remark: saved.remark,
    since: saved.since,
  }
}
