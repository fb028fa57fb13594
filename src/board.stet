// Bugs and their jobs, as the screens show them.
import server/backend { User }
import ../share/work { Move, Stage }
import ./access { Teammate }
import ./account
import ./jobs { JobVersion }
import ./state { BugDetails, State }

// The work of carrying one bug's fix to one release.
pub data Job {
  version: JobVersion,
  key release: Text,
  stage: Stage,
  engineer: Text?,
  remark: Text,
  since: Moment?,
  is_mine: Bool,
  moves: List<Move>,  // those that the viewer may make
}

// A bug has a job for each release, even one that it doesn't affect.
pub data Bug { key number: Int, details: BugDetails, filed_at: Moment, jobs: List<Job> }

export query bug(user: User, db: State, number: Int) -> Bug {
  shown_bug(db, access.viewer(user), number)
}

fn shown_bug(db: State, viewer: Teammate, number: Int) -> Bug {
  saved = access.bug(db, viewer, number)
  jobs = access.releases(db, viewer)
    .map((id, release) => shown_job(db, viewer, number, id, release.details.name))
  Bug { number, details: saved.details, filed_at: saved.filed_at, jobs }
}

fn shown_job(db: State, viewer: Teammate, number: Int, release_id: Text, release: Str) -> Job {
  saved = access.job(db, viewer, number, release_id)
  Job {
    version: JobVersion { bug: number, release_id, revision: saved.revision },
    release,
    stage: saved.stage,
    engineer: saved.engineer_id.map(id => Text(account.name_of(db, id))),
    remark: saved.remark,
    since: saved.since,
    is_mine: saved.engineer_id == viewer.id,
    moves: access.moves(viewer, saved),
  }
}
