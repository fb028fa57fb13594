// What jobs.stet claims of each move. It's written from NOTES.md, and shares no table with the code
// that decides and saves moves, so that a slip in one of those can't hide in both.
import server/backend { Tx }
import server/private_rows { Private }
import ../share/work { Move }
import ./access
import ./jobs { JobVersion, Remark }
import ./roles
import ./screen_rules { is_called, is_shelved, stage_of }
import ./state { Event, Job, State }

// The caller is on the team, the job is still as they saw it, and the move is theirs to make.
pub spec fn is_allowed(db: State, tx: Tx, seen: JobVersion, move: Move) -> Bool {
  job = db.jobs.row((seen.bug, seen.release_id)) else Job {}
  (is_own, is_lead) = (job.engineer_id == tx.user_id, roles.is_lead(tx.role))
  roles.is_on_team(tx.role)
    and db.has_bug(seen.bug)
    and db.has_release(seen.release_id)
    and job.revision == seen.revision
    and match move {
      :pick_up => job.stage is :open and not is_shelved(db, seen.bug, seen.release_id)
      :mark_done => job.stage is :claimed and is_own
      :give_back => job.stage is :claimed and (is_own or is_lead)
      :reopen => job.stage is :fixed and (is_own or is_lead)
      :declare_unaffected => is_lead and job.stage is :open | :claimed
      :declare_affected => is_lead and job.stage is :unaffected
    }
}

// To reopen a fix or take back a ruling, they also have to have been told of all its copies.
pub spec fn may_undo(db: State, tx: Tx, seen: JobVersion, named: [Text], move: Move) -> Bool {
  is_allowed(db, tx, seen, move) and names_each_copy(db, seen, named)
}

pub spec fn names_each_copy(db: State, seen: JobVersion, named: [Text]) -> Bool {
  every id: Text {
    if is_copy(db, seen.bug, id, seen.release_id) {
      db.releases.row(id) is some(release) and named.has(release.details.name)
    }
  }
}

// The move is saved and in the history, and nothing else has changed.
pub spec fn is_made(
  was: State,
  db: State,
  tx: Tx,
  seen: JobVersion,
  move: Move,
  remark: Remark,
) -> Bool {
  key = (seen.bug, seen.release_id)
  is_saved(was, db, tx, key, move, remark)
    and identical(db, State { ..was, jobs: db.jobs, history: db.history })
    and db.jobs.differs_only_at(was.jobs, key)
    and any id: Text {
      was.history.row((seen.bug, id)) is none
        and db.history.row((seen.bug, id)) == event_for(was, tx, seen.release_id, move, remark)
        and db.history.differs_only_at(was.history, (seen.bug, id))
    }
}

// The move is saved for the job and for each of its copies, each of those has one new event, and
// nothing else has changed.
pub spec fn is_undone(
  was: State,
  db: State,
  tx: Tx,
  seen: JobVersion,
  move: Move,
  remark: Remark,
) -> Bool {
  copies = was.release_ids().filter(id => is_copy(was, seen.bug, id, seen.release_id))
  are_made(was, db, tx, seen.bug, [seen.release_id] + copies, move, remark)
}

pub spec fn are_made(
  was: State,
  db: State,
  tx: Tx,
  bug: Int,
  release_ids: [Text],
  move: Move,
  remark: Remark,
) -> Bool {
  identical(db, State { ..was, jobs: db.jobs, history: db.history })
    and (every key: (Int, Text) {
      if key.0 == bug and release_ids.has(key.1) {
        is_saved(was, db, tx, key, move, remark)
      } else {
        db.jobs.row(key) == was.jobs.row(key)
      }
    })
    and (every key: (Int, Text) {
      db.history.row(key) == was.history.row(key) or (key.0 == bug and was.history.row(key) is none)
    })
    and db.event_count(bug) == was.event_count(bug) + release_ids.size
    and every release_id in release_ids {
      any id: Text {
        was.history.row((bug, id)) is none
          and db.history.row((bug, id)) == event_for(was, tx, release_id, move, remark)
      }
    }
}

// The job has come down from that release, by one branch or several, and hasn't moved since.
pub spec fn is_copy(db: State, bug: Int, release_id: Text, source_id: Text) -> Bool {
  db.releases.row(release_id) is some(release)
    and db.jobs.row((bug, release_id)) is some(job)
    and any i, ancestor in release.ancestors { ancestor.id == source_id and i < job.times_copied }
}

spec fn is_saved(
  was: State,
  db: State,
  tx: Tx,
  key: (Int, Text),
  move: Move,
  remark: Remark,
) -> Bool {
  job = db.jobs.row(key) else return false
  is_outcome_of(move, job, tx.user_id)
    and job.remark == remark
    and job.since == tx.now
    and job.revision > (was.jobs.row(key)?.revision else 0)
    and job.times_copied == 0
}

spec fn event_for(
  db: State,
  tx: Tx,
  release_id: Text,
  move: Move,
  remark: Remark,
) -> Private<Event> {
  deed: state.Deed = :moved(move, db.releases.row(release_id)?.details.name else "", remark)
  access.for_team(Event { author_id: tx.user_id, at: tx.now, deed })
}

spec fn is_outcome_of(move: Move, job: Job, user_id: Text) -> Bool {
  match move {
    :pick_up => job.stage is :claimed and job.engineer_id == user_id
    :mark_done => job.stage is :fixed and job.engineer_id == user_id
    :declare_unaffected => job.stage is :unaffected
    :give_back | :reopen | :declare_affected => job.stage is :open
  }
}

// The job is open if that engineer had claimed it, and otherwise it's as it was.
pub spec fn is_freed(was: State, db: State, engineer_id: Str, key: (Int, Text)) -> Bool {
  job = was.jobs.row(key)
  if job?.stage == :claimed and job?.engineer_id == engineer_id {
    db.jobs.row(key)?.stage == :open
  } else {
    db.jobs.row(key) == job
  }
}

// ## Claiming a whole bug

// The releases where a single Claim of the job, as it was shown, would go through.
pub spec fn claimable(db: State, tx: Tx, bug: Int, shown: [JobVersion]) -> [Text] {
  db.release_ids().filter(id => is_claimable(db, tx, bug, id, shown))
}

pub spec fn is_claimable(db: State, tx: Tx, bug: Int, id: Text, shown: [JobVersion]) -> Bool {
  any seen in shown {
    seen.bug == bug and seen.release_id == id and is_allowed(db, tx, seen, :pick_up)
  }
}

// The releases that still have the bug, and whose job isn't that person's.
pub spec fn not_yours_in(db: State, user_id: Text, bug: Int) -> [Text] {
  db.release_ids().filter(id => is_not_yours(db, user_id, bug, id))
}

pub spec fn is_not_yours(db: State, user_id: Text, bug: Int, id: Text) -> Bool {
  stage_of(db, bug, id) is :open | :claimed and db.jobs.row((bug, id))?.engineer_id != user_id
}

pub spec fn stays_not_yours(db: State, tx: Tx, bug: Int, id: Text, shown: [JobVersion]) -> Bool {
  is_not_yours(db, tx.user_id, bug, id) and not is_claimable(db, tx, bug, id, shown)
}

// The names are those of just these releases, in any order.
pub spec fn are_names_of(db: State, names: [Text], ids: [Text]) -> Bool {
  opaque
  (every id in ids {
    any name in names { is_called(db, id, name) }
  })
    and every name in names {
      any id in ids { is_called(db, id, name) }
    }
}
