// Moving a job from one stage to another. access.stet says who may make each move.
part claim_all, proofs/claim_all

import calls { Seen }
import fields
import server/backend { Tx }
import ../share/upgrade_paths { UpgradePath }
import ../share/work { Move, Stage }
import ./access { Teammate }
import ./history
import ./move_rules {
  are_made, are_names_of, claimable, is_allowed, is_claimable, is_freed, is_made, is_not_yours,
  is_undone, may_undo, names_each_copy, not_yours_in, stays_not_yours,
}
import ./roles
import ./screen_rules { is_true_job, is_true_offer, picks_agree, stage_of }
import ./state { Job, State }
import ./survey { Survey }
import ./texts { Reason }
import ./warnings { brings_bug_back }

pub type Remark = state.Remark

// A job as someone saw it. With the revision, a press that arrives late can't undo newer work, even
// if the job is back in the same stage.
pub data JobVersion { bug: Int, release_id: Text, revision: Int }

pub JobVersion is fields.Fields

// The names of the releases whose jobs are copies of one, and go with it if it's opened again.
pub type Copies = List<Text>

export mutation pick_up(edit db: State, edit tx: Tx, seen: Seen<JobVersion>) {
  claim succeeds == is_allowed(old db, old tx, seen.value, :pick_up)
  claim fails or is_made(old db, db, old tx, seen.value, :pick_up, "")

  make_move(edit db, edit tx, seen, :pick_up)
}

export mutation mark_done(edit db: State, edit tx: Tx, seen: Seen<JobVersion>, commit: Remark) {
  claim succeeds == is_allowed(old db, old tx, seen.value, :mark_done)
  claim fails or is_made(old db, db, old tx, seen.value, :mark_done, commit)

  make_move(edit db, edit tx, seen, :mark_done, commit)
}

export mutation give_back(edit db: State, edit tx: Tx, seen: Seen<JobVersion>) {
  claim succeeds == is_allowed(old db, old tx, seen.value, :give_back)
  claim fails or is_made(old db, db, old tx, seen.value, :give_back, "")

  make_move(edit db, edit tx, seen, :give_back)
}

export mutation reopen(
  edit db: State,
  edit tx: Tx,
  seen: Seen<JobVersion>,
  named: Seen<Copies>,
  reason: Reason,
) {
  claim succeeds == may_undo(old db, old tx, seen.value, named.value, :reopen)
  claim fails or is_undone(old db, db, old tx, seen.value, :reopen, reason)

  undo(edit db, edit tx, seen, named, :reopen, reason)
}

export mutation declare_unaffected(
  edit db: State,
  edit tx: Tx,
  seen: Seen<JobVersion>,
  reason: Reason,
) {
  claim succeeds == is_allowed(old db, old tx, seen.value, :declare_unaffected)
  claim fails or is_made(old db, db, old tx, seen.value, :declare_unaffected, reason)

  make_move(edit db, edit tx, seen, :declare_unaffected, reason)
}

export mutation declare_affected(
  edit db: State,
  edit tx: Tx,
  seen: Seen<JobVersion>,
  named: Seen<Copies>,
) {
  claim succeeds == may_undo(old db, old tx, seen.value, named.value, :declare_affected)
  claim fails or is_undone(old db, db, old tx, seen.value, :declare_affected, "")

  undo(edit db, edit tx, seen, named, :declare_affected)
}

table stage_after(move: Move) -> Stage {
  :pick_up                                   => :claimed
  :mark_done                                 => :fixed
  :declare_unaffected                        => :unaffected
  :give_back or :reopen or :declare_affected => :open
}

fn make_move(edit db: State, edit tx: Tx, seen: Seen<JobVersion>, move: Move, remark: Remark = "") {
  claim succeeds == is_allowed(old db, old tx, seen.value, move)
  claim fails or is_made(old db, db, old tx, seen.value, move, remark)

  JobVersion { bug, release_id, .. } = seen.value
  actor = access.actor(tx)

  // This comes first, since its refusal can say who got there sooner.
  was = access.job_to_move(db, actor, bug, release_id, move)
  seen.check_unchanged(JobVersion { bug, release_id, revision: was.revision })
  save_move(edit db, edit tx, actor, (bug, release_id), move, remark)
}

// Reopens a fix or takes back a ruling, and does the same to each copy that was taken from it.
fn undo(
  edit db: State,
  edit tx: Tx,
  seen: Seen<JobVersion>,
  named: Seen<Copies>,
  move: Move,
  remark: Remark = "",
) {
  proved require move is :reopen | :declare_affected
  claim succeeds == may_undo(old db, old tx, seen.value, named.value, move)
  claim fails or is_undone(old db, db, old tx, seen.value, move, remark)

  JobVersion { bug, release_id, .. } = seen.value
  actor = access.actor(tx)
  source = access.job_to_move(db, actor, bug, release_id, move)
  check_copies_were_named(db, seen.value, named)
  copies = db.copies_of(bug, release_id)
  make_move(edit db, edit tx, seen, move, remark)
  for done, id in copies {
    invariant are_made(old db, db, old tx, bug, [release_id] + copies[..done], move, remark)
    invariant db.has_recorded_changes(old db)

    // The caller may move a copy only because it's the same work as its source.
    job = access.job(db, actor, bug, id)
    if job.stage != source.stage or job.engineer_id != source.engineer_id {
      panic("a copy has the stage and the engineer of its source")
    }

    save_move(edit db, edit tx, actor, (bug, id), move, remark)
  }
}

// A copy that has gone since does no harm, but one that wasn't named would be lost unseen.
fn check_copies_were_named(db: State, job: JobVersion, named: Seen<Copies>) {
  claim succeeds == names_each_copy(db, job, named.value)

  copies = db.copy_names(job.bug, job.release_id)
  if not copies.all(name => named.value.has(name)) { named.check_unchanged(copies) }
}

// Otherwise the jobs of someone who has left would look as if they were being taken care of.
pub fn free_all(edit db: State, edit tx: Tx, engineer_id: Str) {
  claim if succeeds {
    every key: (Int, Text) { is_freed(old db, db, engineer_id, key) }
  }

  lead = access.lead(tx, "free someone's jobs")
  keys = db.jobs.all().keys()
  for done, key in keys {
    invariant every other: (Int, Text) {
      is_freed(old db, db, engineer_id, other) or db.jobs.row(other) == (old db).jobs.row(other)
    }

    invariant every i in 0..done { is_freed(old db, db, engineer_id, keys[i]) }
    invariant db.has_recorded_changes(old db)

    job = access.job(db, lead, key.0, key.1)
    if job.stage is :claimed and job.engineer_id == engineer_id {
      save_move(edit db, edit tx, lead, key, :give_back, "Its engineer has left the team.")
    }
  }
}

fn save_move(
  edit db: State,
  edit tx: Tx,
  actor: Teammate,
  key: (Int, Text),
  move: Move,
  remark: Remark,
) {
  claim succeeds == (old db).has_release(key.1)

  (bug, release_id) = key
  stage = stage_after(move)
  engineer_id: Text? = if stage is :claimed | :fixed { actor.id } else { none }
  revision = access.job(db, actor, bug, release_id).revision + 1
  db.jobs.put(key, Job { stage, engineer_id, remark, since: tx.now, revision })

  release = access.release(db, actor, release_id)
  history.record(edit db, edit tx, bug, :moved(move, release.details.name, remark))
}
