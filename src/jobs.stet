// Moving a job from one stage to another. access.stet says who may make each move.
import calls { Seen }
import fields
import server/backend { Tx }
import ../share/looks { can_be_seen }
import ../share/upgrade_paths { UpgradePath }
import ../share/work { Move, Stage }
import ./access { Teammate }
import ./history
import ./move_rules {
  are_made, are_names_of, claimable, is_claimable, is_missed, missed, is_allowed, is_freed, is_made,
  is_undone, may_undo, names_each_copy, stays_missed,
}
import ./roles
import ./screen_rules { picks_agree, stage_of }
import ./state { Job, State }
import ./survey { Survey }
import ./warnings { brings_bug_back }

pub type Remark = state.Remark

pub type Reason = Remark where can_be_seen(it), "Say why, for whoever looks at this next."

// A job as someone saw it. With the revision, a press that arrives late can't undo newer work, even
// if the job is back in the same stage.
pub data JobVersion { bug: Int, release_id: Text, revision: Int }

pub JobVersion is fields.Fields

// The names of the releases whose jobs are copies of one, and go with it if it's opened again.
pub type Copies = List<Text>

export mutation pick_up(edit db: State, edit tx: Tx, seen: Seen<JobVersion>) {
  claim succeeds == is_allowed(old db, old tx, seen.value, :pick_up)
  claim fails or is_made(old db, db, old tx, seen.value, :pick_up, "")

  make_move(edit db, edit tx, seen, :pick_up)
}

// The releases that a press of Claim all got, and those that still have the bug and whose job isn't
// the caller's. Both are by name, in the order of the bug's screen.
pub data Haul { claimed: List<Text>, not_yours: List<Text> }

// Claims each shown job that a single Claim would get. This takes no Seen, since a job that has
// changed is only left out, and doesn't stop the rest.
export mutation pick_up_all(
  edit db: State,
  edit tx: Tx,
  bug: Int,
  shown: List<JobVersion>,
) -> Haul {
  spec free = claimable(old db, old tx, bug, shown)
  claim succeeds == (roles.is_on_team(old tx.role) and (old db).has_bug(bug))
  claim fails or are_made(old db, db, old tx, bug, free, :pick_up, "")
  claim if succeeds { are_names_of(db, result.claimed, free) }
  claim if succeeds {
    are_names_of(db, result.not_yours, missed(db, old tx.user_id, bug))
  }

  // Nobody loses a job, a fix or a ruling, and no warning comes or goes.
  claim if succeeds {
    every key: (Int, Text) {
      stage_of(old db, key.0, key.1) is :open or db.jobs.row(key) == (old db).jobs.row(key)
    }
  }

  claim if succeeds {
    every number: Int {
      every path: UpgradePath {
        brings_bug_back(db, number, path) == brings_bug_back(old db, number, path)
      }
    }
  }

  actor = access.actor(tx)
  (taken, left_out) = divide_jobs(db, tx, bug, shown)
  prove every id in taken {
    (old db).has_release(id) and stage_of(old db, bug, id) is :open
  }

  for done, id in taken {
    invariant are_made(old db, db, old tx, bug, taken[..done], :pick_up, "")
    invariant db.has_recorded_changes(old db)

    prove db.has_release(id)
    save_move(edit db, edit tx, actor, (bug, id), :pick_up, "")
  }

  prove every id: Text {
    is_missed(db, old tx.user_id, bug, id) == stays_missed(old db, old tx, bug, id, shown)
      or not db.has_release(id)
  }

  prove missed(db, old tx.user_id, bug)
    == (old db).release_ids().filter(id => stays_missed(old db, old tx, bug, id, shown))
  haul = Haul { claimed: names_of(db, actor, taken), not_yours: names_of(db, actor, left_out) }
  proof move_rules.order_is_free(db, haul.claimed, taken, free)
  proof move_rules.order_is_free(db, haul.not_yours, left_out, missed(db, old tx.user_id, bug))
  haul
}

// Of the releases that have the bug and aren't the caller's, those that they get, and the rest.
fn divide_jobs(db: State, tx: Tx, bug: Int, shown: [JobVersion]) -> (List<Text>, List<Text>) {
  spec rest = db.release_ids().filter(id => stays_missed(db, tx, bug, id, shown))
  claim succeeds == (roles.is_on_team(tx.role) and db.has_bug(bug))
  claim if succeeds { is_permutation(result.0, claimable(db, tx, bug, shown)) }
  claim if succeeds { is_permutation(result.1, rest) }

  jobs = Survey(db, access.actor(tx)).bug(bug).jobs
  prove every job in jobs {
    is_taken(job, shown) == is_claimable(db, tx, bug, job.version.release_id, shown)
  }

  prove every job in jobs {
    is_left_out(job, shown) == stays_missed(db, tx, bug, job.version.release_id, shown)
  }

  proof picks_agree(
    db,
    jobs,
    job => is_taken(job, shown),
    id => is_claimable(db, tx, bug, id, shown),
  )
  proof picks_agree(
    db,
    jobs,
    job => is_left_out(job, shown),
    id => stays_missed(db, tx, bug, id, shown),
  )
  (
    jobs.filter(job => is_taken(job, shown)).map(job => job.version.release_id),
    jobs.filter(job => is_left_out(job, shown)).map(job => job.version.release_id),
  )
}

fn is_taken(job: survey.Job, shown: [JobVersion]) -> Bool {
  job.moves.has(:pick_up) and shown.has(job.version)
}

fn is_left_out(job: survey.Job, shown: [JobVersion]) -> Bool {
  job.stage.lacks_fix() and not job.is_mine and not is_taken(job, shown)
}

fn names_of(db: State, viewer: Teammate, ids: [Text]) -> List<Text> {
  proved require every id in ids { db.has_release(id) }
  claim succeeds and are_names_of(db, result, ids)

  ids.map(id => Text(access.release(db, viewer, id).details.name))
}

export mutation mark_done(edit db: State, edit tx: Tx, seen: Seen<JobVersion>, commit: Remark) {
  claim succeeds == is_allowed(old db, old tx, seen.value, :mark_done)
  claim fails or is_made(old db, db, old tx, seen.value, :mark_done, commit)

  make_move(edit db, edit tx, seen, :mark_done, commit)
}

export mutation give_back(edit db: State, edit tx: Tx, seen: Seen<JobVersion>) {
  claim succeeds == is_allowed(old db, old tx, seen.value, :give_back)
  claim fails or is_made(old db, db, old tx, seen.value, :give_back, "")

  make_move(edit db, edit tx, seen, :give_back)
}

export mutation reopen(
  edit db: State,
  edit tx: Tx,
  seen: Seen<JobVersion>,
  named: Seen<Copies>,
  reason: Reason,
) {
  claim succeeds == may_undo(old db, old tx, seen.value, named.value, :reopen)
  claim fails or is_undone(old db, db, old tx, seen.value, :reopen, reason)

  undo(edit db, edit tx, seen, named, :reopen, reason)
}

export mutation declare_unaffected(
  edit db: State,
  edit tx: Tx,
  seen: Seen<JobVersion>,
  reason: Reason,
) {
  claim succeeds == is_allowed(old db, old tx, seen.value, :declare_unaffected)
  claim fails or is_made(old db, db, old tx, seen.value, :declare_unaffected, reason)

  make_move(edit db, edit tx, seen, :declare_unaffected, reason)
}

export mutation declare_affected(
  edit db: State,
  edit tx: Tx,
  seen: Seen<JobVersion>,
  named: Seen<Copies>,
) {
  claim succeeds == may_undo(old db, old tx, seen.value, named.value, :declare_affected)
  claim fails or is_undone(old db, db, old tx, seen.value, :declare_affected, "")

  undo(edit db, edit tx, seen, named, :declare_affected)
}

table stage_after(move: Move) -> Stage {
  :pick_up                                   => :claimed
  :mark_done                                 => :fixed
  :declare_unaffected                        => :unaffected
  :give_back or :reopen or :declare_affected => :open
}

fn make_move(edit db: State, edit tx: Tx, seen: Seen<JobVersion>, move: Move, remark: Remark = "") {
  claim succeeds == is_allowed(old db, old tx, seen.value, move)
  claim fails or is_made(old db, db, old tx, seen.value, move, remark)

  JobVersion { bug, release_id, .. } = seen.value
  actor = access.actor(tx)

  // This comes first, since its refusal can say who got there sooner.
  was = access.job_to_move(db, actor, bug, release_id, move)
  seen.check_unchanged(JobVersion { bug, release_id, revision: was.revision })
  save_move(edit db, edit tx, actor, (bug, release_id), move, remark)
}

// Reopens a fix or takes back a ruling, and does the same to each copy that was taken from it.
fn undo(
  edit db: State,
  edit tx: Tx,
  seen: Seen<JobVersion>,
  named: Seen<Copies>,
  move: Move,
  remark: Remark = "",
) {
  proved require move is :reopen | :declare_affected
  claim succeeds == may_undo(old db, old tx, seen.value, named.value, move)
  claim fails or is_undone(old db, db, old tx, seen.value, move, remark)

  JobVersion { bug, release_id, .. } = seen.value
  actor = access.actor(tx)
  source = access.job_to_move(db, actor, bug, release_id, move)
  check_copies_were_named(db, seen.value, named)
  copies = db.copies_of(bug, release_id)
  make_move(edit db, edit tx, seen, move, remark)
  for done, id in copies {
    invariant are_made(old db, db, old tx, bug, [release_id] + copies[..done], move, remark)
    invariant db.has_recorded_changes(old db)

    // The caller may move a copy only because it's the same work as its source.
    job = access.job(db, actor, bug, id)
    if job.stage != source.stage or job.engineer_id != source.engineer_id {
      panic("a copy has the stage and the engineer of its source")
    }

    save_move(edit db, edit tx, actor, (bug, id), move, remark)
  }
}

// A copy that has gone since does no harm, but one that wasn't named would be lost unseen.
fn check_copies_were_named(db: State, job: JobVersion, named: Seen<Copies>) {
  claim succeeds == names_each_copy(db, job, named.value)

  copies = db.copy_names(job.bug, job.release_id)
  if not copies.all(name => named.value.has(name)) { named.check_unchanged(copies) }
}

// Otherwise the jobs of someone who has left would look as if they were being taken care of.
pub fn free_all(edit db: State, edit tx: Tx, engineer_id: Str) {
  claim if succeeds {
    every key: (Int, Text) { is_freed(old db, db, engineer_id, key) }
  }

  lead = access.lead(tx, "free someone's jobs")
  keys = db.jobs.all().keys()
  for done, key in keys {
    invariant every other: (Int, Text) {
      is_freed(old db, db, engineer_id, other) or db.jobs.row(other) == (old db).jobs.row(other)
    }

    invariant every i in 0..done { is_freed(old db, db, engineer_id, keys[i]) }
    invariant db.has_recorded_changes(old db)

    job = access.job(db, lead, key.0, key.1)
    if job.stage is :claimed and job.engineer_id == engineer_id {
      save_move(edit db, edit tx, lead, key, :give_back, "Its engineer has left the team.")
    }
  }
}

fn save_move(
  edit db: State,
  edit tx: Tx,
  actor: Teammate,
  key: (Int, Text),
  move: Move,
  remark: Remark,
) {
  claim succeeds == (old db).has_release(key.1)

  (bug, release_id) = key
  stage = stage_after(move)
  engineer_id: Text? = if stage is :claimed | :fixed { actor.id } else { none }
  revision = access.job(db, actor, bug, release_id).revision + 1
  db.jobs.put(key, Job { stage, engineer_id, remark, since: tx.now, revision })

  release = access.release(db, actor, release_id)
  history.record(edit db, edit tx, bug, :moved(move, release.details.name, remark))
}
