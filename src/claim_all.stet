// Claim all, which takes a bug's free jobs in one press. It's a part of jobs.stet, since its call
// is jobs/pick_up_all. The steps of its proof are in proofs/claim_all.stet.
part of jobs

// The releases that a press got, and those that still have the bug and whose job isn't the
// caller's. Both are by name, in the order of the bug's screen.
pub data Haul { claimed: List<Text>, not_yours: List<Text> }

// Claims each shown job that a single Claim would get. This takes no Seen, since a job that has
// changed is only skipped, and doesn't stop the rest.
export mutation pick_up_all(
  edit db: State,
  edit tx: Tx,
  bug: Int,
  shown: List<JobVersion>,
) -> Haul {
  spec free = claimable(old db, old tx, bug, shown)
  claim succeeds == (roles.is_on_team(old tx.role) and (old db).has_bug(bug))
  claim fails or are_made(old db, db, old tx, bug, free, :pick_up, "")
  claim if succeeds { are_names_of(db, result.claimed, free) }
  claim if succeeds {
    are_names_of(db, result.not_yours, not_yours_in(db, old tx.user_id, bug))
  }

  // Nobody loses a job, a fix or a ruling, and no warning comes or goes.
  claim if succeeds {
    every key: (Int, Text) {
      stage_of(old db, key.0, key.1) is :open or db.jobs.row(key) == (old db).jobs.row(key)
    }
  }

  claim if succeeds {
    every number: Int {
      every path: UpgradePath {
        brings_bug_back(db, number, path) == brings_bug_back(old db, number, path)
      }
    }
  }

  actor = access.actor(tx)
  (claimed, not_yours) = divide_releases(db, tx, bug, shown)
  claim_each(edit db, edit tx, actor, bug, claimed)
  proof division_holds(old db, db, old tx, bug, shown, claimed, not_yours)
  Haul { claimed: names_of(db, actor, claimed), not_yours: names_of(db, actor, not_yours) }
}

// The ids for each of a Haul's lists.
fn divide_releases(db: State, tx: Tx, bug: Int, shown: [JobVersion]) -> (List<Text>, List<Text>) {
  claim succeeds == (roles.is_on_team(tx.role) and db.has_bug(bug))
  claim if succeeds { is_true_division(db, tx, bug, shown, result.0, result.1) }

  jobs = Survey(db, access.actor(tx)).bug(bug).jobs
  proof jobs_divide_truly(db, tx, bug, shown, jobs)
  (
    jobs.filter(job => gets_claimed(job, shown)).map(job => job.version.release_id),
    jobs.filter(job => ends_not_yours(job, shown)).map(job => job.version.release_id),
  )
}

fn gets_claimed(job: survey.Job, shown: [JobVersion]) -> Bool {
  job.moves.has(:pick_up) and shown.has(job.version)
}

fn ends_not_yours(job: survey.Job, shown: [JobVersion]) -> Bool {
  job.stage.lacks_fix() and not job.is_mine and not gets_claimed(job, shown)
}

fn claim_each(edit db: State, edit tx: Tx, actor: Teammate, bug: Int, release_ids: [Text]) {
  proved require actor.id == tx.user_id and every id in release_ids { db.has_release(id) }
  claim succeeds and are_made(old db, db, old tx, bug, release_ids, :pick_up, "")
  claim db.has_recorded_changes(old db)

  for done, id in release_ids {
    invariant are_made(old db, db, old tx, bug, release_ids[..done], :pick_up, "")
    invariant db.has_recorded_changes(old db)

    save_move(edit db, edit tx, actor, (bug, id), :pick_up, "")
  }
}

fn names_of(db: State, viewer: Teammate, ids: [Text]) -> List<Text> {
  proved require every id in ids { db.has_release(id) }
  claim succeeds and are_names_of(db, result, ids)

  ids.map(id => Text(access.release(db, viewer, id).details.name))
}
