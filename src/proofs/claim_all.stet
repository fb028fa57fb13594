// Lemmas that carry what's known of a bug's jobs over to the two lists that Claim all answers with.
part of jobs

// Before the claims are saved, the lists have the releases that will be claimed, and those that
// still won't be the caller's.
spec fn is_true_division(
  db: State,
  tx: Tx,
  bug: Int,
  shown: [JobVersion],
  claimed: [Text],
  not_yours: [Text],
) -> Bool {
  is_permutation(claimed, claimable(db, tx, bug, shown))
    and is_permutation(
      not_yours,
      db.release_ids().filter(id => stays_not_yours(db, tx, bug, id, shown)),
    )
    and every id in claimed { db.has_release(id) and stage_of(db, bug, id) is :open }
}

proof fn jobs_divide_truly(db: State, tx: Tx, bug: Int, shown: [JobVersion], jobs: [survey.Job]) {
  require roles.is_on_team(tx.role)
  require is_permutation(jobs.map(job => job.version.release_id), db.release_ids())
  require every job in jobs {
    job.version.bug == bug and is_true_job(db, job) and is_true_offer(db, tx.user_id, job)
  }

  claim is_true_division(
    db,
    tx,
    bug,
    shown,
    jobs.filter(job => gets_claimed(job, shown)).map(job => job.version.release_id),
    jobs.filter(job => ends_not_yours(job, shown)).map(job => job.version.release_id),
  )

  prove every job in jobs {
    gets_claimed(job, shown) == is_claimable(db, tx, bug, job.version.release_id, shown)
  }

  prove every job in jobs {
    ends_not_yours(job, shown) == stays_not_yours(db, tx, bug, job.version.release_id, shown)
  }

  picks_agree(db, jobs, job => gets_claimed(job, shown), id => is_claimable(db, tx, bug, id, shown))
  picks_agree(
    db,
    jobs,
    job => ends_not_yours(job, shown),
    id => stays_not_yours(db, tx, bug, id, shown),
  )
}

// Once the claims are saved, names for those lists are names for the releases that the claims speak
// of.
proof fn division_holds(
  was: State,
  db: State,
  tx: Tx,
  bug: Int,
  shown: [JobVersion],
  claimed: [Text],
  not_yours: [Text],
) {
  require is_true_division(was, tx, bug, shown, claimed, not_yours)
  require are_made(was, db, tx, bug, claimed, :pick_up, "")
  claim every names: List<Text> {
    if are_names_of(db, names, claimed) { are_names_of(db, names, claimable(was, tx, bug, shown)) }
  }

  claim every names: List<Text> {
    if are_names_of(db, names, not_yours) {
      are_names_of(db, names, not_yours_in(db, tx.user_id, bug))
    }
  }

  prove every id: Text {
    is_not_yours(db, tx.user_id, bug, id) == stays_not_yours(was, tx, bug, id, shown)
      or not db.has_release(id)
  }

  prove not_yours_in(db, tx.user_id, bug)
    == was.release_ids().filter(id => stays_not_yours(was, tx, bug, id, shown))

  order_is_free(db, claimed, claimable(was, tx, bug, shown))
  order_is_free(db, not_yours, not_yours_in(db, tx.user_id, bug))
}

proof fn order_is_free(db: State, ids: [Text], reordered: [Text]) {
  require is_permutation(ids, reordered)
  claim every names: List<Text> {
    if are_names_of(db, names, ids) { are_names_of(db, names, reordered) }
  }
}
