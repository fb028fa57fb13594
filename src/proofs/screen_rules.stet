// Lemmas that carry what's known of each bug over to the lists and counts that are made from them.
part of screen_rules

pub spec fn jobs_in(bugs: [Bug]) -> [Job] { bugs.flat_map(bug => bug.jobs) }

pub spec fn is_queue_for(bugs: [Bug], queued: [QueuedJob]) -> Bool {
  queued.map(it => it.job) == left_among(jobs_in(bugs))
}

pub spec fn left_among(jobs: [Job]) -> [Job] { jobs.filter(job => job.stage is :open | :claimed) }

pub proof fn jobs_are_true(db: State, bugs: [Bug]) {
  require every bug in bugs { is_whole_bug(db, bug) }
  claim every job in jobs_in(bugs) { is_true_job(db, job) }
}

pub proof fn no_job_is_missing(db: State, bugs: [Bug]) {
  require every bug in bugs { is_whole_bug(db, bug) }
  claim is_permutation(
    jobs_in(bugs).map(key_of),
    bugs.map(bug => bug.number).flat_map(bug => db.release_ids().map(id => (bug, id))),
  )

  if bugs.last() is some(last) {
    no_job_is_missing(db, bugs[..bugs.size - 1])
    bug_has_each_key(db, last)
  }
}

proof fn bug_has_each_key(db: State, bug: Bug) {
  require is_whole_bug(db, bug)
  claim is_permutation(bug.jobs.map(key_of), db.release_ids().map(id => (bug.number, id)))

  spec ids = bug.jobs.map(job => job.version.release_id)
  permutation_map(ids, db.release_ids(), id => (bug.number, id))
  prove bug.jobs.map(key_of) == ids.map(id => (bug.number, id))
}

pub proof fn queue_is_true(db: State, bugs: [Bug], queued: [QueuedJob]) {
  require is_queue_for(bugs, queued) and every bug in bugs { is_whole_bug(db, bug) }
  claim are_true_jobs_left(db, queued)

  jobs_are_true(db, bugs)
  prove every job in queued.map(it => it.job) {
    is_true_job(db, job) and job.stage is :open | :claimed
  }
}

pub proof fn queue_is_whole(db: State, bugs: [Bug], queued: [QueuedJob]) {
  require is_queue_for(bugs, queued) and are_all_bugs(db, bugs)
  claim are_all_jobs_left(db, queued)

  jobs_are_true(db, bugs)
  queue_is_true(db, bugs, queued)
  no_job_is_missing(db, bugs)
  filters_agree(
    jobs_in(bugs),
    all_jobs(db),
    job => job.stage is :open | :claimed,
    key => stage_of(db, key.0, key.1) is :open | :claimed,
  )
  prove queued.map(it => key_of(it.job)) == queued.map(it => it.job).map(key_of)
}

pub proof fn queue_has_each_warning(db: State, queued: [QueuedJob]) {
  require are_all_jobs_left(db, queued)
  claim queued.count(it => it.job.warnings.size > 0) == jobs_at_risk(db).size

  prove queued.map(it => key_of(it.job)) == queued.map(it => it.job).map(key_of)

  filters_agree(
    queued.map(it => it.job),
    jobs_left(db),
    job => job.warnings.size > 0,
    key => is_at_risk(db, key.0, key.1),
  )
  risks_are_left(db, all_jobs(db))
}

proof fn risks_are_left(db: State, keys: [(Int, Text)]) {
  claim keys
      .filter(key => stage_of(db, key.0, key.1) is :open | :claimed)
      .filter(key => is_at_risk(db, key.0, key.1))
    == keys.filter(key => is_at_risk(db, key.0, key.1))
}

// Picking among the jobs that were built is the same as picking among the saved ones.
pub proof fn filters_agree(
  jobs: [Job],
  keys: [(Int, Text)],
  by_job: fn(Job) -> Bool,
  by_key: fn((Int, Text)) -> Bool,
) {
  require is_permutation(jobs.map(key_of), keys)
  require every job in jobs { by_job(job) == by_key(key_of(job)) }
  claim is_permutation(jobs.filter(by_job).map(key_of), keys.filter(by_key))
  claim jobs.count(by_job) == keys.filter(by_key).size

  prove jobs.filter(by_job).map(key_of) == jobs.map(key_of).filter(by_key)

  permutation_filter(jobs.map(key_of), keys, by_key)
}

// If the items that pass a test come first, their count says where they end.
pub proof fn fill_the_front<T: Exact>(items: [T], passes: fn(T) -> Bool) {
  require every later in 0..items.size {
    every earlier in 0..later {
      if passes(items[later]) { passes(items[earlier]) }
    }
  }

  claim every i, item in items { passes(item) == (i < items.count(passes)) }

  if items.size > 0 { fill_the_front(items[..items.size - 1], passes) }
}

pub proof fn risks_fill_the_front(db: State, queued: [QueuedJob]) {
  require are_all_jobs_left(db, queued) and has_warnings_first(queued)
  claim every i, it in queued { (it.job.warnings.size > 0) == (i < jobs_at_risk(db).size) }

  queue_has_each_warning(db, queued)
  fill_the_front(queued, it => it.job.warnings.size > 0)
}

pub proof fn sorting_loses_nothing(db: State, queued: [QueuedJob], sorted: [QueuedJob]) {
  require is_permutation(sorted, queued)
  claim if are_true_jobs_left(db, queued) { are_true_jobs_left(db, sorted) }
  claim if are_all_jobs_left(db, queued) { are_all_jobs_left(db, sorted) }

  permutation_map(sorted, queued, it => key_of(it.job))
}

pub proof fn bugs_have_each_warning(db: State, bugs: [Bug]) {
  require are_all_bugs(db, bugs)
  claim jobs_in(bugs).count(job => job.warnings.size > 0) == jobs_at_risk(db).size

  jobs_are_true(db, bugs)
  no_job_is_missing(db, bugs)
  filters_agree(
    jobs_in(bugs),
    all_jobs(db),
    job => job.warnings.size > 0,
    key => is_at_risk(db, key.0, key.1),
  )
}

proof fn is_among_all_jobs(db: State, bug: Int, id: Text) {
  claim all_jobs(db).has((bug, id)) == (db.has_bug(bug) and db.has_release(id))

  prove db.has_bug(bug) == db.bug_numbers().has(bug)
  prove db.has_release(id) == db.release_ids().has(id)
}

pub proof fn all_clear_means_no_risk(db: State) {
  claim is_all_clear(db) == (jobs_at_risk(db).size == 0)

  if jobs_at_risk(db).first() is some(key) {
    is_among_all_jobs(db, key.0, key.1)
  } else {
    prove every bug: Int {
      every id: Text {
        not (db.has_bug(bug) and db.has_release(id) and is_at_risk(db, bug, id))
      }
    } by {
      is_among_all_jobs(db, bug, id)
    }
  }
}

pub proof fn warned_bugs_fill_the_front(db: State, bugs: [Bug], rows: [Bug]) {
  require are_all_bugs(db, bugs) and is_permutation(rows, bugs) and has_warned_bugs_first(rows)
  claim every i, row in rows { has_warning(row) == (i < bugs_at_risk(db).size) }

  prove every bug in bugs { has_warning(bug) == has_risk(db, bug.number) } by {
    warning_shows_risk(db, bug)
  }

  prove bugs.count(has_warning) == bugs.map(bug => bug.number).count(bug => has_risk(db, bug))

  fill_the_front(rows, has_warning)
}

proof fn warning_shows_risk(db: State, bug: Bug) {
  require is_whole_bug(db, bug)
  claim has_warning(bug) == has_risk(db, bug.number)

  spec ids = bug.jobs.map(job => job.version.release_id)
  prove every i, job in bug.jobs {
    (job.warnings.size > 0) == is_at_risk(db, bug.number, ids[i])
  }
}

pub proof fn is_in_the_queue(db: State, queued: [QueuedJob], bug: Int, id: Text) {
  require are_all_jobs_left(db, queued)
  require db.has_bug(bug) and db.has_release(id) and stage_of(db, bug, id) is :open | :claimed
  claim any it in queued { key_of(it.job) == (bug, id) }

  is_among_all_jobs(db, bug, id)
  prove jobs_left(db).has((bug, id))
  prove queued.map(it => key_of(it.job)).has((bug, id))
}

pub proof fn release_counts_agree(db: State, queued: [QueuedJob], id: Text) {
  require are_all_jobs_left(db, queued)
  claim queued.count(it => it.job.version.release_id == id)
    == jobs_left(db).count(key => key.1 == id)
  claim queued.count(it => it.job.version.release_id == id and it.job.warnings.size > 0)
    == jobs_at_risk(db).count(key => key.1 == id)

  spec keys = queued.map(it => key_of(it.job))
  prove queued.count(it => it.job.version.release_id == id) == keys.count(key => key.1 == id)
  prove queued.count(it => it.job.version.release_id == id and it.job.warnings.size > 0)
    == keys.count(key => key.1 == id and is_at_risk(db, key.0, key.1))
  risks_are_left(db, all_jobs(db))
  prove jobs_left(db).filter(key => is_at_risk(db, key.0, key.1)).count(key => key.1 == id)
    == jobs_left(db).count(key => key.1 == id and is_at_risk(db, key.0, key.1))
}
