// Removing a release, which the lead is asked about first.
import calls { Seen }
import server/backend { Tx, User }
import ../share/upgrade_paths { Upgrade }
import ../share/work { Stage }
import ./access { Teammate }
import ./history
import ./releases { Release }
import ./roles
import ./screen_rules { is_called, stage_of }
import ./state { Event, State }
import ./warnings { Finder, jobs_warned_only_through }

// What the lead is asked. `unwarned` counts the jobs in other releases that would be left with no
// warning. With `revisions`, any move since stops the removal, even if the figures are the same.
pub data Question {
  release: Release,
  fixes: Int,
  claimed: Int,
  unwarned: Int,
  revisions: List<(Int, Int)>,  // each bug that has a saved job there, and that job's revision
}

export query question(user: User, db: State, id: Text) -> Question {
  claim succeeds == (roles.is_lead(user.role) and db.has_release(id))
  claim if succeeds { is_true_question(db, result) and result.release.id == id }

  question_about(db, access.only_lead(access.viewer(user), "remove a release"), id)
}

fn question_about(db: State, lead: Teammate, id: Text) -> Question {
  claim succeeds == db.has_release(id)
  claim if succeeds { is_true_question(db, result) and result.release.id == id }

  Question {
    release: releases.shown(db, lead, id),
    fixes: count_jobs(db, lead, id, :fixed),
    claimed: count_jobs(db, lead, id, :claimed),
    unwarned: Finder(db).count_unwarned_without(id),
    revisions: revisions(db, lead, id),
  }
}

fn count_jobs(db: State, lead: Teammate, id: Text, stage: Stage) -> Int {
  claim result == jobs_in(db, id, stage)

  access.bug_numbers(db, lead).count(bug => access.job(db, lead, bug, id).stage == stage)
}

fn revisions(db: State, lead: Teammate, id: Text) -> List<(Int, Int)> {
  claim lists_each_job(db, id, result)

  db.bugs_touching(id).map(bug => (bug, access.job(db, lead, bug, id).revision))
}

export mutation confirm(edit db: State, edit tx: Tx, seen: Seen<Question>) {
  // The lead was asked about the release as it is now.
  claim if succeeds { is_true_question(old db, seen.value) }
  claim if succeeds { is_removed(old db, db, old tx, seen.value.release) }

  lead = access.lead(tx, "remove a release")
  release = seen.value.release
  seen.check_unchanged(question_about(db, lead, release.id))
  write_off_jobs(edit db, edit tx, lead, release)
  withdraw_upgrades(edit db, release.id)
  db.releases.remove(release.id)
}

fn withdraw_upgrades(edit db: State, id: Text) {
  claim identical(db, State { ..old db, upgrades: db.upgrades })
  claim every upgrade: Upgrade {
    (db.upgrades.row(upgrade) is not none)
      == ((old db).upgrades.row(upgrade) is not none and upgrade.0 != id and upgrade.1 != id)
  }

  touching = db.upgrades_touching(id)
  for done, gone in touching {
    invariant identical(db, State { ..old db, upgrades: db.upgrades })
    invariant every upgrade: Upgrade {
      (db.upgrades.row(upgrade) is not none)
        == ((old db).upgrades.row(upgrade) is not none and not touching[..done].has(upgrade))
    }

    db.upgrades.remove(gone)
  }
}

fn write_off_jobs(edit db: State, edit tx: Tx, lead: Teammate, release: Release) {
  claim every bug: Int { is_written_off(old db, db, old tx, release, bug) }
  claim spares_the_rest(old db, db, release.id)

  bugs = db.bugs_touching(release.id)
  for done, bug in bugs {
    invariant every i in 0..done { is_written_off(old db, db, old tx, release, bugs[i]) }
    invariant every other: Int {
      bugs[..done].has(other)
        or (db.jobs.row((other, release.id)) == (old db).jobs.row((other, release.id))
          and db.event_count(other) == (old db).event_count(other))
    }

    invariant spares_the_rest(old db, db, release.id)

    prove not bugs[..done].has(bug)
    stage = access.job(db, lead, bug, release.id).stage
    if stage is not :open {
      history.record(edit db, edit tx, bug, :removed(release.details.name, stage))
    }

    db.jobs.remove((bug, release.id))
  }
}

// Only that release's jobs have changed, and only their bugs' histories have been added to.
spec fn spares_the_rest(was: State, db: State, id: Text) -> Bool {
  identical(db, State { ..was, jobs: db.jobs, history: db.history })
    and (every key: (Int, Text) { key.1 == id or db.jobs.row(key) == was.jobs.row(key) })
    and every key: (Int, Text) {
      db.history.row(key) == was.history.row(key)
        or (was.history.row(key) is none and was.jobs.row((key.0, id)) is not none)
    }
}

// The figures are right, and every job that's saved in the release is listed at its latest move.
spec fn is_true_question(db: State, asked: Question) -> Bool {
  id = asked.release.id
  is_called(db, id, asked.release.details.name)
    and asked.fixes == jobs_in(db, id, :fixed)
    and asked.claimed == jobs_in(db, id, :claimed)
    and asked.unwarned == jobs_warned_only_through(db, id)
    and lists_each_job(db, id, asked.revisions)
}

spec fn jobs_in(db: State, id: Text, stage: Stage) -> Int {
  db.bug_numbers().count(bug => stage_of(db, bug, id) == stage)
}

spec fn lists_each_job(db: State, id: Text, revisions: [(Int, Int)]) -> Bool {
  every bug: Int {
    if db.jobs.row((bug, id)) is some(job) { revisions.has((bug, job.revision)) }
  }
}

// The release and its jobs have gone, and the other releases and their jobs are as they were.
spec fn is_removed(was: State, db: State, tx: Tx, release: Release) -> Bool {
  not db.has_release(release.id)
    and db.releases.differs_only_at(was.releases, release.id)
    and (every key: (Int, Text) { key.1 == release.id or db.jobs.row(key) == was.jobs.row(key) })
    and every bug: Int { is_written_off(was, db, tx, release, bug) }
}

// The bug's job has gone. Its history has one more event if that wasn't open, and otherwise none.
spec fn is_written_off(was: State, db: State, tx: Tx, release: Release, bug: Int) -> Bool {
  stage = stage_of(was, bug, release.id)
  deed: state.Deed = :removed(release.details.name, stage)
  event = access.for_team(Event { author_id: tx.user_id, at: tx.now, deed })
  db.jobs.row((bug, release.id)) is none
    and if stage is :open {
      db.event_count(bug) == was.event_count(bug)
    } else {
      db.event_count(bug) == was.event_count(bug) + 1 and any id: Text {
        was.history.row((bug, id)) is none and db.history.row((bug, id)) == event
      }
    }
}
