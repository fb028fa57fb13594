// Removing a release, which the lead is asked about first.
import calls { Seen }
import server/backend { Tx, User }
import ./access { Teammate }
import ./history
import ./releases { Release }
import ./state { State }
import ./warnings { Finder }

// What the lead is asked. `unwarned` counts the jobs in other releases that would be left with no
// warning. With `revisions`, any move since stops the removal, even if the figures are the same.
pub data Question {
  release: Release,
  fixes: Int,
  claimed: Int,
  unwarned: Int,
  revisions: List<(Int, Int)>,  // each bug that has a saved job there, and that job's revision
}

export query question(user: User, db: State, id: Text) -> Question {
  question_about(db, access.only_lead(access.viewer(user), "remove a release"), id)
}

fn question_about(db: State, lead: Teammate, id: Text) -> Question {
  release = releases.shown(db, lead, id)
  jobs = db.bugs_touching(id).map(bug => (bug, access.job(db, lead, bug, id)))
  Question {
    release,
    fixes: jobs.count(((_, job)) => job.stage is :fixed),
    claimed: jobs.count(((_, job)) => job.stage is :claimed),
    unwarned: Finder(db).count_unwarned_without(id, access.bug_numbers(db, lead)),
    revisions: jobs.map(((bug, job)) => (bug, job.revision)),
  }
}

export mutation confirm(edit db: State, edit tx: Tx, seen: Seen<Question>) {
  lead = access.lead(tx, "remove a release")
  Release { id, details, .. } = seen.value.release
  seen.check_unchanged(question_about(db, lead, id))
  for upgrade in db.upgrades_touching(id) { db.upgrades.remove(upgrade) }
  for bug in db.bugs_touching(id) {
    stage = access.job(db, lead, bug, id).stage
    if stage is not :open {
      history.record(edit db, edit tx, bug, :removed(details.name, stage))
    }

    db.jobs.remove((bug, id))
  }

  db.releases.remove(id)
}
