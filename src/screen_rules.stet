// What the queries claim of the bugs and jobs that they send. These read the saved rows for
// themselves, and call none of the code that builds a reply.
part proofs/screen_rules

import ../share/upgrade_paths { Upgrade, UpgradePath }
import ../share/work { Stage, Support }
import ./access
import ./queue { QueuedJob }
import ./state { State }
import ./survey { Bug, Cell, Job, Row, Warning }
import ./warnings { brings_bug_back }

// ## The saved work

pub spec fn stage_of(db: State, bug: Int, release_id: Text) -> Stage {
  db.jobs.row((bug, release_id))?.stage else :open
}

// Whether a phone that has the bug's fix could lose it by upgrading to this release.
pub spec fn is_at_risk(db: State, bug: Int, release_id: Text) -> Bool {
  any path: UpgradePath { path.to == release_id and brings_bug_back(db, bug, path) }
}

// Full covers every bug, Critical only covers critical bugs, and Ended covers none.
pub spec fn is_uncovered_under(db: State, bug: Int, support: Support) -> Bool {
  support is :ended
    or (support is :critical_only and access.saved_bug(db, bug)?.details.severity != :critical)
}

// Whether the job would be shelved if its release had that support.
pub spec fn is_shelved_under(db: State, bug: Int, release_id: Text, support: Support) -> Bool {
  stage_of(db, bug, release_id) is :open
    and is_uncovered_under(db, bug, support)
    and not is_at_risk(db, bug, release_id)
}

pub spec fn support_of(db: State, release_id: Text) -> Support {
  db.releases.row(release_id)?.support else :full
}

pub spec fn is_shelved(db: State, bug: Int, release_id: Text) -> Bool {
  is_shelved_under(db, bug, release_id, support_of(db, release_id))
}

// Each job's bug and release.
pub spec fn all_jobs(db: State) -> [(Int, Text)] {
  db.bug_numbers().flat_map(bug => db.release_ids().map(id => (bug, id)))
}

// A job *lacks its fix* while it's open or claimed, even if it's shelved. It's *left* if it lacks
// its fix and isn't shelved. Every name that says "left" leaves the shelved jobs out.
pub spec fn is_left(db: State, bug: Int, release_id: Text) -> Bool {
  stage_of(db, bug, release_id) is :open | :claimed and not is_shelved(db, bug, release_id)
}

pub spec fn jobs_left(db: State) -> [(Int, Text)] {
  all_jobs(db).filter(key => is_left(db, key.0, key.1))
}

pub spec fn jobs_shelved(db: State) -> [(Int, Text)] {
  all_jobs(db).filter(key => is_shelved(db, key.0, key.1))
}

pub spec fn jobs_at_risk(db: State) -> [(Int, Text)] {
  all_jobs(db).filter(key => is_at_risk(db, key.0, key.1))
}

pub spec fn bugs_at_risk(db: State) -> [Int] { db.bug_numbers().filter(bug => has_risk(db, bug)) }

pub spec fn has_risk(db: State, bug: Int) -> Bool {
  any id in db.release_ids() { is_at_risk(db, bug, id) }
}

// What "No upgrade would bring a repaired bug back" means.
pub spec fn is_all_clear(db: State) -> Bool {
  every bug: Int {
    every path: UpgradePath {
      if db.has_bug(bug) and db.has_release(path.to) { not brings_bug_back(db, bug, path) }
    }
  }
}

// The harm itself, without the rule's definitions: a phone takes one upgrade, and loses a fix.
spec fn loses_fix(db: State, bug: Int, upgrade: Upgrade) -> Bool {
  db.upgrades.row(upgrade) is not none
    and stage_of(db, bug, upgrade.0) is :fixed
    and stage_of(db, bug, upgrade.1) is :open | :claimed
}

// That can't happen while the screens say that all is clear.
pub proof fn all_clear_is_safe(db: State, bug: Int, upgrade: Upgrade) {
  require db.has_no_loose_ends() and is_all_clear(db)
  claim not loses_fix(db, bug, upgrade)

  spec path = UpgradePath { from: upgrade.0, to: upgrade.1, stops: [upgrade.0, upgrade.1] }
  prove if loses_fix(db, bug, upgrade) { brings_bug_back(db, bug, path) }
}

// Shelving hides no such harm, and takes nobody's work: a job is never shelved where a phone would
// lose a fix by upgrading to it, or once it has been claimed, fixed or ruled on.
pub proof fn shelving_is_safe(db: State, bug: Int, upgrade: Upgrade) {
  require db.has_no_loose_ends() and is_shelved(db, bug, upgrade.1)
  claim not loses_fix(db, bug, upgrade)
  claim db.jobs.row((bug, upgrade.1))?.stage is none | some(:open)

  spec path = UpgradePath { from: upgrade.0, to: upgrade.1, stops: [upgrade.0, upgrade.1] }
  prove if loses_fix(db, bug, upgrade) { brings_bug_back(db, bug, path) }
}

pub spec fn is_called(db: State, release_id: Text, name: Text) -> Bool {
  db.releases.row(release_id) is some(release) and release.details.name == name
}

// ## What's sent

// The warning names each release on the path, in order.
pub spec fn names_path(db: State, warning: Warning, path: UpgradePath) -> Bool {
  warning.stops.size == path.stops.size
    and every i, id in path.stops { is_called(db, id, warning.stops[i]) }
}

// The warning has the same ends as the path, though it may go another way.
pub spec fn names_ends(db: State, warning: Warning, path: UpgradePath) -> Bool {
  warning.stops.size > 0
    and is_called(db, path.from, warning.stops[0])
    and is_called(db, path.to, warning.stops[warning.stops.size - 1])
}

// The warning names a series of upgrades that would bring the bug back on this release.
pub spec fn is_true_warning(db: State, bug: Int, release_id: Text, warning: Warning) -> Bool {
  any path: UpgradePath {
    path.to == release_id and brings_bug_back(db, bug, path) and names_path(db, warning, path)
  }
}

// The job has its saved stage and its release's name, and says rightly whether it's covered or
// shelved. It has a true warning from each release whose phones would lose the fix there, and no
// other.
pub spec fn is_true_job(db: State, job: Job) -> Bool {
  opaque
  (bug, release_id) = (job.version.bug, job.version.release_id)
  db.has_bug(bug)
    and is_called(db, release_id, job.release)
    and job.stage == stage_of(db, bug, release_id)
    and job.is_covered != is_uncovered_under(db, bug, support_of(db, release_id))
    and job.is_shelved == is_shelved(db, bug, release_id)
    and (job.warnings.size > 0) == is_at_risk(db, bug, release_id)
    and (every warning in job.warnings { is_true_warning(db, bug, release_id, warning) })
    and every path: UpgradePath {
      if path.to == release_id and brings_bug_back(db, bug, path) {
        any warning in job.warnings { names_ends(db, warning, path) }
      }
    }
}

// The job has its saved revision, says rightly whether it's that person's, and offers Claim exactly
// when it's open and not shelved.
pub spec fn is_true_offer(db: State, user_id: Text, job: Job) -> Bool {
  opaque
  (bug, release_id) = (job.version.bug, job.version.release_id)
  saved = db.jobs.row((bug, release_id))
  job.version.revision == (saved?.revision else 0)
    and job.is_mine == (saved?.engineer_id == user_id)
    and job.moves.has(:pick_up)
      == (stage_of(db, bug, release_id) is :open and not is_shelved(db, bug, release_id))
}

// The bug has one true job for each release.
pub spec fn is_whole_bug(db: State, bug: Bug) -> Bool {
  opaque
  db.has_bug(bug.number)
    and is_permutation(bug.jobs.map(job => job.version.release_id), db.release_ids())
    and every job in bug.jobs { job.version.bug == bug.number and is_true_job(db, job) }
}

// Some of them may be shelved.
pub spec fn are_true_jobs_lacking_fix(db: State, jobs: [QueuedJob]) -> Bool {
  every it in jobs { is_true_job(db, it.job) and it.job.stage is :open | :claimed }
}

pub spec fn has_warnings_first(jobs: [QueuedJob]) -> Bool {
  every later in 0..jobs.size {
    every earlier in 0..later {
      if jobs[later].job.warnings.size > 0 { jobs[earlier].job.warnings.size > 0 }
    }
  }
}

pub spec fn has_warning(bug: Bug) -> Bool {
  any job in bug.jobs { job.warnings.size > 0 }
}

pub spec fn has_warned_bugs_first(bugs: [Bug]) -> Bool {
  every later in 0..bugs.size {
    every earlier in 0..later {
      if has_warning(bugs[later]) { has_warning(bugs[earlier]) }
    }
  }
}
