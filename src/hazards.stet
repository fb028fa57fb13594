// The warnings as a release manager needs them: by upgrade and by release, and not by bug.
part proofs/hazards

import server/backend { User }
import ../share/upgrade_paths { UpgradePath }
import ../share/work { Severity }
import ./access
import ./queue { QueuedJob }
import ./roles
import ./screen_rules {
  are_all_jobs_left, is_all_clear, jobs_at_risk, jobs_left, key_of, names_ends, names_path,
}
import ./state { State }
import ./survey { Survey, Warning }
import ./warnings { brings_bug_back }

pub data LostFix { key number: Int, title: Text, severity: Severity }

// The fixes that a phone would lose by going from one end of `path` to the other.
pub data Hazard { path: Warning, lost: List<LostFix> }

// How many jobs a release has left, and how many of those have warnings.
pub data Backlog { release_id: Text, left: Int, warned: Int }

pub data Report { hazards: List<Hazard>, backlogs: List<Backlog> }

export query report(user: User, db: State) -> Report {
  claim succeeds == roles.is_on_team(user.role)

  // The page says "No upgrade would bring a repaired bug back" when there are no hazards.
  claim if succeeds { result.hazards.is_empty() == is_all_clear(db) }
  claim if succeeds {
    are_true_hazards(db, result.hazards) and are_all_hazards(db, result.hazards)
  }

  claim if succeeds {
    is_permutation(result.backlogs.map(it => it.release_id), db.release_ids())
      and every it in result.backlogs { is_true_backlog(db, it) }
  }

  work = Survey(db, access.viewer(user))
  jobs = queue.for_bugs(work.bugs())
  hazards = by_path(jobs)
  proof hazards_are_true(db, jobs, hazards)
  proof no_hazard_is_missing(db, jobs, hazards)
  proof no_hazards_means_all_clear(db, jobs, hazards)

  backlogs = work.releases.map((id, _) => backlog(jobs, id))
  prove backlogs.map(it => it.release_id) == work.releases.keys()
  prove every it in backlogs { is_true_backlog(db, it) } by {
    screen_rules.release_counts_agree(db, jobs, it.release_id)
  }

  Report { hazards, backlogs }
}

// Each hazard names a series of upgrades that would lose every fix that it lists.
spec fn are_true_hazards(db: State, hazards: [Hazard]) -> Bool {
  every hazard in hazards {
    hazard.lost.size > 0 and every fix in hazard.lost { is_lost_on(db, fix.number, hazard.path) }
  }
}

spec fn is_lost_on(db: State, bug: Int, warning: Warning) -> Bool {
  db.has_bug(bug) and any path: UpgradePath {
    brings_bug_back(db, bug, path) and names_path(db, warning, path)
  }
}

// However a phone could lose a fix, that fix is listed under a hazard that has the same ends.
spec fn are_all_hazards(db: State, hazards: [Hazard]) -> Bool {
  every bug: Int {
    every path: UpgradePath {
      if db.has_bug(bug) and db.has_release(path.to) and brings_bug_back(db, bug, path) {
        any hazard in hazards {
          names_ends(db, hazard.path, path) and lists(hazard.lost, bug)
        }
      }
    }
  }
}

spec fn lists(lost: [LostFix], bug: Int) -> Bool {
  any fix in lost { fix.number == bug }
}

spec fn is_true_backlog(db: State, it: Backlog) -> Bool {
  it.left == jobs_left(db).count(key => key.1 == it.release_id)
    and it.warned == jobs_at_risk(db).count(key => key.1 == it.release_id)
}

// Each hazard takes the place of its most urgent job.
fn by_path(jobs: [QueuedJob]) -> List<Hazard> {
  claim come_from(result, jobs) and cover(result, jobs)

  var lost_on = Map<Warning, List<LostFix>>()
  for done, queued in jobs {
    invariant has_grouped(lost_on, jobs, done)

    fix = LostFix { number: queued.job.version.bug, title: queued.title, severity: queued.severity }
    for at, path in queued.job.warnings {
      invariant has_grouped(lost_on, jobs, done)
      invariant every i in 0..at { is_listed(lost_on, queued.job.warnings[i], fix.number) }

      add_loss(edit lost_on, path, fix)
    }
  }

  lost_on.map((path, lost) => Hazard { path, lost })
}

fn add_loss(edit lost_on: Map<Warning, List<LostFix>>, path: Warning, fix: LostFix) {
  claim every warning: Warning {
    every bug: Int {
      is_listed(lost_on, warning, bug)
        == (is_listed(old lost_on, warning, bug) or (warning == path and bug == fix.number))
    }
  }

  claim if every _, lost in old lost_on { lost.size > 0 } {
    every _, lost in lost_on { lost.size > 0 }
  }

  lost_on.get_or_insert(path, []).push(fix)
}

fn backlog(jobs: [QueuedJob], release_id: Text) -> Backlog {
  claim result.release_id == release_id
  claim result.left == jobs.count(it => it.job.version.release_id == release_id)
  claim result.warned
    == jobs.count(it => it.job.version.release_id == release_id and it.job.warnings.size > 0)

  here = jobs.filter(it => it.job.version.release_id == release_id)
  Backlog { release_id, left: here.size, warned: here.count(it => it.job.is_warned()) }
}
