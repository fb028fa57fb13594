// Lemmas that carry what's known of the jobs over to the hazards that are made from them.
part of hazards

spec fn come_from(hazards: [Hazard], jobs: [QueuedJob]) -> Bool {
  every hazard in hazards {
    hazard.lost.size > 0 and every fix in hazard.lost { has_warning(jobs, fix.number, hazard.path) }
  }
}

spec fn has_warning(jobs: [QueuedJob], bug: Int, warning: Warning) -> Bool {
  any it in jobs { it.job.version.bug == bug and it.job.warnings.has(warning) }
}

spec fn cover(hazards: [Hazard], jobs: [QueuedJob]) -> Bool {
  every it in jobs {
    every warning in it.job.warnings {
      any hazard in hazards {
        hazard.path == warning and lists(hazard.lost, it.job.version.bug)
      }
    }
  }
}

// The map has every warning of the first `done` jobs, and none that no job has.
spec fn has_grouped(lost_on: Map<Warning, List<LostFix>>, jobs: [QueuedJob], done: Int) -> Bool {
  (every _, lost in lost_on { lost.size > 0 })
    and (every warning: Warning {
      every bug: Int {
        if is_listed(lost_on, warning, bug) { has_warning(jobs, bug, warning) }
      }
    })
    and every i, it in jobs {
      i >= done
        or every warning in it.job.warnings { is_listed(lost_on, warning, it.job.version.bug) }
    }
}

spec fn is_listed(lost_on: Map<Warning, List<LostFix>>, warning: Warning, bug: Int) -> Bool {
  lost_on.get(warning) is some(lost) and lists(lost, bug)
}

proof fn hazards_are_true(db: State, jobs: [QueuedJob], hazards: [Hazard]) {
  require are_all_jobs_left(db, jobs) and come_from(hazards, jobs)
  claim are_true_hazards(db, hazards)
}

proof fn no_hazard_is_missing(db: State, jobs: [QueuedJob], hazards: [Hazard]) {
  require are_all_jobs_left(db, jobs) and cover(hazards, jobs)
  claim are_all_hazards(db, hazards)

  prove every bug: Int {
    every path: UpgradePath {
      if db.has_bug(bug) and db.has_release(path.to) and brings_bug_back(db, bug, path) {
        any hazard in hazards {
          names_ends(db, hazard.path, path) and lists(hazard.lost, bug)
        }
      }
    }
  } by {
    screen_rules.is_in_the_queue(db, jobs, bug, path.to)
  }
}

proof fn no_hazards_means_all_clear(db: State, jobs: [QueuedJob], hazards: [Hazard]) {
  require are_all_jobs_left(db, jobs) and come_from(hazards, jobs) and cover(hazards, jobs)
  claim hazards.is_empty() == is_all_clear(db)

  screen_rules.all_clear_means_no_risk(db)
  screen_rules.queue_has_each_warning(db, jobs)
  if hazards.first() is some(hazard) { prove has_warning(jobs, hazard.lost[0].number, hazard.path) }
  if jobs.first_where(it => it.job.warnings.size > 0) is some(warned) {
    prove any hazard in hazards { hazard.path == warned.job.warnings[0] }
  }
}
