// The warnings as a release manager needs them: by upgrade and by release, and not by bug.
import server/backend { User }
import ../share/work { Severity }
import ./access
import ./queue { QueuedJob }
import ./state { State }
import ./survey { Survey, Warning }

pub data LostFix { key number: Int, title: Text, severity: Severity }

// The fixes that a phone would lose by going from one end of `path` to the other.
pub data Hazard { path: Warning, lost: List<LostFix> }

// How many jobs a release has left, and how many of those have warnings.
pub data Backlog { release_id: Text, left: Int, warned: Int }

pub data Report { hazards: List<Hazard>, backlogs: List<Backlog> }

export query report(user: User, db: State) -> Report {
  work = Survey(db, access.viewer(user))
  jobs = queue.for_bugs(work.bugs())
  Report { hazards: by_path(jobs), backlogs: work.releases.map((id, _) => backlog(jobs, id)) }
}

// Each hazard takes the place of its most urgent job.
fn by_path(jobs: [QueuedJob]) -> List<Hazard> {
  var lost_on = Map<Warning, List<LostFix>>()
  for queued in jobs {
    fix = LostFix { number: queued.job.version.bug, title: queued.title, severity: queued.severity }
    for path in queued.job.warnings { lost_on.get_or_insert(path, []).push(fix) }
  }

  lost_on.map((path, lost) => Hazard { path, lost })
}

fn backlog(jobs: [QueuedJob], release_id: Text) -> Backlog {
  here = jobs.filter(it => it.job.version.release_id == release_id)
  Backlog { release_id, left: here.size, warned: here.count(it => it.job.is_warned()) }
}
