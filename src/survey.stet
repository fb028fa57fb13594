// Turns saved rows into the bugs and jobs that the screens show.
import fields
import ../share/upgrade_paths { UpgradePath }
import ../share/work { Move, Stage }
import ./access { Teammate }
import ./account
import ./jobs { JobVersion }
import ./releases
import ./state { BugDetails, Release, State }
import ./warnings { brings_bug_back, Finder }

// The work of carrying one bug's fix to one release.
pub data Job {
  version: JobVersion,
  key release: Text,
  stage: Stage,
  engineer: Text?,
  remark: Text,
  since: Moment?,
  is_mine: Bool,
  moves: List<Move>,  // those that the viewer may make
  warnings: List<Warning>,
}

pub fn Job.is_warned(self) -> Bool { not @warnings.is_empty() }

// The names of the releases on a shortest way from a fixed one to a broken one.
pub data Warning { stops: List<Text> }

// A bug has a job for each release, even one that it doesn't affect.
pub data Bug { key number: Int, details: BugDetails, filed_at: Moment, jobs: List<Job> }

// The page's tables need these.
pub Bug is fields.Fields
pub Job is fields.Fields
pub Warning is fields.Fields

// One teammate's look at the work, with what all of its bugs have in common.
pub type Survey { finder: Finder, viewer: Teammate, pub readonly releases: Map<Text, Release> }

pub fn Survey.new(db: State, viewer: Teammate) -> Survey {
  Survey { finder: Finder(db), viewer, releases: releases.in_upgrade_order(db, viewer) }
}

// The oldest comes first.
pub fn Survey.bugs(self) -> List<Bug> {
  access.bug_numbers(@finder.db, @viewer).map(number => @bug(number))
}

pub fn Survey.bug(self, number: Int) -> Bug {
  // A job that's sent to the page has a warning exactly when the brief says that it should.
  claim if succeeds {
    every job in result.jobs { is_rightly_warned(@finder.db, job) }
  }

  saved = access.bug(@finder.db, @viewer, number)
  jobs = @releases.keys().map(id => @job(number, id))
  Bug { number, details: saved.details, filed_at: saved.filed_at, jobs }
}

pub spec fn is_rightly_warned(db: State, job: Job) -> Bool {
  (job.warnings.size > 0) == any path: UpgradePath {
    path.to == job.version.release_id and brings_bug_back(db, job.version.bug, path)
  }
}

fn Survey.job(self, bug: Int, release_id: Text) -> Job {
  claim is_rightly_warned(@finder.db, result)

  saved = access.job(@finder.db, @viewer, bug, release_id)
  Job {
    version: JobVersion { bug, release_id, revision: saved.revision },
    release: @name_of(release_id),
    stage: saved.stage,
    engineer: saved.engineer_id.map(id => Text(account.name_of(@finder.db, id))),
    remark: saved.remark,
    since: saved.since,
    is_mine: saved.engineer_id == @viewer.id,
    moves: access.moves(@viewer, saved),
    warnings: @finder.warnings(bug, release_id).map(path => @named(path)),
  }
}

fn Survey.named(self, path: UpgradePath) -> Warning {
  Warning { stops: path.stops.map(id => @name_of(id)) }
}

fn Survey.name_of(self, release_id: Text) -> Text { @releases[release_id].details.name }
