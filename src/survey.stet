// Turns saved rows into the bugs and jobs that the screens show.
import fields
import ../share/upgrade_paths { UpgradePath }
import ../share/work { Move, Stage }
import ./access { Teammate }
import ./account
import ./jobs { JobVersion }
import ./releases
import ./screen_rules { are_all_bugs, is_called, is_true_job, is_whole_bug, names_path }
import ./state { BugDetails, Release, State }
import ./warnings { Finder }

// The work of carrying one bug's fix to one release.
pub data Job {
  version: JobVersion,
  key release: Text,
  stage: Stage,
  engineer: Text?,
  remark: Text,
  since: Moment?,
  is_mine: Bool,
  moves: List<Move>,  // those that the viewer may make
  warnings: List<Warning>,
}

pub fn Job.is_warned(self) -> Bool { not @warnings.is_empty() }

// The names of the releases on a shortest way from a fixed one to a broken one.
pub data Warning { stops: List<Text> }

// A bug has a job for each release, even one that it doesn't affect.
pub data Bug { key number: Int, details: BugDetails, filed_at: Moment, jobs: List<Job> }

// The page's tables need these.
pub Bug is fields.Fields
pub Job is fields.Fields
pub Warning is fields.Fields

// One teammate's look at the work, with what all of its bugs have in common.
pub type Survey { finder: Finder, viewer: Teammate, pub readonly releases: Map<Text, Release> }
  claim is_permutation(@releases.keys(), @finder.db.release_ids())
  claim every id, release in @releases { is_called(@finder.db, id, release.details.name) }

pub fn Survey.new(db: State, viewer: Teammate) -> Survey {
  Survey { finder: Finder(db), viewer, releases: releases.in_upgrade_order(db, viewer) }
}

// The oldest comes first.
pub fn Survey.bugs(self) -> List<Bug> {
  claim succeeds and are_all_bugs(@finder.db, result)

  access.bug_numbers(@finder.db, @viewer).map(number => @bug(number))
}

pub fn Survey.bug(self, number: Int) -> Bug {
  claim succeeds == @finder.db.has_bug(number)
  claim if succeeds { result.number == number and is_whole_bug(@finder.db, result) }

  saved = access.bug(@finder.db, @viewer, number)
  jobs = @releases.keys().map(id => @job(number, id))
  Bug { number, details: saved.details, filed_at: saved.filed_at, jobs }
}

fn Survey.job(self, bug: Int, release_id: Text) -> Job {
  proved require @finder.db.has_bug(bug)
  claim result.version.bug == bug and result.version.release_id == release_id
  claim is_true_job(@finder.db, result)

  saved = access.job(@finder.db, @viewer, bug, release_id)
  Job {
    version: JobVersion { bug, release_id, revision: saved.revision },
    release: @name_of(release_id),
    stage: saved.stage,
    engineer: saved.engineer_id.map(id => Text(account.name_of(@finder.db, id))),
    remark: saved.remark,
    since: saved.since,
    is_mine: saved.engineer_id == @viewer.id,
    moves: access.moves(@viewer, saved),
    warnings: @finder.warnings(bug, release_id).map(path => @named(path)),
  }
}

fn Survey.named(self, path: UpgradePath) -> Warning {
  claim names_path(@finder.db, result, path)

  Warning { stops: path.stops.map(id => @name_of(id)) }
}

fn Survey.name_of(self, release_id: Text) -> Text { @releases[release_id].details.name }
