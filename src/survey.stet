// Turns saved rows into the bugs and jobs that the screens show.
import fields
import ../share/upgrade_paths { UpgradePath }
import ../share/work { Move, Severity, Stage, Support }
import ./access { Teammate }
import ./account
import ./jobs { Copies, JobVersion }
import ./releases
import ./screen_rules {
  are_all_rows, is_true_cell, is_true_job, is_true_offer, is_whole_bug, is_whole_row, names_path,
  support_of,
}
import ./state { BugDetails, Release, State }
import ./warnings { Finder }

// The work of carrying one bug's fix to one release.
pub data Job {
  version: JobVersion,
  key release: Text,
  stage: Stage,
  is_covered: Bool,  // by its release's support
  is_shelved: Bool,
  engineer: Text?,
  remark: Text,
  since: Moment?,
  inherited_from: Text?,  // the parent's name, while this is a copy of its job
  copies: Copies,
  is_mine: Bool,
  moves: List<Move>,  // those that the viewer may make
  warnings: List<Warning>,
}

// The names of the releases on a shortest way from a fixed one to a broken one.
pub data Warning { stops: List<Text> }

// A bug has a job for each release, even one that it doesn't affect.
pub data Bug { key number: Int, details: BugDetails, filed_at: Moment, jobs: List<Job> }

// The page's tables need these.
pub Bug is fields.Fields
pub Job is fields.Fields
pub Warning is fields.Fields

// Just enough of a bug and of a job to count, filter and sort them. A job can have a warning from
// each release, and each of those can name every release. So a query goes through all the work as
// rows and cells, and only makes a Bug or a Job of the few that it sends.
pub data Row { number: Int, title: Text, reference: Text, severity: Severity, cells: List<Cell> }

pub data Cell {
  bug: Int,
  release_id: Text,
  severity: Severity,
  stage: Stage,
  is_mine: Bool,
  is_warned: Bool,
  is_shelved: Bool,
}

// Whether it's work that someone should do. A shelved job lacks its fix too, but it isn't left.
pub fn Cell.is_left(self) -> Bool { @stage.lacks_fix() and not @is_shelved }

// One teammate's look at the work, with what all of its bugs have in common.
pub type Survey {
  pub readonly finder: Finder,
  viewer: Teammate,
  pub readonly releases: Map<Text, Release>,
}
  claim is_permutation(@releases.keys(), @finder.db.release_ids())
  claim every id, release in @releases { @finder.db.releases.row(id) == release }

pub fn Survey.new(db: State, viewer: Teammate) -> Survey {
  Survey { finder: Finder(db), viewer, releases: releases.in_upgrade_order(db, viewer) }
}

// The oldest comes first.
pub fn Survey.rows(self) -> List<Row> {
  claim succeeds and are_all_rows(@finder.db, result)

  access.bug_numbers(@finder.db, @viewer).map(number => @row(number))
}

fn Survey.row(self, number: Int) -> Row {
  claim succeeds == @finder.db.has_bug(number)
  claim if succeeds { result.number == number and is_whole_row(@finder.db, result) }

  BugDetails { title, reference, severity, .. } = @details(number)
  cells = @releases.map((id, release) => @cell(number, id, severity, release.support))
  Row { number, title, reference, severity, cells }
}

fn Survey.cell(self, bug: Int, release_id: Text, severity: Severity, support: Support) -> Cell {
  proved require @finder.db.has_bug(bug) and @finder.db.has_release(release_id)
  proved require access.saved_bug(@finder.db, bug)?.details.severity == severity
  proved require support == support_of(@finder.db, release_id)
  claim result.bug == bug and result.release_id == release_id
  claim is_true_cell(@finder.db, result)

  saved = access.job(@finder.db, @viewer, bug, release_id)
  is_warned = @finder.is_warned(bug, release_id)
  Cell {
    bug,
    release_id,
    severity,
    stage: saved.stage,
    is_mine: saved.engineer_id == @viewer.id,
    is_warned,
    is_shelved: support.shelves(severity, saved.stage, is_warned),
  }
}

pub fn Survey.details(self, number: Int) -> BugDetails {
  access.bug(@finder.db, @viewer, number).details
}

pub fn Survey.bug(self, number: Int) -> Bug {
  claim succeeds == @finder.db.has_bug(number)
  claim if succeeds { result.number == number and is_whole_bug(@finder.db, result) }
  claim if succeeds {
    every job in result.jobs { is_true_offer(@finder.db, @viewer.id, job) }
  }

  saved = access.bug(@finder.db, @viewer, number)
  jobs = @releases.keys().map(id => @job(number, id))
  Bug { number, details: saved.details, filed_at: saved.filed_at, jobs }
}

pub fn Survey.job(self, bug: Int, release_id: Text) -> Job {
  proved require @finder.db.has_bug(bug) and @finder.db.has_release(release_id)
  claim succeeds and result.version.bug == bug and result.version.release_id == release_id
  claim if succeeds { is_true_job(@finder.db, result) }
  claim if succeeds { is_true_offer(@finder.db, @viewer.id, result) }

  saved = access.job(@finder.db, @viewer, bug, release_id)
  (support, severity) = (@releases[release_id].support, @details(bug).severity)
  warnings = @finder.warnings(bug, release_id).map(path => @named(path))
  is_shelved = support.shelves(severity, saved.stage, is_warned: not warnings.is_empty())
  Job {
    version: JobVersion { bug, release_id, revision: saved.revision },
    release: @name_of(release_id),
    stage: saved.stage,
    is_covered: support.covers(severity),
    is_shelved,
    engineer: saved.engineer_id.map(id => Text(account.name_of(@finder.db, id))),
    remark: saved.remark,
    since: saved.since,
    inherited_from: if saved.times_copied > 0 { @parent_name(release_id) } else { none },
    copies: if saved.stage.lacks_fix() { [] } else { @finder.db.copy_names(bug, release_id) },
    is_mine: saved.engineer_id == @viewer.id,
    moves: access.moves(@viewer, saved, is_shelved),
    warnings,
  }
}

pub fn Survey.named(self, path: UpgradePath) -> Warning {
  claim names_path(@finder.db, result, path)

  Warning { stops: path.stops.map(id => @name_of(id)) }
}

fn Survey.parent_name(self, release_id: Text) -> Text {
  parent = @releases[release_id].ancestors[0]
  if @releases.has(parent.id) { @name_of(parent.id) } else { "{parent.name} (removed)" }
}

fn Survey.name_of(self, release_id: Text) -> Text { @releases[release_id].details.name }
