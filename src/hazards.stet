// The warnings as a release manager needs them: by upgrade and by release, and not by bug.
part proofs/hazards

import server/backend { User }
import ../share/upgrade_paths { UpgradePath }
import ../share/work { Severity }
import ./access
import ./queue
import ./roles
import ./screen_rules {
  are_all_cells_left, are_all_rows, cells_in, has_warned_cell, is_all_clear, jobs_at_risk,
  jobs_left, jobs_shelved, names_ends, names_path,
}
import ./state { State }
import ./survey { Cell, Row, Survey, Warning }
import ./warnings { brings_bug_back }

pub data LostFix { key number: Int, title: Text, severity: Severity }

// The numbers of the bugs that a phone would get back by going from one end of `path` to the other.
pub data Hazard { path: Warning, lost: List<Int> }

// How many jobs a release has left, and how many of those have warnings. Those that are shelved
// aren't left.
pub data Backlog { release_id: Text, left: Int, warned: Int, shelved: Int }

// Many hazards may lose the same fix, so each is described just once, in `fixes`.
pub data Report { hazards: List<Hazard>, fixes: List<LostFix>, backlogs: List<Backlog> }

export query report(user: User, db: State) -> Report {
  claim succeeds == roles.is_on_team(user.role)

  // The page says "No upgrade would bring a repaired bug back" when there are no hazards.
  claim if succeeds { result.hazards.is_empty() == is_all_clear(db) }
  claim if succeeds {
    are_true_hazards(db, result.hazards) and are_all_hazards(db, result.hazards)
  }

  claim if succeeds { describe_each_loss(result.fixes, result.hazards) }
  claim if succeeds {
    is_permutation(result.backlogs.map(it => it.release_id), db.release_ids())
      and every it in result.backlogs { is_true_backlog(db, it) }
  }

  work = Survey(db, access.viewer(user))
  rows = work.rows()
  left = queue.left_by_urgency(rows)
  hazards = most_urgent_first(work, left)
  proof no_hazards_means_all_clear(db, hazards)

  fixes = lost_fixes(rows)
  proof each_loss_is_described(db, rows, fixes, hazards)

  shelved = shelved_cells(rows)
  backlogs = work.releases.map((id, _) => backlog(left, shelved, id))
  prove backlogs.map(it => it.release_id) == work.releases.keys()
  prove every it in backlogs { is_true_backlog(db, it) } by {
    screen_rules.release_counts_agree(db, left, it.release_id)
    screen_rules.shelved_counts_agree(db, rows, shelved, it.release_id)
  }

  Report { hazards, fixes, backlogs }
}

// Each hazard names a series of upgrades that would lose every fix that it lists.
spec fn are_true_hazards(db: State, hazards: [Hazard]) -> Bool {
  every hazard in hazards {
    hazard.lost.size > 0 and every bug in hazard.lost { is_lost_on(db, bug, hazard.path) }
  }
}

spec fn is_lost_on(db: State, bug: Int, warning: Warning) -> Bool {
  db.has_bug(bug) and any path: UpgradePath {
    brings_bug_back(db, bug, path) and names_path(db, warning, path)
  }
}

// However a phone could lose a fix, that fix is listed under a hazard that has the same ends.
spec fn are_all_hazards(db: State, hazards: [Hazard]) -> Bool {
  every bug: Int {
    every path: UpgradePath {
      if db.has_bug(bug) and db.has_release(path.to) and brings_bug_back(db, bug, path) {
        any hazard in hazards { names_ends(db, hazard.path, path) and hazard.lost.has(bug) }
      }
    }
  }
}

spec fn describe_each_loss(fixes: [LostFix], hazards: [Hazard]) -> Bool {
  every hazard in hazards {
    every bug in hazard.lost {
      any fix in fixes { fix.number == bug }
    }
  }
}

spec fn is_true_backlog(db: State, it: Backlog) -> Bool {
  it.left == jobs_left(db).count(key => key.1 == it.release_id)
    and it.warned == jobs_at_risk(db).count(key => key.1 == it.release_id)
    and it.shelved == jobs_shelved(db).count(key => key.1 == it.release_id)
}

// Each hazard takes the place of its most urgent job.
fn most_urgent_first(work: Survey, left: [Cell]) -> List<Hazard> {
  spec db = work.finder.db
  proved require are_all_cells_left(db, left)
  claim succeeds and are_true_hazards(db, result) and are_all_hazards(db, result)

  var hazards = List<Hazard>()
  ids = work.releases.keys()
  for done, id in ids {
    invariant are_true_hazards(db, hazards)
    invariant every i in 0..done { are_all_hazards_to(db, ids[i], hazards) }

    hazards.append(ending_at(work, left, id))
  }

  proof no_hazard_is_missing(db, ids, hazards)
  severities = Map.of(left, cell => (cell.bug, Int(cell.severity)))
  hazards.sort_by(hazard => (severities[hazard.lost[0]], hazard.lost[0]))
  hazards
}

fn ending_at(work: Survey, left: [Cell], release_id: Text) -> List<Hazard> {
  spec db = work.finder.db
  proved require are_all_cells_left(db, left) and db.has_release(release_id)
  claim are_true_hazards(db, result) and are_all_hazards_to(db, release_id, result)

  at_risk = bugs_warned_in(left, release_id)
  proof has_each_bug_at_risk(db, left, release_id, at_risk)
  var hazards = List<Hazard>()
  paths = work.finder.paths_to[release_id]
  for done, path in paths {
    invariant are_true_hazards(db, hazards)
    invariant every i in 0..done {
      every bug in at_risk {
        if work.finder.starts_fixed(bug, paths[i]) {
          any hazard in hazards {
            names_ends(db, hazard.path, paths[i]) and hazard.lost.has(bug)
          }
        }
      }
    }

    lost = at_risk.filter(bug => work.finder.starts_fixed(bug, path))
    if not lost.is_empty() { hazards.push(Hazard { path: work.named(path), lost }) }
  }

  hazards
}

fn bugs_warned_in(cells: [Cell], release_id: Text) -> List<Int> {
  cells.filter(cell => cell.is_warned and cell.release_id == release_id).map(cell => cell.bug)
}

fn lost_fixes(rows: [Row]) -> List<LostFix> {
  claim are_fixes_for(rows, result)

  rows
    .filter(row => row.cells.any(cell => cell.is_warned))
    .map(row => LostFix { number: row.number, title: row.title, severity: row.severity })
}

fn shelved_cells(rows: [Row]) -> List<Cell> {
  claim result == cells_in(rows).filter(cell => cell.is_shelved)

  rows.flat_map(row => row.cells.filter(cell => cell.is_shelved))
}

fn backlog(cells: [Cell], shelved: [Cell], release_id: Text) -> Backlog {
  claim result.release_id == release_id
  claim result.left == cells.count(cell => cell.release_id == release_id)
  claim result.warned == cells.count(cell => cell.release_id == release_id and cell.is_warned)
  claim result.shelved == shelved.count(cell => cell.release_id == release_id)

  here = cells.filter(cell => cell.release_id == release_id)
  Backlog {
    release_id,
    left: here.size,
    warned: here.count(cell => cell.is_warned),
    shelved: shelved.count(cell => cell.release_id == release_id),
  }
}
