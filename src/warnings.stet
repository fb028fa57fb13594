// Finds the upgrades that would take a phone from fixed to broken. Warnings are never saved, so
// they can't fall behind the jobs or the upgrades.
import ../share/upgrade_paths { UpgradePath }
import ./state { State }

// The brief's rule: a release has the fix, and an affected one that's reachable from it lacks it.
pub spec fn brings_bug_back(db: State, bug: Int, path: UpgradePath) -> Bool {
  db.releases.row(path.from) is not none
    and path.follows(db.upgrade_list())
    and db.jobs.row((bug, path.from))?.stage == :fixed
    and db.jobs.row((bug, path.to))?.stage != :fixed
    and db.jobs.row((bug, path.to))?.stage != :unaffected
}

// The paths are the same for every bug, so a query works them out once.
pub type Finder { pub readonly db: read State, pub readonly paths: List<UpgradePath> }
  claim every path in @paths {
    @db.releases.row(path.from) is not none and path.follows(@db.upgrade_list())
  }
  claim every path: UpgradePath {
    if @db.releases.row(path.from) is not none and path.follows(@db.upgrade_list()) {
      any found in @paths { found.from == path.from and found.to == path.to }
    }
  }

pub fn Finder.new(db: State) -> Finder {
  Finder { db, paths: upgrade_paths.all(db.releases.all().keys(), db.upgrades.all().keys()) }
}

// Returns a path from each fixed release whose phones would get the bug back on this one.
pub fn Finder.warnings(self, bug: Int, release_id: Text) -> List<UpgradePath> {
  // No warning is a false alarm.
  claim every path in result { path.to == release_id and brings_bug_back(@db, bug, path) }

  // No phone can go from fixed to broken without one, however it gets there.
  claim every path: UpgradePath {
    if path.to == release_id and brings_bug_back(@db, bug, path) {
      any found in result { found.from == path.from }
    }
  }

  if not @db.job(bug, release_id).stage.lacks_fix() { return [] }
  @paths.filter(path => path.to == release_id and @db.job(bug, path.from).stage is :fixed)
}
