// Finds the upgrades that would take a phone from fixed to broken. Warnings are never saved, so
// they can't fall behind the jobs or the upgrades.
import ../share/upgrade_paths { UpgradePath }
import ./state { State }

// The brief's rule: a release has the fix, and an affected one that's reachable from it lacks it.
pub spec fn brings_bug_back(db: State, bug: Int, path: UpgradePath) -> Bool {
  db.releases.row(path.from) is not none
    and path.follows(db.upgrade_list())
    and db.jobs.row((bug, path.from))?.stage == :fixed
    and db.jobs.row((bug, path.to))?.stage != :fixed
    and db.jobs.row((bug, path.to))?.stage != :unaffected
}

// The paths are the same for every bug, so a query works them out once. They're kept by the release
// that they lead to.
pub type Finder { pub readonly db: read State, pub readonly paths_to: Map<Text, List<UpgradePath>> }
  claim every id: Text {
    if @db.has_release(id) {
      @paths_to.get(id) is some(paths) and are_paths_to(@db, id, paths)
    }
  }

// Each is a real way to that release, and there's one from every release that reaches it.
pub spec fn are_paths_to(db: State, release_id: Text, paths: [UpgradePath]) -> Bool {
  (every path in paths {
    path.to == release_id and db.has_release(path.from) and path.follows(db.upgrade_list())
  })
    and every path: UpgradePath {
      if path.to == release_id and db.has_release(path.from) and path.follows(db.upgrade_list()) {
        any found in paths { found.from == path.from }
      }
    }
}

pub fn Finder.new(db: State) -> Finder {
  (ids, upgrades) = (db.releases.all().keys(), db.upgrades.all().keys())
  paths = upgrade_paths.all(ids, upgrades)
  prove every path: UpgradePath { path.follows(upgrades) == path.follows(db.upgrade_list()) }
  prove every path in paths {
    db.has_release(path.from) and path.follows(db.upgrade_list())
  }

  Finder { db, paths_to: Map.of(ids, id => (id, paths.filter(path => path.to == id))) }
}

// Returns a path from each fixed release whose phones would get the bug back on this one.
pub fn Finder.warnings(self, bug: Int, release_id: Text) -> List<UpgradePath> {
  proved require @db.has_release(release_id)

  // No warning is a false alarm.
  claim every path in result { path.to == release_id and brings_bug_back(@db, bug, path) }

  // No phone can go from fixed to broken without one, however it gets there.
  claim every path: UpgradePath {
    if path.to == release_id and brings_bug_back(@db, bug, path) {
      any found in result { found.from == path.from }
    }
  }

  if not @db.job(bug, release_id).stage.lacks_fix() { return [] }
  @paths_to[release_id].filter(path => @starts_fixed(bug, path))
}

// Whether there's any warning, which is much cheaper to find out than what they all are.
pub fn Finder.is_warned(self, bug: Int, release_id: Text) -> Bool {
  proved require @db.has_release(release_id)
  claim result
    == any path: UpgradePath { path.to == release_id and brings_bug_back(@db, bug, path) }

  @db.job(bug, release_id).stage.lacks_fix()
    and @paths_to[release_id].any(path => @starts_fixed(bug, path))
}

// How many of those bugs' jobs in other releases have a warning, and would have none if this one
// went.
pub fn Finder.count_unwarned_without(self, gone: Text, bugs: [Int]) -> Int {
  others = @db.releases.all().keys().filter(id => id != gone)
  upgrades = @db.upgrades.all().keys().filter(((from, to)) => from != gone and to != gone)
  detours = upgrade_paths.all(others, upgrades)
  others.sum(id => {
    paths = detours.filter(path => path.to == id)
    bugs.count(bug => @is_warned(bug, id) and not paths.any(path => @starts_fixed(bug, path)))
  })
}

pub fn Finder.starts_fixed(self, bug: Int, path: UpgradePath) -> Bool {
  @db.job(bug, path.from).stage is :fixed
}
