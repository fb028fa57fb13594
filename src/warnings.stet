// Finds the upgrades that would take a phone from fixed to broken. Warnings are never saved, so
// they can't fall behind the jobs or the upgrades.
import ../share/upgrade_paths { Upgrade, UpgradePath }
import ./state { State }

// The brief's rule: a release has the fix, and an affected one that's reachable from it lacks it.
pub spec fn brings_bug_back(db: State, bug: Int, path: UpgradePath) -> Bool {
  db.releases.row(path.from) is not none
    and path.follows(db.upgrade_list())
    and db.jobs.row((bug, path.from))?.stage == :fixed
    and db.jobs.row((bug, path.to))?.stage != :fixed
    and db.jobs.row((bug, path.to))?.stage != :unaffected
}

// How many jobs in other releases have a warning, but only by ways that take in this one.
pub spec fn jobs_warned_only_through(db: State, gone: Text) -> Int {
  db.release_ids().filter(id => id != gone).sum(id => {
    db.bug_numbers().count(bug => is_warned_only_through(db, bug, id, gone))
  })
}

spec fn is_warned_only_through(db: State, bug: Int, release_id: Text, gone: Text) -> Bool {
  opaque
  (any path: UpgradePath { path.to == release_id and brings_bug_back(db, bug, path) })
    and every path: UpgradePath {
      if path.to == release_id and brings_bug_back(db, bug, path) { path.stops.has(gone) }
    }
}

// The paths are the same for every bug, so a query works them out once. They're kept by the release
// that they lead to.
pub type Finder { pub readonly db: read State, pub readonly paths_to: Map<Text, List<UpgradePath>> }
  claim every id: Text {
    if @db.has_release(id) {
      @paths_to.get(id) is some(paths) and are_paths_to(@db, id, paths)
    }
  }

// Each is a real way to that release, and there's one from every release that reaches it.
pub spec fn are_paths_to(db: State, release_id: Text, paths: [UpgradePath]) -> Bool {
  (every path in paths {
    path.to == release_id and db.has_release(path.from) and path.follows(db.upgrade_list())
  })
    and every path: UpgradePath {
      if path.to == release_id and db.has_release(path.from) and path.follows(db.upgrade_list()) {
        any found in paths { found.from == path.from }
      }
    }
}

pub fn Finder.new(db: State) -> Finder {
  (ids, upgrades) = (db.releases.all().keys(), db.upgrades.all().keys())
  paths = upgrade_paths.all(ids, upgrades)
  prove every path: UpgradePath { path.follows(upgrades) == path.follows(db.upgrade_list()) }
  prove every path in paths {
    db.has_release(path.from) and path.follows(db.upgrade_list())
  }

  Finder { db, paths_to: Map.of(ids, id => (id, paths.filter(path => path.to == id))) }
}

// Returns a path from each fixed release whose phones would get the bug back on this one.
pub fn Finder.warnings(self, bug: Int, release_id: Text) -> List<UpgradePath> {
  proved require @db.has_release(release_id)

  // No warning is a false alarm.
  claim every path in result { path.to == release_id and brings_bug_back(@db, bug, path) }

  // No phone can go from fixed to broken without one, however it gets there.
  claim every path: UpgradePath {
    if path.to == release_id and brings_bug_back(@db, bug, path) {
      any found in result { found.from == path.from }
    }
  }

  if not @db.job(bug, release_id).stage.lacks_fix() { return [] }
  @paths_to[release_id].filter(path => @starts_fixed(bug, path))
}

// Whether there's any warning, which is much cheaper to find out than what they all are.
pub fn Finder.is_warned(self, bug: Int, release_id: Text) -> Bool {
  proved require @db.has_release(release_id)
  claim result
    == any path: UpgradePath { path.to == release_id and brings_bug_back(@db, bug, path) }

  @db.job(bug, release_id).stage.lacks_fix()
    and @paths_to[release_id].any(path => @starts_fixed(bug, path))
}

// How many jobs in other releases have a warning, and would have none if this one went.
pub fn Finder.count_unwarned_without(self, gone: Text) -> Int {
  claim result == jobs_warned_only_through(@db, gone)

  others = @db.releases.all().keys().filter(id => id != gone)
  prove others == @db.release_ids().filter(id => id != gone)
  detours = paths_avoiding(@db, gone)
  others.sum(id => @count_cut_off(id, gone, detours))
}

fn Finder.count_cut_off(self, id: Text, gone: Text, detours: [UpgradePath]) -> Int {
  proved require @db.has_release(id) and are_paths_avoiding(@db, gone, detours)
  claim result == @db.bug_numbers().count(bug => is_warned_only_through(@db, bug, id, gone))

  paths = detours.filter(path => path.to == id)
  bugs = @db.bugs.all().keys()
  prove bugs == @db.bug_numbers()
  bugs.count(bug => @is_cut_off(bug, id, gone, paths))
}

fn Finder.is_cut_off(self, bug: Int, id: Text, gone: Text, detours: [UpgradePath]) -> Bool {
  proved require @db.has_release(id)
  proved require every path in detours { path.to == id and avoids(@db, path, gone) }
  proved require every path: UpgradePath {
    if path.to == id and avoids(@db, path, gone) {
      any found in detours { found.from == path.from }
    }
  }

  claim result == is_warned_only_through(@db, bug, id, gone)

  @is_warned(bug, id) and not detours.any(path => @starts_fixed(bug, path))
}

fn paths_avoiding(db: State, gone: Text) -> List<UpgradePath> {
  claim are_paths_avoiding(db, gone, result)

  ids = db.releases.all().keys().filter(id => id != gone)
  upgrades = db.upgrades.all().keys().filter(((from, to)) => from != gone and to != gone)
  prove every id: Text { ids.has(id) == (db.has_release(id) and id != gone) }
  prove every upgrade: Upgrade {
    upgrades.has(upgrade)
      == (db.upgrade_list().has(upgrade) and upgrade.0 != gone and upgrade.1 != gone)
  }

  prove every path: UpgradePath {
    (ids.has(path.from) and path.follows(upgrades)) == avoids(db, path, gone)
  }

  upgrade_paths.all(ids, upgrades)
}

spec fn avoids(db: State, path: UpgradePath, gone: Text) -> Bool {
  db.has_release(path.from) and path.follows(db.upgrade_list()) and not path.stops.has(gone)
}

// Each goes round that release, and there's one between any two that can be joined without it.
spec fn are_paths_avoiding(db: State, gone: Text, paths: [UpgradePath]) -> Bool {
  (every path in paths { avoids(db, path, gone) }) and every path: UpgradePath {
    if avoids(db, path, gone) {
      any found in paths { found.from == path.from and found.to == path.to }
    }
  }
}

pub fn Finder.starts_fixed(self, bug: Int, path: UpgradePath) -> Bool {
  @db.job(bug, path.from).stage is :fixed
}
