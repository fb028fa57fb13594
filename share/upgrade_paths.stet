// Finds where a phone can get to by upgrading, in any number of steps. Upgrades may form loops.

// The ids of the release that a phone leaves, and of the one that it gets.
pub type Upgrade = (Text, Text)

// `stops` has each release on the way, including both ends.
pub data UpgradePath { from: Text, to: Text, stops: List<Text> }

// This defines "reachable by upgrades" for all of the claims.
pub spec fn UpgradePath.follows(self, upgrades: [Upgrade]) -> Bool {
  @stops.size > 0
    and @stops[0] == @from
    and @stops[@stops.size - 1] == @to
    and every i in 1..@stops.size { upgrades.has((@stops[i - 1], @stops[i])) }
}

// Returns a shortest path from each release to each one that it reaches, counting itself.
pub fn all(releases: [Text], upgrades: [Upgrade]) -> List<UpgradePath> {
  claim every path in result { releases.has(path.from) and path.follows(upgrades) }
  claim every path: UpgradePath {
    if releases.has(path.from) and path.follows(upgrades) {
      any found in result { found.from == path.from and found.to == path.to }
    }
  }

  var paths = List<UpgradePath>()
  for start in releases { paths.append(starting_at(start, upgrades)) }
  paths
}

// A breadth-first search, in which the paths from `done` onward are still to be extended.
fn starting_at(start: Text, upgrades: [Upgrade]) -> List<UpgradePath> {
  claim every path in result { path.from == start and path.follows(upgrades) }
  claim every path: UpgradePath {
    if path.from == start and path.follows(upgrades) { ends_at(result, path.to) }
  }

  var paths: List<UpgradePath> = [UpgradePath { from: start, to: start, stops: [start] }]
  var done = 0
  while done < paths.size {
    invariant 0 <= done <= paths.size and ends_at(paths, start)
    invariant every path in paths { path.from == start and path.follows(upgrades) }
    invariant every i in 0..done { is_extended(paths, paths[i].to, upgrades) }

    extend(edit paths, copy paths[done], upgrades)
    done += 1
  }

  prove every path: UpgradePath {
    if path.from == start and path.follows(upgrades) { ends_at(paths, path.to) }
  } by {
    if path.from == start and path.follows(upgrades) {
      reaches_stop(paths, upgrades, path, path.stops.size - 1)
    }
  }

  paths
}

// Adds a path to each release that's one upgrade beyond `path`, and has none yet.
fn extend(edit paths: List<UpgradePath>, path: UpgradePath, upgrades: [Upgrade]) {
  proved require path.follows(upgrades)
  claim paths.size >= (old paths).size and every i, kept in old paths { identical(paths[i], kept) }
  claim every i in (old paths).size..paths.size {
    paths[i].from == path.from and paths[i].follows(upgrades)
  }

  claim is_extended(paths, path.to, upgrades)

  for (from, to) in upgrades {
    if from == path.to and not ends_at(paths, to) {
      paths.push(UpgradePath { from: path.from, to, stops: path.stops + [to] })
    }
  }
}

fn ends_at(paths: [UpgradePath], release: Text) -> Bool { paths.any(path => path.to == release) }

spec fn is_extended(paths: [UpgradePath], release: Text, upgrades: [Upgrade]) -> Bool {
  every upgrade in upgrades {
    if upgrade.0 == release { ends_at(paths, upgrade.1) }
  }
}

// Once every path has been extended, no series of upgrades leads anywhere new.
proof fn reaches_stop(paths: [UpgradePath], upgrades: [Upgrade], path: UpgradePath, stop: Int) {
  require every found in paths { is_extended(paths, found.to, upgrades) }
  require path.follows(upgrades) and ends_at(paths, path.from) and 0 <= stop < path.stops.size
  claim ends_at(paths, path.stops[stop])

  if stop > 0 { reaches_stop(paths, upgrades, path, stop - 1) }
}
