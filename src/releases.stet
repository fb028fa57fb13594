// The releases that the team maintains.
import calls { Edit }
import graph
import server/backend { Tx, User }
import ../share/looks { appearance }
import ./access { Teammate }
import ./history
import ./move_rules { is_copy }
import ./roles
import ./screen_rules { stage_of }
import ./state { Ancestor, Job, State, is_direct_copy }
import ./texts

pub type ReleaseDetails = state.ReleaseDetails

// `upgrades_to` has the ids of the releases that are one upgrade away.
pub data Release { key id: Text, details: ReleaseDetails, upgrades_to: List<Text> }

pub fn shown(db: State, viewer: Teammate, id: Str) -> Release {
  claim succeeds == db.has_release(id)
  claim if succeeds {
    result.id == id and db.releases.row(id)?.details == result.details
  }

  Release {
    id,
    details: access.release(db, viewer, id).details,
    upgrades_to: access.upgrades(db, viewer).filter(it => it.0 == id).map(it => it.1),
  }
}

// The order in which they were added, except that each follows those that upgrade to it.
pub fn in_upgrade_order(db: State, viewer: Teammate) -> Map<Text, state.Release> {
  claim is_permutation(result.keys(), db.release_ids())
  claim every id, release in result { db.releases.row(id) == release }

  (saved, ids) = (access.releases(db, viewer), access.release_ids(db, viewer))
  downgrades = access.upgrades(db, viewer).map(((from, to)) => (to, from))
  order = graph.strongly_connected_components(ids, downgrades).flat_map(group => group.sorted())

  // The library's answer only sorts the releases, so that none can be lost whatever it is.
  Map.of(ids.sorted_by(id => order.find(id) else order.size), id => (id, saved[id]))
}

export query list(user: User, db: State) -> List<Release> {
  claim succeeds == roles.is_on_team(user.role)

  viewer = access.viewer(user)
  in_upgrade_order(db, viewer).map((id, _) => shown(db, viewer, id))
}

export mutation add(
  edit db: State,
  edit tx: Tx,
  details: ReleaseDetails,
  branched_from: Text? = none,
) -> Text {
  // A branch has a copy of each fix and ruling in its parent, and so of whatever those were copies
  // of.
  claim if succeeds and branched_from is some(parent_id) and (old db).has_no_loose_ends() {
    every bug: Int {
      every source_id: Text {
        is_copy(db, bug, result, source_id)
          == (stage_of(old db, bug, parent_id) is :fixed | :unaffected
            and (source_id == parent_id or is_copy(old db, bug, parent_id, source_id)))
      }
    }
  }

  lead = access.lead(tx, "add a release")
  id = tx.new_id()
  texts.check_name(details.name)
  check_name_is_free(db, lead, id, details.name)
  ancestors = if branched_from is some(parent_id) { lineage(db, lead, parent_id) } else { [] }
  db.releases.insert(id, state.Release { details, branched_from, ancestors })
  if branched_from is some(parent_id) { inherit(edit db, edit tx, lead, id, parent_id) }
  id
}

// That release, and then its ancestors.
fn lineage(db: State, lead: Teammate, id: Text) -> List<Ancestor> {
  release = access.release(db, lead, id)
  [Ancestor { id, name: release.details.name }] + release.ancestors
}

// A new branch has its parent's code, and so its fixes. Work that's under way there isn't in it.
fn inherit(edit db: State, edit tx: Tx, lead: Teammate, id: Text, parent_id: Text) {
  proved require id != parent_id
  claim if succeeds {
    every bug: Int { has_inherited(old db, db, id, parent_id, bug) }
  }

  (branch, parent) = (access.release(db, lead, id), access.release(db, lead, parent_id))
  bugs = db.bugs_touching(parent_id)
  for done, bug in bugs {
    invariant every i in 0..done { has_inherited(old db, db, id, parent_id, bugs[i]) }
    invariant every other: Int {
      has_inherited(old db, db, id, parent_id, other)
        or db.jobs.row((other, id)) == (old db).jobs.row((other, id))
    }

    invariant db.has_recorded_changes(old db)
    invariant every key: (Int, Text) {
      db.jobs.row(key) == (old db).jobs.row(key)
        or (key.1 == id and is_direct_copy(db.jobs.row(key), (old db).jobs.row((key.0, parent_id))))
    }

    job = access.job(db, lead, bug, parent_id)
    if job.stage.lacks_fix() { continue }
    db.jobs.put((bug, id), Job { ..job, times_copied: job.times_copied + 1 })
    history.record(
      edit db,
      edit tx,
      bug,
      :branched(branch.details.name, parent.details.name, job.stage),
    )
  }
}

spec fn has_inherited(was: State, db: State, id: Text, parent_id: Text, bug: Int) -> Bool {
  if stage_of(was, bug, parent_id) is :fixed | :unaffected {
    is_direct_copy(db.jobs.row((bug, id)), was.jobs.row((bug, parent_id)))
  } else {
    db.jobs.row((bug, id)) == was.jobs.row((bug, id))
  }
}

export mutation update(
  edit db: State,
  edit tx: Tx,
  id: Text,
  change: Edit<ReleaseDetails>,
) -> ReleaseDetails {
  lead = access.lead(tx, "edit a release")
  saved = access.release(db, lead, id)
  details = change.over(saved.details)

  // A name that an earlier version accepted may be kept.
  if details.name != saved.details.name {
    texts.check_name(details.name)
    check_name_is_free(db, lead, id, details.name)
  }

  db.releases.put(id, state.Release { ..saved, details })
  details
}

// A warning names its releases, so two that looked alike would make it useless.
fn check_name_is_free(db: State, lead: Teammate, id: Str, name: Str) {
  claim if succeeds {
    every other_id, other in db.releases.all().to_map() {
      other_id == id or other.details.name != name
    }
  }

  seen = appearance(name)
  for other_id, other in access.releases(db, lead) {
    if other_id != id and appearance(other.details.name) == seen {
      fail calls.invalid("There's already a release called {other.details.name}.", field: "name")
    }
  }
}
