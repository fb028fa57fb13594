// The releases that the team maintains.
import calls { Edit, Seen }
import unicode
import server/backend { Tx, User }
import ./access { Teammate }
import ./state { State }

pub type ReleaseDetails = state.ReleaseDetails

pub data Release { key id: Text, details: ReleaseDetails }

export query list(user: User, db: State) -> List<Release> {
  access.releases(db, access.viewer(user))
    .map((id, saved) => Release { id, details: saved.details })
}

export mutation add(edit db: State, edit tx: Tx, details: ReleaseDetails) -> Text {
  lead = access.lead(tx, "add a release")
  id = tx.new_id()
  check_name_is_free(db, lead, id, details.name)
  db.releases.insert(id, state.Release { details })
  id
}

export mutation update(
  edit db: State,
  edit tx: Tx,
  id: Text,
  change: Edit<ReleaseDetails>,
) -> ReleaseDetails {
  lead = access.lead(tx, "edit a release")
  details = change.over(access.release(db, lead, id).details)
  check_name_is_free(db, lead, id, details.name)
  db.releases.put(id, state.Release { details })
  details
}

export mutation remove(edit db: State, edit tx: Tx, seen: Seen<Release>) {
  lead = access.lead(tx, "remove a release")
  id = seen.value.id
  seen.check_unchanged(Release { id, details: access.release(db, lead, id).details })
  db.releases.remove(id)
}

// A warning names its releases, so two that looked alike would make it useless.
fn check_name_is_free(db: State, lead: Teammate, id: Str, name: Str) {
  for other_id, other in access.releases(db, lead) {
    if other_id != id and unicode.name_key(other.details.name) == unicode.name_key(name) {
      fail calls.invalid("There's already a release called {other.details.name}.", field: "name")
    }
  }
}
