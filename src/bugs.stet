// Filing, editing and removing bugs, which only a lead does.
import calls { Edit, Seen }
import server/backend { Tx, User }
import ./access { Teammate }
import ./history
import ./roles
import ./screen_rules { stage_of }
import ./state { Job, State }
import ./texts

pub type BugDetails = state.BugDetails

// The page sends the releases that the bug doesn't affect, and not those that it does. So one that
// was added while the form was open counts as affected, and isn't ruled out unseen.
export mutation add(
  edit db: State,
  edit tx: Tx,
  unaffected: List<Text>,
  details: BugDetails,
) -> Int {
  // A new bug is open in every release but those that the lead ruled out.
  claim if succeeds and (old db).has_no_loose_ends() {
    db.has_bug(result) and every id in db.release_ids() {
      stage_of(db, result, id) == if unaffected.has(id) { :unaffected } else { :open }
    }
  }

  lead = access.lead(tx, "file a bug")
  texts.check_title(details.title)
  releases = access.releases(db, lead)
  if releases.all((id, _) => unaffected.has(id)) {
    fail calls.invalid("Choose at least one release that the bug affects.")
  }

  db.last_bug += 1
  bug = copy db.last_bug
  db.bugs.insert(bug, access.for_team(state.Bug { details, filed_at: tx.now }))
  history.record(edit db, edit tx, bug, :filed)
  for id, release in releases {
    invariant db.has_recorded_changes(old db)

    if not unaffected.has(id) { continue }
    db.jobs.put((bug, id), Job { stage: :unaffected, since: tx.now })
    history.record(edit db, edit tx, bug, :moved(:declare_unaffected, release.details.name, ""))
  }

  bug
}

export mutation update(
  edit db: State,
  edit tx: Tx,
  bug: Int,
  change: Edit<BugDetails>,
) -> BugDetails {
  saved = access.bug(db, access.lead(tx, "edit a bug"), bug)
  details = change.over(saved.details)

  // A title that an earlier version accepted may be kept.
  if details.title != saved.details.title { texts.check_title(details.title) }
  if details != saved.details { history.record(edit db, edit tx, bug, :edited) }
  db.bugs.put(bug, access.for_team(state.Bug { ..saved, details }))
  details
}

// What the lead is asked before a bug is deleted. A history is only added to, so its size tells
// whether it has grown.
pub data Deletion { bug: Int, details: BugDetails, events: Int }

export query deletion(user: User, db: State, bug: Int) -> Deletion {
  claim succeeds == (roles.is_lead(user.role) and db.has_bug(bug))
  claim if succeeds { result.bug == bug and is_true_deletion(db, result) }

  deletion_of(db, access.only_lead(access.viewer(user), "delete a bug"), bug)
}

fn deletion_of(db: State, lead: Teammate, bug: Int) -> Deletion {
  details = access.bug(db, lead, bug).details
  Deletion { bug, details, events: access.history_size(db, lead, bug) }
}

spec fn is_true_deletion(db: State, asked: Deletion) -> Bool {
  access.saved_bug(db, asked.bug)?.details == asked.details
    and db.event_count(asked.bug) == asked.events
}

export mutation remove(edit db: State, edit tx: Tx, seen: Seen<Deletion>) {
  claim succeeds == (roles.is_lead(old tx.role) and is_true_deletion(old db, seen.value))

  bug = seen.value.bug
  seen.check_unchanged(deletion_of(db, access.lead(tx, "delete a bug"), bug))
  for key in db.jobs.all().under(bug).keys() { db.jobs.remove(key) }
  for key in db.history.all().under(bug).keys() { db.history.remove(key) }
  db.bugs.remove(bug)
}
