// What has happened to each bug, and the notes that people have written about it.
import server/backend { Tx, User }
import ./access
import ./account
import ./roles
import ./state { Event, State }
import ./texts { Note }

pub type Deed = state.Deed

pub data Entry { key id: Text, author: Text, at: Moment, deed: Deed }

pub fn record(edit db: State, edit tx: Tx, bug: Int, take deed: Deed) {
  claim every other: Int {
    db.event_count(other) == (old db).event_count(other) + if other == bug { 1 } else { 0 }
  }

  event = Event { author_id: tx.user_id, at: tx.now, deed }
  db.history.insert((bug, tx.new_id()), access.for_team(event))
}

// The newest comes first.
export query of_bug(user: User, db: State, bug: Int) -> List<Entry> {
  claim succeeds == roles.is_on_team(user.role)

  access.history(db, access.viewer(user), bug).map(((id, event)) => {
    Entry { id, author: account.name_of(db, event.author_id), at: event.at, deed: event.deed }
  })
}

export mutation add_note(edit db: State, edit tx: Tx, bug: Int, note: Note) {
  _ = access.bug(db, access.actor(tx), bug)
  record(edit db, edit tx, bug, :noted(note))
}
