// The upgrades that a phone is allowed to make, each from one release straight to another.
import calls
import server/backend { Tx }
import ./access
import ./state { State }

export mutation allow(edit db: State, edit tx: Tx, from: Text, to: Text) {
  lead = access.lead(tx, "allow an upgrade")
  _ = access.release(db, lead, from)
  _ = access.release(db, lead, to)
  if from == to {
    fail calls.invalid("A release can't be an upgrade of itself.")
  }

  db.upgrades.put((from, to), ())
}

export mutation withdraw(edit db: State, edit tx: Tx, from: Text, to: Text) {
  _ = access.lead(tx, "withdraw an upgrade")
  db.upgrades.remove((from, to))
}
