// The upgrades that a phone is allowed to make, each from one release straight to another.
import calls
import server/backend { Tx }
import ./access
import ./roles
import ./state { State }

export mutation allow(edit db: State, edit tx: Tx, from: Text, to: Text) {
  claim succeeds
    == (roles.is_lead(tx.role) and from != to and db.has_release(from) and db.has_release(to))
  claim if succeeds {
    db.upgrades.row((from, to)) is not none
      and db.upgrades.differs_only_at(old db.upgrades, (from, to))
  }

  lead = access.lead(tx, "allow an upgrade")
  _ = access.release(db, lead, from)
  _ = access.release(db, lead, to)
  if from == to {
    fail calls.invalid("A release can't be an upgrade of itself.")
  }

  db.upgrades.put((from, to), ())
}

export mutation withdraw(edit db: State, edit tx: Tx, from: Text, to: Text) {
  claim succeeds == roles.is_lead(tx.role)
  claim if succeeds {
    db.upgrades.row((from, to)) is none and db.upgrades.differs_only_at(old db.upgrades, (from, to))
  }

  _ = access.lead(tx, "withdraw an upgrade")
  db.upgrades.remove((from, to))
}
