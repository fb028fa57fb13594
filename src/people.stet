// What leads do to people's accounts. They can demote or disable each other, but not themselves, so
// a lead is always left.
//
// Nothing here sets a password or an address, since whoever can do that can sign in as anyone, and
// read what's private to them. People choose their own passwords, by a link that's mailed to them.
import calls { Edit }
import fields
import server/backend { After, Staff, Tx }
import server/members
import server/password_reset
import ./account { UserName }
import ./account_mail
import ./jobs
import ./roles
import ./roles { Role }
import ./state { database, State }
import ./texts

// If the role went to whoever joined first, a stranger could take over a new server. If no lead
// can sign in, a new ADMIN_EMAIL adds another, who can then disable the old ones.
pub fn add_first_lead() {
  members.add_admin_from_env_with(
    "ADMIN_EMAIL",
    "ADMIN_PASSWORD",
    database,
    Role.lead.rank(),
    (draft, lead) => { draft.state.names.insert(lead.id, "Team lead") },
  )
}

pub data Person {
  key id: Text,
  name: UserName,
  email: Text,
  role: Role,
  is_invited: Bool,
  invited_by: UserName?,  // who last sent their invitation, while it's unused
  is_disabled: Bool,
  may_change: Bool,  // their role, or whether they're disabled
}

pub Person is fields.Fields

export query list(staff: Staff) -> List<Person> {
  db = database.state()
  database.members().list().items.map(member => Person {
    id: member.id,
    name: account.name_of(db, member.id),
    email: member.name,
    role: roles.with_rank(member.role),
    is_invited: member.invited,
    invited_by: db.senders.get(member.id).map(id => account.name_of(db, id)),
    is_disabled: member.disabled,
    may_change: member.id != staff.id,
  })
}

// Adds a member, and mails them a link. Until they've used it, inviting them again sends a new one.
// Checking the mail settings needs a port, which a transaction can't use. So this returns `After`,
// and Invitation's `save` is the transaction.
export mutation invite(
  _: Staff,
  shown: List<Invitee>,
  name: UserName,
  email: Text,
  role: Role,
) -> After<Invitation, ()> {
  texts.check_name(name)
  account_mail.check_can_send()
  After(Invitation { shown, name, email, role })
}

// Inviting someone again can change their role, so the page says who it showed as invited.
pub data Invitee { id: Text, role: Role }

data Invitation { shown: List<Invitee>, name: UserName, email: Text, role: Role }

Invitation is backend.Change {
  fn save(self, staff: Staff, edit db: State, edit tx: Tx) {
    member = password_reset.invite(edit tx, @email, members.as_staff(staff), database)
    if member.role != @role.rank() {
      // A new member starts out waiting.
      shown = @shown.first_where(it => it.id == member.id)?.role else :waiting
      change_role(staff, db, edit tx, member.id, shown, @role)
    }

    db.names.put(member.id, @name)
    db.senders.put(member.id, staff.id)
  }
}

// Removes someone who hasn't accepted, which ends their link and frees their address.
export mutation withdraw(staff: Staff, edit db: State, edit tx: Tx, id: Text) {
  remove_invitation(staff, edit db, edit tx, id)
}

fn remove_invitation(staff: Staff, edit db: State, edit tx: Tx, id: Text) {
  members.withdraw_invitation(edit tx, id, members.as_staff(staff), database)
  db.names.remove(id)
  db.senders.remove(id)
}

// An invitation that went with its sender, and all that it takes to send it again.
pub data Withdrawn { name: UserName, email: Text, role: Role }

// Otherwise a former lead could come back by an invitation to another address of theirs.
fn withdraw_all_from(
  staff: Staff,
  edit db: State,
  edit tx: Tx,
  sender_id: Text,
) -> List<Withdrawn> {
  var withdrawn = List<Withdrawn>()
  for id in db.senders.all().keys().filter(id => db.senders.get(id) == sender_id) {
    member = tx.members.get(id) else panic("a sender's row goes with its invitation")
    role = roles.with_rank(member.role)
    withdrawn.push(Withdrawn { name: account.name_of(db, id), email: member.name, role })
    remove_invitation(staff, edit db, edit tx, id)
  }

  withdrawn
}

// This is a record so that a refusal can name its field.
pub data Naming { name: UserName }

// The history shows present names, so whoever could choose theirs could sign as anyone.
export mutation rename(
  _: Staff,
  edit db: State,
  edit tx: Tx,
  id: Text,
  change: Edit<Naming>,
) -> Naming {
  if tx.members.get(id) is none { fail calls.not_found() }
  naming = change.over(Naming { name: account.name_of(db, id) })
  texts.check_name(naming.name)
  db.names.put(id, naming.name)
  naming
}

export mutation set_role(
  staff: Staff,
  edit db: State,
  edit tx: Tx,
  id: Text,
  shown: Role,
  role: Role,
) -> List<Withdrawn> {
  change_role(staff, db, edit tx, id, shown, role)
  if role is :waiting { jobs.free_all(edit db, edit tx, id) }
  if role is :lead { [] } else { withdraw_all_from(staff, edit db, edit tx, id) }
}

// Every change of role comes through here, as main.stet claims. `shown` is the role that the lead's
// screen had, so that a late press can't undo another lead's.
pub fn change_role(staff: Staff, db: State, edit tx: Tx, id: Text, shown: Role, role: Role) {
  claim if succeeds {
    (old tx).members.get(id) is some(was) and roles.with_rank(was.role) == shown
  }

  member = tx.members.get(id) else fail calls.not_found()
  current = roles.with_rank(member.role)
  if current != shown {
    name = account.name_of(db, id)
    fail calls.invalid("Nothing was changed, since {name}'s role is now {current.name}.")
      .with_code("changed_elsewhere")
  }

  members.set_role(edit tx, id, role.rank(), members.as_staff(staff), database)
}

// For someone who has left. They're signed out and can't sign in, and their rows stay.
export mutation set_disabled(
  staff: Staff,
  edit db: State,
  edit tx: Tx,
  id: Text,
  is_disabled: Bool,
) -> List<Withdrawn> {
  if is_disabled {
    members.disable(edit tx, id, members.as_staff(staff), database)
    jobs.free_all(edit db, edit tx, id)
    withdraw_all_from(staff, edit db, edit tx, id)
  } else {
    members.enable(edit tx, id, members.as_staff(staff), database)
    []
  }
}
