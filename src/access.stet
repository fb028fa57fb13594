// Who may see and do what. Queries and mutations get their rows from these functions, and don't
// test the caller themselves.
import calls
import server/backend { Tx, User }
import server/private_rows { Private }
import ../share/upgrade_paths { Upgrade }
import ./roles
import ./state { Bug, Job, Release, State }

// A caller who has been let in. Only this module can make one, so an export can't skip the check.
pub check Teammate { pub readonly id: Text, pub readonly is_lead: Bool }

fn teammate(id: Str, rank: Int) -> Teammate {
  if not roles.is_on_team(rank) {
    fail calls.forbidden("You have an account. Now ask the lead to let you in.")
  }

  Teammate { id, is_lead: roles.is_lead(rank) }
}

// The caller of a query.
pub fn viewer(user: User) -> Teammate { teammate(user.id, user.role) }

// The caller of a mutation.
pub fn actor(tx: Tx) -> Teammate { teammate(tx.user_id, tx.role) }

// The caller of a mutation that's only for leads. `deed` ends the refusal's sentence.
pub fn lead(tx: Tx, deed: Str) -> Teammate {
  caller = actor(tx)
  if not caller.is_lead { fail calls.forbidden("Only the lead can {deed}.") }
  caller
}

// ## Releases

// Oldest first, by id.
pub fn releases(db: State, _: Teammate) -> Map<Text, Release> { db.releases.all().to_map() }

pub fn release(db: State, _: Teammate, id: Str) -> Release {
  db.releases.get(id) else fail calls.not_found("That release has been removed.")
}

pub fn upgrades(db: State, _: Teammate) -> List<Upgrade> { db.upgrades.all().keys() }

// ## Bugs

// Every private row belongs to the team as a whole.
const team = "team"

pub fn for_team<T>(take row: T) -> Private<T> { Private(team, row) }

// This is the only way to look inside a private row, as main.stet claims.
pub fn open<T: Copy + Owned>(stored: Private<T>, _: Teammate) -> T {
  copy (stored.read(private_rows.read_as(team)) else panic("only for_team makes private rows"))
}

pub fn bug(db: State, viewer: Teammate, number: Int) -> Bug {
  stored = db.bugs.get(number)
    else fail calls.not_found("There's no bug #{number}. It may have been deleted.")
  open(stored, viewer)
}

// ## Jobs

pub fn job(db: State, _: Teammate, number: Int, release_id: Text) -> Job {
  db.job(number, release_id)
}
