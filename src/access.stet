// Who may see and do what. Queries and mutations get their rows from these functions, and don't
// test the caller themselves.
import calls
import server/backend { Tx, User }
import server/private_rows { Private }
import ../share/upgrade_paths { Upgrade }
import ../share/work { Move, Stage }
import ./account
import ./roles
import ./screen_rules
import ./state { Bug, Event, Job, Release, State }
import ./warnings { Finder }

// A caller who has been let in. Only this module can make one, so an export can't skip the check.
pub check Teammate { pub readonly id: Text, pub readonly is_lead: Bool }

fn teammate(id: Str, rank: Int) -> Teammate {
  if not roles.is_on_team(rank) {
    fail calls.forbidden("You have an account. Now ask the lead to let you in.")
      .with_code("waiting")
  }

  Teammate { id, is_lead: roles.is_lead(rank) }
}

// The caller of a query.
pub fn viewer(user: User) -> Teammate { teammate(user.id, user.role) }

// The caller of a mutation.
pub fn actor(tx: Tx) -> Teammate { teammate(tx.user_id, tx.role) }

// The caller of a mutation that's only for leads. `deed` ends the refusal's sentence.
pub fn lead(tx: Tx, deed: Str) -> Teammate { only_lead(actor(tx), deed) }

pub fn only_lead(take caller: Teammate, deed: Str) -> Teammate {
  if not caller.is_lead { fail calls.forbidden("Only the lead can {deed}.") }
  caller
}

// ## Releases

// Oldest first, by id.
pub fn releases(db: State, _: Teammate) -> Map<Text, Release> { db.releases.all().to_map() }

pub fn release_ids(db: State, _: Teammate) -> List<Text> { db.releases.all().keys() }

pub fn release(db: State, _: Teammate, id: Str) -> Release {
  db.releases.get(id) else fail calls.not_found("That release has been removed.")
}

pub fn upgrades(db: State, _: Teammate) -> List<Upgrade> { db.upgrades.all().keys() }

// ## Bugs

// Every private row belongs to the team as a whole.
const team = "team"

pub fn for_team<T>(take row: T) -> Private<T> { Private(team, row) }

// This is the only way to look inside a private row, as main.stet claims.
pub fn open<T: Copy + Owned>(stored: Private<T>, _: Teammate) -> T {
  copy (stored.read(private_rows.read_as(team)) else panic("only for_team makes private rows"))
}

// How claims read a bug. It never runs, so it needs no Teammate.
pub spec fn saved_bug(db: State, number: Int) -> Bug? {
  stored = try db.bugs.row(number)
  try stored.read(private_rows.read_as(team))
}

pub fn bug_numbers(db: State, _: Teammate) -> List<Int> { db.bugs.all().keys() }

pub fn bug(db: State, viewer: Teammate, number: Int) -> Bug {
  stored = db.bugs.get(number)
    else fail calls.not_found("There's no bug #{number}. It may have been deleted.")
  open(stored, viewer)
}

// Each event with its id, newest first.
pub fn history(db: State, viewer: Teammate, number: Int) -> List<(Text, Event)> {
  db.history.all().under(number).reversed().map(row => (row.key().1, open(row.value(), viewer)))
}

pub fn history_size(db: State, _: Teammate, number: Int) -> Int { db.history.count_under(number) }

// ## Jobs

pub fn has_job(db: State, _: Teammate, number: Int, release_id: Text) -> Bool {
  db.bugs.has(number) and db.releases.has(release_id)
}

pub fn job(db: State, _: Teammate, number: Int, release_id: Text) -> Job {
  db.job(number, release_id)
}

// The page offers just these, so it can't disagree with `job_to_move`.
pub fn moves(viewer: Teammate, saved: Job, is_shelved: Bool) -> List<Move> {
  Move.all.filter(move => may_make(viewer, move, saved) and not (move is :pick_up and is_shelved))
}

pub fn job_to_move(db: State, caller: Teammate, number: Int, release_id: Text, move: Move) -> Job {
  _ = bug(db, caller, number)
  _ = release(db, caller, release_id)
  saved = db.job(number, release_id)
  if not may_make(caller, move, saved) { fail calls.forbidden(refusal(db, caller, move, saved)) }
  if move is :pick_up { check_is_not_shelved(db, caller, number, release_id) }
  saved
}

fn check_is_not_shelved(db: State, caller: Teammate, number: Int, release_id: Text) {
  proved require db.has_bug(number) and db.has_release(release_id)
  claim fails == screen_rules.is_shelved(db, number, release_id)

  Release { details, support, .. } = release(db, caller, release_id)
  severity = bug(db, caller, number).details.severity
  if support.covers(severity) { return }  // Most claims needn't wait for the upgrades to be walked.

  is_warned = Finder(db).is_warned(number, release_id)
  if support.shelves(severity, db.job(number, release_id).stage, is_warned) {
    fail calls.forbidden(
      "This job is shelved: {details.name}'s support is {support.label}, and the job has no warning."
    )
  }
}

fn may_make(caller: Teammate, move: Move, saved: Job) -> Bool {
  // The rules would all hold if every move were refused, so these say that work can get done.
  claim if move is :pick_up and saved.stage is :open { result }
  claim if move is :mark_done and saved.stage is :claimed and saved.engineer_id == caller.id {
    result
  }

  is_legal(move, saved.stage, is_own: saved.engineer_id == caller.id, is_lead: caller.is_lead)
}

table is_legal(move: Move, stage: Stage, is_own: Bool, is_lead: Bool) -> Bool {
  :pick_up            | :open             | _    | _    => true
  :mark_done          | :claimed          | true | _    => true
  :give_back          | :claimed          | true | _    => true
  :give_back          | :claimed          | _    | true => true
  :reopen             | :fixed            | true | _    => true
  :reopen             | :fixed            | _    | true => true
  :declare_unaffected | :open or :claimed | _    | true => true
  :declare_affected   | :unaffected       | _    | true => true
  _                   | _                 | _    | _    => false
}

// Most refusals come from a screen that's behind, so this says how the job stands now.
fn refusal(db: State, caller: Teammate, move: Move, saved: Job) -> Text {
  if move is :declare_unaffected | :declare_affected and not caller.is_lead {
    return "Only the lead can say whether a release is affected."
  }

  engineer_id = saved.engineer_id else ""
  who_has: Text = if engineer_id == caller.id {
    "You've"
  } else {
    "{account.name_of(db, engineer_id)} has"
  }

  match saved.stage {
    :open => "This job is open, and nobody has claimed it."
    :claimed => "{who_has} claimed this job."
    :fixed => "{who_has} marked this job done."
    :unaffected => "The lead has declared this release unaffected."
  }
}
