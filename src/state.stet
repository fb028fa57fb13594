// What the server saves. rules.stet has the rules that every change to it follows.
part rules

import fields
import unicode
import server/members
import server/private_rows { Private }
import server/saved_state
import server/store
import ../share/upgrade_paths { Upgrade }
import ../share/work { Move, Severity, Stage, Support }
import ./move_rules { is_copy }
import ./roles { Role }
import ./screen_rules

// A form shows the message that follows each `where`. texts.stet has the full rule against blank
// text, and says why the tests for blanks here stay as they are.
pub type UserName = Text
  where not it.is_blank() and it.char_count() <= 100, "Enter a name of up to 100 characters."

pub type ReleaseName = Text
  where not unicode.trim(it).is_empty() and it.char_count() <= 24,
    "Enter a name of up to 24 characters."

pub type Title = Text
  where not unicode.trim(it).is_empty() and it.char_count() <= 120,
    "Enter a title of up to 120 characters."

pub type ShortText = Text where it.char_count() <= 80, "Keep this to 80 characters."
pub type Remark = Text where it.char_count() <= 200, "Keep this to 200 characters."
pub type LongText = Text where it.char_count() <= 4_000, "Keep this to 4,000 characters."

pub data ReleaseDetails { name: ReleaseName, kernel: ShortText = "", phones: ShortText = "" }

// `branched_from` is the id of the release whose fixes it started with, which may have gone since.
// `ancestors` has that one, then its parent, and so on, so that removing one loses no link.
//
// Both stay because both are saved, and they can differ. A branch that was listed before copies
// were followed has no ancestors, so `branched_from` is the only record of its parent. Copies are
// followed by `ancestors`, and the rule on inherited fixes in rules.stet reads `branched_from`.
pub data Release {
  details: ReleaseDetails,
  branched_from: Text? = none,
  ancestors: List<Ancestor> = [],
  support: Support = :full,
  support_change: SupportChange? = none,  // the last one
}

// `revision` goes up with each change to a release's support.
pub data SupportChange { author_id: Text, at: Moment, reason: Remark, revision: Int }

// The name is the one that it had when it was branched from, for once it has been removed.
pub data Ancestor { id: Text, name: Text }

pub data BugDetails {
  title: Title,
  severity: Severity = :medium,
  reference: ShortText = "",  // a CVE, or its id in another tracker
  description: LongText = "",
}

pub BugDetails is fields.Fields

pub data Bug { details: BugDetails, filed_at: Moment }

// A job has room for only one engineer: the one who has claimed it, or who fixed it.
pub data Job {
  stage: Stage = :open,
  engineer_id: Text? = none,
  remark: Remark = "",  // the fix's commit, or the reason for the stage
  since: Moment? = none,
  revision: Int = 0,       // goes up with each move
  times_copied: Size = 0,  // how many branches it has come down since it last moved
} where (engineer_id is not none) == (stage is :claimed | :fixed)

// A release goes by the name that it had, so that the history still reads well once it's removed.
pub type Deed =
  | filed
  | edited
  | noted(note: Text)
  | moved(move: Move, release: Text, remark: Text)
  | branched(release: Text, parent: Text, stage: Stage)
  | removed(release: Text, stage: Stage)

pub data Event { author_id: Text, at: Moment, deed: Deed }

pub type State {
  // By user id. Show these to others, and not email addresses.
  pub names: store.Table<Text, UserName> = store.Table(),

  // Who last sent each unused invitation, by the id of the person that it invites. One that was
  // sent before these were saved has no row.
  pub senders: store.Table<Text, Text> = store.Table(),

  pub releases: store.Table<Text, Release> = store.Table(),  // by id
  pub upgrades: store.Table<Upgrade, ()> = store.Table(),

  // By number. These describe holes that are still open on people's phones, so they're private.
  pub bugs: store.Table<Int, Private<Bug>> = store.Table(),
  pub last_bug: Int = 0,

  // By bug and release. A job that has no row is open, so none can be lost by never being added.
  pub jobs: store.Table<(Int, Text), Job> = store.Table(),

  // By bug, and then in the order that they happened.
  pub history: store.Table<(Int, Text), Private<Event>> = store.Table(),
}

pub State is store.Tables

// These are how claims read the tables.
pub spec fn State.release_ids(self) -> [Text] { @releases.entries().map(entry => entry.0) }
pub spec fn State.upgrade_list(self) -> [Upgrade] { @upgrades.entries().map(entry => entry.0) }
pub spec fn State.bug_numbers(self) -> [Int] { @bugs.entries().map(entry => entry.0) }
pub spec fn State.has_release(self, id: Text) -> Bool { @releases.row(id) is not none }
pub spec fn State.has_bug(self, number: Int) -> Bool { @bugs.row(number) is not none }

pub fn State.upgrades_touching(self, release_id: Str) -> List<Upgrade> {
  @upgrades.all().keys().filter(((from, to)) => from == release_id or to == release_id)
}

pub fn State.job(self, bug: Int, release_id: Text) -> Job {
  @jobs.get((bug, release_id)) else Job {}
}

// The releases whose jobs are copies of this one, directly or through other branches.
pub fn State.copies_of(self, bug: Int, source_id: Text) -> List<Text> {
  claim result == @release_ids().filter(id => is_copy(self, bug, id, source_id))

  @releases.all().keys().filter(id => @has_copied(bug, id, source_id))
}

pub fn State.copy_names(self, bug: Int, source_id: Text) -> List<Text> {
  claim every id: Text {
    if is_copy(self, bug, id, source_id) {
      @releases.row(id) is some(release) and result.has(release.details.name)
    }
  }

  claim every name in result {
    any id: Text {
      is_copy(self, bug, id, source_id) and @releases.row(id)?.details.name == name
    }
  }

  @copies_of(bug, source_id).map(id => {
    release = @releases.get(id) else panic("it has just been listed")
    Text(release.details.name)
  })
}

fn State.has_copied(self, bug: Int, id: Text, source_id: Text) -> Bool {
  claim result == is_copy(self, bug, id, source_id)

  place = @releases.read(id, release => release.ancestors.find_where(it => it.id == source_id))
  place is some(some(distance)) and distance < @job(bug, id).times_copied
}

// The bugs that have a saved job in this release.
pub fn State.bugs_touching(self, release_id: Str) -> List<Int> {
  claim every bug: Int {
    result.has(bug) == (@jobs.row((bug, release_id)) is not none)
  }

  claim every j in 0..result.size {
    every i in 0..j { result[i] != result[j] }
  }

  @jobs.all().keys().filter(key => key.1 == release_id).map(key => key.0)
}

pub const database = saved_state.Database<State>.new()

// Users sign in with an email address that they've shown is theirs. Their session is in a cookie.
pub const store_options: saved_state.Options = saved_state.Options {
  members: members.Options {
    token_transport: :cookie,
    names: :confirmed_emails,
    top_role: Role.lead.rank(),  // so that a lead who leaves can be removed by another
  },
}
