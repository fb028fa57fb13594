// What the server saves, and the rules that it follows. Rows are held in memory, and each change is
// synced to a log on disk before the reply is sent.
import unicode
import server/members
import server/saved_state
import server/store
import ../share/upgrade_paths { Upgrade }
import ./roles { Role }

// A form shows the message that follows each `where`.
pub type UserName = Text
  where not it.is_blank() and it.char_count() <= 100, "Enter a name of up to 100 characters."

pub type ReleaseName = Text
  where not unicode.trim(it).is_empty() and it.char_count() <= 24,
    "Enter a name of up to 24 characters."

pub type ShortText = Text where it.char_count() <= 80, "Keep this to 80 characters."

pub data ReleaseDetails { name: ReleaseName, kernel: ShortText = "", phones: ShortText = "" }

pub data Release { details: ReleaseDetails }

pub type State {
  // By user id. Show these to others, and not email addresses.
  pub names: store.Table<Text, UserName> = store.Table(),
  pub releases: store.Table<Text, Release> = store.Table(),  // by id
  pub upgrades: store.Table<Upgrade, ()> = store.Table(),
}

pub State is store.Tables

pub fn State.upgrades_touching(self, release_id: Str) -> List<Upgrade> {
  @upgrades.all().keys().filter(((from, to)) => from == release_id or to == release_id)
}

pub const database = saved_state.Database<State>.new()

// Users sign in with an email address that they've shown is theirs. Their session is in a cookie.
pub const store_options: saved_state.Options = saved_state.Options {
  members: members.Options {
    token_transport: :cookie,
    names: :confirmed_emails,
    top_role: Role.lead.rank(),  // so that a lead who leaves can be removed by another
  },
}

pub State is saved_state.Stored {
  keeps_members = true
  keeps_jobs = true
  staff_role = Role.lead.rank()  // An export that takes `Staff` is only for leads.

  // This runs after every change, and nothing is saved if a rule is broken. Each is also proved for
  // every mutation, including any that's added later.
  fn rules(before: State, after: State, edit tx: saved_state.Tx) {
    State { names, releases, upgrades } = after
    is_lead = roles.is_lead(tx.role)

    only_own_name = names.all_changes(before.names, (user_id, _, _) => user_id == tx.user_id)
    kept_names = tx.keeps_rule("only a lead can set someone else's name", is_lead or only_own_name)
    proved require kept_names

    is_same_plan = releases.all_changes(before.releases, (_, _, _) => false)
      and upgrades.all_changes(before.upgrades, (_, _, _) => false)
    kept_plan =
      tx.keeps_rule("only a lead can change releases and upgrades", is_lead or is_same_plan)
    proved require kept_plan
  }

  fn invariants(before: State, after: State, edit checks: saved_state.Checks) {
    State { releases, upgrades, .. } = after
    joins_releases = upgrades.all_changes(before.upgrades, (upgrade, _, row) => {
      row is none
        or (upgrade.0 != upgrade.1 and releases.has(upgrade.0) and releases.has(upgrade.1))
    })

    checks.guard_rule("an upgrade joins two different releases", joins_releases)

    leaves_nothing = releases.all_changes(before.releases, (id, _, release) => {
      release is not none or after.upgrades_touching(id).is_empty()
    })

    checks.guard_rule("nothing refers to a release that was removed", leaves_nothing)
  }
}
