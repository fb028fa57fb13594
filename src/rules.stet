// The rules that every change has to follow. Nothing is saved if one is broken.
part of state

pub State is saved_state.Stored {
  keeps_members = true
  keeps_jobs = true
  staff_role = Role.lead.rank()  // An export that takes `Staff` is only for leads.

  // These are also proved for every mutation, including any that's added later. For that, each has
  // to be stated here, and not in a helper.
  fn rules(before: State, after: State, edit tx: saved_state.Tx) {
    State { names, senders, releases, upgrades, bugs, last_bug: _, jobs, history } = after
    is_lead = roles.is_lead(tx.role)

    // Someone who joins has no name yet, and chooses their own.
    is_joining =
      names.all_changes(before.names, (user_id, was, _) => was is none and user_id == tx.user_id)
    kept_names = tx.keeps_rule("only a lead changes anyone's name", is_lead or is_joining)
    proved require kept_names

    // This is only checked, since the accounts are the library's. It reads every row, because a
    // change to an account needn't touch this table.
    has_senders = senders.all().values().all(id => {
      tx.members.get(id) is some(sender) and roles.is_lead(sender.role) and not sender.disabled
    })

    tx.guard_rule("an unused invitation's sender is a lead who isn't disabled", has_senders)

    is_same_plan = releases.all_changes(before.releases, (_, _, _) => false)
      and upgrades.all_changes(before.upgrades, (_, _, _) => false)
      and bugs.all_changes(before.bugs, (_, _, _) => false)
    kept_plan =
      tx.keeps_rule("only a lead can change releases, upgrades and bugs", is_lead or is_same_plan)
    proved require kept_plan

    // A warning knows its releases only by name.
    has_own_names = releases.all_changes(before.releases, (id, was, now) => {
      release = now else return true
      if was?.details.name == release.details.name { return true }
      releases.all()
        .to_map()
        .all((other_id, other) => other_id == id or other.details.name != release.details.name)
    })

    kept_own_names = tx.keeps_rule("no release is given another's name", has_own_names)
    proved require kept_own_names

    is_no_ruling = jobs.all_changes(before.jobs, (_, was, now) => {
      was?.stage != :unaffected and now?.stage != :unaffected
    })

    kept_rulings =
      tx.keeps_rule("only a lead says whether a release is affected", is_lead or is_no_ruling)
    proved require kept_rulings

    is_same_work = jobs.all_changes(before.jobs, (_, _, _) => false)
      and history.all_changes(before.history, (_, _, _) => false)
    kept_team = tx.keeps_rule(
      "only the team can change jobs or write notes",
      roles.is_on_team(tx.role) or is_same_work,
    )
    proved require kept_team

    // Together, the next three keep a job with one engineer at a time.
    only_free_jobs = jobs.all_changes(before.jobs, (_, was, now) => {
      engineer_id = holder(now, :claimed) else return true
      engineer_id == tx.user_id and (was?.stage else :open) == :open
    })

    kept_claims =
      tx.keeps_rule("nobody gets a job except by claiming it while it's free", only_free_jobs)
    proved require kept_claims

    only_by_holder = jobs.all_changes(before.jobs, (key, was, now) => {
      engineer_id = holder(now, :fixed) else return true
      (engineer_id == tx.user_id and holder(was, :claimed) == engineer_id)
        or is_inherited(before, after, key)
    })

    kept_fixes = tx.keeps_rule("only the engineer who has a job can mark it done", only_by_holder)
    proved require kept_fixes

    only_own_jobs = jobs.all_old_rows(
      before.jobs,
      job => job.engineer_id is none or job.engineer_id == tx.user_id,
    )
    kept_own_jobs =
      tx.keeps_rule("only a lead can change someone else's job", is_lead or only_own_jobs)
    proved require kept_own_jobs

    // Nobody claims a job while it's shelved. This is only proved, since to check it here, the
    // rules would have to look inside private rows.
    if not tx.skips_proof {
      proved require every key: (Int, Text) {
        if after.jobs.row(key)?.stage == :claimed {
          not screen_rules.is_shelved(before, key.0, key.1)
        }
      }
    }

    // This is only checked. A proof would have to know that a removed release's id isn't used
    // again.
    leaves_no_copy = jobs.all_changes(before.jobs, ((bug, release_id), was, _) => {
      was is none or not releases.has(release_id) or not has_copy(after, bug, release_id)
    })

    tx.guard_rule("no copy outlasts the fix or ruling that it was taken from", leaves_no_copy)

    only_added =
      history.all_changes(before.history, (key, was, _) => was is none or not bugs.has(key.0))
    kept_history =
      tx.keeps_rule("a bug's history is only added to, until the bug is deleted", only_added)
    proved require kept_history

    // Only a job that nobody had claimed, fixed or ruled on can go with its release unrecorded.
    is_recorded = jobs.all_changes(before.jobs, ((bug, release_id), was, _) => {
      history.count_under(bug) > before.history.count_under(bug)
        or not bugs.has(bug)
        or (was?.stage == :open and not releases.has(release_id))
    })

    kept_record = tx.keeps_rule("a change to a job adds to its bug's history", is_recorded)
    proved require kept_record

    // No mutation leaves a loose end, so none relies on the checks below to stop it.
    if not tx.skips_proof {
      proved require if before.has_no_loose_ends() { after.has_no_loose_ends() }
    }
  }

  // These are checked on every change, and at a start on rows that another build saved.
  fn invariants(before: State, after: State, edit checks: saved_state.Checks) {
    State { releases, upgrades, bugs, jobs, history, .. } = after
    joins_releases = upgrades.all_changes(before.upgrades, (upgrade, _, row) => {
      row is none
        or (upgrade.0 != upgrade.1 and releases.has(upgrade.0) and releases.has(upgrade.1))
    })

    checks.guard_rule("an upgrade joins two different releases", joins_releases)

    leaves_nothing = releases.all_changes(before.releases, (id, _, release) => {
      release is not none
        or (after.upgrades_touching(id).is_empty() and after.bugs_touching(id).is_empty())
    })

    checks.guard_rule("nothing refers to a release that was removed", leaves_nothing)

    has_parents = jobs.all_changes(
      before.jobs,
      (key, _, job) => job is none or (bugs.has(key.0) and releases.has(key.1)),
    )
    checks.guard_rule("a job's bug and release exist", has_parents)

    has_bug =
      history.all_changes(before.history, (key, _, event) => event is none or bugs.has(key.0))
    checks.guard_rule("an event's bug exists", has_bug)

    leaves_no_rows = bugs.all_changes(before.bugs, (number, _, bug) => {
      bug is not none or (jobs.count_under(number) == 0 and history.count_under(number) == 0)
    })

    checks.guard_rule("nothing refers to a bug that was deleted", leaves_no_rows)

    // Those checks miss nothing, so a server can't start on rows that have a loose end.
    proved require if before.has_no_loose_ends() and checks.have_passed() {
      after.has_no_loose_ends()
    }
  }
}

// No upgrade, job or event refers to something that's gone, and no release upgrades to itself.
pub spec fn State.has_no_loose_ends(self) -> Bool {
  (every upgrade: Upgrade {
    if @upgrades.row(upgrade) is not none {
      upgrade.0 != upgrade.1 and @has_release(upgrade.0) and @has_release(upgrade.1)
    }
  })
    and (every key: (Int, Text) {
      if @jobs.row(key) is not none { @has_bug(key.0) and @has_release(key.1) }
    })
    and every key: (Int, Text) {
      if @history.row(key) is not none { @has_bug(key.0) }
    }
}

pub proof fn new_state_has_no_loose_ends() { claim State {}.has_no_loose_ends() }

// What a loop that edits jobs has to keep true, for the rule that each change is recorded.
pub spec fn State.has_recorded_changes(self, since: State) -> Bool {
  (every bug: Int { @event_count(bug) >= since.event_count(bug) }) and every key: (Int, Text) {
    @jobs.row(key) == since.jobs.row(key) or @event_count(key.0) > since.event_count(key.0)
  }
}

pub spec fn State.event_count(self, bug: Int) -> Int { @history.count_in(:under(bug)) }

// Returns the job's engineer, if it's in that stage.
fn holder(job: Job?, stage: Stage) -> Text? {
  if job?.stage == stage { job?.engineer_id } else { none }
}

// Whether a job is in a release that's being branched now, and is a copy of its parent's.
fn is_inherited(before: State, after: State, key: (Int, Text)) -> Bool {
  (bug, release_id) = key
  parent_id = after.releases.get(release_id)?.branched_from else return false
  not before.releases.has(release_id)
    and is_direct_copy(after.jobs.get(key), before.jobs.get((bug, parent_id)))
}

pub fn is_direct_copy(job: Job?, source: Job?) -> Bool {
  job is some(taken)
    and source is some(original)
    and taken.times_copied == original.times_copied + 1
    and (Job { ..taken, times_copied: original.times_copied }) == original
}

fn has_copy(db: State, bug: Int, source_id: Text) -> Bool {
  db.jobs.all().under(bug).to_list().any(((key, job)) => {
    db.releases.get(key.1) is some(release)
      and any i, ancestor in release.ancestors { i < job.times_copied and ancestor.id == source_id }
  })
}
