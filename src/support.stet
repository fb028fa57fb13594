// How much of the work each release still gets. The lead is asked before that changes.
import calls { Seen }
import server/backend { Tx, User }
import ../share/upgrade_paths { UpgradePath }
import ../share/work { Severity, Stage, Support }
import ./access { Teammate }
import ./account
import ./roles
import ./screen_rules { is_at_risk, is_shelved_under, is_uncovered_under, stage_of }
import ./state { State, SupportChange }
import ./texts { Reason }
import ./warnings { Finder, brings_bug_back }

// This isn't part of releases.Release, where a change to it would stop a removal.
pub data Standing { key release_id: Text, support: Support, last_change: LastChange? }
pub data LastChange { author: Text, at: Moment, reason: Text }

export query list(user: User, db: State) -> List<Standing> {
  claim succeeds == roles.is_on_team(user.role)

  access.releases(db, access.viewer(user)).map((id, release) => Standing {
    release_id: id,
    support: release.support,
    last_change: release.support_change.map(it => {
      LastChange { author: account.name_of(db, it.author_id), at: it.at, reason: it.reason }
    }),
  })
}

// The jobs that would be shelved and aren't yet, those that would come back, and the uncovered ones
// that would stay because they're claimed or warned.
pub data Figures { shelved: Int, back: Int, staying: Int }

// What the lead is asked. With `revision`, any change of support since stops theirs, even one that
// has been undone.
pub data Question { release_id: Text, from: Support, to: Support, revision: Int, figures: Figures }

export query question(user: User, db: State, id: Text, to: Support) -> Question {
  claim succeeds == (roles.is_lead(user.role) and is_a_change(db, id, to))
  claim if succeeds {
    is_true_question(db, result) and result.release_id == id and result.to == to
  }

  lead = access.only_lead(access.viewer(user), "change a release's support")
  asked = question_about(db, lead, id, to)
  check_is_a_change(asked)
  asked
}

export mutation confirm(edit db: State, edit tx: Tx, seen: Seen<Question>, reason: Reason) {
  spec asked = seen.value
  claim succeeds
    == (roles.is_lead(old tx.role)
      and is_a_change(old db, asked.release_id, asked.to)
      and is_true_question(old db, asked))
  claim if succeeds { is_changed(old db, db, old tx, asked, reason) }

  // The harm that this is meant to avoid: no warning is silenced, and none is raised.
  claim if succeeds {
    every bug: Int {
      every path: UpgradePath {
        brings_bug_back(db, bug, path) == brings_bug_back(old db, bug, path)
      }
    }
  }

  lead = access.lead(tx, "change a release's support")
  Question { release_id, to, .. } = seen.value
  current = question_about(db, lead, release_id, to)
  seen.check_unchanged(current)
  check_is_a_change(current)
  change = SupportChange { author_id: lead.id, at: tx.now, reason, revision: current.revision + 1 }
  saved = access.release(db, lead, release_id)
  db.releases.put(release_id, state.Release { ..saved, support: to, support_change: change })
}

// Otherwise the reason for the last real change would be lost.
fn check_is_a_change(asked: Question) {
  if asked.from == asked.to {
    fail calls.invalid("Its support is already {asked.to.label}.", field: "support")
  }
}

fn question_about(db: State, lead: Teammate, id: Text, to: Support) -> Question {
  claim succeeds == db.has_release(id)
  claim if succeeds {
    is_true_question(db, result) and result.release_id == id and result.to == to
  }

  release = access.release(db, lead, id)
  from = release.support
  figures = figures_for(Finder(db), lead, id, from, to)
  Question { release_id: id, from, to, revision: release.support_change?.revision else 0, figures }
}

fn figures_for(finder: Finder, lead: Teammate, id: Text, from: Support, to: Support) -> Figures {
  proved require finder.db.has_release(id)
  claim succeeds and are_true_figures(finder.db, id, from, to, result)

  jobs = access.bug_numbers(finder.db, lead).map(bug => stake_in(finder, lead, bug, id))
  prove jobs.map(job => job.bug) == finder.db.bug_numbers()
  prove every job in jobs { is_true_stake(finder.db, id, job) }
  Figures {
    shelved: jobs.count(job => job.is_shelved_under(to) and not job.is_shelved_under(from)),
    back: jobs.count(job => job.is_shelved_under(from) and not job.is_shelved_under(to)),
    staying: jobs.count(
      job => not to.covers(job.severity) and (job.stage is :claimed or job.is_warned)
    ),
  }
}

// What decides how a change of support would affect one job.
data Stake { bug: Int, severity: Severity, stage: Stage, is_warned: Bool }

fn stake_in(finder: Finder, lead: Teammate, bug: Int, id: Text) -> Stake {
  proved require finder.db.has_bug(bug) and finder.db.has_release(id)
  claim succeeds and result.bug == bug and is_true_stake(finder.db, id, result)

  Stake {
    bug,
    severity: access.bug(finder.db, lead, bug).details.severity,
    stage: access.job(finder.db, lead, bug, id).stage,
    is_warned: finder.is_warned(bug, id),
  }
}

spec fn is_true_stake(db: State, id: Text, job: Stake) -> Bool {
  access.saved_bug(db, job.bug)?.details.severity == job.severity
    and job.stage == stage_of(db, job.bug, id)
    and job.is_warned == is_at_risk(db, job.bug, id)
}

fn Stake.is_shelved_under(self, support: Support) -> Bool {
  support.shelves(@severity, @stage, @is_warned)
}

spec fn is_a_change(db: State, id: Text, to: Support) -> Bool {
  db.releases.row(id) is some(release) and release.support != to
}

// The support is the release's latest, and the figures are right.
spec fn is_true_question(db: State, asked: Question) -> Bool {
  db.releases.row(asked.release_id) is some(release)
    and asked.from == release.support
    and asked.revision == (release.support_change?.revision else 0)
    and are_true_figures(db, asked.release_id, asked.from, asked.to, asked.figures)
}

spec fn are_true_figures(
  db: State,
  id: Text,
  from: Support,
  to: Support,
  figures: Figures,
) -> Bool {
  opaque
  bugs = db.bug_numbers()
  figures.shelved == bugs.count(
    bug => is_shelved_under(db, bug, id, to) and not is_shelved_under(db, bug, id, from)
  )
    and figures.back == bugs.count(
      bug => is_shelved_under(db, bug, id, from) and not is_shelved_under(db, bug, id, to)
    )
    and figures.staying == bugs.count(bug => {
      is_uncovered_under(db, bug, to)
        and (stage_of(db, bug, id) is :claimed or is_at_risk(db, bug, id))
    })
}

// The release has its new support, with who changed it, when and why. Nothing else has changed.
spec fn is_changed(was: State, db: State, tx: Tx, asked: Question, reason: Text) -> Bool {
  identical(db, State { ..was, releases: db.releases })
    and db.releases.differs_only_at(was.releases, asked.release_id)
    and was.releases.row(asked.release_id) is some(before)
    and db.releases.row(asked.release_id) is some(after)
    and after
      == (state.Release { ..before, support: asked.to, support_change: after.support_change })
    and after.support_change is some(change)
    and change.author_id == tx.user_id
    and change.at == tx.now
    and change.reason == reason
    and change.revision > asked.revision
}
