// Plays generated steps against the server and against model.tests, and compares them after each.
import calls { Edit }
import server/scenarios { TestClient }
import ../share/work { Move, Severity, Support }
import ./main { play }
import ./model { Model, Who }
import ./model_screens { check_filters, check_screens }
import ./people
import ./releases { ReleaseDetails }
import ./removals
import ./team { Team, add_release, remark_for }
import ./users { id_of, role_change, signed_in }

// Chooses among the bugs or the releases that there are by then.
type Pick = Int where 0 <= it < 6

fn picked<T: Copy + Owned>(choices: [T], pick: Pick) -> T { choices[pick % choices.size] }

// Each Pick here is of a release.
type Work = make(Who, Move, Pick) | fix(Who, Pick) | allow(Pick, Pick) | withdraw(Pick, Pick)

type Step =
  | work(bug: Pick, Work)
  | file(Severity, unaffected: List<Pick>)
  | regrade(bug: Pick, Severity)
  | delete(bug: Pick)
  | add_release
  | branch(parent: Pick)
  | rename(release: Pick)
  | remove(release: Pick)
  | set_support(release: Pick, Support)
  | leave_and_return(is_ann: Bool, is_disabled: Bool)

// What can shelve a job, or bring one back.
type Shelving = work(bug: Pick, Work) | regrade(bug: Pick, Severity) | set_support(Pick, Support)

// What can happen to one bug's fixes and rulings, as releases are branched from one another.
type Branching = branch(Pick) | branch_newest | settle(Who, Pick) | undo(Who, Pick) | remove(Pick)

type Both { team: Team, model: Model = Model {}, names_given: Int = 0 }

fn Both.person(self, who: Who) -> TestClient {
  match who {
    :lead => @team.lead
    :ann => @team.ann
    :bo => @team.bo
  }
}

fn Both.bug(self, pick: Pick) -> Int { picked(@model.bugs.keys(), pick) }
fn Both.release(self, pick: Pick) -> Text { picked(@model.releases, pick) }

// Each sorts before the last, so that the order of the names isn't the order of the ids.
fn Both.new_name(edit self) -> Text {
  @names_given += 1
  "{99 - @names_given}"
}

fn Both.make(edit self, who: Who, move: Move, bug: Int, release: Text) {
  if @model.make(who, move, bug, release, remark_for(move)) {
    @team.make(@person(who), move, bug, release)
  } else {
    expect @team.make(@person(who), move, bug, release) fails e and e.kind is :forbidden
  }
}

fn Both.work(edit self, bug: Int, work: Work) {
  match work {
    :make(who, move, at) => @make(who, move, bug, @release(at))
    :fix(who, at) => for move in [Move.pick_up, Move.mark_done] {
      @make(who, move, bug, @release(at))
    }
    :allow(from, to) if @release(from) == @release(to) =>
      expect @team.allow(@release(from), @release(to)) fails e and e.kind is :invalid
    :allow(from, to) => {
      @team.allow(@release(from), @release(to))
      @model.upgrades.push((@release(from), @release(to)))
    }
    :withdraw(from, to) => {
      upgrade = (@release(from), @release(to))
      @team.withdraw(upgrade.0, upgrade.1)
      @model.upgrades.retain(it => it != upgrade)
    }
  }
}

fn Both.file(edit self, severity: Severity, unaffected: [Text]) {
  names = unaffected.map(name => name[..])
  match @model.file(severity, unaffected) {
    some(number) => expect @team.file("Bug {number}", severity, names) == number
    none => expect @team.file("Nowhere", severity, names) fails e and e.kind is :invalid
  }
}

fn Both.regrade(edit self, bug: Int, severity: Severity) {
  @team.regrade(bug, severity)
  @model.regrade(bug, severity)
}

fn Both.delete(edit self, bug: Int) {
  @team.lead.send(@team.deletion(bug))
  @model.bugs.retain((number, _) => number != bug)
}

fn Both.add_release(edit self, parent: Text?) {
  name = @new_name()
  parent_id = parent.map(it => copy @team.release(it).id)
  _ = @team.lead.send(Server.releases.add(ReleaseDetails { name }, parent_id))
  @model.add_release(name, parent)
}

fn Both.rename(edit self, was: Text) {
  (release, name) = (@team.release(was), @new_name())
  change = Edit.of(release.details, ReleaseDetails { name })
  _ = @team.lead.send(Server.releases.update(release.id, change))
  @model.rename(was, name)
}

fn Both.remove(edit self, release: Text) {
  @team.remove(release)
  @model.remove_release(release)
}

fn Both.set_support(edit self, release: Text, support: Support) {
  if support == @model.support(release) {
    expect @team.set_support(release, support) fails e and e.kind is :invalid
    return
  }

  expect @team.support_figures(release, support) == @model.support_figures(release, support)
  @team.set_support(release, support)
  @model.set_support(release, support)
}

// They come back so that later steps can use them, and mustn't get their jobs back.
fn Both.leave_and_return(edit self, who: Who, is_disabled: Bool) {
  id = id_of(@team.lead, who.name)
  for is_away in [true, false] {
    _ = @team.lead.send(
      if is_disabled {
        Server.people.set_disabled(id, is_away)
      } else {
        role_change(@team.lead, who.name, if is_away { :waiting } else { :engineer })
      }
    )
  }

  if who is :ann { @team.ann = signed_in("ann") } else { @team.bo = signed_in("bo") }
  @model.leave(who)
}

fn Both.take_step(edit self, step: Step) {
  // With nothing to pick from, the step goes to adding something.
  if @model.releases.is_empty() { return @add_release(none) }
  if @model.bugs.is_empty() { return @file(:medium, []) }
  match step {
    :work(bug, work) => @work(@bug(bug), work)
    :file(severity, unaffected) => @file(severity, unaffected.map(pick => @release(pick)))
    :regrade(bug, severity) => @regrade(@bug(bug), severity)
    :delete(bug) => @delete(@bug(bug))
    :add_release => @add_release(none)
    :branch(parent) => @add_release(@release(parent))
    :rename(release) => @rename(@release(release))
    :remove(release) => @remove(@release(release))
    :set_support(release, support) => @set_support(@release(release), support)
    :leave_and_return(is_ann, is_disabled) =>
      @leave_and_return(if is_ann { :ann } else { :bo }, is_disabled)
  }
}

// Each is turned into a move that its job's stage allows, so that few are wasted.
fn Both.step_for(self, branching: Branching) -> Step {
  match branching {
    :branch(parent) => :branch(parent)
    :branch_newest => :branch(min(@model.releases.size - 1, 5))
    :settle(:lead, at) => :work(0, :make(:lead, :declare_unaffected, at))
    :settle(who, at) => :work(0, :fix(who, at))
    :undo(_, at) if @model.bugs[1].jobs[@release(at)].stage is :unaffected =>
      :work(0, :make(:lead, :declare_affected, at))
    :undo(who, at) => :work(0, :make(who, :reopen, at))
    :remove(at) if @model.releases.size > 1 => :remove(at)
    :remove(at) => :rename(at)
  }
}

// Each bug's screen is drawn, the steps are taken, and only then do the presses arrive.
fn Both.claim_all_late(edit self, who: Who, meanwhile: [Step]) {
  presses = @model.bugs.keys().map(bug => (bug, @team.claiming_all(bug)))
  for bug in @model.bugs.keys() { @model.look_at(bug) }
  for step in meanwhile { @take_step(step) }
  listed = @team.lead.send(Server.releases.list()).map(it => Text(it.details.name))
  for (bug, press) in presses {
    if @model.bugs.has(bug) {
      haul = @person(who).send(press)
      expect (haul.claimed, haul.not_yours) == @model.claim_all(who, bug, listed)
    } else {
      expect @person(who).send(press) fails e and e.kind is :not_found
    }
  }
}

fn Both.check(self, viewer: Who) {
  check_screens(@model, viewer, @person(viewer))
  for release in @team.lead.send(Server.releases.list()) {
    asked = @team.lead.send(Server.removals.question(release.id))
    expect (asked.fixes, asked.claimed, asked.unwarned)
      == @model.removal_figures(release.details.name)
  }
}

// So that even the first step has warnings, claims and rulings to disturb.
const opening: List<Step> = [
  :file(:medium, []),
  :file(:low, [3]),
  :file(:critical, [1]),
  :work(1, :fix(:ann, 0)),
  :work(1, :make(:bo, :pick_up, 2)),
  :work(2, :fix(:bo, 2)),
  :work(2, :make(:ann, :pick_up, 0)),
  :work(0, :fix(:bo, 1)),
]

fn compare_after_each(steps: [Step], viewer: Who) {
  play(() => {
    var both = Both { team: Team() }
    for step in opening { both.take_step(step) }
    for step in steps {
      both.take_step(step)
      both.check(viewer)
    }

    check_filters(both.model, viewer, both.person(viewer))
  })
}

with scenarios

test "jobs and warnings match a plain model after any work on one bug" (steps: [Work; 16]) {
  set_time_limit(5m)
  play(() => {
    var both = Both { team: Team() }
    both.file(:medium, [])
    for step in steps {
      both.work(1, step)
      both.check(:bo)
    }
  })
}

test "a fix or a ruling takes just its own copies with it, however releases are branched" (
  first: Who,
  steps: [Branching; 12],
) {
  set_time_limit(5m)
  play(() => {
    var both = Both {
      team: Team.with_releases(["A"]),
      model: Model { releases: ["A"], upgrades: [] },
    }

    both.file(:medium, [])
    start: List<Branching> = [:settle(first, 0), :branch_newest, :branch_newest, :branch(0)]
    for step in start { both.take_step(both.step_for(step)) }
    for step in steps {
      both.take_step(both.step_for(step))
      both.check(:ann)
    }
  })
}

test "the screens match a plain model as bugs, releases and engineers come and go" (
  steps: [Step; 12],
  viewer: Who,
) {
  set_time_limit(5m)
  compare_after_each(steps, viewer)
}

test "the screens match a plain model while releases have less than Full support" (
  supports: [Support; 4],
  steps: [Shelving; 12],
  viewer: Who,
) {
  set_time_limit(5m)
  start = List.filled_by(4, i => Step.set_support(i, supports[i]))
  later = steps.map(step => match step {
    :work(bug, work) => Step.work(bug, work)
    :regrade(bug, severity) => Step.regrade(bug, severity)
    :set_support(release, support) => Step.set_support(release, support)
  })

  compare_after_each(start + later, viewer)
}

test "the screens match a plain model as every release or every bug goes, and others come" {
  clearing = List.filled(4, each(Step.remove(0), Step.delete(0)))
  compare_after_each(clearing + [:add_release, :branch(0), :work(0, :fix(:ann, 0))], :ann)
}

test "Claim all matches a plain model, whatever happens before the press arrives" (
  supports: [Support; 2],
  rounds: [(Who, [Step; 5]); 2],
) {
  set_time_limit(5m)
  play(() => {
    var both = Both { team: Team() }
    for step in opening { both.take_step(step) }
    for i, support in supports { both.take_step(:set_support(2 * i, support)) }
    for (who, meanwhile) in rounds {
      both.claim_all_late(who, meanwhile)
      both.check(who)
    }
  })
}
