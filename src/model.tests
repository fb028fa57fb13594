// A slow, plain model of the team's work, written from SPEC.md and NOTES.md. It calls none of the
// server's code, and knows releases by their names. comparison.tests plays steps against both.
import ../share/work { Move, Severity, Stage, Support }
import ./state { Deed }

pub table Who | shown_as: Str {
  lead        | "Team lead"
  ann         | "ann"
  bo          | "bo"
}

pub data PlainJob { stage: Stage = :open, engineer: Who? = none }

pub data PlainBug {
  severity: Severity,
  jobs: Map<Text, PlainJob>,   // one for each release
  history: List<(Who, Deed)>,  // oldest first

  // For each branch whose job is still a copy, its parent. A release stays here once it's removed.
  copied_from: Map<Text, Text> = Map(),

  // The jobs that Claim all counted when the screen was last looked at, and that haven't moved.
  offered: List<Text> = [],
}

pub data Model {
  releases: List<Text> = ["A", "B", "C", "D"],
  upgrades: List<(Text, Text)> = [("A", "B"), ("B", "C")],
  bugs: Map<Int, PlainBug> = Map(),
  bugs_filed: Int = 0,
  parents_then: Map<Text, Text> = Map(),       // what each branch's parent was called at the time
  lesser_support: Map<Text, Support> = Map(),  // A release that isn't here has Full.
}

// ## Jobs

// The stage that the move leads to, or none if it isn't allowed.
pub fn PlainJob.after(self, who: Who, move: Move) -> Stage? {
  (is_lead, is_own) = (who == :lead, @engineer == who)
  match (move, @stage) {
    (:pick_up, :open) => :claimed
    (:mark_done, :claimed) if is_own => :fixed
    (:give_back, :claimed) | (:reopen, :fixed) if is_own or is_lead => :open
    (:declare_unaffected, :open | :claimed) if is_lead => :unaffected
    (:declare_affected, :unaffected) if is_lead => :open
    else => none
  }
}

fn PlainBug.is_copy(self, release: Text, of: Text) -> Bool {
  parent = @copied_from.get(release) else return false
  parent == of or @is_copy(parent, of)
}

pub fn Model.allows(self, who: Who, move: Move, number: Int, release: Text) -> Bool {
  if move is :pick_up and @is_shelved(number, release) { return false }
  @bugs[number].jobs[release].after(who, move) is not none
}

// The releases whose jobs were copied from that one's, directly or not.
pub fn Model.copies(self, number: Int, release: Text) -> List<Text> {
  @releases.filter(it => @bugs[number].is_copy(it, release))
}

pub fn Model.inherited_from(self, number: Int, release: Text) -> Text? {
  parent = try @bugs[number].copied_from.get(release)
  if @releases.has(parent) { parent } else { "{@parents_then[release]} (removed)" }
}

// Returns whether the move is allowed.
pub fn Model.make(
  edit self,
  who: Who,
  move: Move,
  number: Int,
  release: Text,
  remark: Str,
) -> Bool {
  if not @allows(who, move, number, release) { return false }
  copies = if move is :reopen | :declare_affected { @copies(number, release) } else { [] }
  edit bug = @bugs[number]
  stage = bug.jobs[release].after(who, move) else panic("it was allowed")
  engineer = if move is :pick_up | :mark_done { some(who) } else { none }
  for moved in [release] + copies {
    bug.jobs[moved] = PlainJob { stage, engineer }
    _ = bug.copied_from.swap_remove(moved)
    bug.offered.retain(it => it != moved)
    bug.history.push((who, :moved(move, moved, remark)))
  }

  true
}

pub fn Model.look_at(edit self, number: Int) {
  offered =
    @releases.filter(it => @bugs[number].jobs[it].stage is :open and not @is_shelved(number, it))
  @bugs[number].offered = offered
}

// Returns the releases that were claimed, and those that have the bug and aren't theirs. `listed`
// is the order of the screen.
pub fn Model.claim_all(
  edit self,
  who: Who,
  number: Int,
  listed: [Text],
) -> (List<Text>, List<Text>) {
  claimed = listed.filter(it => @bugs[number].offered.has(it) and not @is_shelved(number, it))
  for release in claimed { _ = @make(who, :pick_up, number, release, "") }
  jobs = @bugs[number].jobs
  (claimed, listed.filter(it => jobs[it].stage is :open | :claimed and jobs[it].engineer != who))
}

pub fn Model.leave(edit self, who: Who) {
  for number in @bugs.keys() {
    for release in copy @releases {
      if @bugs[number].jobs[release] == (PlainJob { stage: :claimed, engineer: who }) {
        _ = @make(:lead, :give_back, number, release, "Its engineer has left the team.")
      }
    }
  }
}

// ## Bugs

// Returns the bug's number, or none if it's refused.
pub fn Model.file(edit self, severity: Severity, unaffected: [Text]) -> Int? {
  if @releases.all(release => unaffected.has(release)) { return none }
  @bugs_filed += 1
  number = copy @bugs_filed
  jobs = Map.of(@releases, release => (release, PlainJob {}))
  @bugs[number] = PlainBug { severity, jobs, history: [(:lead, :filed)] }
  for release in @releases.filter(it => unaffected.has(it)) {
    _ = @make(:lead, :declare_unaffected, number, release, "")
  }

  number
}

pub fn Model.regrade(edit self, number: Int, severity: Severity) {
  edit bug = @bugs[number]
  if bug.severity != severity { bug.history.push((:lead, :edited)) }
  bug.severity = severity
}

// ## Releases

pub fn Model.add_release(edit self, name: Text, branched_from: Text?) {
  @releases.push(name)
  if branched_from is some(parent) { @parents_then[name] = parent }
  for _, edit bug in @bugs {
    bug.jobs[name] = PlainJob {}
    parent = branched_from else continue
    if bug.jobs[parent].stage is :fixed | :unaffected {
      bug.jobs[name] = bug.jobs[parent]
      bug.copied_from[name] = parent
      bug.history.push((:lead, :branched(name, parent, bug.jobs[parent].stage)))
    }
  }
}

pub fn Model.rename(edit self, was: Text, now: Text) {
  @releases = @releases.map(it => renamed(it, was, now))
  if @parents_then.swap_remove(was) is some(parent) { @parents_then[now] = parent }
  if @lesser_support.swap_remove(was) is some(support) { @lesser_support[now] = support }
  @upgrades = @upgrades.map(it => (renamed(it.0, was, now), renamed(it.1, was, now)))
  for _, edit bug in @bugs {
    bug.jobs[now] = bug.jobs.swap_remove(was) else panic("no such release")
    bug.offered = bug.offered.map(it => renamed(it, was, now))
    bug.copied_from = Map.of(
      bug.copied_from.keys(),
      it => (renamed(it, was, now), renamed(bug.copied_from[it], was, now)),
    )
  }
}

fn renamed(name: Text, was: Text, now: Text) -> Text {
  if name == was { now } else { name }
}

pub fn Model.remove_release(edit self, name: Text) {
  @releases.retain(it => it != name)
  @upgrades.retain(it => it.0 != name and it.1 != name)
  for _, edit bug in @bugs {
    job = bug.jobs.swap_remove(name) else panic("no such release")
    if job.stage is :claimed | :fixed | :unaffected {
      bug.history.push((:lead, :removed(name, job.stage)))
    }
  }
}

// Its fixes, its claimed jobs, and the jobs elsewhere that removing it would leave with no warning.
pub fn Model.removal_figures(self, name: Text) -> (Int, Int, Int) {
  var after = copy self
  after.remove_release(name)
  stages = @bugs.map((_, bug) => bug.jobs[name].stage)
  unwarned = @bugs.keys().sum(bug => after.releases.count(release => {
    @at_risk(bug, release).size > 0 and after.at_risk(bug, release).size == 0
  }))

  (stages.count(it => it is :fixed), stages.count(it => it is :claimed), unwarned)
}

// ## Support

pub fn Model.support(self, release: Text) -> Support { @lesser_support.get(release) else :full }

pub fn Model.set_support(edit self, release: Text, support: Support) {
  _ = @lesser_support.swap_remove(release)
  if support is not :full { @lesser_support[release] = support }
}

pub fn Model.is_covered(self, number: Int, release: Text) -> Bool {
  match @support(release) {
    :full => true
    :critical_only => @bugs[number].severity is :critical
    :ended => false
  }
}

pub fn Model.is_shelved(self, number: Int, release: Text) -> Bool {
  @bugs[number].jobs[release].stage is :open
    and not @is_covered(number, release)
    and @at_risk(number, release).is_empty()
}

pub fn Model.is_claimed_or_warned(self, number: Int, release: Text) -> Bool {
  @bugs[number].jobs[release].stage is :claimed or @at_risk(number, release).size > 0
}

// The jobs that the change would shelve, those that it would bring back, and the uncovered ones
// that would stay.
pub fn Model.support_figures(self, release: Text, support: Support) -> (Int, Int, Int) {
  var after = copy self
  after.set_support(release, support)
  bugs = @bugs.keys()
  (
    bugs.count(bug => after.is_shelved(bug, release) and not @is_shelved(bug, release)),
    bugs.count(bug => @is_shelved(bug, release) and not after.is_shelved(bug, release)),
    bugs.count(
      bug => not after.is_covered(bug, release) and after.is_claimed_or_warned(bug, release)
    ),
  )
}

// ## Warnings

// Whether a phone can get there in at most that many upgrades.
pub fn Model.reaches(self, from: Str, to: Str, steps: Int) -> Bool {
  from == to or (steps > 0 and @upgrades.any(it => it.0 == from and @reaches(it.1, to, steps - 1)))
}

// The fixed releases whose phones would get the bug back at `to`, in order of name.
pub fn Model.at_risk(self, number: Int, to: Text) -> List<Text> {
  jobs = @bugs[number].jobs
  if jobs[to].stage is :fixed | :unaffected { return [] }
  @releases
    .filter(from => jobs[from].stage is :fixed and @reaches(from, to, @releases.size))
    .sorted()
}
