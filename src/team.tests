// The team that most scenes start with, and helpers for the calls that change its work. The other
// shared helpers are in users.tests and screens.tests.
import calls { Edit, ExportCall, Seen }
import server/scenarios { TestClient }
import ../share/work { Move, Severity, Stage, Support }
import ./board
import ./bugs { BugDetails }
import ./history { Deed }
import ./jobs { Haul }
import ./releases { ReleaseDetails }
import ./removals
import ./support { Question }
import ./upgrades
import ./users { invited, signed_in }

pub data Team { lead: TestClient, ann: TestClient, bo: TestClient }

// ## Teams to start with

pub fn Team.with_releases(names: [Str]) -> Team {
  team = Team { lead: signed_in("lead"), ann: invited("ann").0, bo: invited("bo").0 }
  for name in names { _ = add_release(team.lead, name) }
  team
}

// Phones upgrade from each of those releases to the next.
pub fn Team.chain(names: [Str] = ["A", "B", "C"]) -> Team {
  team = Team.with_releases(names)
  for i in 1..names.size { team.allow(names[i - 1], names[i]) }
  team
}

// The chain A → B → C, and D, which stands alone.
pub fn Team.new() -> Team {
  team = Team.chain()
  _ = add_release(team.lead, "D")
  team
}

// The chain A → B → C, in which Ann has fixed #1 in A.
pub fn Team.with_fix() -> Team {
  team = Team.chain()
  team.fix(team.ann, team.file("Leak"), "A")
  team
}

// The chain A → B → C → D, in which #1 is open everywhere.
pub fn Team.with_bug() -> Team {
  team = Team.chain(names: ["A", "B", "C", "D"])
  _ = team.file("Leak")
  team
}

// Files five bugs, in an order that's neither that of their urgency nor of their severity.
//
//                           A          B          C          D
//     #1 Glitch, medium     open       -          -          -
//     #2 Typo, low          fixed      WARNED     WARNED     open      Bo has claimed it in C.
//     #3 Solved, critical   -          -          fixed      -
//     #4 Root, critical     claimed    -          fixed      -         Ann has claimed it in A.
//     #5 Hang, high         fixed      fixed      WARNED     -
pub fn Team.busy() -> Team {
  team = Team()
  _ = team.file("Glitch", :medium, unaffected: ["B", "C", "D"])
  team.fix(team.ann, team.file("Typo", :low), "A")
  team.make(team.bo, :pick_up, 2, "C")
  team.fix(team.bo, team.file("Solved", :critical, unaffected: ["A", "B", "D"]), "C")
  team.fix(team.bo, team.file("Root", :critical, unaffected: ["B", "D"]), "C")
  team.make(team.ann, :pick_up, 4, "A")
  team.fix(team.ann, team.file("Hang", :high, unaffected: ["D"]), "A")
  team.fix(team.ann, 5, "B")
  team
}

// ## Releases

pub fn add_release(lead: TestClient, name: Str) -> Text {
  lead.send(Server.releases.add(ReleaseDetails { name }))
}

pub fn Team.release(self, name: Str) -> releases.Release {
  all = @lead.send(Server.releases.list())
  copy (all.first_where(it => it.details.name == name) else panic("no such release"))
}

pub fn Team.branch(self, name: Str, from: Str) {
  _ = @lead.send(Server.releases.add(ReleaseDetails { name }, @release(from).id))
}

// The call that confirms the question about removing a release, if that's asked now.
pub fn Team.removal(self, name: Str) -> ExportCall<()> {
  Server.removals.confirm(Seen.of(@lead.send(Server.removals.question(@release(name).id))))
}

pub fn Team.remove(self, name: Str) { @lead.send(@removal(name)) }

pub fn Team.support_question(self, name: Str, to: Support) -> Question {
  @lead.send(Server.support.question(@release(name).id, to))
}

// The jobs that would be shelved, come back and stay.
pub fn Team.support_figures(self, name: Str, to: Support) -> (Int, Int, Int) {
  figures = @support_question(name, to).figures
  (figures.shelved, figures.back, figures.staying)
}

// The call that confirms the question about that change, if it's asked now.
pub fn Team.support_change(
  self,
  name: Str,
  to: Support,
  reason: Str = "Its time has come",
) -> ExportCall<()> {
  Server.support.confirm(Seen.of(@support_question(name, to)), reason)
}

pub fn Team.set_support(self, name: Str, to: Support, reason: Str = "Its time has come") {
  @lead.send(@support_change(name, to, reason))
}

pub fn Team.allow(self, from: Str, to: Str) {
  @lead.send(Server.upgrades.allow(@release(from).id, @release(to).id))
}

pub fn Team.withdraw(self, from: Str, to: Str) {
  @lead.send(Server.upgrades.withdraw(@release(from).id, @release(to).id))
}

// ## Bugs and jobs

pub fn Team.file(self, title: Str, severity: Severity = :medium, unaffected: [Str] = []) -> Int {
  ids = unaffected.map(name => copy @release(name).id)
  @lead.send(Server.bugs.add(ids, BugDetails { title, severity }))
}

pub fn Team.regrade(self, bug: Int, severity: Severity) {
  was = @lead.send(Server.board.bug(bug)).details
  _ = @lead.send(Server.bugs.update(bug, Edit.of(was, BugDetails { ..was, severity })))
}

// The call that confirms the question about deleting a bug, if that's asked now.
pub fn Team.deletion(self, bug: Int) -> ExportCall<()> {
  Server.bugs.remove(Seen.of(@lead.send(Server.bugs.deletion(bug))))
}

pub fn Team.stages(self, bug: Int) -> List<Stage> {
  @lead.send(Server.board.bug(bug)).jobs.map(job => job.stage)
}

// Who has each of the bug's jobs, or "" if nobody does.
pub fn Team.engineers(self, bug: Int) -> List<Text> {
  @lead.send(Server.board.bug(bug)).jobs.map(job => job.engineer else "")
}

// What has happened to the bug since it was filed, oldest first, with who did it.
pub fn Team.deeds(self, bug: Int) -> List<(Text, Deed)> {
  @lead.send(Server.history.of_bug(bug)).reversed()[1..].map(it => (it.author, it.deed))
}

pub fn claims_by(name: Str, releases: [Str]) -> List<(Text, Deed)> {
  releases.map(release => (Text(name), Deed.moved(:pick_up, release, "")))
}

pub fn Team.job(self, bug: Int, release: Str) -> board.Job {
  row = @lead.send(Server.board.bug(bug))
  copy (row.jobs.first_where(job => job.release == release) else panic("no such release"))
}

pub fn Team.make(self, person: TestClient, move: Move, bug: Int, release: Str) {
  person.send(call_for(move, @job(bug, release)))
}

pub fn Team.fix(self, person: TestClient, bug: Int, release: Str) {
  @make(person, :pick_up, bug, release)
  @make(person, :mark_done, bug, release)
}

// The call that Claim all would send from the bug's screen as it is now.
pub fn Team.claiming_all(self, bug: Int) -> ExportCall<Haul> {
  free = @lead.send(Server.board.bug(bug)).jobs.filter(job => job.moves.has(:pick_up))
  Server.jobs.pick_up_all(bug, free.map(job => job.version))
}

// The call that a page which shows `job` would send.
pub fn call_for(move: Move, job: board.Job) -> ExportCall<()> {
  (seen, named, remark) = (Seen.of(job.version), Seen.of(job.copies), remark_for(move))
  match move {
    :pick_up => Server.jobs.pick_up(seen)
    :mark_done => Server.jobs.mark_done(seen, remark)
    :give_back => Server.jobs.give_back(seen)
    :reopen => Server.jobs.reopen(seen, named, remark)
    :declare_unaffected => Server.jobs.declare_unaffected(seen, remark)
    :declare_affected => Server.jobs.declare_affected(seen, named)
  }
}

pub table remark_for(move: Move) -> Str {
  :mark_done          => "abc123"
  :reopen             => "It was reverted"
  :declare_unaffected => "No such driver"
  else                => ""
}
