// The team that most scenes start with.
import server/scenarios { TestClient }
import ../share/work { Severity, Stage }
import ./account { signed_in }
import ./board
import ./bugs { BugDetails }
import ./people { invited }
import ./releases { add_release }
import ./upgrades

pub data Team { lead: TestClient, ann: TestClient, bo: TestClient }

// Phones upgrade from A to B, and from B to C. D stands alone.
pub fn Team.new() -> Team {
  team = Team { lead: signed_in("lead"), ann: invited("ann").0, bo: invited("bo").0 }
  for name in ["A", "B", "C", "D"] { _ = add_release(team.lead, name) }
  team.allow("A", "B")
  team.allow("B", "C")
  team
}

pub fn Team.release(self, name: Str) -> releases.Release {
  all = @lead.send(Server.releases.list())
  copy (all.first_where(it => it.details.name == name) else panic("no such release"))
}

pub fn Team.allow(self, from: Str, to: Str) {
  @lead.send(Server.upgrades.allow(@release(from).id, @release(to).id))
}

pub fn Team.file(self, title: Str, severity: Severity = :medium, unaffected: [Str] = []) -> Int {
  ids = unaffected.map(name => copy @release(name).id)
  @lead.send(Server.bugs.add(ids, BugDetails { title, severity }))
}

pub fn Team.stages(self, bug: Int) -> List<Stage> {
  @lead.send(Server.board.bug(bug)).jobs.map(job => job.stage)
}
