// What becomes of the fixes and rulings that a branch has inherited.
import calls { Seen }
import server/scenarios { kill, start }
import ./main { play }
import ./releases
import ./team { Team }

with scenarios

// Ann has fixed #1 in OS 14. Fold was then branched from that, and Fold 2 from Fold.
fn branched_twice() -> Team {
  team = Team.with_releases(["OS 14"])
  team.fix(team.ann, team.file("Leak"), "OS 14")
  team.branch("Fold", "OS 14")
  team.branch("Fold 2", "Fold")
  team.allow("OS 14", "Fold")
  team
}

test "a bad fix doesn't live on in a branch" {
  play(() => {
    team = branched_twice()
    team.make(team.ann, :reopen, 1, "OS 14")
    team.fix(team.ann, 1, "OS 14")
    expect team.stages(1) == [:fixed, :open, :open]
    expect team.job(1, "Fold").warnings.map(it => it.stops) == [["OS 14", "Fold"]]
  })
}

test "a copy takes its own copies with it, and is no longer one once it has moved" {
  play(() => {
    team = branched_twice()
    team.branch("Flip", "OS 14")
    team.make(team.ann, :reopen, 1, "Fold")
    expect team.stages(1) == [:fixed, :open, :open, :fixed]
    expect team.job(1, "Fold").warnings.size == 1

    team.fix(team.bo, 1, "Fold")
    team.make(team.ann, :reopen, 1, "OS 14")
    expect team.stages(1) == [:open, :fixed, :open, :open] and team.job(1, "Fold").engineer == "bo"
  })
}

test "a copy is followed through a branch that has been removed, and after a restart" {
  play(() => {
    team = branched_twice()
    team.lead.send(Server.releases.remove(Seen.of(team.release("Fold"))))
    kill()
    start([])
    team.make(team.ann, :reopen, 1, "OS 14")
    expect team.stages(1) == [:open, :open]
  })
}

// #1 and #2 are both unaffected in both releases, but only #1's ruling in Fold is a copy.
fn ruled_alike() -> Team {
  team = Team.with_releases(["OS 14", "OS 15"])
  _ = team.file("Leak", unaffected: ["OS 14"])
  team.branch("Fold", "OS 14")
  _ = team.file("Hang", unaffected: ["OS 14", "Fold"])
  team
}

test "taking back a ruling takes back its copies, but not a ruling that only looks like it" {
  play(() => {
    team = ruled_alike()
    for bug in [1, 2] { team.make(team.lead, :declare_affected, bug, "OS 14") }
    expect [1, 2].map(bug => team.job(bug, "Fold").stage) == [:open, :unaffected]
  })
}
