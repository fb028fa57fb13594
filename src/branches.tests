// What becomes of the fixes and rulings that a branch has inherited.
import server/scenarios
import ./main { play }
import ./team { Team }

with scenarios

// Ann has fixed #1 in OS 14. Fold was then branched from that, and Fold 2 from Fold.
fn branched_twice() -> Team {
  team = Team.with_releases(["OS 14"])
  team.fix(team.ann, team.file("Leak"), "OS 14")
  team.branch("Fold", "OS 14")
  team.branch("Fold 2", "Fold")
  team.allow("OS 14", "Fold")
  team
}

test "a bad fix doesn't live on in a branch" {
  play(() => {
    team = branched_twice()
    team.make(team.ann, :reopen, 1, "OS 14")
    team.fix(team.ann, 1, "OS 14")
    expect team.stages(1) == [:fixed, :open, :open]
    expect team.job(1, "Fold").warnings.map(it => it.stops) == [["OS 14", "Fold"]]
  })
}
