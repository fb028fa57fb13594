import server/scenarios
import ./main { play }
import ./team { Team }
import ./board

with scenarios

// Each of a bug's warnings, as in "ABC" for one about going from A to C by way of B.
fn warned(team: Team, bug: Int) -> List<Text> {
  jobs = team.bo.send(Server.board.bug(bug)).jobs
  jobs.flat_map(job => job.warnings.map(it => it.stops.join(""))).sorted()
}

test "warnings come with the first fix, outlast a claim, and go as the fix is carried on" {
  play(() => {
    team = Team()
    (bug, other) = (team.file("Leak"), team.file("Hang"))
    expect warned(team, bug).is_empty()
    team.fix(team.ann, bug, "A")
    expect warned(team, bug) == ["AB", "ABC"] and warned(team, other).is_empty()
    team.make(team.bo, :pick_up, bug, "B")
    expect warned(team, bug) == ["AB", "ABC"]
    team.make(team.bo, :mark_done, bug, "B")
    expect warned(team, bug) == ["ABC", "BC"]
    team.fix(team.ann, bug, "C")
    expect warned(team, bug).is_empty()
    team.make(team.lead, :reopen, bug, "B")
    expect warned(team, bug) == ["AB"]
  })
}

test "a fix in a later release, or an unconnected one, raises no warning" {
  play(() => {
    team = Team()
    bug = team.file("Leak")
    for release in ["C", "D"] { team.fix(team.ann, bug, release) }
    expect warned(team, bug).is_empty()
  })
}

test "an unaffected release neither raises a warning, nor gets one, nor blocks one" {
  play(() => {
    team = Team()
    bug = team.file("Leak", unaffected: ["B"])
    expect warned(team, bug).is_empty()
    team.fix(team.ann, bug, "A")
    expect warned(team, bug) == ["ABC"]
  })
}

test "warnings follow changes to the upgrades, and go round a loop" {
  play(() => {
    team = Team()
    bug = team.file("Leak")
    team.fix(team.ann, bug, "C")
    team.allow("C", "A")
    expect warned(team, bug) == ["CA", "CAB"]
    team.withdraw("A", "B")
    expect warned(team, bug) == ["CA"]
    team.remove("C")
    expect warned(team, bug).is_empty()
  })
}

test "a release is listed after those that upgrade to it" {
  play(() => {
    team = Team()
    team.allow("D", "B")
    jobs = team.bo.send(Server.board.bug(team.file("Leak"))).jobs
    expect jobs.map(job => job.release) == ["A", "D", "B", "C"]
  })
}
