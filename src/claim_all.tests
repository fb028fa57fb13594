// Claiming all of a bug's jobs at once.
import tasks
import server/scenarios { anonymous }
import ./jobs { Haul, JobVersion }
import ./main { play }
import ./team { Team, call_for, claims_by }
import ./users { joined }

with scenarios

test "each job that's claimed with the rest has its own event, and moves on by itself" {
  play(() => {
    team = Team.with_bug()
    expect team.ann.send(team.claiming_all(1))
      == Haul { claimed: ["A", "B", "C", "D"], not_yours: [] }
    expect team.deeds(1) == claims_by("ann", ["A", "B", "C", "D"])

    team.make(team.ann, :mark_done, 1, "A")
    team.make(team.ann, :give_back, 1, "C")
    expect team.stages(1) == [:fixed, :claimed, :open, :claimed]
  })
}

test "a job that was already the caller's is in neither list, and nor is someone else's fix" {
  play(() => {
    team = Team.with_bug()
    late = team.claiming_all(1)
    team.make(team.ann, :pick_up, 1, "B")
    team.fix(team.bo, 1, "C")
    expect team.ann.send(late) == Haul { claimed: ["A", "D"], not_yours: [] }
    expect team.engineers(1) == ["ann", "ann", "bo", "ann"]
  })
}

test "the releases are named in the order of their upgrades, and not of their names or ages" {
  play(() => {
    team = Team.with_releases(["A", "B", "C", "D"])
    for (from, to) in [("D", "C"), ("C", "B"), ("B", "A")] { team.allow(from, to) }
    bug = team.file("Leak")
    shown = ["A", "C"].map(release => team.job(bug, release).version)
    expect team.ann.send(Server.jobs.pick_up_all(bug, shown))
      == Haul { claimed: ["C", "A"], not_yours: ["D", "B"] }
  })
}

test "a job that has been shelved since is left out, and so is one that was shelved when shown" {
  play(() => {
    team = Team.with_bug()
    team.set_support("B", :ended)
    late = team.claiming_all(1)
    team.set_support("B", :full)
    team.set_support("D", :critical_only)
    expect team.ann.send(late) == Haul { claimed: ["A", "C"], not_yours: ["B", "D"] }
    expect team.stages(1) == [:claimed, :open, :claimed, :open]
  })
}

test "a made-up list claims no job twice, none of another bug, and none that isn't free" {
  play(() => {
    team = Team.with_bug()
    other = team.file("Hang")
    team.make(team.bo, :pick_up, 1, "B")
    team.set_support("C", :ended)
    (a, b, c) = (team.job(1, "A").version, team.job(1, "B").version, team.job(1, "C").version)
    shown = [a, a, b, c, team.job(other, "D").version, JobVersion { ..a, release_id: "nowhere" }]
    expect team.lead.send(Server.jobs.pick_up_all(1, []))
      == Haul { claimed: [], not_yours: ["A", "B", "C", "D"] }
    expect team.lead.send(Server.jobs.pick_up_all(1, shown))
      == Haul { claimed: ["A"], not_yours: ["B", "C", "D"] }
    expect team.deeds(1) == claims_by("bo", ["B"]) + claims_by("Team lead", ["A"])
    expect team.stages(other) == [:open, :open, :open, :open]
  })
}

test "a visitor and someone who's waiting can't claim all, and nobody can once the bug has gone" {
  play(() => {
    team = Team.with_bug()
    claiming = team.claiming_all(1)
    expect anonymous().post_call(claiming).status() == 401
    expect joined("mal").post_call(claiming).status() == 403
    expect team.engineers(1) == ["", "", "", ""] and team.deeds(1) == []

    team.lead.send(team.deletion(1))
    expect team.ann.send(claiming) fails e
      and e.message == "There's no bug #1. It may have been deleted."
  })
}

test "of two who claim all and one who claims a single job, each has just what they're told" {
  set_time_limit(2m)
  play(() => {
    team = Team.with_bug()
    (all, single) = (team.claiming_all(1), call_for(:pick_up, team.job(1, "B")))
    lead_turn = each(0..3)
    simulate(only: [], () => {
      got = tasks.map_index(3, turn => match (turn + 3 - lead_turn) % 3 {
        0 => if team.lead.post_call(single).status() == 200 { [Text("B")] } else { List<Text>() }
        1 => team.ann.send(all).claimed
        else => team.bo.send(all).claimed
      })

      (lead, ann, bo) = (got[lead_turn], got[(lead_turn + 1) % 3], got[(lead_turn + 2) % 3])
      expect (lead + ann + bo).sorted() == ["A", "B", "C", "D"] and team.deeds(1).size == 4
      expect ann.is_empty() or bo.is_empty()
      winner = if bo.is_empty() { "ann" } else { "bo" }
      expect team.engineers(1)
        == [winner, if lead.is_empty() { winner } else { "Team lead" }, winner, winner]
    })
  })
}

test "the claims are saved together and once, even if the server crashes or its disk fails" {
  set_time_limit(2m)
  play(() => {
    team = Team.with_bug()
    (same_call, claiming) = (team.ann.with_header("idempotency-key", "k1"), team.claiming_all(1))
    _ = simulate(() => same_call.post_call(claiming))
    expect team.deeds(1).size is 0 | 4
    expect same_call.send(claiming) == Haul { claimed: ["A", "B", "C", "D"], not_yours: [] }
    expect team.deeds(1) == claims_by("ann", ["A", "B", "C", "D"])
  })
}
