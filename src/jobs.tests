import tasks
import server/scenarios { TestClient, kill, start }
import ./board
import ./main { play }
import ./team { Team, call_for }
import ./users { invited, joined }

with scenarios

test "an engineer claims a job and marks it done, and a restart loses neither" {
  play(() => {
    team = Team()
    bug = team.file("Leak")
    team.fix(team.ann, bug, "A")
    team.make(team.bo, :pick_up, bug, "C")
    kill()
    start([])
    expect team.stages(bug) == [:fixed, :open, :claimed, :open]
    expect team.job(bug, "A").engineer == "ann" and team.job(bug, "A").remark == "abc123"
    expect team.job(bug, "C").engineer == "bo"
  })
}

test "of five people who claim a job at once, exactly one gets it" {
  set_time_limit(2m)
  play(() => {
    team = Team()
    names = ["cy", "di", "ed", "flo", "gus"]
    (bug, rivals) = (team.file("Leak"), names.map(name => invited(name).0))
    claiming = call_for(:pick_up, team.job(bug, "A"))
    simulate(only: [], () => {
      replies = tasks.map_index(rivals.size, i => rivals[i].post_call(claiming))
      expect replies.count(reply => reply.status() == 200) == 1
      winner = replies.find_where(reply => reply.status() == 200) else panic("nobody won")
      expect team.job(bug, "A").engineer == names[winner]
    })
  })
}

test "the server allows just the moves that it offers, and those are the right ones" {
  play(() => {
    team = Team()
    (person, expected): (TestClient, List<List<Move>>) = match each("ann", "bo", "lead") {
      "ann" => (copy team.ann, [[:pick_up], [:mark_done, :give_back], [:reopen], []])
      "bo" => (copy team.bo, [[:pick_up], [], [], []])
      else => (
        copy team.lead,
        [
          [:pick_up, :declare_unaffected],
          [:give_back, :declare_unaffected],
          [:reopen],
          [:declare_affected],
        ],
      )
    }

    for move in Move.all {
      // The bug is open in A. Ann has claimed it in B and fixed it in C, and D is unaffected.
      bug = team.file("Leak", unaffected: ["D"])
      team.make(team.ann, :pick_up, bug, "B")
      team.fix(team.ann, bug, "C")
      for i, job in person.send(Server.board.bug(bug)).jobs {
        expect job.moves == expected[i]
        expect person.post_call(call_for(move, job)).status()
          == if expected[i].has(move) { 200 } else { 403 }
      }
    }
  })
}

test "each way of opening a job again frees it for someone else" {
  play(() => {
    team = Team()
    bug = team.file("Leak", unaffected: ["C"])
    team.make(team.ann, :pick_up, bug, "A")
    team.make(team.ann, :give_back, bug, "A")
    team.fix(team.ann, bug, "B")
    team.make(team.lead, :reopen, bug, "B")
    team.make(team.lead, :declare_affected, bug, "C")
    for release in ["A", "B", "C"] { team.make(team.bo, :pick_up, bug, release) }
    team.make(team.lead, :declare_unaffected, bug, "C")
    expect team.stages(bug) == [:claimed, :claimed, :unaffected, :open]
  })
}

test "a refusal says what stands in the way" {
  play(() => {
    team = Team()
    bug = team.file("Leak")
    (in_a, in_d) = (team.job(bug, "A"), team.job(bug, "D"))
    team.make(team.ann, :pick_up, bug, "A")
    expect team.bo.send(call_for(:pick_up, in_a)) fails e
      and e.message == "ann has claimed this job."
    expect team.make(team.ann, :declare_unaffected, bug, "A") fails e
      and e.message == "Only the lead can say whether a release is affected."
    expect team.make(joined("mal"), :pick_up, bug, "B") fails e and e.message.contains("let you in")

    team.remove("D")
    expect team.bo.send(call_for(:pick_up, in_d)) fails e
      and e.message == "That release has been removed."
  })
}

test "a late Reopen can't undo a newer fix" {
  play(() => {
    team = Team()
    bug = team.file("Leak")
    team.fix(team.ann, bug, "A")
    late = call_for(:reopen, team.job(bug, "A"))
    team.make(team.ann, :reopen, bug, "A")
    team.fix(team.ann, bug, "A")
    expect team.lead.send(late) fails e and e.code == "changed_elsewhere"
  })
}

test "a fix is saved once, even if the server crashes or its disk fails" {
  set_time_limit(2m)
  play(() => {
    team = Team()
    bug = team.file("Leak")
    team.make(team.ann, :pick_up, bug, "A")
    (same_call, finishing) =
      (team.ann.with_header("idempotency-key", "k1"), call_for(:mark_done, team.job(bug, "A")))
    _ = simulate(() => same_call.post_call(finishing))
    same_call.send(finishing)
    expect team.job(bug, "A").stage is :fixed and team.job(bug, "A").version.revision == 2
  })
}
