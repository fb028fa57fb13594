// What becomes of the jobs that a release's support doesn't cover.
import calls { Edit }
import tasks
import server/scenarios
import ../share/work { Severity }
import ./board
import ./bugs { BugDetails }
import ./history
import ./main { play }
import ./team { Team, call_for }
import ./upgrades

with scenarios

test "a job is shelved when its warning goes, and a Claim from the earlier screen is refused" {
  play(() => {
    team = Team.chain()
    bug = team.file("Leak", :high)
    team.set_support("B", :ended)
    expect team.job(bug, "B").is_shelved and team.job(bug, "B").moves == [:declare_unaffected]

    team.fix(team.ann, bug, "A")
    earlier = team.job(bug, "B")
    expect not earlier.is_shelved and earlier.warnings.size == 1 and earlier.moves.has(:pick_up)

    team.lead.send(Server.upgrades.withdraw(team.release("A").id, team.release("B").id))
    expect team.job(bug, "B").is_shelved and team.job(bug, "C").warnings.is_empty()
    expect team.bo.send(call_for(:pick_up, earlier)) fails e
      and e.message == "This job is shelved: B's support is Ended, and the job has no warning."
    expect team.bo.send(Server.history.of_bug(bug)).map(it => it.deed)
      == [:moved(:mark_done, "A", "abc123"), :moved(:pick_up, "A", ""), :filed]
  })
}

fn regrade(team: Team, bug: Int, severity: Severity) {
  was = team.lead.send(Server.board.bug(bug)).details
  _ = team.lead.send(Server.bugs.update(bug, Edit.of(was, BugDetails { ..was, severity })))
}

test "under Critical only, a job follows its bug's severity, unless it's claimed" {
  play(() => {
    team = Team.chain()
    team.set_support("C", :critical_only)
    bug = team.file("Leak", :high)
    expect team.make(team.lead, :pick_up, bug, "C") fails e
      and e.message.contains("C's support is Critical only")
    regrade(team, bug, :critical)
    team.make(team.ann, :pick_up, bug, "C")
    regrade(team, bug, :low)
    expect team.job(bug, "C").engineer == "ann" and not team.job(bug, "C").is_shelved
    team.make(team.ann, :give_back, bug, "C")
    expect team.job(bug, "C").is_shelved
  })
}

test "a lead may declare a shelved job unaffected, and it's shelved again if that's taken back" {
  play(() => {
    team = Team.chain()
    team.set_support("A", :ended)
    bug = team.file("Leak")
    team.make(team.lead, :declare_unaffected, bug, "A")
    expect team.job(bug, "A").stage is :unaffected and not team.job(bug, "A").is_shelved
    team.make(team.lead, :declare_affected, bug, "A")
    expect team.job(bug, "A").is_shelved
  })
}

test "of a claim and the end of its release's support, just the first is saved" {
  set_time_limit(2m)
  play(() => {
    team = Team.chain()
    bug = team.file("Leak")
    (claiming, ending) = (call_for(:pick_up, team.job(bug, "A")), team.support_change("A", :ended))
    lead_turn = each(0, 1)
    simulate(only: [], () => {
      replies = tasks.map_index(2, turn => {
        if turn == lead_turn { team.lead.post_call(ending) } else { team.ann.post_call(claiming) }
      })

      (change, pick_up, job) = (replies[lead_turn], replies[1 - lead_turn], team.job(bug, "A"))
      if change.status() == 200 {
        expect pick_up.status() == 403 and job.is_shelved
      } else {
        expect change.contains("changed_elsewhere") and job.stage is :claimed and job.is_covered
      }
    })
  })
}
