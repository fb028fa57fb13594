// An engineer claims a job just as the lead takes away something that it depends on.
import tasks
import extra/data_table { Query }
import server/scenarios
import ./grid
import ./main { play }
import ./people
import ./team { Team, call_for }
import ./users { id_of, role_change }

with scenarios

test "someone who claims a job as they're put off the team doesn't keep it" {
  set_time_limit(2m)
  play(() => {
    team = Team()
    (bug, ann_id) = (team.file("Leak"), id_of(team.lead, "ann"))
    claiming = call_for(:pick_up, team.job(bug, "A"))
    dismissing =
      each(Server.people.set_disabled(ann_id, true), role_change(team.lead, "ann", :waiting))
    lead_turn = each(0, 1)
    simulate(only: [], () => {
      replies = tasks.map_index(2, turn => {
        if turn == lead_turn {
          team.lead.post_call(dismissing)
        } else {
          team.ann.post_call(claiming)
        }
      })

      expect replies[lead_turn].status() == 200
      expect team.job(bug, "A").stage is :open
      expect (replies[1 - lead_turn].status(), team.job(bug, "A").version.revision) is (200, 2)
        | (401 | 403, 0)
    })
  })
}

test "of a claim and the deletion of its bug, just the first is saved" {
  set_time_limit(2m)
  play(() => {
    team = Team()
    bug = team.file("Leak")
    claiming = call_for(:pick_up, team.job(bug, "A"))
    removing = team.deletion(bug)
    lead_turn = each(0, 1)
    simulate(only: [], () => {
      replies = tasks.map_index(2, turn => {
        if turn == lead_turn { team.lead.post_call(removing) } else { team.ann.post_call(claiming) }
      })

      (deletion, pick_up) = (replies[lead_turn], replies[1 - lead_turn])
      mine = team.ann.send(Server.grid.overview(Query {})).totals.mine
      if deletion.status() == 200 {
        expect pick_up.status() == 404 and mine == 0
      } else {
        expect deletion.contains("changed_elsewhere") and pick_up.status() == 200 and mine == 1
      }
    })
  })
}

test "of a claim and the removal of its release, just the first is saved" {
  set_time_limit(2m)
  play(() => {
    team = Team()
    bug = team.file("Leak")
    (claiming, removing) = (call_for(:pick_up, team.job(bug, "A")), team.removal("A"))
    lead_turn = each(0, 1)
    simulate(only: [], () => {
      replies = tasks.map_index(2, turn => {
        if turn == lead_turn { team.lead.post_call(removing) } else { team.ann.post_call(claiming) }
      })

      (removal, pick_up) = (replies[lead_turn], replies[1 - lead_turn])
      if removal.status() == 200 {
        expect pick_up.status() == 404 and team.stages(bug) == [:open, :open, :open]
      } else {
        expect removal.contains("changed_elsewhere") and pick_up.status() == 200
        expect team.stages(bug) == [:claimed, :open, :open, :open]
      }
    })
  })
}
