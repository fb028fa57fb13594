// Changing a release's support. shelving.tests has what follows from it.
import tasks
import server/scenarios { kill, start }
import ./main { play }
import ./people { invited }
import ./releases { ReleaseDetails, add_release }
import ./team { Team, call_for }

with scenarios

fn standing(team: Team, release: Str) -> Standing {
  all = team.ann.send(Server.support.list())
  copy (all.first_where(it => it.release_id == team.release(release).id) else panic("not listed"))
}

test "support goes in any direction, and its last change outlasts an edit and a restart" {
  play(() => {
    team = Team.chain()
    expect standing(team, "A").support is :full and standing(team, "A").last_change is none
    for support in [Support.critical_only, :ended, :full, :ended, :critical_only, :full, :ended] {
      team.set_support("A", support, "Now {support.label}")
      expect standing(team, "A").support == support
    }

    renaming = calls.Edit.of(ReleaseDetails { name: "A" }, ReleaseDetails { name: "Old" })
    _ = team.lead.send(Server.releases.update(team.release("A").id, renaming))
    team.branch("Branch", "Old")
    _ = add_release(team.lead, "New")
    kill()
    start([])
    expect ["Old", "B", "Branch", "New"].map(name => standing(team, name).support)
      == [:ended, :full, :full, :full]
    expect standing(team, "Old").last_change.map(it => (it.author, it.reason))
      == ("Team lead", "Now Ended")
    expect standing(team, "Branch").last_change is none
  })
}

test "only a lead changes support, and not to what it already is" {
  play(() => {
    team = Team.chain()
    asked = team.support_question("A", :ended)
    expect team.ann.send(Server.support.question(asked.release_id, :ended)) fails e
      and e.kind is :forbidden
    expect team.ann.send(Server.support.confirm(Seen.of(asked), "Too old")) fails e
      and e.message == "Only the lead can change a release's support."
    expect team.support_question("A", :full) fails e and e.message == "Its support is already Full."
    forged = Seen.of(Question { ..asked, to: :full })
    expect team.lead.send(Server.support.confirm(forged, "No change")) fails e
      and e.kind is :invalid
    expect standing(team, "A").support is :full and standing(team, "A").last_change is none
  })
}

test "the figures count what would change, and what would stay uncovered" {
  play(() => {
    team = Team.chain()

    // In B, one critical bug and two high ones are open, as many are claimed, and as many warned.
    for severity in [Severity.critical, :high, :high] {
      _ = team.file("Open", severity)
      team.make(team.bo, :pick_up, team.file("Claimed", severity), "B")
      team.fix(team.ann, team.file("Warned", severity), "A")
      team.fix(team.ann, team.file("Fixed", severity), "B")
      _ = team.file("Unaffected", severity, unaffected: ["B"])
    }

    team.make(team.bo, :pick_up, 3, "B")  // Being both claimed and warned counts once.
    expect team.support_figures("B", :critical_only) == (2, 0, 4)
    expect team.support_figures("B", :ended) == (3, 0, 6)
    team.set_support("B", :critical_only)
    expect team.support_figures("B", :full) == (0, 2, 0)
    expect team.support_figures("B", :ended) == (1, 0, 6)
    team.set_support("B", :ended)
    expect team.support_figures("B", :full) == (0, 3, 0)
    expect team.support_figures("B", :critical_only) == (0, 1, 4)
  })
}

test "a late answer is refused if the support has changed, even if it has been changed back" {
  play(() => {
    team = Team.chain()
    (late, elsewhere) = (team.support_change("A", :ended), team.support_change("B", :ended))
    meanwhile: List<Support> = each([:critical_only], [:ended], [:ended, :full])
    for support in meanwhile { team.set_support("A", support, "First") }
    expect team.lead.send(late) fails e and e.code == "changed_elsewhere"
    expect standing(team, "A").last_change?.reason == "First"
    expect team.lead.send(elsewhere) succeeds
  })
}

test "a change of support doesn't stop a removal, and nor does other work stop it" {
  play(() => {
    team = Team.chain()
    bug = team.file("Leak")
    (removal, ending) = (team.removal("A"), team.support_change("A", :ended))
    team.fix(team.ann, bug, "C")
    expect team.lead.send(ending) succeeds
    expect team.lead.send(removal) succeeds
  })
}

test "of two leads who change a release's support at once, just one does" {
  set_time_limit(2m)
  play(() => {
    team = Team.chain()
    leads = [copy team.lead, invited("cy", :lead).0]
    wanted = [Support.ended, Support.critical_only]
    changes = wanted.map(support => team.support_change("A", support))
    simulate(only: [], () => {
      replies = tasks.map_index(2, i => leads[i].post_call(changes[i]))
      winner = replies.find_where(reply => reply.status() == 200) else panic("nobody won")
      expect replies[1 - winner].contains("changed_elsewhere")
      expect standing(team, "A").support == wanted[winner]
    })
  })
}
