// What the lead is asked before a release is removed, and what's left of its work afterward.
import calls { Seen }
import test_tabs { BrowserTab, css }
import server/scenarios { wait }
import ../share/work { Move }
import ./bugs { BugDetails }
import ./main { play }
import ./releases
import ./team { Team }

with scenarios, test_tabs

fn ask_to_remove(team: Team, release: Str) -> BrowserTab {
  tab = team.lead.open_tab("/releases")
  tab.click("Change {release}")
  tab.click("Remove")
  tab
}

test "a fix that's made while the lead is being asked doesn't go with its release unseen" {
  play(() => {
    team = Team.with_releases(["OS 14", "Fold"])
    team.make(team.ann, :pick_up, team.file("Leak"), "Fold")
    tab = ask_to_remove(team, "Fold")
    team.make(team.ann, :mark_done, 1, "Fold")
    wait(1m)
    tab.click("Remove release")
    expect team.stages(1) == [:open, :fixed]

    tab.click("Remove release")
    tab.visit("/bugs/1")
    expect tab.texts(css(".deed"))[0] == "Team lead removed Fold, where this was fixed"
  })
}

// Every move, from each stage that allows it. The last three leave the job as it looked before.
const meanwhile: List<(List<Move>, List<Move>)> = [
  ([], [:pick_up]),
  ([], [:declare_unaffected]),
  ([:pick_up], [:mark_done]),
  ([:pick_up], [:give_back]),
  ([:pick_up], [:declare_unaffected]),
  ([:pick_up, :mark_done], [:reopen]),
  ([:declare_unaffected], [:declare_affected]),
  ([], [:pick_up, :give_back]),
  ([:pick_up, :mark_done], [:reopen, :pick_up, :mark_done]),
  ([:declare_unaffected], [:declare_affected, :declare_unaffected]),
]

test "whatever move is made after the question, it stops the removal of just its own release" {
  play(() => {
    team = Team.with_releases(["Here", "Elsewhere"])
    (earlier, later) = meanwhile[each(0..meanwhile.size)]
    bug = team.file("Leak")
    for move in earlier { team.make(team.lead, move, bug, "Here") }
    (here, elsewhere) = (team.removal("Here"), team.removal("Elsewhere"))
    for move in later { team.make(team.lead, move, bug, "Here") }
    expect team.lead.send(here) fails e and e.code == "changed_elsewhere"
    expect team.lead.send(elsewhere) succeeds
    expect team.lead.send(Server.releases.list()).map(it => Text(it.details.name)) == ["Here"]
  })
}

test "so does a ruling that's made as a bug is filed, even if another is deleted" {
  play(() => {
    team = Team()
    deleted = team.file("Leak", unaffected: ["D"])
    late = team.removal("D")
    team.lead.send(Server.bugs.remove(deleted, Seen.of(BugDetails { title: "Leak" })))
    _ = team.file("Hang", unaffected: ["D"])
    expect team.lead.send(late) fails e and e.code == "changed_elsewhere"
  })
}
