import test_tabs { BrowserTab, css }
import server/scenarios { wait }
import ../share/work { Move }
import ./history
import ./main { play }
import ./removals
import ./team { Team }

with scenarios, test_tabs

fn ask_to_remove(team: Team, release: Str) -> BrowserTab {
  tab = team.lead.open_tab("/releases")
  tab.click("Change {release}")
  tab.click("Remove")
  tab
}

test "a fix that's made while the lead is being asked doesn't go with its release unseen" {
  play(() => {
    team = Team.with_releases(["OS 14", "Fold"])
    team.make(team.ann, :pick_up, team.file("Leak"), "Fold")
    tab = ask_to_remove(team, "Fold")
    team.make(team.ann, :mark_done, 1, "Fold")
    wait(1m)
    tab.click("Remove release")
    expect team.stages(1) == [:open, :fixed]

    tab.click("Remove release")
    tab.visit("/bugs/1")
    expect tab.texts(css(".deed"))[0] == "Team lead removed Fold, where this was fixed"
  })
}

// Every move, from each stage that allows it. The last three leave the job as it looked before.
const meanwhile: List<(List<Move>, List<Move>)> = [
  ([], [:pick_up]),
  ([], [:declare_unaffected]),
  ([:pick_up], [:mark_done]),
  ([:pick_up], [:give_back]),
  ([:pick_up], [:declare_unaffected]),
  ([:pick_up, :mark_done], [:reopen]),
  ([:declare_unaffected], [:declare_affected]),
  ([], [:pick_up, :give_back]),
  ([:pick_up, :mark_done], [:reopen, :pick_up, :mark_done]),
  ([:declare_unaffected], [:declare_affected, :declare_unaffected]),
]

test "whatever move is made after the question, it stops the removal of just its own release" {
  play(() => {
    team = Team.with_releases(["Here", "Elsewhere"])
    (earlier, later) = meanwhile[each(0..meanwhile.size)]
    bug = team.file("Leak")
    for move in earlier { team.make(team.lead, move, bug, "Here") }
    (here, elsewhere) = (team.removal("Here"), team.removal("Elsewhere"))
    for move in later { team.make(team.lead, move, bug, "Here") }
    expect team.lead.send(here) fails e and e.code == "changed_elsewhere"
    expect team.lead.send(elsewhere) succeeds
    expect team.lead.send(Server.releases.list()).map(it => Text(it.details.name)) == ["Here"]
  })
}

test "so does a ruling that's made as a bug is filed, even if another is deleted" {
  play(() => {
    team = Team()
    deleted = team.file("Leak", unaffected: ["D"])
    late = team.removal("D")
    team.lead.send(team.deletion(deleted))
    _ = team.file("Hang", unaffected: ["D"])
    expect team.lead.send(late) fails e and e.code == "changed_elsewhere"
  })
}

test "the lead is asked again with fresh figures, and each bug that had work there says so" {
  play(() => {
    team = Team()
    bugs = ["One", "Two", "Three", "Four"].map(title => team.file(title))
    team.fix(team.ann, 1, "A")
    team.fix(team.ann, 2, "B")
    team.make(team.bo, :pick_up, 3, "B")
    tab = ask_to_remove(team, "B")
    expect tab.has_text(css("dialog"), "B has 1 fix and 1 claimed job,")
    expect tab.has_text(css("dialog"), " 2 jobs in other releases would be left with no warning.")

    team.make(team.bo, :mark_done, 3, "B")
    earlier = bugs.map(bug => team.ann.send(Server.history.of_bug(bug)))
    wait(each(0s, 1m))
    tab.click("Remove release")
    expect team.stages(3) == [:open, :fixed, :open, :open]
    expect tab.has_text(css("dialog"), "Nothing was removed")
    expect tab.has_text(css("dialog"), "B has 2 fixes and 0 claimed jobs,")
    expect tab.has_text(css("dialog"), " 3 jobs in other releases would be left with no warning.")

    tab.click("Remove release")
    expect tab.texts(css(".release h3")).sorted() == ["A", "C", "D"]
      and tab.count(css("dialog")) == 0
    for i, bug in bugs {
      entries = team.ann.send(Server.history.of_bug(bug))
      gained = if bug is 2 | 3 { 1 } else { 0 }
      expect entries[gained..] == earlier[i]
      for entry in entries[..gained] {
        expect entry.author == "Team lead" and entry.deed == :removed("B", :fixed)
      }
    }
  })
}

test "the lead is also asked again if work elsewhere has changed a figure, and can then decline" {
  play(() => {
    team = Team()
    bug = team.file("Leak")
    tab = ask_to_remove(team, "B")
    team.fix(team.ann, bug, "A")
    tab.click("Remove release")
    expect tab.has_text(css("dialog"), " 1 job in other releases would be left with no warning.")
    tab.click("Cancel")
    expect team.stages(bug).size == 4 and tab.count(css("dialog")) == 0
  })
}

test "a double click doesn't answer the second question too" {
  play(() => {
    team = Team()
    bug = team.file("Leak")
    tab = ask_to_remove(team, "D")
    team.fix(team.ann, bug, "D")
    tab.double_click("Remove release")
    expect team.stages(bug) == [:open, :open, :open, :fixed]
    expect tab.has_text(css("dialog"), "D has 1 fix and 0 claimed jobs,")
  })
}
