// What the lead is asked before a release is removed, and what's left of its work afterward.
import test_tabs { BrowserTab, css }
import server/scenarios { wait }
import ./main { play }
import ./releases
import ./team { Team }

with scenarios, test_tabs

fn ask_to_remove(team: Team, release: Str) -> BrowserTab {
  tab = team.lead.open_tab("/releases")
  tab.click("Change {release}")
  tab.click("Remove")
  tab
}

test "a fix that's made while the lead is being asked doesn't go with its release unseen" {
  play(() => {
    team = Team.with_releases(["OS 14", "Fold"])
    team.make(team.ann, :pick_up, team.file("Leak"), "Fold")
    tab = ask_to_remove(team, "Fold")
    team.make(team.ann, :mark_done, 1, "Fold")
    wait(1m)
    tab.click("Remove release")
    expect team.stages(1) == [:open, :fixed]

    tab.click("Remove release")
    tab.visit("/bugs/1")
    expect tab.texts(css(".deed"))[0] == "Team lead removed Fold, where this was fixed"
  })
}
