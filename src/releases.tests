import test_tabs { css }
import server/scenarios
import ./main { play }
import ./team { Team, add_release }
import ./users { invited, signed_in }

with scenarios

test "the lead adds, renames and removes a release" with test_tabs {
  play(() => {
    tab = signed_in("lead").open_tab("/releases")
    expect tab.is_visible("No releases yet")
    tab.click("Add a release")
    tab.type("Name", "OS 14")
    tab.type("Kernel", "6.1 LTS")
    tab.click("Add")
    expect tab.texts(css(".release h3")) == ["OS 14"] and tab.is_visible("6.1 LTS")

    tab.click("Change OS 14")
    tab.click("Edit")
    tab.type("Name", "OS 15")
    tab.click("Save")
    expect tab.texts(css(".release h3")) == ["OS 15"]

    tab.click("Change OS 15")
    tab.click("Remove")
    tab.click("Remove release")
    expect tab.is_visible("No releases yet")
  })
}

test "an engineer sees the releases, but can't change them" with test_tabs {
  play(() => {
    (_, (ann, _)) = (add_release(signed_in("lead"), "OS 14"), invited("ann"))
    tab = ann.open_tab("/releases")
    expect tab.texts(css(".release h3")) == ["OS 14"]
    expect not tab.is_visible("Add a release") and not tab.is_visible("Change OS 14")
    expect add_release(ann, "OS 15") fails e and e.message == "Only the lead can add a release."
  })
}

test "a branch starts with its parent's fixes and rulings, but not its claims or later fixes"
    with test_tabs {
  play(() => {
    team = Team.busy()
    tab = team.lead.open_tab("/releases")
    tab.click("Add a release")
    tab.type("Name", "E")
    tab.type(css("dialog select"), team.release("A").id)
    tab.click("Add")
    team.make(team.ann, :mark_done, 4, "A")
    expect [1, 2, 3, 4, 5].map(bug => team.job(bug, "E").stage)
      == [:open, :fixed, :unaffected, :open, :fixed]
    tab.visit("/bugs/2")
    expect tab.texts(css(".deed"))[0] == "Team lead branched E from A, already fixed"
  })
}
