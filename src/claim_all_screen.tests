// Scenes with the Claim all button.
import test_tabs { BrowserTab, css }
import server/scenarios { becomes_true, kill, start, wait }
import ./main { play }
import ./screens { is_soon_told, messages }
import ./team { Team, add_release, claims_by }

with scenarios, test_tabs

// This is less than the 2 seconds after which the page would send a press again.
const delay = 1.5s

fn buttons(tab: BrowserTab) -> List<Text> { tab.texts(css(".jobs-heading button")) }

test "one press claims the whole bug, and the button is back once two jobs are free" {
  play(() => {
    team = Team.with_bug()
    tab = team.ann.open_tab("/bugs/1")
    tab.click("Claim all 4")
    expect messages(tab) == ["You claimed #1 in A, B, C and D."] and buttons(tab) == []
    expect tab.texts(css(".deed"))[..4]
      == ["ann claimed D", "ann claimed C", "ann claimed B", "ann claimed A"]
    tab.visit("/")
    expect tab.texts(css(".figures li")) == ["4 yours", "0 unclaimed", "0 of 4 done"]

    kill()
    start([])
    expect team.deeds(1) == claims_by("ann", ["A", "B", "C", "D"])
    tab.visit("/bugs/1")
    expect tab.texts(css("td .stage")) == List.filled(4, Text("Claimed by you"))
    tab.click("More for #1 in B")
    tab.click("Unclaim")
    expect team.engineers(1) == ["ann", "", "ann", "ann"] and buttons(tab) == []
    tab.click("More for #1 in C")
    tab.click("Unclaim")
    expect buttons(tab) == ["Claim all 2"]
  })
}

test "a press leaves fixes, rulings, warnings and other bugs as they are" {
  play(() => {
    team = Team.with_bug()
    team.fix(team.ann, 1, "A")
    team.make(team.lead, :declare_unaffected, 1, "B")
    (other, settled) = (team.file("Hang"), [team.job(1, "A"), team.job(1, "B")])
    tab = team.bo.open_tab("/bugs/1")
    tab.click("Claim all 2")
    expect messages(tab) == ["You claimed #1 in C and D."]
    expect team.engineers(1) == ["ann", "", "bo", "bo"]
    expect tab.texts(css("td .path")) == ["A → B → C", "A → B → C → D"]
    expect [team.job(1, "A"), team.job(1, "B")] == settled
    expect team.stages(other) == [:open, :open, :open, :open]
  })
}

test "even the lead's press takes no job from anyone" {
  play(() => {
    team = Team.with_bug()
    team.make(team.bo, :pick_up, 1, "C")
    tab = team.lead.open_tab("/bugs/1")
    tab.click("Claim all 3")
    expect messages(tab)
      == ["You claimed #1 in A, B and D. C still has the bug, and its job isn't yours."]
    expect team.engineers(1) == ["Team lead", "Team lead", "bo", "Team lead"]
    team.make(team.bo, :mark_done, 1, "C")
    expect team.stages(1) == [:claimed, :claimed, :fixed, :claimed]
  })
}

test "a late press leaves out a job that was taken, and releases that came or went" {
  play(() => {
    team = Team.with_bug()
    tab = team.ann.open_tab("/bugs/1")
    tab.set_network(:late_request(delay))
    tab.click("Claim all 4")
    team.make(team.bo, :pick_up, 1, "B")
    team.remove("C")
    _ = add_release(team.lead, "E")
    expect is_soon_told(
      tab,
      "You claimed #1 in A and D. B and E still have the bug, and their jobs aren't yours.",
    )
    expect team.engineers(1) == ["ann", "bo", "ann", ""]
    expect team.deeds(1) == claims_by("bo", ["B"]) + claims_by("ann", ["A", "D"])
  })
}

test "a late press leaves out a job that has moved, even if it's free again" {
  play(() => {
    team = Team.with_bug()
    tab = team.ann.open_tab("/bugs/1")
    tab.set_network(:late_request(delay))
    tab.click("Claim all 4")
    team.make(team.bo, :pick_up, 1, "D")
    team.make(team.bo, :give_back, 1, "D")
    expect is_soon_told(
      tab,
      "You claimed #1 in A, B and C. D still has the bug, and its job isn't yours.",
    )
    expect team.engineers(1) == ["ann", "ann", "ann", ""]

    tab.set_network(:ok)
    tab.click("Claim: #1 in D")
    expect team.engineers(1) == ["ann", "ann", "ann", "ann"]
  })
}

test "of two who press, the second is told that they got none, and a double click counts once" {
  play(() => {
    team = Team.with_bug()
    (ann, bo) = (team.ann.open_tab("/bugs/1"), team.bo.open_tab("/bugs/1"))
    bo.set_network(:late_request(delay))
    bo.click("Claim all 4")
    ann.double_click("Claim all 4")
    expect messages(ann) == ["You claimed #1 in A, B, C and D."]
    expect is_soon_told(
      bo,
      "You claimed none of the jobs of #1. A, B, C and D still have the bug, and their jobs aren't yours.",
    )
    expect team.deeds(1) == claims_by("ann", ["A", "B", "C", "D"])
  })
}

test "a press that arrives after its bug was deleted is told that there's no such bug" {
  play(() => {
    team = Team.with_bug()
    tab = team.ann.open_tab("/bugs/1")
    tab.set_network(:late_request(delay))
    tab.click("Claim all 4")
    team.lead.send(team.deletion(1))
    wait(5s)
    expect tab.texts(css("h1")) == ["There's no bug #1. It may have been deleted."]
    expect not tab.has_text(css("body"), "You claimed")
  })
}

test "the button doesn't count a shelved job, and the message says that it still has the bug" {
  play(() => {
    team = Team.with_bug()
    for release in ["A", "D"] { team.set_support(release, :ended) }
    team.fix(team.bo, 1, "B")
    tab = team.ann.open_tab("/bugs/1")

    // D is no more covered than A is, but it has a warning.
    tab.click("Claim all 2")
    expect messages(tab)
      == ["You claimed #1 in C and D. A still has the bug, and its job isn't yours."]
    expect team.job(1, "A").is_shelved
    wait(15s)
    expect messages(tab).size == 1
  })
}

test "a change that the screen has already shown doesn't stop the press" {
  play(() => {
    team = Team.with_bug()
    tab = team.ann.open_tab("/bugs/1")
    team.fix(team.bo, 1, "A")
    expect becomes_true(15s, () => buttons(tab) == ["Claim all 3"])
    tab.click("Claim all 3")
    expect messages(tab) == ["You claimed #1 in B, C and D."]
  })
}

test "the message names what the press got, whatever the network does" {
  play(() => {
    team = Team.with_bug()
    tab = team.ann.open_tab("/bugs/1")
    tab.set_network(each(:lost_request(1), :lost_reply(1), :repeat(5s)))
    tab.click("Claim all 4")
    expect is_soon_told(tab, "You claimed #1 in A, B, C and D.")
    wait(45s)
    expect team.deeds(1) == claims_by("ann", ["A", "B", "C", "D"])
  })
}

test "someone who leaves the screen before the answer comes still gets the message" {
  play(() => {
    team = Team.with_bug()
    tab = team.ann.open_tab("/")
    tab.click(css(".fix-grid .bug-link"))
    tab.set_network(:late_request(delay))
    tab.click("Claim all 4")
    team.make(team.bo, :pick_up, 1, "D")
    if each(true, false) { tab.back() } else { tab.click("Jobs") }
    expect is_soon_told(
      tab,
      "You claimed #1 in A, B and C. D still has the bug, and its job isn't yours.",
    )
  })
}
