import test_tabs { css }
import server/scenarios { kill, start, wait }
import ../share/work { Move, Severity }
import ./main { play }
import ./screens { cards }
import ./team { Team, add_release }

with scenarios

test "a bug affects every release that the lead hasn't ruled out, even a later one" {
  play(() => {
    team = Team()
    bug = team.file("Leak", unaffected: ["B", "D"])
    _ = add_release(team.lead, "E")
    expect team.stages(bug) == [:open, :unaffected, :open, :unaffected, :open]
    team.remove("B")
    expect team.stages(bug) == [:open, :open, :unaffected, :open]
  })
}

test "a bug has to affect a release, and only the lead can file one" {
  play(() => {
    team = Team()
    expect team.file("Leak", unaffected: ["A", "B", "C", "D"]) fails e and e.kind is :invalid
    expect team.ann.send(Server.bugs.add([], BugDetails { title: "Leak" })) fails e
      and e.message == "Only the lead can file a bug."
  })
}

test "a bug isn't deleted from a screen that's behind, and its number isn't used again" {
  play(() => {
    team = Team()
    (bug, as_filed) = (team.file("Leak", unaffected: ["A"]), BugDetails { title: "Leak" })
    late = team.deletion(bug)
    _ = team.lead.send(Server.bugs.update(bug, Edit.of(as_filed, BugDetails { title: "Hang" })))
    expect team.lead.send(late) fails e and e.code == "changed_elsewhere"
    team.lead.send(team.deletion(bug))
    expect team.stages(bug) fails e and e.kind is :not_found
    expect team.file("Crash") == 2
  })
}

test "whatever adds to a bug's history after the question stops the deletion of just that bug" {
  play(() => {
    team = Team()
    (bug, other) = (team.file("Leak"), team.file("Hang"))
    team.fix(team.ann, bug, "A")
    (late, elsewhere) = (team.deletion(bug), team.deletion(other))
    match each("note", "claim and unclaim", "branch", "removal") {
      "note" => team.bo.send(Server.history.add_note(bug, "It's real"))
      "claim and unclaim" => for move in [Move.pick_up, Move.give_back] {
        team.make(team.bo, move, bug, "B")
      }
      "branch" => team.branch("E", "A")
      else => team.remove("A")
    }

    expect team.lead.send(late) fails e and e.code == "changed_elsewhere"
    expect team.stages(bug) succeeds
    expect team.lead.send(elsewhere) succeeds
  })
}

test "a bug is filed once, even if it's sent again after the server is killed" {
  play(() => {
    team = Team()
    same_call = team.lead.with_header("idempotency-key", "k1")
    filing = Server.bugs.add([], BugDetails { title: "Leak" })
    expect same_call.send(filing) == 1
    kill()
    start([])
    expect same_call.send(filing) == 1 and team.file("Crash") == 2
  })
}

// ## Through the page

test "the lead files a bug, edits it and deletes it" with test_tabs {
  play(() => {
    team = Team()
    tab = team.lead.open_tab("/")
    tab.click("File a bug")
    tab.type("Title", "Leak")
    tab.type(css("dialog select"), "critical")
    tab.click("B")
    _ = add_release(team.lead, "E")
    tab.click("File it")
    expect tab.texts(css("h1")) == ["#1 Leak"] and tab.texts(css(".severity")) == ["Critical"]
    expect team.stages(1) == [:open, :unaffected, :open, :open, :open]
    expect not team.ann.open_tab("/bugs/1").is_visible("Edit")

    tab.click("Edit")
    tab.type("Title", "Hang")
    tab.click("Save")
    expect tab.texts(css("h1")) == ["#1 Hang"]

    tab.click("Delete")
    tab.click("Delete bug")
    expect tab.address() == "/" and team.stages(1) fails _
  })
}

test "the lead is asked again if a job is claimed while they're asked about deleting its bug"
    with test_tabs {
  play(() => {
    team = Team.chain()
    for (title, severity) in [("Leak", Severity.high), ("Hang", :high), ("Typo", :low)] {
      team.fix(team.ann, team.file(title, severity), "A")
    }

    tab = team.lead.open_tab("/")
    expect cards(tab) == ["#1 Leak: A → B", "#2 Hang: A → B", "#3 Typo: A → B"]
    tab.visit("/bugs/3")
    tab.click("Delete")
    expect tab.has_text(css("dialog"), "“Typo” has 3 events")
    team.make(team.bo, :pick_up, 3, "B")
    wait(each(0s, 1m))
    tab.click("Delete bug")
    expect team.stages(3) == [:fixed, :claimed, :open]
    expect tab.has_text(css("dialog"), "Nothing was deleted")
    expect tab.has_text(css("dialog"), "“Typo” has 4 events")

    tab.click("Delete bug")
    expect tab.address() == "/" and team.stages(3) fails e and e.kind is :not_found
    expect cards(tab) == ["#1 Leak: A → B", "#1 Leak: A → B → C", "#2 Hang: A → B"]
  })
}

test "a double click doesn't answer the second question about a deletion, and Cancel ends it"
    with test_tabs {
  play(() => {
    team = Team.with_fix()
    tab = team.lead.open_tab("/bugs/1")
    tab.click("Delete")
    expect tab.texts(css("dialog p"))[0].starts_with("“Leak” has 3 events")
    team.make(team.bo, :pick_up, 1, "B")
    tab.double_click("Delete bug")
    expect team.stages(1) == [:fixed, :claimed, :open]
    expect tab.texts(css("dialog p"))[0].starts_with("Nothing was deleted")
    expect tab.has_text(css("dialog"), "“Leak” has 4 events")

    tab.click("Cancel")
    expect tab.address() == "/bugs/1" and tab.count(css("dialog")) == 0
    tab.click("Delete")
    expect tab.texts(css("dialog p"))[0].starts_with("“Leak” has 4 events")
  })
}

test "saving a bug with nothing changed closes the dialog, and adds no event" with test_tabs {
  play(() => {
    tab = Team.with_fix().lead.open_tab("/bugs/1")
    tab.click("Edit")
    tab.click("Save")
    expect tab.count(css("dialog")) == 0
    tab.reload()
    expect tab.texts(css(".deed")) == ["ann fixed A", "ann claimed A", "Team lead filed this bug"]
  })
}
