import calls { Edit }
import test_tabs { css }
import server/scenarios
import ./bugs { BugDetails }
import ./main { play }
import ./team { Team }

with scenarios

test "a bug's history says who did what to it, newest first" with test_tabs {
  play(() => {
    team = Team()
    (bug, other) = (team.file("Leak", unaffected: ["D"]), team.file("Hang"))
    team.fix(team.ann, bug, "A")
    team.fix(team.bo, other, "B")
    team.make(team.lead, :reopen, bug, "A")

    // Saving the form as it was isn't an edit.
    for title in ["Leak", "Slow leak"] {
      _ = team.lead.send(
        Server.bugs.update(bug, Edit.of(BugDetails { title: "Leak" }, BugDetails { title }))
      )
    }

    tab = team.bo.open_tab("/bugs/{bug}")
    tab.click("Add note")
    expect tab.is_visible("Write something first.")
    tab.type("Note", "It needs the locking patch first")
    tab.click("Add note")
    expect tab.texts(css(".deed")) == [
      "bo wrote",
      "Team lead edited this bug",
      "Team lead reopened A",
      "ann fixed A",
      "ann claimed A",
      "Team lead declared D unaffected",
      "Team lead filed this bug",
    ]
    expect tab.texts(css(".history .written"))
      == ["It needs the locking patch first", "It was reverted", "abc123"]
  })
}

test "a note needs a bug" {
  play(() => {
    expect Team().ann.send(Server.history.add_note(7, "Hello")) fails e and e.kind is :not_found
  })
}

test "an event's date and time can be read without a mouse" with test_tabs {
  play(() => {
    team = Team()
    tab = team.ann.open_tab("/bugs/{team.file("Leak")}")
    on_hover = tab.attribute(css(".history time"), "title") else panic("it has no title")
    expect on_hover.contains("2027") and tab.has_text(css(".history"), on_hover)
  })
}
