import test_tabs { BrowserTab, css }
import server/scenarios { becomes_true, wait }
import ./main { play }
import ./team { Team }

with scenarios, test_tabs

fn listed(tab: BrowserTab) -> List<Text> {
  (bugs, releases) = (tab.texts(css("td .bug-link")), tab.texts(css("td strong")))
  List.filled_by(bugs.size, i => "{bugs[i]} {releases[i]}")
}

test "warnings come first, even for a minor bug, and a job moves up when it gets one" {
  play(() => {
    team = Team.busy()
    tab = team.ann.open_tab("/jobs")
    expect listed(tab)
      == ["#5 Hang C", "#2 Typo B", "#2 Typo C", "#4 Root A", "#1 Glitch A", "#2 Typo D"]
    expect tab.texts(css("td .path")) == ["B → C", "A → B", "A → B → C"]
    expect tab.texts(css("td .aside")) == ["and 1 more"]

    team.allow("C", "D")
    expect becomes_true(15s, () => listed(tab)[3] == "#2 Typo D")
  })
}

test "the jobs can be narrowed by engineer, release, severity and words" {
  play(() => {
    team = Team.busy()
    tab = team.ann.open_tab("/jobs?filter=holder:me")
    expect listed(tab) == ["#4 Root A"]
    tab.visit("/jobs?filter=holder:others")
    expect listed(tab) == ["#2 Typo C"]
    tab.visit("/jobs?filter=holder:nobody,severity:low")
    expect listed(tab) == ["#2 Typo B", "#2 Typo D"]
    tab.visit("/jobs?filter=release:{team.release("C").id}")
    expect listed(tab) == ["#5 Hang C", "#2 Typo C"]
    tab.type("Search", "HANG")
    wait(2s)
    expect listed(tab) == ["#5 Hang C"]
  })
}

test "a job leaves the list when it's done" {
  play(() => {
    team = Team()
    _ = team.file("Leak", unaffected: ["B", "C", "D"])
    tab = team.ann.open_tab("/jobs")
    tab.click("Claim: #1 in A")
    tab.click("Mark done: #1 in A")
    tab.click("Mark done")
    expect tab.is_visible("There's nothing left to carry.")
  })
}
