import test_tabs { css }
import server/scenarios
import ./main { play }
import ./team { Team }

test "the releases' screen says what each upgrade would lose" with scenarios, test_tabs {
  play(() => {
    team = Team.busy()
    team.fix(team.bo, 2, "D")
    tab = team.ann.open_tab("/releases")
    expect tab.texts(css(".box .caption"))
      == ["2 to fix", "1 to fix, 1 urgent", "2 to fix, 2 urgent", "Up to date"]
    expect tab.texts(css(".hazards h3"))
      == ["A → B → C loses 2 fixes", "B → C loses 1 fix", "A → B loses 1 fix"]
    expect tab.texts(css(".hazards .bug-link")) == ["#5 Hang", "#2 Typo", "#5 Hang", "#2 Typo"]

    _ = team.file("Crash")
    tab.reload()
    expect tab.texts(css(".box .caption"))
      == ["3 to fix", "2 to fix, 1 urgent", "3 to fix, 2 urgent", "1 to fix"]
  })
}

test "an upgrade that loses many fixes shows the worst five, and the rest on request"
    with scenarios, test_tabs {
  play(() => {
    team = Team()
    for _ in 0..5 { team.fix(team.ann, team.file("Typo", :low), "B") }
    team.fix(team.ann, team.file("Root", :critical), "B")
    (tab, lost) = (team.ann.open_tab("/releases"), css(".hazards .bug-link"))
    expect tab.texts(css(".hazards h3")) == ["B → C loses 6 fixes"]
    expect tab.count(lost) == 5 and tab.texts(lost)[0] == "#6 Root"
    tab.click("Show all 6")
    expect tab.count(lost) == 6 and tab.texts(lost)[5] == "#5 Typo"
  })
}
