import test_tabs { css }
import server/scenarios { becomes_true, wait }
import ./bugs { BugDetails }
import ./main { play }
import ./screens { jobs_listed }
import ./team { Team }

with scenarios, test_tabs

test "warnings come first, even for a minor bug, and a job moves up when it gets one" {
  play(() => {
    team = Team.busy()
    tab = team.ann.open_tab("/jobs")
    expect jobs_listed(tab)
      == ["#5 Hang C", "#2 Typo B", "#2 Typo C", "#4 Root A", "#1 Glitch A", "#2 Typo D"]
    expect tab.texts(css("td .path")) == ["B → C", "A → B", "A → B → C"]
    expect tab.texts(css("td .aside")) == ["and 1 more"]

    team.allow("C", "D")
    expect becomes_true(15s, () => jobs_listed(tab)[3] == "#2 Typo D")
  })
}

test "the jobs can be narrowed by engineer, release, severity and words" {
  play(() => {
    team = Team.busy()
    tab = team.ann.open_tab("/jobs?filter=holder:me")
    expect jobs_listed(tab) == ["#4 Root A"]
    tab.visit("/jobs?filter=holder:others")
    expect jobs_listed(tab) == ["#2 Typo C"]
    tab.visit("/jobs?filter=holder:nobody,severity:low")
    expect jobs_listed(tab) == ["#2 Typo B", "#2 Typo D"]
    tab.visit("/jobs?filter=release:{team.release("C").id}")
    expect jobs_listed(tab) == ["#5 Hang C", "#2 Typo C"]
    tab.type("Search", "HANG")
    wait(2s)
    expect jobs_listed(tab) == ["#5 Hang C"]
  })
}

test "a job leaves the list when it's done" {
  play(() => {
    team = Team()
    _ = team.file("Leak", unaffected: ["B", "C", "D"])
    tab = team.ann.open_tab("/jobs")
    tab.click("Claim: #1 in A")
    tab.click("Mark done: #1 in A")
    tab.click("Mark done")
    expect tab.is_visible("There's nothing left to carry.")
  })
}

test "of two bugs that are as bad, the older comes first, and either is found by its CVE" {
  play(() => {
    team = Team()
    _ = team.file("Older")
    _ = team.lead.send(Server.bugs.add([], BugDetails { title: "Newer", reference: "CVE-2027-77" }))
    tab = team.ann.open_tab("/jobs?filter=release:{team.release("A").id}")
    expect jobs_listed(tab) == ["#1 Older A", "#2 Newer A"]
    tab.type("Search", "cve-2027-77")
    wait(2s)
    expect jobs_listed(tab) == ["#2 Newer A"]
  })
}

test "a job that's being marked done stays until its dialog closes, though it's on the next page" {
  play(() => {
    team = Team()
    team.make(team.ann, :pick_up, team.file("Typo", :low, unaffected: ["B", "C", "D"]), "A")
    tab = team.ann.open_tab("/jobs")
    tab.click("Mark done: #1 in A")
    tab.type("Commit or change (optional)", "f00d")
    for _ in 0..7 { _ = team.file("Worse") }
    wait(1m)
    expect jobs_listed(tab).size == 26
    (button, remark) = each(("Mark done", "f00d"), ("Cancel", ""))
    tab.click(button)
    expect team.job(1, "A").remark == remark
    expect jobs_listed(tab).size == 25 and not jobs_listed(tab).has("#1 Typo A")
  })
}

test "an open dialog can't finish a job that has since gone to someone else" {
  play(() => {
    team = Team.busy()
    tab = team.ann.open_tab("/jobs?filter=holder:me")
    tab.click("Mark done: #4 in A")
    team.make(team.lead, :give_back, 4, "A")
    team.make(team.bo, :pick_up, 4, "A")
    wait(1m)
    expect tab.texts(css("td .stage")) == ["Claimed by bo"]
    tab.click("Mark done")
    expect tab.has_text(css("dialog [role=alert]"), "this has changed since you opened it")
    tab.click("Mark done")
    expect tab.texts(css("dialog [role=alert]")) == ["bo has claimed this job."]
    expect team.job(4, "A").stage == :claimed and team.job(4, "A").engineer == "bo"
    tab.click("Cancel")
    expect jobs_listed(tab).is_empty()
  })
}

test "a ruling can be sent again after someone's claim has taken its job out of the list" {
  play(() => {
    team = Team.busy()
    tab = team.lead.open_tab("/jobs?filter=holder:nobody")
    tab.click("More for #1 in A")
    tab.click("Declare unaffected")
    tab.type("Why isn't it affected?", "No such driver")
    team.make(team.ann, :pick_up, 1, "A")
    wait(1m)
    tab.click("Declare unaffected")
    expect team.job(1, "A").stage is :claimed
    tab.click("Declare unaffected")
    expect team.job(1, "A").stage is :unaffected
  })
}

test "a search that's too long is refused, with a way back" {
  play(() => {
    tab = Team.busy().ann.open_tab("/jobs")
    tab.paste("Search", "stack trace ".repeat(700))
    expect becomes_true(5s, () => tab.is_visible("That search or filter is too long."))
    tab.click("Jobs")
    expect jobs_listed(tab).size == 6
  })
}

test "a search for #3 doesn't find bug 30, in the Jobs list or the grid" {
  play(() => {
    team = Team.with_releases(["A"])
    for _ in 1..=30 { _ = team.file("Leak") }
    tab = team.ann.open_tab(each("/", "/jobs"))
    searches: List<(Text, List<Text>)> = [
      ("#3", ["#3 Leak"]),
      ("leak #30", ["#30 Leak"]),
      ("3", ["#3 Leak", "#13 Leak", "#23 Leak", "#30 Leak"]),
    ]
    for (search, found) in searches {
      tab.type(css("input[type=search]"), search)
      wait(2s)
      expect tab.texts(css("td .bug-link")) == found
    }
  })
}

test "a sort in the address changes no order, and goes with the next search" {
  play(() => {
    team = Team.with_fix()
    _ = team.file("Hang", :critical)
    sort = each("", "?sort=severity", "?sort=-title")
    (jobs, grid) = (team.ann.open_tab("/jobs{sort}"), team.ann.open_tab("/{sort}"))
    expect jobs_listed(jobs) == ["#1 Leak B", "#1 Leak C", "#2 Hang A", "#2 Hang B", "#2 Hang C"]
    expect grid.texts(css(".fix-grid .bug-link")) == ["#1 Leak", "#2 Hang"]
    for (tab, path) in [(jobs, "/jobs"), (grid, "/")] {
      expect tab.address() == "{path}{sort}" and tab.count(css("th button")) == 0
      tab.type(css("input[type=search]"), "hang")
      wait(2s)
      expect tab.address() == "{path}?search=hang"
    }
  })
}
