import test_tabs { css }
import server/scenarios { wait }
import ../share/work { Severity }
import ./main { play }
import ./screens { cards }
import ./team { Team }
import ./users { joined, signed_in }

with scenarios, test_tabs

test "the grid shows every job, with the bugs that have warnings first" {
  play(() => {
    tab = Team.busy().ann.open_tab("/")
    expect tab.texts(css(".fix-grid th")) == ["Bug", "A", "B", "C", "D"]
    expect tab.texts(css(".fix-grid .bug-link"))
      == ["#5 Hang", "#2 Typo", "#4 Root", "#1 Glitch", "#3 Solved"]
    expect tab.texts(css(".fix-grid .stage")).chunks(4).map(row => row.join(", ")) == [
      "Fixed, Fixed, Needs fix, Unaffected",
      "Fixed, Needs fix, bo, Needs fix",
      "You, Unaffected, Fixed, Unaffected",
      "Needs fix, Unaffected, Unaffected, Unaffected",
      "Unaffected, Unaffected, Fixed, Unaffected",
    ]
    expect tab.texts(css(".fix-grid .tone-warned")) == ["Needs fix", "Needs fix", "bo"]
    expect tab.is_visible("#5 in C: Needs fix. Upgrading from A or B brings the bug back")
  })
}

test "the figures and the first jobs are the same however the grid is narrowed" {
  play(() => {
    tab = Team.busy().ann.open_tab(each("/", "/?search=solved"))
    expect tab.texts(css(".figures li")) == ["1 yours", "4 unclaimed", "5 of 11 done"]
    expect tab.is_visible("3 jobs where an upgrade brings a repaired bug back")
    expect tab.texts(css(".warning-panel .bug-link")) == ["#5 Hang", "#2 Typo", "#2 Typo"]
    expect tab.texts(css(".warning-panel .path")) == ["B → C", "A → B", "A → B → C"]
  })
}

test "the grid can be filtered, searched and paged" {
  play(() => {
    (tab, rows) =
      (Team.busy().ann.open_tab("/?filter=progress:under_way"), css(".fix-grid .bug-link"))
    expect tab.texts(rows) == ["#4 Root", "#1 Glitch"]
    tab.visit("/?page=2&page_size=3")
    expect tab.texts(rows) == ["#1 Glitch", "#3 Solved"]
    tab.visit("/?filter=severity:critical")
    expect tab.texts(rows) == ["#4 Root", "#3 Solved"]
    tab.type("Search bugs", "#3")
    wait(2s)
    expect tab.texts(rows) == ["#3 Solved"]
  })
}

test "a job is claimed and finished from its cell, which raises the warnings" {
  play(() => {
    team = Team()
    _ = team.file("Leak")
    tab = team.ann.open_tab("/")
    expect tab.is_visible("No upgrade would bring a repaired bug back.")
      and not tab.is_visible("File a bug")
    tab.click("#1 in B: Needs fix")
    tab.click("Claim: #1 in B")
    tab.click("Mark done: #1 in B")
    tab.click(css(".job-dialog .primary"))
    tab.click("Close")
    expect tab.is_visible("1 job where an upgrade brings a repaired bug back")

    tab.click(css(".fix-grid .tone-warned"))
    expect tab.texts(css("dialog .path")) == ["B → C"]
    expect tab.texts(css(".earlier-fixes li")) == ["B by ann"]
  })
}

test "a job that lacks its fix lists the fixes to start from, and a fixed one doesn't" {
  play(() => {
    team = Team.with_fix()
    team.fix(team.bo, 1, "B")
    tab = team.ann.open_tab("/")
    tab.click(css(".fix-grid .tone-warned"))
    expect tab.is_visible("Fixes to start from")
    expect tab.texts(css(".earlier-fixes li > div")) == ["A by ann", "B by bo"]
    expect tab.texts(css(".earlier-fixes code")) == ["abc123", "abc123"]
    tab.click("Close")
    tab.click("#1 in A: Fixed by you")
    expect tab.texts(css("dialog h2")) == ["#1 in A"] and not tab.is_visible("Fixes to start from")
  })
}

test "a new server says where to start, and a newcomer is told to wait" {
  play(() => {
    expect signed_in("lead").open_tab("/").is_visible("List the releases")
    expect joined("mal")
      .open_tab("/")
      .is_visible("You have an account. Now ask the lead to let you in.")
  })
}

test "up to three jobs are put above the grid, and only ones with warnings" {
  play(() => {
    team = Team.busy()
    team.allow("C", "D")
    tab = team.ann.open_tab("/")
    expect tab.count(css(".warning-panel li")) == 3 and tab.is_visible("See all 4")
    team.make(team.ann, :reopen, 2, "A")
    tab.reload()
    expect tab.texts(css(".warning-panel .bug-link")) == ["#5 Hang"]
  })
}

test "a card that's being marked done isn't pushed out by more urgent jobs" {
  play(() => {
    team = Team.busy()
    tab = team.bo.open_tab("/")
    tab.click("Mark done: #2 in C")
    tab.type("Commit or change (optional)", "f00d")
    team.fix(team.ann, team.file("Escape", :critical), "A")
    wait(1m)
    expect tab.is_visible("5 jobs where an upgrade brings a repaired bug back")
    tab.click("Mark done")
    expect team.job(2, "C").remark == "f00d"
    expect tab.texts(css(".warning-panel .bug-link")) == ["#6 Escape", "#5 Hang", "#2 Typo"]
  })
}

test "each warned bug gets a card before any gets a second" {
  play(() => {
    team = Team.chain(names: ["A", "B", "C", "D"])
    tab = team.ann.open_tab("/")
    steps: List<(Severity, List<Text>)> = [
      (:low, ["#1 Bug: A → B", "#1 Bug: A → B → C", "#1 Bug: A → B → C → D"]),
      (:high, ["#2 Bug: A → B", "#2 Bug: A → B → C", "#1 Bug: A → B"]),
      (:high, ["#2 Bug: A → B", "#3 Bug: A → B", "#1 Bug: A → B"]),
      (:critical, ["#4 Bug: A → B", "#2 Bug: A → B", "#3 Bug: A → B"]),
    ]
    for (severity, expected) in steps {
      team.fix(team.ann, team.file("Bug", severity), "A")
      tab.reload()
      expect cards(tab) == expected
    }
  })
}
