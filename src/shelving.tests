// What becomes of the jobs that a release's support doesn't cover.
import tasks
import test_tabs { BrowserTab, css }
import server/scenarios { becomes_true, kill, start }
import ./history
import ./main { play }
import ./screens { jobs_listed }
import ./team { Team, call_for }

with scenarios

test "a job is shelved when its warning goes, and a Claim from the earlier screen is refused" {
  play(() => {
    team = Team.chain()
    bug = team.file("Leak", :high)
    team.set_support("B", :ended)
    expect team.job(bug, "B").is_shelved and team.job(bug, "B").moves == [:declare_unaffected]

    team.fix(team.ann, bug, "A")
    earlier = team.job(bug, "B")
    expect not earlier.is_shelved and earlier.warnings.size == 1 and earlier.moves.has(:pick_up)

    team.withdraw("A", "B")
    expect team.job(bug, "B").is_shelved and team.job(bug, "C").warnings.is_empty()
    expect team.bo.send(call_for(:pick_up, earlier)) fails e
      and e.message == "This job is shelved: B's support is Ended, and the job has no warning."
    expect team.bo.send(Server.history.of_bug(bug)).map(it => it.deed)
      == [:moved(:mark_done, "A", "abc123"), :moved(:pick_up, "A", ""), :filed]
  })
}

test "under Critical only, a job follows its bug's severity, unless it's claimed" {
  play(() => {
    team = Team.chain()
    team.set_support("C", :critical_only)
    bug = team.file("Leak", :high)
    expect team.make(team.lead, :pick_up, bug, "C") fails e
      and e.message.contains("C's support is Critical only")
    team.regrade(bug, :critical)
    team.make(team.ann, :pick_up, bug, "C")
    team.regrade(bug, :low)
    expect team.job(bug, "C").engineer == "ann" and not team.job(bug, "C").is_shelved
    team.make(team.ann, :give_back, bug, "C")
    expect team.job(bug, "C").is_shelved
  })
}

test "a lead may declare a shelved job unaffected, and it's shelved again if that's taken back" {
  play(() => {
    team = Team.chain()
    team.set_support("A", :ended)
    bug = team.file("Leak")
    team.make(team.lead, :declare_unaffected, bug, "A")
    expect team.job(bug, "A").stage is :unaffected and not team.job(bug, "A").is_shelved
    team.make(team.lead, :declare_affected, bug, "A")
    expect team.job(bug, "A").is_shelved
  })
}

test "of a claim and the end of its release's support, just the first is saved" {
  set_time_limit(2m)
  play(() => {
    team = Team.chain()
    bug = team.file("Leak")
    (claiming, ending) = (call_for(:pick_up, team.job(bug, "A")), team.support_change("A", :ended))
    lead_turn = each(0, 1)
    simulate(only: [], () => {
      replies = tasks.map_index(2, turn => {
        if turn == lead_turn { team.lead.post_call(ending) } else { team.ann.post_call(claiming) }
      })

      (change, pick_up, job) = (replies[lead_turn], replies[1 - lead_turn], team.job(bug, "A"))
      if change.status() == 200 {
        expect pick_up.status() == 403 and job.is_shelved
      } else {
        expect change.contains("changed_elsewhere") and job.stage is :claimed and job.is_covered
      }
    })
  })
}

// ## Through the page

test "a shelved job isn't listed or counted, and comes back when its bug is made critical"
    with test_tabs {
  play(() => {
    team = Team.chain()
    _ = (team.file("Root", :critical), team.file("Leak", :high))
    expect team.support_figures("A", :critical_only) == (1, 0, 0)
    team.set_support("A", :critical_only)
    (grid, jobs) = (team.ann.open_tab("/"), team.ann.open_tab("/jobs"))
    expect jobs_listed(jobs) == ["#1 Root A", "#1 Root B", "#1 Root C", "#2 Leak B", "#2 Leak C"]
    expect grid.texts(css(".figures li")) == ["0 yours", "5 unclaimed", "0 of 5 done", "1 shelved"]
    expect grid.texts(css(".fix-grid .tone-shelved")) == ["Shelved"]
    grid.click("#2 in A: Shelved")
    expect grid.is_visible("Outside this release's support, so it still has the bug")
    expect not grid.is_visible("Claim: #2 in A")

    team.regrade(2, :critical)
    expect becomes_true(15s, () => jobs_listed(jobs).size == 6)
    jobs.click("Claim: #2 in A")
    expect team.job(2, "A").engineer == "ann"
  })
}

test "a bug that's only shelved is finished, but no screen takes it for fixed" with test_tabs {
  play(() => {
    team = Team.chain()
    team.set_support("A", :ended)
    _ = (team.file("Root", :critical), team.file("Typo", :low))
    for release in ["B", "C"] { team.fix(team.ann, 1, release) }
    tab = team.ann.open_tab("/")
    expect tab.texts(css(".fix-grid .bug-link")) == ["#2 Typo", "#1 Root"]
    expect tab.texts(css(".figures li")) == ["0 yours", "2 unclaimed", "2 of 4 done", "2 shelved"]
    if each(true, false) {
      tab.click("2 shelved")
    } else {
      tab.click("Jobs")
      tab.click(css("button", text: "Status"))
      tab.click("Shelved")
    }

    expect jobs_listed(tab) == ["#1 Root A", "#2 Typo A"]
    expect tab.texts(css("td .stage")) == ["Shelved", "Shelved"]

    tab.visit("/bugs/1")
    expect tab.texts(css(".verdict:not(.success)"))
      == ["No work is left. A still has this bug, and the fix is shelved there."]
    expect tab.texts(css(".box .caption")) == ["Shelved", "Fixed", "Fixed"]
    tab.visit("/releases")
    expect tab.texts(css(".box .caption")) == ["2 shelved", "1 to fix", "1 to fix"]

    team.branch("D", "A")
    tab.visit("/")
    expect tab.texts(css(".fix-grid .bug-link")) == ["#1 Root", "#2 Typo"]
    expect tab.is_visible("#1 in D: Needs fix") and tab.is_visible("#2 in D: Needs fix")
  })
}

test "a warned job is wanted where it isn't covered, beside those that are shelved" with test_tabs {
  play(() => {
    team = Team.chain()
    team.set_support("A", :critical_only)
    team.set_support("B", :ended)
    team.fix(team.ann, team.file("Root", :critical), "A")
    _ = team.file("Leak", :high)
    tab = team.bo.open_tab("/bugs/1")
    expect tab.texts(css(".uncovered"))
      == ["Outside this release's support, and only wanted for the warning"]
    tab.click("Claim: #1 in B")

    tab.visit("/bugs/2")
    expect tab.texts(css(".verdict")) == [
      "1 release still to fix. No upgrade brings this bug back. "
        + "A and B still have this bug, and the fix is shelved there.",
    ]
    tab.visit("/releases")
    expect tab.texts(css(".box .caption"))
      == ["1 shelved", "1 to fix, 1 urgent", "1 shelved", "2 to fix, 1 urgent"]

    tab.visit("/jobs?filter=holder:nobody")
    expect tab.texts(css("th")).has("Status") and not tab.texts(css("th")).has("Engineer")
    expect jobs_listed(tab) == ["#1 Root C", "#2 Leak C"]
    tab.visit("/jobs?filter=holder:shelved,holder:me")
    expect jobs_listed(tab) == ["#1 Root B", "#2 Leak A", "#2 Leak B"]
  })
}

test "Shelved and Claimed by you, ticked together, list both kinds in order of urgency"
    with test_tabs {
  play(() => {
    team = Team.with_fix()
    team.make(team.ann, :pick_up, 1, "C")
    team.make(team.ann, :pick_up, team.file("Hang", :critical), "B")
    team.set_support("A", :ended)
    tab = team.ann.open_tab("/jobs")
    tab.click(css("button", text: "Status"))
    for status in ["Shelved", "Claimed by you"] { tab.click(status) }
    expect jobs_listed(tab) == ["#1 Leak C", "#2 Hang A", "#2 Hang B"]
    expect tab.texts(css("td .stage")) == ["Claimed by you", "Shelved", "Claimed by you"]
  })
}

fn columns(tab: BrowserTab) -> List<Text> { tab.texts(css(".fix-grid th"))[1..] }

test "an Ended release's column is hidden, unless a job there is claimed or warned" with test_tabs {
  play(() => {
    team = Team.chain()
    team.fix(team.ann, team.file("Leak", :high), "A")
    expect team.support_figures("A", :ended) == (0, 0, 0)
    team.set_support("A", :ended)
    expect team.support_figures("B", :ended) == (0, 0, 1)
    team.set_support("B", :ended)
    expect ["B", "C"].map(release => team.job(1, release).warnings.size) == [1, 1]

    // What a search finds makes no difference.
    tab = team.bo.open_tab("/?search=nothing")
    expect columns(tab) == ["B", "C"] and tab.is_visible("1 ended release hidden")
    tab.visit("/")
    tab.click("#1 in B: Needs fix. Upgrading from A brings the bug back")
    tab.click("Claim: #1 in B")
    tab.click("Mark done: #1 in B")
    tab.click(css(".job-dialog .primary"))
    tab.click("Close")
    expect columns(tab) == ["C"] and tab.is_visible("2 ended releases hidden")
    expect team.job(1, "C").warnings.map(it => it.stops) == [["A", "B", "C"], ["B", "C"]]

    tab.click("Show ended releases")
    expect columns(tab) == ["A", "B", "C"] and not tab.is_visible("2 ended releases hidden")
    expect tab.texts(css(".fix-grid .stage")) == ["Fixed", "Fixed", "Needs fix"]
    tab.click("Show ended releases")
    expect columns(tab) == ["C"]
  })
}

test "with every column hidden, a new bug can still be ruled out of any release" with test_tabs {
  play(() => {
    team = Team.chain()
    for release in ["A", "B", "C"] { team.set_support(release, :ended) }
    tab = team.lead.open_tab("/")
    expect columns(tab).is_empty() and tab.is_visible("3 ended releases hidden")
    tab.click("File a bug")
    tab.type("Title", "Leak")
    tab.click("B")
    tab.click("File it")
    expect tab.texts(css("td .stage")) == ["Shelved", "Unaffected", "Shelved"]
  })
}

test "a copy in an Ended branch is reopened and shelved, until a warning brings it back"
    with test_tabs {
  play(() => {
    team = Team.chain()
    team.fix(team.ann, team.file("Leak", :high), "C")
    team.branch("Fold", "C")
    team.set_support("Fold", :ended)
    tab = team.ann.open_tab("/bugs/1")
    tab.click("More for #1 in C")
    tab.click("Reopen")
    expect tab.texts(css("dialog .copies"))
      == ["This also reopens the fix where it was inherited: Fold."]
    tab.type("What happened to the fix?", "wrong patch")
    tab.click("Reopen")
    expect tab.texts(css(".deed"))[..2] == ["ann reopened Fold", "ann reopened C"]
    expect tab.texts(css("td .stage")) == ["Needs fix", "Needs fix", "Needs fix", "Shelved"]

    team.allow("C", "Fold")
    team.fix(team.ann, 1, "C")
    if each(false, true) {
      kill()
      start([])
    }

    tab.visit("/jobs")
    expect jobs_listed(tab) == ["#1 Leak Fold", "#1 Leak A", "#1 Leak B"]
    expect tab.texts(css("td .path")) == ["C → Fold"] and not team.job(1, "Fold").is_covered
    tab.visit("/")
    expect columns(tab) == ["A", "B", "C", "Fold"] and not tab.is_visible("Show ended releases")
  })
}
