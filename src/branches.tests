// What becomes of the fixes and rulings that a branch has inherited.
import tasks
import test_tabs { BrowserTab, css }
import server/scenarios { kill, start, wait }
import ../share/work { Stage }
import ./main { play }
import ./releases { ReleaseDetails }
import ./team { Team, call_for }

with scenarios

// Ann has fixed #1 in OS 14. Fold was then branched from that, and Fold 2 from Fold.
fn branched_twice() -> Team {
  team = Team.with_releases(["OS 14"])
  team.fix(team.ann, team.file("Leak"), "OS 14")
  team.branch("Fold", "OS 14")
  team.branch("Fold 2", "Fold")
  team.allow("OS 14", "Fold")
  team
}

test "a bad fix doesn't live on in a branch" {
  play(() => {
    team = branched_twice()
    team.make(team.ann, :reopen, 1, "OS 14")
    team.fix(team.ann, 1, "OS 14")
    expect team.stages(1) == [:fixed, :open, :open]
    expect team.job(1, "Fold").warnings.map(it => it.stops) == [["OS 14", "Fold"]]
  })
}

test "a copy takes its own copies with it, and is no longer one once it has moved" {
  play(() => {
    team = branched_twice()
    team.branch("Flip", "OS 14")
    team.make(team.ann, :reopen, 1, "Fold")
    expect team.stages(1) == [:fixed, :open, :open, :fixed]
    expect team.job(1, "Fold").warnings.size == 1

    team.fix(team.bo, 1, "Fold")
    expect team.job(1, "OS 14").copies == ["Flip"]
    team.make(team.ann, :reopen, 1, "OS 14")
    expect team.stages(1) == [:open, :fixed, :open, :open] and team.job(1, "Fold").engineer == "bo"
  })
}

test "a copy is followed through a branch that has been removed, and after a restart" {
  play(() => {
    team = branched_twice()
    team.remove("Fold")
    kill()
    start([])
    expect team.job(1, "Fold 2").inherited_from == "Fold (removed)"
    team.make(team.ann, :reopen, 1, "OS 14")
    expect team.stages(1) == [:open, :open]
  })
}

// #1 and #2 are both unaffected in both releases, but only #1's ruling in Fold is a copy.
fn ruled_alike() -> Team {
  team = Team.with_releases(["OS 14", "OS 15"])
  _ = team.file("Leak", unaffected: ["OS 14"])
  team.branch("Fold", "OS 14")
  _ = team.file("Hang", unaffected: ["OS 14", "Fold"])
  team
}

test "taking back a ruling takes back its copies, but not a ruling that only looks like it" {
  play(() => {
    team = ruled_alike()
    for bug in [1, 2] { team.make(team.lead, :declare_affected, bug, "OS 14") }
    expect [1, 2].map(bug => team.job(bug, "Fold").stage) == [:open, :unaffected]
  })
}

fn begin(tab: BrowserTab, move: Str, release: Str) {
  tab.click("More for #1 in {release}")
  tab.click(move)
}

test "Reopen names the copies first, and each gets an event with the reason" with test_tabs {
  play(() => {
    team = branched_twice()
    tab = team.ann.open_tab("/bugs/1")
    expect tab.texts(css(".inherited")) == ["Inherited from OS 14", "Inherited from Fold"]
    earlier = tab.texts(css(".deed"))
    begin(tab, "Reopen", "OS 14")
    expect tab.texts(css("dialog .copies"))
      == ["This also reopens the fix where it was inherited: Fold, Fold 2."]
    tab.type("What happened to the fix?", "wrong patch")
    tab.click("Reopen")

    expect tab.texts(css("td .stage")) == ["Needs fix", "Needs fix", "Needs fix"]
    expect tab.count(css("td .path")) == 0 and tab.count(css(".inherited")) == 0
    expect tab.texts(css(".deed"))
      == ["ann reopened Fold 2", "ann reopened Fold", "ann reopened OS 14"] + earlier
    expect tab.texts(css(".history .written"))
      == ["wrong patch", "wrong patch", "wrong patch", "abc123"]

    team.fix(team.ann, 1, "OS 14")
    tab.reload()
    expect tab.texts(css("td .stage")) == ["Fixed by you", "Needs fix", "Needs fix"]
    expect tab.texts(css("td .path")) == ["OS 14 → Fold"]
    begin(tab, "Reopen", "OS 14")
    expect tab.is_visible("What happened to the fix?") and tab.count(css(".copies")) == 0
  })
}

test "Declare affected names the ruling's copies first" with test_tabs {
  play(() => {
    team = ruled_alike()
    tab = team.lead.open_tab("/")
    tab.click("#1 in OS 14: Unaffected")
    for (answer, stage) in [("Cancel", Stage.unaffected), ("Declare affected", Stage.open)] {
      tab.click("Declare affected: #1 in OS 14")
      expect tab.is_visible("This also takes back the ruling where it was inherited: Fold.")
      tab.click(answer)
      expect team.stages(1) == [stage, :open, stage]
    }
  })
}

test "a branch that's added under the dialog is named before it's reopened" with test_tabs {
  play(() => {
    team = branched_twice()
    tab = team.ann.open_tab("/bugs/1")
    begin(tab, "Reopen", "OS 14")
    tab.type("What happened to the fix?", "wrong patch")
    if each(true, false) {
      team.branch("Flip", "Fold")
      wait(1m)
      tab.click("Reopen")
    } else {
      tab.set_network(:late_request(2s))
      tab.click("Reopen")
      team.branch("Flip", "Fold")
      wait(1m)
      tab.set_network(:ok)
    }

    expect team.stages(1) == [:fixed, :fixed, :fixed, :fixed]
    expect tab.has_text(css(".job-dialog"), "inherited: Fold, Fold 2, Flip.")
    tab.click("Reopen")
    expect team.stages(1) == [:open, :open, :open, :open]
  })
}

test "a late Reopen is still saved if one of the copies that it named has gone" {
  play(() => {
    team = branched_twice()
    late = call_for(:reopen, team.job(1, "OS 14"))
    team.make(team.lead, :reopen, 1, "Fold 2")
    team.ann.send(late)
    expect team.stages(1) == [:open, :open, :open]
  })
}

test "a release that's branched just as a fix is reopened never keeps a fix that has gone" {
  set_time_limit(2m)
  play(() => {
    team = branched_twice()
    reopening = call_for(:reopen, team.job(1, "OS 14"))
    branching = Server.releases.add(ReleaseDetails { name: "Flip" }, team.release("Fold").id)
    lead_turn = each(0, 1)
    simulate(only: [], () => {
      replies = tasks.map_index(2, turn => {
        if turn == lead_turn {
          team.lead.post_call(branching)
        } else {
          team.ann.post_call(reopening)
        }
      })

      stage = if replies[1 - lead_turn].status() == 200 { Stage.open } else { Stage.fixed }
      expect team.stages(1) == [stage, stage, stage, stage]
    })
  })
}

fn reopen(tab: BrowserTab, release: Str) {
  begin(tab, "Reopen", release)
  tab.type("What happened to the fix?", "wrong patch")
  tab.click("Reopen")
}

test "a change to the copies from before the dialog opened doesn't stop its press" with test_tabs {
  play(() => {
    team = branched_twice()
    tab = team.ann.open_tab("/bugs/1")
    reopen(tab, "Fold")
    team.fix(team.bo, 1, "Fold")
    if each(false, true) { team.branch("Flip", "OS 14") }
    wait(1m)
    reopen(tab, "OS 14")
    expect tab.count(css("dialog")) == 0
    expect tab.texts(css("td .stage"))[..3] == ["Needs fix", "Fixed by bo", "Needs fix"]
  })
}

test "whoever has reopened some copies can go straight on to claim one" with test_tabs {
  play(() => {
    team = branched_twice()
    tab = team.lead.open_tab("/bugs/1")
    reopen(tab, "OS 14")
    tab.click("Claim: #1 in Fold")
    expect team.stages(1) == [:open, :claimed, :open]
  })
}

test "a ruling isn't taken back from a branch that was added after the question" with test_tabs {
  play(() => {
    team = ruled_alike()
    tab = team.lead.open_tab("/bugs/1")
    begin(tab, "Declare affected", "OS 14")
    team.branch("Flip", "Fold")
    wait(1m)
    tab.click("Declare affected")
    expect team.stages(1) == [:unaffected, :open, :unaffected, :unaffected]

    begin(tab, "Declare affected", "OS 14")
    expect tab.has_text(css("dialog"), "inherited: Fold, Flip.")
    tab.click("Declare affected")
    expect team.stages(1) == [:open, :open, :open, :open]
  })
}
