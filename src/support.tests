// Changing a release's support. shelving.tests has what follows from it.
import tasks
import test_tabs { BrowserTab, css }
import server/scenarios { becomes_true, kill, start, wait }
import ./main { play }
import ./releases { ReleaseDetails }
import ./team { Team, add_release, call_for }
import ./users { invited }

with scenarios

fn standing(team: Team, release: Str) -> Standing {
  all = team.ann.send(Server.support.list())
  copy (all.first_where(it => it.release_id == team.release(release).id) else panic("not listed"))
}

test "support goes in any direction, and its last change outlasts an edit and a restart" {
  play(() => {
    team = Team.chain()
    expect standing(team, "A").support is :full and standing(team, "A").last_change is none
    for support in [Support.critical_only, :ended, :full, :ended, :critical_only, :full, :ended] {
      team.set_support("A", support, "Now {support.label}")
      expect standing(team, "A").support == support
    }

    renaming = calls.Edit.of(ReleaseDetails { name: "A" }, ReleaseDetails { name: "Old" })
    _ = team.lead.send(Server.releases.update(team.release("A").id, renaming))
    team.branch("Branch", "Old")
    _ = add_release(team.lead, "New")
    kill()
    start([])
    expect ["Old", "B", "Branch", "New"].map(name => standing(team, name).support)
      == [:ended, :full, :full, :full]
    expect standing(team, "Old").last_change.map(it => (it.author, it.reason))
      == ("Team lead", "Now Ended")
    expect standing(team, "Branch").last_change is none
  })
}

test "only a lead changes support, and not to what it already is" {
  play(() => {
    team = Team.chain()
    asked = team.support_question("A", :ended)
    expect team.ann.send(Server.support.question(asked.release_id, :ended)) fails e
      and e.kind is :forbidden
    expect team.ann.send(Server.support.confirm(Seen.of(asked), "Too old")) fails e
      and e.message == "Only the lead can change a release's support."
    expect team.support_question("A", :full) fails e and e.message == "Its support is already Full."
    forged = Seen.of(Question { ..asked, to: :full })
    expect team.lead.send(Server.support.confirm(forged, "No change")) fails e
      and e.kind is :invalid
    expect standing(team, "A").support is :full and standing(team, "A").last_change is none
  })
}

test "the figures count what would change, and what would stay uncovered" {
  play(() => {
    team = Team.chain()

    // In B, one critical bug and two high ones are open, as many are claimed, and as many warned.
    for severity in [Severity.critical, :high, :high] {
      _ = team.file("Open", severity)
      team.make(team.bo, :pick_up, team.file("Claimed", severity), "B")
      team.fix(team.ann, team.file("Warned", severity), "A")
      team.fix(team.ann, team.file("Fixed", severity), "B")
      _ = team.file("Unaffected", severity, unaffected: ["B"])
    }

    team.make(team.bo, :pick_up, 3, "B")  // Being both claimed and warned counts once.
    expect team.support_figures("B", :critical_only) == (2, 0, 4)
    expect team.support_figures("B", :ended) == (3, 0, 6)
    team.set_support("B", :critical_only)
    expect team.support_figures("B", :full) == (0, 2, 0)
    expect team.support_figures("B", :ended) == (1, 0, 6)
    team.set_support("B", :ended)
    expect team.support_figures("B", :full) == (0, 3, 0)
    expect team.support_figures("B", :critical_only) == (0, 1, 4)
  })
}

test "a late answer is refused if the support has changed, even if it has been changed back" {
  play(() => {
    team = Team.chain()
    (late, elsewhere) = (team.support_change("A", :ended), team.support_change("B", :ended))
    meanwhile: List<Support> = each([:critical_only], [:ended], [:ended, :full])
    for support in meanwhile { team.set_support("A", support, "First") }
    expect team.lead.send(late) fails e and e.code == "changed_elsewhere"
    expect standing(team, "A").last_change?.reason == "First"
    expect team.lead.send(elsewhere) succeeds
  })
}

test "a change of support doesn't stop a removal, and nor does other work stop it" {
  play(() => {
    team = Team.chain()
    bug = team.file("Leak")
    (removal, ending) = (team.removal("A"), team.support_change("A", :ended))
    team.fix(team.ann, bug, "C")
    expect team.lead.send(ending) succeeds
    expect team.lead.send(removal) succeeds
  })
}

test "of two leads who change a release's support at once, just one does" {
  set_time_limit(2m)
  play(() => {
    team = Team.chain()
    leads = [copy team.lead, invited("cy", :lead).0]
    wanted = [Support.ended, Support.critical_only]
    changes = wanted.map(support => team.support_change("A", support))
    simulate(only: [], () => {
      replies = tasks.map_index(2, i => leads[i].post_call(changes[i]))
      winner = replies.find_where(reply => reply.status() == 200) else panic("nobody won")
      expect replies[1 - winner].contains("changed_elsewhere")
      expect standing(team, "A").support == wanted[winner]
    })
  })
}

// ## Through the page

fn ask(tab: BrowserTab, release: Str, to: Support) {
  tab.click("Change {release}")
  tab.click("Change support…")
  tab.type(css("dialog select"), to.name)
  tab.type("Why is it changing?", "No phones are sold with it")
  tab.click("Continue")
}

fn question_shown(tab: BrowserTab) -> Text { tab.texts(css("dialog.confirm p")).join("") }

test "the team sees each release's support, and only the lead is offered a change" with test_tabs {
  play(() => {
    team = Team.chain()
    _ = (team.file("Root", :critical), team.file("Leak", :high))
    (lead, ann) = (team.lead.open_tab("/releases"), team.ann.open_tab("/releases"))
    ask(lead, "A", :critical_only)
    expect lead.is_visible("Change A from Full to Critical only?")
    expect question_shown(lead)
      == "1 job would be shelved, 0 would come back, and 0 uncovered jobs would stay for being claimed or warned."
    lead.click("Change support")
    expect lead.count(css("dialog")) == 0

    expect becomes_true(
      15s,
      () => ann.texts(css(".support b")) == ["Critical only", "Full", "Full"],
    )
    expect ann.is_visible("No phones are sold with it")
    expect ann.texts(css(".support small")) == ["Changed by Team lead, Mar 1, 2027, 9:00 AM"]
    expect ann.count(css(".release button")) == 0
  })
}

test "a change takes a reason and a different support, and declining keeps the form"
    with test_tabs {
  play(() => {
    team = Team.chain()
    tab = team.lead.open_tab("/releases")
    ask(tab, "A", :full)
    expect tab.is_visible("Its support is already Full.")
    tab.type(css("dialog select"), "ended")
    tab.type("Why is it changing?", " ")
    tab.click("Continue")
    expect tab.is_visible("Say why, for whoever looks at this next.")
    tab.type("Why is it changing?", "Too old")
    tab.click("Continue")
    tab.click("Go back")
    expect tab.value("Why is it changing?") == "Too old" and standing(team, "A").support is :full
  })
}

test "the lead is asked again if a job is claimed meanwhile, and claimed jobs stay" with test_tabs {
  play(() => {
    team = Team.chain()
    _ = (team.file("Leak", :high), team.file("Hang", :high))
    team.make(team.bo, :pick_up, 1, "A")
    tab = team.lead.open_tab("/releases")
    ask(tab, "A", :ended)
    expect question_shown(tab)
      .starts_with("1 job would be shelved, 0 would come back, and 1 uncovered")

    team.make(team.ann, :pick_up, 2, "A")
    wait(each(0s, 1m))
    tab.click("Change support")
    expect standing(team, "A").support is :full
      and question_shown(tab).starts_with("Nothing was saved")
    expect question_shown(tab)
      .contains(" 0 jobs would be shelved, 0 would come back, and 2 uncovered")
    tab.click("Change support")
    expect standing(team, "A").support is :ended and tab.count(css("dialog")) == 0

    team.make(team.bo, :mark_done, 1, "A")
    expect ["B", "C"].map(release => team.job(1, release).warnings.size) == [1, 1]
    team.make(team.ann, :give_back, 2, "A")
    expect team.job(2, "A").is_shelved
    ask(tab, "A", :full)
    expect question_shown(tab)
      .starts_with("0 jobs would be shelved, 1 would come back, and 0 uncovered")
  })
}

test "the lead is asked again if another lead changes the support meanwhile" with test_tabs {
  play(() => {
    team = Team.chain()
    tab = invited("cy", :lead).0.open_tab("/releases")
    ask(tab, "A", :ended)
    team.set_support("A", :critical_only)
    wait(1m)
    tab.click("Change support")
    expect tab.is_visible("Change A from Critical only to Ended?")
    tab.click("Change support")
    expect standing(team, "A").support is :ended and standing(team, "A").last_change?.author == "cy"
  })
}

test "a question that has been overtaken says why nothing can be saved" with test_tabs {
  play(() => {
    team = Team.chain()
    tab = invited("cy", :lead).0.open_tab("/releases")
    ask(tab, "A", :ended)
    (is_removed, has_heard) = (each(false, true), each(false, true))
    if is_removed { team.remove("A") } else { team.set_support("A", :ended) }
    if has_heard { wait(1m) }

    // The question goes with its release's card.
    is_withdrawn = is_removed and has_heard
    if not is_withdrawn { tab.click("Change support") }
    refusal = if is_withdrawn {
      "This page changed before you could answer"
    } else if is_removed {
      "That release has been removed."
    } else {
      "Its support is already Ended."
    }

    expect tab.has_text(css("body"), refusal) and tab.count(css("dialog.confirm")) == 0
  })
}

test "a double click doesn't answer the second question about support too" with test_tabs {
  play(() => {
    team = Team.chain()
    tab = team.lead.open_tab("/releases")
    ask(tab, "A", :ended)
    _ = team.file("Leak")
    tab.double_click("Change support")
    expect standing(team, "A").support is :full
    expect question_shown(tab).contains(" 1 job would be shelved")
  })
}
