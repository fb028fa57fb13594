// Scenes on a bug's own screen.
import test_tabs { css }
import server/scenarios { becomes_true, wait }
import ./main { play }
import ./team { Team }

with scenarios, test_tabs

test "an engineer carries a fix along, and the screen says what's at risk at each step" {
  play(() => {
    team = Team()
    tab = team.ann.open_tab("/bugs/{team.file("Leak", unaffected: ["D"])}")
    expect tab.texts(css(".verdict"))
      == ["3 releases still to fix. No upgrade brings this bug back."]

    tab.click("Claim: #1 in A")
    tab.click("Mark done: #1 in A")
    tab.type("Commit or change (optional)", "9f2c41d")
    tab.click("Mark done")
    expect tab.texts(css("td .stage")) == ["Fixed by you", "Needs fix", "Needs fix", "Unaffected"]
    expect tab.texts(css("td .path")) == ["A → B", "A → B → C"]
      and tab.texts(css("td code")) == ["9f2c41d"]
    expect tab.texts(css(".verdict"))
      == ["A phone that has this fix could lose it by upgrading to B or C."]

    for release in ["B", "C"] { team.fix(team.bo, 1, release) }
    expect becomes_true(15s, () => tab.texts(css(".verdict")) == ["No release has this bug."])
    expect tab.texts(css("td .stage"))
      == ["Fixed by you", "Fixed by bo", "Fixed by bo", "Unaffected"]
  })
}

test "the banner and a cell list several releases as a sentence would" {
  play(() => {
    team = Team.chain(names: ["A", "B", "C", "D"])
    team.fix(team.ann, team.file("Leak"), "A")
    tab = team.ann.open_tab("/bugs/1")
    expect tab.texts(css(".verdict"))
      == ["A phone that has this fix could lose it by upgrading to B, C or D."]
    for release in ["B", "C"] { team.fix(team.ann, 1, release) }
    tab.visit("/")
    expect tab.is_visible("#1 in D: Needs fix. Upgrading from A, B or C brings the bug back")
  })
}

test "only the lead is offered Declare unaffected, and has to give a reason" {
  play(() => {
    team = Team()
    address = "/bugs/{team.file("Leak")}"
    expect not team.ann.open_tab(address).is_visible("More for #1 in B")

    tab = team.lead.open_tab(address)
    tab.click("More for #1 in B")
    tab.click("Declare unaffected")
    tab.click("Declare unaffected")
    expect tab.is_visible("Say why, for whoever looks at this next.")
    tab.type("Why isn't it affected?", "No such driver")
    tab.click("Declare unaffected")
    expect team.stages(1) == [:open, :unaffected, :open, :open] and tab.is_visible("No such driver")

    tab.click("More for #1 in B")
    tab.click("Declare affected")
    expect team.stages(1) == [:open, :open, :open, :open]
  })
}

test "an engineer unclaims one job and reopens another" {
  play(() => {
    team = Team()
    team.fix(team.ann, team.file("Leak"), "A")
    team.make(team.ann, :pick_up, 1, "B")
    tab = team.ann.open_tab("/bugs/1")
    tab.click("More for #1 in B")
    tab.click("Unclaim")
    tab.click("More for #1 in A")
    tab.click("Reopen")
    tab.type("What happened to the fix?", "It broke suspend")
    tab.click("Reopen")
    expect team.stages(1) == [:open, :open, :open, :open] and tab.is_visible("It broke suspend")
  })
}

test "of two people who both see a job as free, the second is told who has it" {
  play(() => {
    team = Team()
    address = "/bugs/{team.file("Leak")}"
    (ann, bo) = (team.ann.open_tab(address), team.bo.open_tab(address))
    bo.set_network(:late_request(2s))
    bo.click("Claim: #1 in A")
    ann.click("Claim: #1 in A")
    expect becomes_true(10s, () => bo.has_text(css("body"), "ann has claimed this job."))
    expect team.job(1, "A").engineer == "ann"
  })
}

test "a claim is made once, whatever the network does" {
  play(() => {
    team = Team()
    tab = team.ann.open_tab("/bugs/{team.file("Leak")}")
    tab.set_network(each(:lost_request(1), :lost_reply(1), :repeat(5s)))
    tab.click("Claim: #1 in A")
    wait(45s)
    expect tab.is_visible("Claimed by you") and team.job(1, "A").version.revision == 1
    expect not tab.has_text(css("body"), "You've claimed")
  })
}

test "the map colors each release, and marks the upgrades that lead from fixed to broken" {
  play(() => {
    team = Team()
    team.allow("D", "C")
    team.fix(team.ann, team.file("Leak", unaffected: ["B"]), "A")
    tab = team.bo.open_tab("/bugs/1")
    expect tab.texts(css(".box .name")) == ["A", "B", "D", "C"]
    expect tab.texts(css(".box .caption")) == ["Fixed", "Unaffected", "Needs fix", "Needs fix"]
    expect tab.texts(css(".box.tone-warned .name")) == ["C"]
    expect tab.count(css(".arrow")) == 3 and tab.count(css(".arrow.is-warned")) == 2
    expect tab.attribute(css(".arrow:not(.is-warned)"), "aria-label") == "D upgrades to C"
    expect tab.texts(css(".box.tone-fixed .name")) == ["A"]
      and tab.texts(css(".box.tone-open .name")) == ["D"]

    // It runs from the right side of D, in the second row, to the left side of C.
    drawn = tab.attribute(css(".arrow:not(.is-warned)"), "d") else ""
    expect drawn.starts_with("M156,128 ") and drawn.ends_with(" 400,48")
  })
}
