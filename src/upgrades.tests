import calls { Seen }
import test_tabs { BrowserTab, css }
import server/scenarios
import ./account { signed_in }
import ./main { play }
import ./people { invited }
import ./releases { add_release }
import ./removals
import ./team { Team }

with scenarios

test "the lead allows an upgrade, an engineer sees it, and the lead withdraws it" with test_tabs {
  play(() => {
    lead = signed_in("lead")
    for name in ["OS 14", "OS 15"] { _ = add_release(lead, name) }
    (tab, engineer) = (lead.open_tab("/releases"), invited("ann").0.open_tab("/releases"))
    tab.type("OS 14 upgrades to", "15")
    tab.click(css("[role=option]", text: "OS 15"))
    engineer.reload()
    expect engineer.texts(css(".targets")) == ["OS 15", "Nothing"]

    tab.click(css(".chip-remove"))
    tab.click("Withdraw")
    engineer.reload()
    expect engineer.texts(css(".targets")) == ["Nothing", "Nothing"]
  })
}

test "an upgrade needs two releases, and goes when either of them does" {
  play(() => {
    lead = signed_in("lead")
    (a, b, c) = (add_release(lead, "A"), add_release(lead, "B"), add_release(lead, "C"))
    expect lead.send(Server.upgrades.allow(a, a)) fails e and e.kind is :invalid
    lead.send(Server.upgrades.allow(a, b))
    lead.send(Server.upgrades.allow(b, c))
    lead.send(Server.upgrades.allow(a, c))

    lead.send(Server.removals.confirm(Seen.of(lead.send(Server.removals.question(b)))))
    left = lead.send(Server.releases.list())
    expect left[0].upgrades_to == [c] and left[1].upgrades_to.is_empty()
    expect lead.send(Server.upgrades.allow(a, b)) fails e
      and e.message == "That release has been removed."
  })
}

fn offered(tab: BrowserTab) -> List<Text> { tab.texts(css("[role=option]")) }

test "a release's whole name and Enter allow the upgrade to it, and not to a longer name"
    with test_tabs {
  play(() => {
    team = Team.with_releases(["OS 13", "OS 14 beta", "OS 14"])
    team.fix(team.ann, team.file("Leak"), "OS 13")
    tab = team.lead.open_tab("/releases")
    tab.type("OS 13 upgrades to", "14")
    expect offered(tab) == ["OS 14 beta", "OS 14"]
    tab.type("OS 13 upgrades to", "os 14")
    expect offered(tab) == ["OS 14", "OS 14 beta"]
    tab.press("enter")
    expect team.release("OS 13").upgrades_to == [team.release("OS 14").id]
    expect team.job(1, "OS 14").warnings.size == 1 and team.job(1, "OS 14 beta").warnings.is_empty()
  })
}
