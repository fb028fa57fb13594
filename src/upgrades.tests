import calls { Seen }
import test_tabs { BrowserTab, css }
import text_search
import unicode
import server/scenarios
import ./main { play }
import ./releases
import ./removals
import ./team { Team, add_release }
import ./users { invited, signed_in }

with scenarios

test "the lead allows an upgrade, an engineer sees it, and the lead withdraws it" with test_tabs {
  play(() => {
    lead = signed_in("lead")
    for name in ["OS 14", "OS 15"] { _ = add_release(lead, name) }
    (tab, engineer) = (lead.open_tab("/releases"), invited("ann").0.open_tab("/releases"))
    tab.type("OS 14 upgrades to", "15")
    tab.click(css("[role=option]", text: "OS 15"))
    engineer.reload()
    expect engineer.texts(css(".targets")) == ["OS 15", "Nothing"]

    tab.click(css(".chip-remove"))
    tab.click("Withdraw")
    engineer.reload()
    expect engineer.texts(css(".targets")) == ["Nothing", "Nothing"]
  })
}

test "an upgrade stays, with its chip and its warnings, if the lead cancels withdrawing it"
    with test_tabs {
  play(() => {
    team = Team.with_fix()
    tab = team.lead.open_tab("/releases")
    tab.click(css(".release:first-child .chip-remove"))
    expect tab.is_visible("Withdraw the upgrade from A to B?")
    tab.click("Cancel")
    expect tab.count(css(".release:first-child .chip-remove")) == 1
    expect team.release("A").upgrades_to == [team.release("B").id]
    tab.visit("/jobs")
    expect tab.texts(css("td .path")) == ["A → B", "A → B → C"]
  })
}

test "an upgrade needs two releases, and goes when either of them does" {
  play(() => {
    lead = signed_in("lead")
    (a, b, c) = (add_release(lead, "A"), add_release(lead, "B"), add_release(lead, "C"))
    expect lead.send(Server.upgrades.allow(a, a)) fails e and e.kind is :invalid
    lead.send(Server.upgrades.allow(a, b))
    lead.send(Server.upgrades.allow(b, c))
    lead.send(Server.upgrades.allow(a, c))

    lead.send(Server.removals.confirm(Seen.of(lead.send(Server.removals.question(b)))))
    kept = lead.send(Server.releases.list())
    expect kept[0].upgrades_to == [c] and kept[1].upgrades_to.is_empty()
    expect lead.send(Server.upgrades.allow(a, b)) fails e
      and e.message == "That release has been removed."
  })
}

fn offered(tab: BrowserTab) -> List<Text> { tab.texts(css("[role=option]")) }

test "a release's whole name and Enter allow the upgrade to it, and not to a longer name"
    with test_tabs {
  play(() => {
    team = Team.with_releases(["OS 13", "OS 14 beta", "OS 14"])
    team.fix(team.ann, team.file("Leak"), "OS 13")
    tab = team.lead.open_tab("/releases")
    tab.type("OS 13 upgrades to", "14")
    expect offered(tab) == ["OS 14 beta", "OS 14"]
    tab.type("OS 13 upgrades to", "os 14")
    expect offered(tab) == ["OS 14", "OS 14 beta"]
    tab.press("enter")
    expect team.release("OS 13").upgrades_to == [team.release("OS 14").id]
    expect team.job(1, "OS 14").warnings.size == 1 and team.job(1, "OS 14 beta").warnings.is_empty()
  })
}

test "a release that's already chosen isn't on offer, so Enter chooses the first that is"
    with test_tabs {
  play(() => {
    team = Team.with_fix()
    ids = ["OS 13", "OS 14 beta", "OS 14"].map(name => add_release(team.lead, name))
    team.allow("OS 13", "OS 14")
    tab = team.lead.open_tab("/releases")
    tab.type("OS 13 upgrades to", "OS 14")
    expect offered(tab) == ["OS 14 beta"]
    tab.press("enter")
    expect team.release("OS 13").upgrades_to == [ids[1], ids[2]]
  })
}

// Each release's name, and the words that someone would type for it. A search for most of them
// finds others too.
const tangled: List<(Text, Text)> = [
  ("OS 1", "OS 1"),
  ("OS 14", "OS 14"),
  ("ÖS 14", "ÖS 14"),
  ("OS 14 beta", "OS 14 beta"),
  ("Aurora OS 14", "Aurora OS 14"),
  ("OS 14  b", "OS 14 b"),
  ("Aurora\u{200f}", "Aurora"),
]

type Typing = plain | upper | padded | spread | lower

fn Typing.of(self, words: Str) -> Text {
  match self {
    :plain => Text(words)
    :lower => unicode.lower(words)
    :upper => unicode.upper(words)
    :padded => " {words} "
    :spread => words.replace(" ", "  ")
  }
}

test "however releases are listed and a whole name is typed, it's first, and Enter chooses it"
    with test_tabs {
  set_time_limit(5m)
  play(() => {
    lead = signed_in("lead")
    from = add_release(lead, "Start")

    // Between them, these put each name before each other one.
    order = if each(false, true) { tangled.reversed() } else { tangled }
    ids = order.map(((name, _)) => add_release(lead, name))
    tab = lead.open_tab("/releases")
    for i, (name, words) in order {
      for typing in Typing.all {
        typed = typing.of(words)
        others = order.map(it => it.0).filter(it => it != name and text_search.contains(it, typed))
        tab.type("Start upgrades to", typed)
        expect offered(tab) == ([Text(name)] + others).map(it => it.replace("  ", " "))
      }

      tab.press("enter")
      expect lead.send(Server.releases.list()).flat_map(it => it.upgrades_to) == [ids[i]]
      lead.send(Server.upgrades.withdraw(from, ids[i]))
      tab.reload()
    }
  })
}
