import test_tabs { css }
import server/scenarios { TestClient }
import ./account { signed_in }
import ./main { play }
import ./people { invited }
import ./team { Team }

with scenarios

pub fn add_release(lead: TestClient, name: Str) -> Text {
  lead.send(Server.releases.add(ReleaseDetails { name }))
}

test "the lead adds, renames and removes a release" with test_tabs {
  play(() => {
    tab = signed_in("lead").open_tab("/releases")
    expect tab.is_visible("No releases yet")
    tab.click("Add a release")
    tab.type("Name", "OS 14")
    tab.type("Kernel", "6.1 LTS")
    tab.click("Add")
    expect tab.texts(css(".release h3")) == ["OS 14"] and tab.is_visible("6.1 LTS")

    tab.click("Change OS 14")
    tab.click("Edit")
    tab.type("Name", "OS 15")
    tab.click("Save")
    expect tab.texts(css(".release h3")) == ["OS 15"]

    tab.click("Change OS 15")
    tab.click("Remove")
    tab.click("Remove release")
    expect tab.is_visible("No releases yet")
  })
}

test "two releases can't have names that look alike" {
  play(() => {
    lead = signed_in("lead")
    (_, second) = (add_release(lead, "OS 14"), add_release(lead, "OS 15"))
    expect add_release(lead, " os 14") fails e
      and e.message == "There's already a release called OS 14."
    renaming = Edit.of(ReleaseDetails { name: "OS 15" }, ReleaseDetails { name: "OS 14" })
    expect lead.send(Server.releases.update(second, renaming)) fails e and e.kind is :invalid
  })
}

test "a second space doesn't make a new name, since a page draws it as one" {
  play(() => {
    lead = signed_in("lead")
    _ = add_release(lead, "OS 14")
    expect add_release(lead, "OS  14") fails e
      and e.message == "There's already a release called OS 14."
  })
}

// What a paste can bring along. A page draws any run of the first as one space, and none of the
// rest.
const spaces: List<Text> = [
  " ",
  "  ",
  "\t",
  "\n",
  "\u{a0}",
  "\u{2009}",
  "\u{202f}",
  " \u{200b} ",
  "\u{2800}",
  " \u{2800}",
]

const unseen: List<Text> = [
  "",
  "\u{200b}",
  "\u{200e}",
  "\u{ad}",
  "\u{2060}",
  "\u{feff}",
  "\u{fe0f}",
  "\u{200d}",
  "\u{fffc}",
  "\u{1}",
]

type Pick = Int where 0 <= it < 10

test "no release is added or renamed to look like another, or like nothing" (
  gaps: [Pick; 3],
  marks: [Pick; 3],
  is_lower: Bool,
) {
  set_time_limit(2m)
  (space, mark) = (gaps.map(i => spaces[i][..]), marks.map(i => unseen[i][..]))
  play(() => {
    lead = signed_in("lead")
    (_, other) = (add_release(lead, "OS 14"), add_release(lead, "Other"))
    letters = if is_lower { "o{mark[0]}s" } else { "O{mark[0]}S" }
    start = "{space[0]}{letters}{space[1]}{mark[1]}1"
    for name in ["{start}4{mark[2]}{space[2]}", "{mark[0]}\u{200b}{space[0]}"] {
      renaming = Edit.of(ReleaseDetails { name: "Other" }, ReleaseDetails { name })
      expect add_release(lead, name) fails e and e.kind is :invalid
      expect lead.send(Server.releases.update(other, renaming)) fails e and e.kind is :invalid
    }

    for name in ["{start}5", "{start} 4", "{letters}14"] { expect add_release(lead, name) succeeds }
  })
}

test "an engineer sees the releases, but can't change them" with test_tabs {
  play(() => {
    (_, (ann, _)) = (add_release(signed_in("lead"), "OS 14"), invited("ann"))
    tab = ann.open_tab("/releases")
    expect tab.texts(css(".release h3")) == ["OS 14"]
    expect not tab.is_visible("Add a release") and not tab.is_visible("Change OS 14")
    expect add_release(ann, "OS 15") fails e and e.message == "Only the lead can add a release."
  })
}

test "a branch starts with its parent's fixes and rulings, but not its claims or later fixes"
    with test_tabs {
  play(() => {
    team = Team.busy()
    tab = team.lead.open_tab("/releases")
    tab.click("Add a release")
    tab.type("Name", "E")
    tab.type(css("dialog select"), team.release("A").id)
    tab.click("Add")
    team.make(team.ann, :mark_done, 4, "A")
    expect [1, 2, 3, 4, 5].map(bug => team.job(bug, "E").stage)
      == [:open, :fixed, :unaffected, :open, :fixed]
    tab.visit("/bugs/2")
    expect tab.texts(css(".deed"))[0] == "Team lead branched E from A, already fixed"
  })
}
