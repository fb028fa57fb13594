// What holds for every dialog that people type in.
import test_tabs { BrowserTab, css }
import server/scenarios { wait }
import ../share/work { Move }
import ./main { play }
import ./team { Team }

with scenarios, test_tabs

test "on any screen, a job that changes under its dialog stops one press, and shows how it stands" {
  set_time_limit(2m)
  play(() => {
    team = Team()
    team.fix(team.ann, team.file("Typo", :low, unaffected: ["C", "D"]), "A")
    move = each(Move.mark_done, Move.declare_unaffected)
    if move is :mark_done { team.make(team.lead, :pick_up, 1, "B") }
    tab = team.lead.open_tab(each("/", "/jobs?page_size=3", "/bugs/1"))
    if move is :mark_done {
      tab.click("Mark done: #1 in B")
    } else {
      tab.click("More for #1 in B")
      tab.click("Declare unaffected")
    }

    tab.type(css(".job-dialog input"), "What I typed")
    if move is :mark_done { team.make(team.lead, :give_back, 1, "B") }
    team.make(team.lead, :pick_up, 1, "B")

    // Two worse bugs have four warnings, which push the job out of both lists.
    for _ in 0..each(0, 2) { team.fix(team.ann, team.file("Root", :critical), "A") }
    wait(1m)
    tab.click(css(".job-dialog .primary"))
    expect tab.has_text(css(".job-dialog"), "Please check it and try again.")
    expect team.job(1, "B").stage is :claimed and tab.texts(css(".stage")).has("Claimed by you")
    tab.click(css(".job-dialog .primary"))
    expect team.job(1, "B").remark == "What I typed" and tab.count(css("dialog")) == 0
  })
}

test "a job's dialog outlasts its release or its bug, and says which has gone" {
  play(() => {
    team = Team.busy()
    tab = team.ann.open_tab("/jobs")
    tab.click("Mark done: #4 in A")
    (removing, refusal) = each(
      (team.removal("A"), "That release has been removed."),
      (team.deletion(4), "There's no bug #4. It may have been deleted."),
    )
    team.lead.send(removing)
    wait(1m)
    tab.click("Mark done")
    expect tab.texts(css("dialog [role=alert]")) == [refusal]
  })
}

fn click_outside(tab: BrowserTab) {
  tab.point_at(css("dialog:has(> form)"), -50.0, -50.0)
  tab.pointer_down()
  tab.pointer_up()
}

test "a stray click doesn't lose the description of a bug that's being filed" {
  play(() => {
    tab = Team().lead.open_tab("/")
    tab.click("File a bug")
    tab.type("Description", "How to get root")
    click_outside(tab)
    expect tab.count(css("textarea")) == 1 and tab.value(css("textarea")) == "How to get root"
  })
}

// Each has a screen, the clicks that open a dialog there, and one of its fields.
const forms: List<(Text, List<Text>, Text)> = [
  ("/", ["File a bug"], "Description"),
  ("/", ["#1 in A: Needs fix", "Declare unaffected: #1 in A"], "Why isn't it affected?"),
  ("/bugs/1", ["Edit"], "Title"),
  ("/releases", ["Add a release"], "Kernel"),
  ("/releases", ["Change A", "Edit"], "Name"),
  ("/releases", ["Change A", "Change support…"], "Why is it changing?"),
  ("/people", ["Invite someone"], "Their name"),
  ("/people", ["Change ann@example.com", "Rename"], "New name"),
]

// This is one scene, since a click outside needs Chromium, which is slow to start.
test "Escape or a click outside closes a dialog, but asks first if that would lose typing" {
  set_time_limit(5m)
  play(() => {
    team = Team()
    _ = team.file("Leak")
    tab = team.lead.open_tab("/")
    for (address, clicks, field) in forms {
      for (is_by_key, is_typed) in [(false, false), (false, true), (true, false), (true, true)] {
        tab.visit(address)
        for label in clicks { tab.click(label) }
        if is_typed {
          tab.type(field, "What I typed")
          dismiss(tab, is_by_key)
          tab.click("Keep editing")
          expect tab.value(field) == "What I typed"
        }

        dismiss(tab, is_by_key)
        if is_typed { tab.click("Discard") }
        expect not tab.is_visible(field) and not tab.is_visible("Discard")
      }
    }
  })
}

fn dismiss(tab: BrowserTab, is_by_key: Bool) {
  if is_by_key { tab.press("escape") } else { click_outside(tab) }
}
