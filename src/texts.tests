// Which names, titles, notes and reasons are refused, and with what message.
import calls { Edit, ExportCall, Seen }
import json
import test_tabs { BrowserTab, css, open_tab }
import server/scenarios { StoredRow, TestClient, anonymous, checkpoint, stored_rows }
import ./account
import ./bugs { BugDetails }
import ./history
import ./jobs
import ./main { play }
import ./people
import ./releases { ReleaseDetails }
import ./team { Team, add_release }
import ./users { id_of, name_edit, signed_in }

with scenarios, test_tabs

data Form { address: Text, clicks: List<Text>, field: Text, button: Text }

const new_release = Form {
  address: "/releases",
  clicks: ["Add a release"],
  field: "Name",
  button: "Add",
}

const release_editor = Form {
  address: "/releases",
  clicks: ["Change OS 16", "Edit"],
  field: "Name",
  button: "Save",
}

const note_form = Form { address: "/bugs/1", clicks: [], field: "Note", button: "Add note" }

const new_bug = Form { address: "/", clicks: ["File a bug"], field: "Title", button: "File it" }

const invitation_form = Form {
  address: "/people",
  clicks: ["Invite someone"],
  field: "Their name",
  button: "Invite",
}

const ruling_form = Form {
  address: "/bugs/1",
  clicks: ["More for #1 in OS 16", "Declare unaffected"],
  field: "Why isn't it affected?",
  button: "Declare unaffected",
}

const other_forms: List<Form> = [
  new_bug,
  Form { address: "/bugs/1", clicks: ["Edit"], field: "Title", button: "Save" },
  note_form,
  invitation_form,
  Form {
    address: "/people",
    clicks: ["Change ann@example.com", "Rename"],
    field: "New name",
    button: "Save",
  },
  Form {
    address: "/bugs/1",
    clicks: ["More for #1 in OS 15", "Reopen"],
    field: "What happened to the fix?",
    button: "Reopen",
  },
  ruling_form,
  Form {
    address: "/releases",
    clicks: ["Change OS 15", "Change support…"],
    field: "Why is it changing?",
    button: "Continue",
  },
]

// Bug 1 is fixed in OS 15, and open in OS 16.
fn at_work() -> Team {
  team = Team.with_releases(["OS 15", "OS 16"])
  team.fix(team.ann, team.file("Leak"), "OS 15")
  team
}

fn Form.open(self, team: Team) -> BrowserTab {
  tab = team.lead.open_tab(@address)
  for label in @clicks { tab.click(label) }
  if @button == "Invite" { tab.type("Their email", "cy@example.com") }
  if @button == "Continue" { tab.type(css("dialog select"), "ended") }
  tab
}

fn saved_work() -> List<List<StoredRow>> {
  ["names", "releases", "bugs", "jobs", "history"].map(table => stored_rows(table))
}

fn check_is_refused(tab: BrowserTab, field: Str, button: Str, text: Str) {
  before = saved_work()
  tab.type(field, text)
  tab.click(button)
  expect saved_work() == before
  expect tab.attribute(field, "aria-invalid") == "true" and tab.count(css(".field-error")) == 1
}

test "an unseen character alone is refused at its field, as a title, a note, a name or a reason" {
  set_time_limit(2m)
  play(() => {
    team = at_work()
    (joining, since) = (open_tab("/"), checkpoint())
    joining.click("Create an account")
    joining.type("Email", "wes@example.com")
    joining.type("Password", "a-password")
    for form in other_forms {
      tab = form.open(team)
      for text in ["\u{200b}", "\u{2800}", "\u{fffc}"] {
        check_is_refused(tab, form.field, form.button, text)
      }

      tab.close()
    }

    for text in ["\u{200b}", "\u{2800}", "\u{fffc}"] {
      check_is_refused(joining, "Name", "Join", text)
    }

    expect since.outgoing_calls("MAIL").is_empty()
  })
}

test "names in other scripts are accepted, and so is an emoji as a note" {
  play(() => {
    team = at_work()
    for (form, text) in [(new_release, "إصدار 15"), (new_release, "系统 15"), (note_form, "👍")] {
      tab = form.open(team)
      tab.type(form.field, text)
      tab.click(form.button)
      expect tab.texts(css(".release h3, .written")).has(text)
    }
  })
}

test "a text may be as long as its limit in characters, and one more is refused with that limit" {
  set_time_limit(2m)
  play(() => {
    team = at_work()
    for (form, limit, refusal) in [
      (ruling_form, 200, "Keep this to 200 characters."),
      (new_release, 24, "Enter a name of up to 24 characters."),
      (new_bug, 120, "Enter a title of up to 120 characters."),
      (note_form, 4_000, "Keep this to 4,000 characters."),
    ] {
      (tab, longest) = (form.open(team), "系".repeat(limit))
      check_is_refused(tab, form.field, form.button, longest + "系")
      expect tab.texts(css(".field-error")) == [refusal]
      tab.type(form.field, longest)
      tab.click(form.button)
      expect tab.count(css("dialog, .field-error")) == 0 and tab.has_text(css("main"), longest)
      tab.close()
    }
  })
}

test "a blank text's message depends on its field, and on the kind of blank" {
  set_time_limit(2m)
  play(() => {
    team = at_work()
    for (form, text, refusal) in [
      (new_release, "\u{a0}", "Enter a name of up to 24 characters."),
      (new_release, "\u{200b}", "Enter a name that can be seen."),
      (new_bug, "\u{a0}", "Enter a title of up to 120 characters."),
      (new_bug, "\u{200b}", "Enter a title that can be seen."),
      (invitation_form, "\u{200b}", "Enter a name of up to 100 characters."),
      (invitation_form, "\u{2800}", "Enter a name that can be seen."),
      (note_form, "\u{200b}", "Write something first."),
      (ruling_form, "\u{200b}", "Say why, for whoever looks at this next."),
      (ruling_form, " ".repeat(201), "Keep this to 200 characters."),
    ] {
      tab = form.open(team)
      check_is_refused(tab, form.field, form.button, text)
      expect tab.texts(css(".field-error")) == [refusal] and tab.is_focused(form.field)
      tab.close()
    }
  })
}

// Spaces, blanks and fillers, zero-width characters, direction marks, selectors, tags and controls.
const blanks: List<Text> = [
  " ", "\u{a0}", "\u{3000}", "\u{2028}", "\u{2800}", "\u{3164}", "\u{fffc}", "\u{200b}",
  "\u{200f}", "\u{2067}", "\u{34f}", "\u{fe0f}", "\u{e0041}", "\u{fff9}", "\u{1}", "\u{7f}",
]

const signs: [Str] = ["a", "7", ".", "إ", "⠁", "👍"]

type Sign = Int where 0 <= it < 6
type Blank = Int where 0 <= it < 16

// A page wouldn't send some of these texts, so they're put into the call's JSON.
fn status<T: Owned + Copy>(sender: TestClient, call: ExportCall<T>, text: Str) -> Int {
  quoted = json.encode(Text(text))
  body = call.body.replace("TEXT", quoted[1..quoted.size - 1])
  sender.post_call(ExportCall { ..call, body }).status()
}

// Sends that text in every call that needs some, and returns the replies' statuses.
fn send_everywhere(team: Team, text: Str) -> List<Int> {
  (lead, fix, open) = (team.lead, team.job(1, "OS 15"), team.job(1, "OS 16"))
  retitling = Edit.of(BugDetails { title: "Leak" }, BugDetails { title: "TEXT" })
  renaming = Edit.of(ReleaseDetails { name: "OS 16" }, ReleaseDetails { name: "TEXTTEXT" })
  [
    status(lead, Server.bugs.add([], BugDetails { title: "TEXT" }), text),
    status(lead, Server.bugs.update(1, retitling), text),
    status(lead, Server.history.add_note(1, "TEXT"), text),
    status(lead, Server.jobs.reopen(Seen.of(fix.version), Seen.of(fix.copies), "TEXT"), text),
    status(lead, Server.jobs.declare_unaffected(Seen.of(open.version), "TEXT"), text),
    status(lead, team.support_change("OS 15", :ended, "TEXT"), text),
    status(lead, Server.releases.add(ReleaseDetails { name: "TEXT" }), text),
    status(lead, Server.releases.update(team.release("OS 16").id, renaming), text),
    status(lead, Server.people.invite([], "TEXT", "cy@example.com", :engineer), text),
    status(lead, Server.people.rename(id_of(lead, "ann"), name_edit("ann", "TEXT")), text),
    status(anonymous(), Server.account.join("TEXT", "wes@example.com", "a-password", none), text),
  ]
}

test "every call that needs text refuses any mix of blanks, and accepts it with one sign more" (
  drawn: [Blank; 4],
  sign: Sign,
) {
  set_time_limit(2m)
  mix = drawn.map(i => blanks[i][..]).join("")
  play(() => {
    team = at_work()
    before = saved_work()
    expect send_everywhere(team, mix).all(status => status == 400) and saved_work() == before
    expect send_everywhere(team, "{mix}{signs[sign]}{mix}").all(status => status == 200)
  })
}

test "each of those blanks is refused by itself" {
  set_time_limit(2m)
  play(() => {
    team = at_work()
    for blank in blanks {
      expect send_everywhere(team, blank).all(status => status == 400)
    }
  })
}

// ## Releases' names, which also have to look different from one another

test "a release's name isn't made new by a character that can't be seen" {
  set_time_limit(2m)
  play(() => {
    team = at_work()
    for form in [new_release, release_editor] {
      tab = form.open(team)
      for name in ["OS 15\u{fffc}", "OS 15\u{2800}", "OS\u{2800}15", "\u{2800}", "\u{fffc}"] {
        check_is_refused(tab, form.field, form.button, name)
      }
    }
  })
}

test "two releases can't have names that look alike" {
  play(() => {
    lead = signed_in("lead")
    (_, second) = (add_release(lead, "OS 14"), add_release(lead, "OS 15"))
    expect add_release(lead, " os 14") fails e
      and e.message == "There's already a release called OS 14."
    renaming = Edit.of(ReleaseDetails { name: "OS 15" }, ReleaseDetails { name: "OS 14" })
    expect lead.send(Server.releases.update(second, renaming)) fails e and e.kind is :invalid
  })
}

test "a second space doesn't make a new name, since a page draws it as one" {
  play(() => {
    lead = signed_in("lead")
    _ = add_release(lead, "OS 14")
    expect add_release(lead, "OS  14") fails e
      and e.message == "There's already a release called OS 14."
  })
}

// What a paste can bring along. A page draws any run of the first as one space, and none of the
// rest.
const spaces: List<Text> = [
  " ",
  "  ",
  "\t",
  "\n",
  "\u{a0}",
  "\u{2009}",
  "\u{202f}",
  " \u{200b} ",
  "\u{2800}",
  " \u{2800}",
]

const unseen: List<Text> = [
  "",
  "\u{200b}",
  "\u{200e}",
  "\u{ad}",
  "\u{2060}",
  "\u{feff}",
  "\u{fe0f}",
  "\u{200d}",
  "\u{fffc}",
  "\u{1}",
]

type Pick = Int where 0 <= it < 10

test "no release is added or renamed to look like another, or like nothing" (
  gaps: [Pick; 3],
  marks: [Pick; 3],
  is_lower: Bool,
) {
  set_time_limit(2m)
  (space, mark) = (gaps.map(i => spaces[i][..]), marks.map(i => unseen[i][..]))
  play(() => {
    lead = signed_in("lead")
    (_, other) = (add_release(lead, "OS 14"), add_release(lead, "Other"))
    letters = if is_lower { "o{mark[0]}s" } else { "O{mark[0]}S" }
    start = "{space[0]}{letters}{space[1]}{mark[1]}1"
    for name in ["{start}4{mark[2]}{space[2]}", "{mark[0]}\u{200b}{space[0]}"] {
      renaming = Edit.of(ReleaseDetails { name: "Other" }, ReleaseDetails { name })
      expect add_release(lead, name) fails e and e.kind is :invalid
      expect lead.send(Server.releases.update(other, renaming)) fails e and e.kind is :invalid
    }

    for name in ["{start}5", "{start} 4", "{letters}14"] { expect add_release(lead, name) succeeds }
  })
}
