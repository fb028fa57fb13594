// A name, a title, a note or a reason has to have something in it that can be seen.
import test_tabs { BrowserTab, css, open_tab }
import server/scenarios { StoredRow, checkpoint, stored_rows }
import ./main { play }
import ./team { Team }

with scenarios, test_tabs

data Form { address: Text, clicks: List<Text>, field: Text, button: Text }

const new_release = Form {
  address: "/releases",
  clicks: ["Add a release"],
  field: "Name",
  button: "Add",
}

const release_editor = Form {
  address: "/releases",
  clicks: ["Change OS 16", "Edit"],
  field: "Name",
  button: "Save",
}

const note_form = Form { address: "/bugs/1", clicks: [], field: "Note", button: "Add note" }

const other_forms: List<Form> = [
  Form { address: "/", clicks: ["File a bug"], field: "Title", button: "File it" },
  Form { address: "/bugs/1", clicks: ["Edit"], field: "Title", button: "Save" },
  note_form,
  Form { address: "/people", clicks: ["Invite someone"], field: "Their name", button: "Invite" },
  Form {
    address: "/people",
    clicks: ["Change ann@example.com", "Rename"],
    field: "New name",
    button: "Save",
  },
  Form {
    address: "/bugs/1",
    clicks: ["More for #1 in OS 15", "Reopen"],
    field: "What happened to the fix?",
    button: "Reopen",
  },
  Form {
    address: "/bugs/1",
    clicks: ["More for #1 in OS 16", "Declare unaffected"],
    field: "Why isn't it affected?",
    button: "Declare unaffected",
  },
  Form {
    address: "/releases",
    clicks: ["Change OS 15", "Change support…"],
    field: "Why is it changing?",
    button: "Continue",
  },
]

// Bug 1 is fixed in OS 15, and open in OS 16.
fn at_work() -> Team {
  team = Team.with_releases(["OS 15", "OS 16"])
  team.fix(team.ann, team.file("Leak"), "OS 15")
  team
}

fn Form.open(self, team: Team) -> BrowserTab {
  tab = team.lead.open_tab(@address)
  for label in @clicks { tab.click(label) }
  if @button == "Invite" { tab.type("Their email", "cy@example.com") }
  if @button == "Continue" { tab.type(css("dialog select"), "ended") }
  tab
}

fn saved_work() -> List<List<StoredRow>> {
  ["names", "releases", "bugs", "jobs", "history"].map(table => stored_rows(table))
}

fn check_is_refused(tab: BrowserTab, field: Str, button: Str, text: Str) {
  before = saved_work()
  tab.type(field, text)
  tab.click(button)
  expect saved_work() == before
  expect tab.attribute(field, "aria-invalid") == "true" and tab.count(css(".field-error")) == 1
}

test "a release's name isn't made new by a character that can't be seen" {
  set_time_limit(2m)
  play(() => {
    team = at_work()
    for form in [new_release, release_editor] {
      tab = form.open(team)
      for name in ["OS 15\u{fffc}", "OS 15\u{2800}", "OS\u{2800}15", "\u{2800}", "\u{fffc}"] {
        check_is_refused(tab, form.field, form.button, name)
      }
    }
  })
}

test "such a character alone is refused at its field, as a title, a note, a name or a reason" {
  set_time_limit(2m)
  play(() => {
    team = at_work()
    (joining, since) = (open_tab("/"), checkpoint())
    joining.click("Create an account")
    joining.type("Email", "wes@example.com")
    joining.type("Password", "a-password")
    for form in other_forms {
      tab = form.open(team)
      for text in ["\u{200b}", "\u{2800}", "\u{fffc}"] {
        check_is_refused(tab, form.field, form.button, text)
      }

      tab.close()
    }

    for text in ["\u{200b}", "\u{2800}", "\u{fffc}"] {
      check_is_refused(joining, "Name", "Join", text)
    }

    expect since.outgoing_calls("MAIL").is_empty()
  })
}

test "names in other scripts are accepted, and so is an emoji as a note" {
  play(() => {
    team = at_work()
    for (form, text) in [(new_release, "إصدار 15"), (new_release, "系统 15"), (note_form, "👍")] {
      tab = form.open(team)
      tab.type(form.field, text)
      tab.click(form.button)
      expect tab.texts(css(".release h3, .written")).has(text)
    }
  })
}
