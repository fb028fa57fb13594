// earlier_data/ was saved on 2027-01-08 by the version that didn't yet save an invitation's sender,
// or refuse text that can't be seen. It has:
// - The releases OS 15, OS 15 with U+2800 after it, and OS 14.
// - Bug 1, whose title and note are U+200B, as are the reasons for a ruling and a change of
//   support.
// - Xan, a lead, and their unused invitation to spare@example.com, whose name is U+2800.
import calls { Edit }
import test_tabs { css, in_row }
import server/scenarios { TestClient, day, move_clock, start }
import ./account
import ./board
import ./bugs { BugDetails }
import ./main
import ./releases { ReleaseDetails }
import ./users { accept, role_change, signed_in }

with scenarios, test_tabs

const saved = embed "earlier_data/"
const spare_code = "f96b27dbb4b2b85fc97678dc72f369fn"

fn play_on_it(scene: fn(TestClient)) {
  paths = saved.map(((name, _)) => Text("data/{name}"))
  var files = List<(Str, [u8])>()
  for i, (_, bytes) in saved { files.push((paths[i], bytes)) }
  settings: [Str] = ["ADMIN_EMAIL=lead@example.com", "ADMIN_PASSWORD=a-password"]
  scenarios.run(main.main, autostart: false, settings: settings, files: files, () => {
    move_clock(day * -50)  // to the week in which the invitation lasts
    start([])
    scene(signed_in("lead"))
  })
}

test "every screen opens on saved text that can't be seen, and the lead can put it right" {
  play_on_it(lead => {
    tab = lead.open_tab("/")
    for address in ["/", "/jobs", "/account", "/people", "/releases", "/bugs/1"] {
      tab.visit(address)
      expect tab.count(css("main > header, .account")) == 1 and tab.count(css("main > .empty")) == 0
    }

    tab.click("Edit")
    tab.type("Title", "Leak")
    tab.click("Save")
    expect tab.title() == "#1 Leak"

    tab.visit("/releases")
    tab.click("Change OS 15\u{2800}")
    tab.click("Edit")
    tab.type("Name", "OS 15 Fold")
    tab.click("Save")
    expect tab.texts(css(".release h3")) == ["OS 15", "OS 15 Fold", "OS 14"]
  })
}

test "until then, their other details can be edited, and each release is found by its own name" {
  play_on_it(lead => {
    bug = lead.send(Server.board.bug(1)).details
    expect lead.send(Server.bugs.update(1, Edit.of(bug, BugDetails {
      ..bug,
      severity: :low,
    }))) succeeds

    tab = lead.open_tab("/releases")
    for release in lead.send(Server.releases.list())[..2] {
      change = Edit.of(release.details, ReleaseDetails { ..release.details, kernel: "6.6" })
      expect lead.send(Server.releases.update(release.id, change)) succeeds
      tab.type("OS 14 upgrades to", release.details.name)
      expect tab.texts(css("[role=option]"))[0] == release.details.name
    }
  })
}

test "an invitation that was saved with no sender shows none, and outlasts Xan's demotion" {
  play_on_it(lead => {
    tab = lead.open_tab("/people")
    expect tab.is_visible(in_row("spare@example.com", css(".muted", text: "invited")))
    expect lead.send(role_change(lead, "xan", :engineer)).is_empty()
    accept(spare_code)
    expect signed_in("spare").send(Server.account.me()).is_lead
  })
}
