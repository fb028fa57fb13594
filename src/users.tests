// Helpers that get a scene its users, and make the calls that manage their accounts.
import calls { Edit, ExportCall }
import test_tabs { BrowserTab }
import server/scenarios {
  Checkpoint, Reply, TestClient, anonymous, as_user, becomes_true, checkpoint, last_as_reply,
}
import ./account
import ./people { Invitee, Naming, Person, Withdrawn }
import ./reset
import ./roles { Role }

// ## Joining and signing in

// `Server.FILE.NAME(…)` makes the call that the page would. A client's `send` sends it and returns
// the result, or fails as it would on the page. `post_call` returns the whole reply.
pub fn joined(name: Str) -> TestClient {
  since = checkpoint()
  _ = post_join(name, none)
  as_user(name).with_login(post_join(name, mailed_code(name, since)))
}

pub fn post_join(name: Str, code: Text?) -> Reply {
  anonymous().post_call(Server.account.join(name, "{name}@example.com", "a-password", code))
}

// Returns the code in the newest mail to them, which starts with that or with a link that ends in
// it.
pub fn mailed_code(name: Str, since: Checkpoint) -> Text {
  to_them: Text = "MAIL {name.lower_ascii()}@example.com"
  expect becomes_true(20s, () => not since.outgoing_calls(to_them).is_empty())
  line = copy last_as_reply(since.outgoing_calls(to_them)).body.lines()[0]
  Text(line.cut('#').1 else line)
}

// The settings in `play` add a lead, who is `signed_in("lead")`.
pub fn signed_in(name: Str) -> TestClient {
  signing_in = Server.account.sign_in("{name}@example.com", "a-password")
  as_user(name).with_login(anonymous().post_call(signing_in))
}

pub fn sign_in_by_form(tab: BrowserTab, name: Str, password: Str) {
  tab.type("Email", "{name}@example.com")
  tab.type("Password", password)
  tab.click("Sign in")
}

// ## Invitations and roles

// Returns the code in the link that they're mailed.
pub fn invite(sender: TestClient, name: Str, role: Role = :engineer) -> Text {
  since = checkpoint()
  sender.send(invitation(sender, name, role))
  mailed_code(name, since)
}

pub fn accept(code: Str) {
  anonymous().send(Server.reset.set_password(code, "a-password"))
}

// Returns someone who has accepted the lead's invitation, and their account's id.
pub fn invited(name: Str, role: Role = :engineer) -> (TestClient, Text) {
  lead = signed_in("lead")
  accept(invite(lead, name, role: role))
  (signed_in(name), id_of(lead, name))
}

// These two are the calls that a page would send, if it were drawn now.
pub fn invitation(lead: TestClient, name: Str, role: Role) -> ExportCall<()> {
  invitees = lead.send(Server.people.list()).filter(it => it.is_invited)
  shown = invitees.map(it => Invitee { id: it.id, role: it.role })
  Server.people.invite(shown, name, "{name}@example.com", role)
}

pub fn role_change(lead: TestClient, name: Str, role: Role) -> ExportCall<List<Withdrawn>> {
  shown = person_named(lead, name)
  Server.people.set_role(shown.id, shown.role, role)
}

pub fn name_edit(was: Str, now: Str) -> Edit<Naming> {
  Edit.of(Naming { name: was }, Naming { name: now })
}

pub fn id_of(lead: TestClient, name: Str) -> Text { person_named(lead, name).id }

// Their row on People.
pub fn person_named(lead: TestClient, name: Str) -> Person {
  everyone = lead.send(Server.people.list())
  copy (everyone.first_where(it => it.email == "{name}@example.com") else panic("not listed"))
}
