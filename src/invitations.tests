// An invitation lasts only while the lead who last sent it does.
import test_tabs { BrowserTab, css, in_row }
import server/scenarios { TestClient, anonymous, checkpoint, kill, start }
import ./account { mailed_code, signed_in }
import ./main { play }
import ./people { id_of, invitation, invited, role_change }
import ./reset
import ./roles { Role }

with scenarios

// Returns the code in the link that they're mailed.
fn invite(sender: TestClient, name: Str, role: Role = :engineer) -> Text {
  since = checkpoint()
  sender.send(invitation(sender, name, role))
  mailed_code(name, since)
}

fn accept(code: Str) {
  anonymous().send(Server.reset.set_password(code, "a-password"))
}

test "a former lead can't come back by an invitation to another address of theirs" {
  play(() => {
    (lead, (xan, xan_id)) = (signed_in("lead"), invited("xan", :lead))
    code = invite(xan, "spare", :lead)
    lead.send(role_change(lead, "xan", :engineer))
    lead.send(Server.people.set_disabled(xan_id, true))
    expect accept(code) fails e and e.code == "bad-link"
  })
}

// What People says of someone under Role.
fn role_shown(tab: BrowserTab, name: Str) -> Text {
  tab.texts(in_row("{name}@example.com", css("td:nth-child(3)"))).join("")
}

test "People says who last sent each invitation, until it's used" with test_tabs {
  play(() => {
    (lead, (xan, _)) = (signed_in("lead"), invited("xan", :lead))
    _ = (invite(xan, "spare", role: :lead), invite(xan, "cy"), invite(lead, "cy"))
    code = invite(xan, "bo")
    tab = lead.open_tab("/people")
    expect role_shown(tab, "spare") == "lead invited by xan"
    expect role_shown(tab, "bo") == "engineer invited by xan"
    expect role_shown(tab, "cy") == "engineer invited by Team lead"
    accept(code)
    tab.reload()
    expect role_shown(tab, "bo") == "engineer" and role_shown(tab, "xan") == "lead"
  })
}

type Sender = xan | yun
type Guest = di | ed | flo

// The first lead makes every change to an account.
type Step =
  | send(Sender, Guest, as_lead: Bool)
  | give_role(Sender, Role)
  | disable(Sender, Bool)
  | disable_guest(Guest)
  | use_link(Guest)
  | restart

data Unused { sender: Sender, code: Text, is_disabled: Bool = false }

// Who can send, and what has become of each invitation, by the ticket's words.
data Model {
  demoted: Set<Sender> = Set(),
  disabled: Set<Sender> = Set(),
  unused: Map<Guest, Unused> = Map(),
  accepted: Set<Guest> = Set(),
  dead_codes: List<Text> = [],
}

fn Model.can_send(self, sender: Sender) -> Bool {
  not @demoted.has(sender) and not @disabled.has(sender)
}

fn Model.drop_orphans(edit self) {
  for guest in Guest.all {
    unused = copy (@unused.get(guest) else continue)
    if @can_send(unused.sender) { continue }
    @dead_codes.push(unused.code)
    _ = @unused.swap_remove(guest)
  }
}

fn take_step(edit model: Model, lead: TestClient, step: Step) {
  match step {
    :send(sender, guest, as_lead) => {
      is_taken = model.accepted.has(guest) or model.unused.get(guest)?.is_disabled == true
      if is_taken or not model.can_send(sender) { return }
      code =
        invite(signed_in(sender.name), guest.name, role: if as_lead { :lead } else { :engineer })
      if model.unused.get(guest) is some(earlier) { model.dead_codes.push(earlier.code) }
      model.unused[guest] = Unused { sender, code }
    }
    :give_role(sender, role) => {
      lead.send(role_change(lead, sender.name, role))
      if role is :lead {
        _ = model.demoted.swap_remove(sender)
      } else {
        _ = model.demoted.add(sender)
      }
    }
    :disable(sender, is_disabled) => {
      lead.send(Server.people.set_disabled(id_of(lead, sender.name), is_disabled))
      if is_disabled {
        _ = model.disabled.add(sender)
      } else {
        _ = model.disabled.swap_remove(sender)
      }
    }
    :disable_guest(guest) => if edit model.unused.get(guest) is some(unused) {
      lead.send(Server.people.set_disabled(id_of(lead, guest.name), true))
      unused.is_disabled = true
    }
    :use_link(guest) => {
      if model.unused.get(guest)?.is_disabled != false { return }
      accept((model.unused.swap_remove(guest) else panic("it was just found")).code)
      _ = model.accepted.add(guest)
    }
    :restart => {
      kill()
      start([])
    }
  }

  model.drop_orphans()
}

test "a link works just until it's replaced, or its sender is demoted or disabled" (
  drawn: [Step; 8],
) {
  set_time_limit(5m)
  play(() => {
    lead = signed_in("lead")
    for sender in Sender.all { _ = invited(sender.name, :lead) }
    var model = Model {}

    // Whatever is drawn, each sender has an invitation out, and each way of leaving is tried.
    opening: List<Step> = [:send(:xan, :di, true), :send(:yun, :ed, false)]
    leaving: Step = each(
      Step.give_role(:xan, :engineer),
      Step.give_role(:xan, :waiting),
      Step.disable(:xan, true),
    )
    for step in opening + drawn[..4] + [leaving] + drawn[4..] {
      take_step(edit model, lead, step)
      everyone = lead.send(Server.people.list())
      for guest in Guest.all {
        person = everyone.first_where(it => it.name == guest.name)
        expect (person?.is_invited == true) == model.unused.has(guest)
        expect person?.invited_by == model.unused.get(guest).map(it => Text(it.sender.name))
        expect (person?.is_invited == false) == model.accepted.has(guest)
      }
    }

    for code in model.dead_codes { expect accept(code) fails e and e.code == "bad-link" }
    for _, unused in model.unused {
      if not unused.is_disabled { accept(unused.code) }
    }
  })
}
