// An invitation lasts only while the lead who last sent it does.
import tasks
import test_tabs { BrowserTab, css, in_row }
import server/scenarios { TestClient, anonymous, checkpoint, consistently, day, kill, start, wait }
import ./main { play }
import ./people
import ./releases
import ./reset
import ./roles { Role }
import ./screens { messages }
import ./users { accept, id_of, invitation, invite, invited, role_change, signed_in }

with scenarios

test "a former lead can't come back by an invitation to another address of theirs" {
  play(() => {
    (lead, (xan, xan_id)) = (signed_in("lead"), invited("xan", :lead))
    code = invite(xan, "spare", :lead)
    _ = lead.send(role_change(lead, "xan", :engineer))
    _ = lead.send(Server.people.set_disabled(xan_id, true))
    expect accept(code) fails e and e.code == "bad-link"
  })
}

// What People says of someone under Role.
fn role_shown(tab: BrowserTab, name: Str) -> Text {
  tab.texts(in_row("{name}@example.com", css("td:nth-child(3)"))).join("")
}

test "People says who last sent each invitation, until it's used" with test_tabs {
  play(() => {
    (lead, (xan, _)) = (signed_in("lead"), invited("xan", :lead))
    _ = (invite(xan, "spare", role: :lead), invite(xan, "cy"), invite(lead, "cy"))
    code = invite(xan, "bo")
    tab = lead.open_tab("/people")
    expect role_shown(tab, "spare") == "lead invited by xan"
    expect role_shown(tab, "bo") == "engineer invited by xan"
    expect role_shown(tab, "cy") == "engineer invited by Team lead"
    accept(code)
    tab.reload()
    expect role_shown(tab, "bo") == "engineer" and role_shown(tab, "xan") == "lead"
  })
}

fn choose(tab: BrowserTab, name: Str, action: Str) {
  tab.click("Change {name}@example.com")
  tab.click(action)
}

test "a demotion withdraws just that lead's unused invitations, and says so" with test_tabs {
  play(() => {
    (lead, (xan, _)) = (signed_in("lead"), invited("xan", :lead))
    (spare, cy) = (invite(xan, "spare", role: :lead), invite(lead, "cy"))
    accept(invite(xan, "bo"))
    kill()
    start([])

    tab = lead.open_tab("/people")
    tab.set_network(each(:ok, :lost_reply(1)))
    choose(tab, "xan", "Make engineer")
    wait(15m)
    expect messages(tab) == [
      "xan's unused invitation was withdrawn. You can invite spare (spare@example.com, lead) again.",
    ]
    expect not tab.has_text(css("table"), "spare")
    expect accept(spare) fails e and e.code == "bad-link"

    since = checkpoint()
    anonymous().send(Server.reset.send_link("spare@example.com"))
    expect consistently(30s, () => since.outgoing_calls("MAIL").is_empty())
    expect role_shown(tab, "bo") == "engineer"
    expect signed_in("bo").send(Server.releases.list()) succeeds
    accept(cy)
  })
}

const di_was_withdrawn =
  "xan's unused invitation was withdrawn. You can invite di (di@example.com, engineer) again."

test "disabling a lead spares an invitation that another sent again, and enabling restores none"
    with test_tabs {
  play(() => {
    (lead, (xan, _)) = (signed_in("lead"), invited("xan", :lead))
    (di, _, ed) = (invite(xan, "di"), invite(xan, "ed"), invite(lead, "ed"))
    tab = lead.open_tab("/people")
    choose(tab, "xan", "Disable, and free their jobs")
    expect messages(tab) == [di_was_withdrawn]
    accept(ed)
    choose(tab, "xan", "Enable")
    expect role_shown(tab, "xan") == "lead"
    expect accept(di) fails e and e.code == "bad-link"
    accept(invite(lead, "di"))
  })
}

test "the message names every invitation that went, and there's none if none did" with test_tabs {
  play(() => {
    (lead, (xan, _), _) = (signed_in("lead"), invited("xan", :lead), invited("yun", :lead))
    _ = (invite(xan, "di"), invite(xan, "ed", role: :lead))
    tab = lead.open_tab("/people")
    choose(tab, "yun", "Make engineer")
    expect role_shown(tab, "yun") == "engineer" and messages(tab).is_empty()
    choose(tab, "xan", "Make engineer")
    expect messages(tab) == [
      "xan's unused invitations were withdrawn. "
        + "You can invite di (di@example.com, engineer) and ed (ed@example.com, lead) again.",
    ]
  })
}

test "the message comes even if the lead has left People by then" with test_tabs {
  play(() => {
    (lead, (xan, _)) = (signed_in("lead"), invited("xan", :lead))
    _ = invite(xan, "di")
    tab = lead.open_tab("/people")
    tab.set_network(:late_request(5s))
    choose(tab, "xan", each("Make engineer", "Disable, and free their jobs"))
    tab.set_network(:ok)
    tab.click("Jobs")
    wait(30s)
    expect tab.title() == "Jobs" and messages(tab) == [di_was_withdrawn]
  })
}

test "a demotion that's refused withdraws nothing" {
  play(() => {
    (lead, (xan, xan_id)) = (signed_in("lead"), invited("xan", :lead))
    code = invite(xan, "spare", role: :lead)
    expect lead.send(Server.people.set_role(xan_id, :waiting, :engineer)) fails e
      and e.code == "changed_elsewhere"
    accept(code)
  })
}

test "an invitation that was withdrawn by hand doesn't stop its sender's demotion" {
  play(() => {
    (lead, (xan, _)) = (signed_in("lead"), invited("xan", :lead))
    _ = invite(xan, "di")
    lead.send(Server.people.withdraw(id_of(lead, "di")))
    expect lead.send(role_change(lead, "xan", :engineer)).is_empty()
  })
}

test "one that has expired, or whose guest was disabled and enabled, is withdrawn too" {
  set_time_limit(2m)
  play(() => {
    (xan, _) = invited("xan", :lead)
    _ = (invite(xan, "di"), invite(xan, "ed", role: :lead))
    for is_disabled in [true, false] {
      _ = xan.send(Server.people.set_disabled(id_of(xan, "ed"), is_disabled))
    }

    wait(day * 60, jumps: 10)
    lead = signed_in("lead")
    expect lead.send(role_change(lead, "xan", :engineer)).map(it => it.email).sorted()
      == ["di@example.com", "ed@example.com"]
  })
}

test "as a lead is removed, what they send or is accepted comes wholly before that, or is refused" {
  set_time_limit(5m)
  play(() => {
    (lead, (xan, xan_id)) = (signed_in("lead"), invited("xan", :lead))
    accepting = Server.reset.set_password(invite(xan, "di"), "a-password")
    sending = invitation(xan, "spare", :lead)
    removing = each(role_change(lead, "xan", :engineer), Server.people.set_disabled(xan_id, true))
    simulate(only: [], () => {
      replies = tasks.map_index(3, i => match i {
        0 => xan.post_call(sending)
        1 => anonymous().post_call(accepting)
        else => lead.post_call(removing)
      })

      (was_sent, was_accepted) = (replies[0].status() == 200, replies[1].status() == 200)
      expect was_sent or replies[0].status() is 401 | 403
      expect was_accepted or replies[1].contains("bad-link")
      expect replies[2].status() == 200 and replies[2].contains("spare@") == was_sent
      expect replies[2].contains("di@") == not was_accepted
      everyone = lead.send(Server.people.list())
      expect everyone.size == (if was_accepted { 3 } else { 2 })
        and not everyone.any(it => it.is_invited)
    })
  })
}

type Sender = xan | yun
type Guest = di | ed | flo

// The first lead makes every change to an account.
type Step =
  | send(Sender, Guest, as_lead: Bool)
  | give_role(Sender, Role)
  | disable(Sender, Bool)
  | disable_guest(Guest)
  | use_link(Guest)
  | restart

data Unused { sender: Sender, code: Text, is_disabled: Bool = false }

// Who can send, and what has become of each invitation, by the rule in NOTES.md.
data Model {
  demoted: Set<Sender> = Set(),
  disabled: Set<Sender> = Set(),
  unused: Map<Guest, Unused> = Map(),
  accepted: Set<Guest> = Set(),
  dead_codes: List<Text> = [],
}

fn Model.can_send(self, sender: Sender) -> Bool {
  not @demoted.has(sender) and not @disabled.has(sender)
}

fn Model.drop_orphans(edit self) {
  for guest in Guest.all {
    unused = copy (@unused.get(guest) else continue)
    if @can_send(unused.sender) { continue }
    @dead_codes.push(unused.code)
    _ = @unused.swap_remove(guest)
  }
}

fn take_step(edit model: Model, lead: TestClient, step: Step) {
  match step {
    :send(sender, guest, as_lead) => {
      is_taken = model.accepted.has(guest) or model.unused.get(guest)?.is_disabled == true
      if is_taken or not model.can_send(sender) { return }
      code =
        invite(signed_in(sender.name), guest.name, role: if as_lead { :lead } else { :engineer })
      if model.unused.get(guest) is some(earlier) { model.dead_codes.push(earlier.code) }
      model.unused[guest] = Unused { sender, code }
    }
    :give_role(sender, role) => {
      _ = lead.send(role_change(lead, sender.name, role))
      if role is :lead {
        _ = model.demoted.swap_remove(sender)
      } else {
        _ = model.demoted.add(sender)
      }
    }
    :disable(sender, is_disabled) => {
      _ = lead.send(Server.people.set_disabled(id_of(lead, sender.name), is_disabled))
      if is_disabled {
        _ = model.disabled.add(sender)
      } else {
        _ = model.disabled.swap_remove(sender)
      }
    }
    :disable_guest(guest) => if edit model.unused.get(guest) is some(unused) {
      _ = lead.send(Server.people.set_disabled(id_of(lead, guest.name), true))
      unused.is_disabled = true
    }
    :use_link(guest) => {
      if model.unused.get(guest)?.is_disabled != false { return }
      accept((model.unused.swap_remove(guest) else panic("it was just found")).code)
      _ = model.accepted.add(guest)
    }
    :restart => {
      kill()
      start([])
    }
  }

  model.drop_orphans()
}

test "a link works just until it's replaced, or its sender is demoted or disabled" (
  drawn: [Step; 8],
) {
  set_time_limit(5m)
  play(() => {
    lead = signed_in("lead")
    for sender in Sender.all { _ = invited(sender.name, :lead) }
    var model = Model {}

    // Whatever is drawn, each sender has an invitation out, and each way of leaving is tried.
    opening: List<Step> = [:send(:xan, :di, true), :send(:yun, :ed, false)]
    leaving: Step = each(
      Step.give_role(:xan, :engineer),
      Step.give_role(:xan, :waiting),
      Step.disable(:xan, true),
    )
    for step in opening + drawn[..4] + [leaving] + drawn[4..] {
      take_step(edit model, lead, step)
      everyone = lead.send(Server.people.list())
      for guest in Guest.all {
        person = everyone.first_where(it => it.name == guest.name)
        expect (person?.is_invited == true) == model.unused.has(guest)
        expect person?.invited_by == model.unused.get(guest).map(it => Text(it.sender.name))
        expect (person?.is_invited == false) == model.accepted.has(guest)
      }
    }

    for code in model.dead_codes { expect accept(code) fails e and e.code == "bad-link" }
    for _, unused in model.unused {
      if not unused.is_disabled { accept(unused.code) }
    }
  })
}
