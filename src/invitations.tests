// An invitation lasts only while the lead who last sent it does.
import server/scenarios { TestClient, anonymous, checkpoint }
import ./account { mailed_code, signed_in }
import ./main { play }
import ./people { id_of, invitation, invited, role_change }
import ./reset
import ./roles { Role }

with scenarios

// Returns the code in the link that they're mailed.
fn invite(sender: TestClient, name: Str, role: Role = :engineer) -> Text {
  since = checkpoint()
  sender.send(invitation(sender, name, role))
  mailed_code(name, since)
}

fn accept(code: Str) {
  anonymous().send(Server.reset.set_password(code, "a-password"))
}

test "a former lead can't come back by an invitation to another address of theirs" {
  play(() => {
    (lead, (xan, xan_id)) = (signed_in("lead"), invited("xan", :lead))
    code = invite(xan, "spare", :lead)
    lead.send(role_change(lead, "xan", :engineer))
    lead.send(Server.people.set_disabled(xan_id, true))
    expect accept(code) fails e and e.code == "bad-link"
  })
}
