import tasks
import test_tabs { css, open_tab }
import server/scenarios { TestClient, becomes_true, checkpoint, wait }
import ./account
import ./main { play }
import ./people
import ./roles { Role }
import ./team { Team }
import ./users {
  accept, id_of, invitation, invited, joined, mailed_code, name_edit, person_named, role_change,
  signed_in,
}

test "a lead invites another, demotes them, and disables them" with scenarios, test_tabs {
  play(() => {
    (office, since) = (signed_in("lead").open_tab("/account"), checkpoint())
    office.click("People")
    office.click("Invite someone")
    office.type("Their name", "ann")
    office.type("Their email", "ann@example.com")
    office.type("Their role", "lead")
    office.click("Invite")
    accept(mailed_code("ann", since))

    ann = signed_in("ann")
    expect ann.send(Server.people.list()).size == 2
    office.click("Change ann@example.com")
    office.click("Make engineer")
    expect ann.send(Server.people.list()) fails e and e.kind is :forbidden
    office.click("Change ann@example.com")
    office.click("Disable, and free their jobs")
    expect ann.send(Server.people.list()) fails e and e.kind is :signed_out
  })
}

test "an engineer can't invite anyone, or change an account" with scenarios {
  play(() => {
    ((ann, _), _) = (invited("ann"), invited("bo"))
    inviting = Server.people.invite([], "cy", "cy@example.com", :engineer)
    expect ann.send(inviting) fails e and e.kind is :forbidden
    for person in signed_in("lead").send(Server.people.list()) {
      expect ann.send(Server.people.set_role(person.id, person.role, :lead)) fails e
        and e.kind is :forbidden
      expect ann.send(Server.people.set_disabled(person.id, true)) fails e and e.kind is :forbidden
    }
  })
}

test "a lead can disable another, even the first, but not themselves" with scenarios {
  play(() => {
    ((ann, ann_id), first) = (invited("ann", :lead), signed_in("lead"))
    _ = ann.send(Server.people.set_disabled(id_of(ann, "lead"), true))
    expect first.send(Server.people.list()) fails e and e.kind is :signed_out
    expect ann.send(Server.people.set_disabled(ann_id, true)) fails e and e.kind is :forbidden
  })
}

test "a newcomer sees the work as soon as the lead lets them in" with scenarios, test_tabs {
  play(() => {
    (newcomer, office) = (joined("cy").open_tab("/"), Team().lead.open_tab("/people"))
    expect office.is_visible("1 waiting") and not newcomer.is_visible("Fix grid")
    office.click("Let in cy@example.com")
    expect becomes_true(15s, () => newcomer.is_visible("Fix grid"))
    expect not office.is_visible("1 waiting")
  })
}

test "someone who leaves gives up their jobs, and their fixes stay" with scenarios {
  play(() => {
    team = Team.busy()
    ann_id = id_of(team.lead, "ann")
    _ = team.lead.send(
      each(Server.people.set_disabled(ann_id, true), role_change(team.lead, "ann", :waiting))
    )
    expect team.job(4, "A").stage is :open
    expect team.stages(2) == [:fixed, :open, :claimed, :open]
  })
}

test "an engineer can't sign her work as the lead" with scenarios {
  play(() => {
    team = Team()
    team.fix(team.ann, team.file("Leak"), "A")
    renaming = Server.people.rename(id_of(team.lead, "ann"), name_edit("ann", "Team lead"))
    expect team.ann.send(renaming) fails e and e.kind is :forbidden
    expect team.job(1, "A").engineer == "ann"
  })
}

test "an engineer, or someone who is waiting, has no way to rename themselves"
    with scenarios, test_tabs {
  play(() => {
    (name, person) = if each(true, false) {
      ("ann", invited("ann").0)
    } else {
      ("wes", joined("wes"))
    }

    tab = person.open_tab("/account")
    expect tab.has_text(css(".account"), "Your name is {name}. Only a lead can change it")
    expect tab.count(css("input:not([type=password])")) == 0
      and not tab.has_text(css("nav"), "People")

    renaming = Server.people.rename(id_of(signed_in("lead"), name), name_edit(name, "Team lead"))
    expect person.send(renaming) fails e and e.kind is :forbidden
    expect person.send(Server.account.me()).name == name
  })
}

test "the lead renames someone, even to a name in use, and their earlier work shows it"
    with scenarios, test_tabs {
  play(() => {
    team = Team()
    team.fix(team.ann, team.file("Leak"), "A")
    (tab, name) = (team.lead.open_tab("/people"), each("Ann Okafor", "bo"))
    tab.click("Change ann@example.com")
    tab.click("Rename")
    tab.type("New name", name)
    tab.click("Save")
    tab.visit("/bugs/1")
    expect tab.is_visible("Fixed by {name}") and tab.texts(css(".deed"))[0] == "{name} fixed A"
  })
}

test "a late rename can't undo a newer one, or name someone who has gone" with scenarios {
  play(() => {
    lead = signed_in("lead")
    lead.send(invitation(lead, "cy", :engineer))
    id = id_of(lead, "cy")
    _ = lead.send(Server.people.rename(id, name_edit("cy", "Cy Young")))
    expect lead.send(Server.people.rename(id, name_edit("cy", "Cyrus"))) fails e
      and e.code == "changed_elsewhere"
    lead.send(Server.people.withdraw(id))
    expect lead.send(Server.people.rename(id, name_edit("Someone", "Cyrus"))) fails e
      and e.kind is :not_found
  })
}

fn role_of(lead: TestClient, name: Str) -> Role { person_named(lead, name).role }

test "a late Let in doesn't demote someone who has been made a lead" with scenarios, test_tabs {
  play(() => {
    (_, lead) = (joined("wes"), signed_in("lead"))
    (first, second) = (lead.open_tab("/people"), invited("ann", :lead).0.open_tab("/people"))
    second.set_network(:late_request(5s))
    second.click("Let in wes@example.com")
    first.click("Change wes@example.com")
    first.click("Make lead")
    wait(8s)
    second.set_network(:ok)
    expect role_of(lead, "wes") is :lead
    expect second.has_text(css("body"), "Nothing was changed, since wes's role is now lead.")

    expect becomes_true(30s, () => not second.is_visible("Let in wes@example.com"))
    second.click("Change wes@example.com")
    second.click("Make engineer")
    expect role_of(lead, "wes") is :engineer
  })
}

test "a change of role is saved just when the role is still the one shown" with scenarios {
  play(() => {
    (_, lead) = (joined("wes"), signed_in("lead"))
    for shown in Role.all {
      for meanwhile in Role.all {
        for wanted in Role.all.filter(it => it != shown) {
          _ = lead.send(role_change(lead, "wes", shown))
          late = role_change(lead, "wes", wanted)
          _ = lead.send(role_change(lead, "wes", meanwhile))
          if meanwhile == shown {
            _ = lead.send(late)
          } else {
            expect lead.send(late) fails e and e.code == "changed_elsewhere"
          }

          expect role_of(lead, "wes") == if meanwhile == shown { wanted } else { meanwhile }
        }
      }
    }
  })
}

test "so is one that's made by inviting someone again" with scenarios {
  play(() => {
    lead = signed_in("lead")
    shown: Role? = each(none, some(Role.engineer), some(Role.lead))
    if shown is some(role) { lead.send(invitation(lead, "cy", role)) }
    late = invitation(lead, "cy", :lead)
    if shown is none {
      lead.send(invitation(lead, "cy", :engineer))
    } else {
      _ = lead.send(role_change(lead, "cy", :engineer))
    }

    if shown == :engineer {
      lead.send(late)
    } else {
      expect lead.send(late) fails e and e.code == "changed_elsewhere"
    }

    expect role_of(lead, "cy") == if shown == :engineer { Role.lead } else { Role.engineer }
  })
}

test "of two leads who give someone different roles at once, one is refused" with scenarios {
  set_time_limit(2m)
  play(() => {
    (_, leads) = (joined("wes"), [signed_in("lead"), invited("ann", :lead).0])
    wanted = [Role.lead, Role.engineer]
    changes = wanted.map(role => role_change(leads[0], "wes", role))
    simulate(only: [], () => {
      replies = tasks.map_index(2, i => leads[i].post_call(changes[i]))
      winner = replies.find_where(reply => reply.status() == 200) else panic("nobody won")
      expect replies[1 - winner].contains("changed_elsewhere")
      expect role_of(leads[0], "wes") == wanted[winner]
    })
  })
}

test "a lead who can see someone's invitation sends it again, with another role"
    with scenarios, test_tabs {
  play(() => {
    lead = signed_in("lead")
    lead.send(invitation(lead, "cy", :engineer))
    tab = lead.open_tab("/people")
    tab.click("Invite someone")
    tab.type("Their name", "cy")
    tab.type("Their email", "CY@example.com")
    tab.type("Their role", "lead")
    tab.click("Invite")
    expect role_of(lead, "cy") is :lead and lead.send(Server.people.list()).size == 2
  })
}
