import server/access_test { Customer }
import server/scenarios { TestClient, anonymous, checkpoint }
import server/two_worlds
import ../share/work { Move }
import ./board
import ./bugs { BugDetails }
import ./main { play }
import ./people
import ./reset
import ./roles { Role }
import ./team { add_release, call_for }
import ./users { invited, joined, mailed_code, role_change, signed_in }

// The team shares all of its work, so this tests the roles. It finds each export by itself.
test "each route refuses the roles that may not use it" with scenarios {
  set_time_limit(5m)
  access_test.run(play, set_up_users, [:shared("/*")])
}

// This plays a scene twice, changing only a secret, and fails if any route then sends an outsider
// something different.
test "only a lead can tell what someone's email address is" with scenarios {
  set_time_limit(5m)
  two_worlds.run(play, worlds => {
    (lead, (bo, _)) = (signed_in("lead"), invited("bo"))
    _ = worlds.secretly_either(
      owner: lead,
      outsiders: [bo, anonymous()],
      () => lead.post_call(Server.people.invite([], "Ann", "ann@example.com", :engineer)),
      () => lead.post_call(Server.people.invite([], "Ann", "amy@example.com", :engineer)),
    )

    try_to_promote(lead, "bo", [bo, anonymous()])
  })
}

test "nobody outside the team can tell that a bug has been filed" with scenarios {
  set_time_limit(5m)
  two_worlds.run(play, worlds => {
    (lead, outsiders) = (signed_in("lead"), [joined("mal"), anonymous()])
    _ = (add_release(lead, "A"), joined("eve"))
    _ = worlds.secretly(
      owner: lead,
      outsiders: outsiders,
      () => lead.post_call(Server.bugs.add([], BugDetails { title: "Root hole" })),
    )

    // This route takes a mailed code, which two_worlds can't make up.
    for outsider in outsiders {
      since = checkpoint()
      outsider.send(Server.reset.send_link("eve@example.com"))
      outsider.send(Server.reset.set_password(mailed_code("eve", since), "another-password"))
    }

    try_to_promote(lead, "mal", outsiders)
  })
}

// This route takes the person's present role, which two_worlds doesn't find by itself.
fn try_to_promote(lead: TestClient, name: Str, outsiders: [TestClient]) {
  for outsider in outsiders {
    expect outsider.post_call(role_change(lead, name, :lead)).status() is 401 | 403
  }
}

// These list what a role may use, after `except`, so that a route that's added later is refused.
const refused_to_strangers =
  "/_calls/* except /_calls/account/* /_calls/reset/* /_calls/session /_calls/sign_out"

const refused_to_engineers = """
  {refused_to_strangers} /_calls/releases/list /_calls/board/* /_calls/history/*
  /_calls/queue/page /_calls/grid/overview /_calls/hazards/report /_calls/support/list
  /_calls/jobs/pick_up /_calls/jobs/mark_done /_calls/jobs/give_back /_calls/jobs/reopen
  /_calls/jobs/pick_up_all
  """

// This takes a job through every move, so that the tests have a working call of each.
const round_trip: List<Move> = [
  :pick_up, :give_back, :pick_up, :mark_done, :reopen, :declare_unaffected, :declare_affected,
]

// This is called for each of two users, on one server.
fn set_up_users(name: Str) -> Customer {
  (lead, stranger) = (signed_in("lead"), joined("new-{name}"))
  ((engineer, _), (leaver, leaver_id)) = (invited(name), invited("left-{name}", :lead))
  for role in [Role.engineer, Role.lead] { _ = lead.send(role_change(lead, "left-{name}", role)) }
  _ = lead.send(Server.people.set_disabled(leaver_id, true))
  _ = add_release(lead, "{name} 1")
  bug = lead.send(Server.bugs.add([], BugDetails { title: "{name}'s bug" }))
  for move in round_trip {
    lead.send(call_for(move, lead.send(Server.board.bug(bug)).jobs[0]))
  }

  Customer {
    people: [lead, copy engineer, copy stranger],
    refused: [
      (stranger, refused_to_strangers),
      (leaver, refused_to_strangers),
      (engineer, refused_to_engineers),
    ],
  }
}
