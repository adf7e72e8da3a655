import calls { Edit, Seen }
import server/access_test { Customer }
import server/scenarios { TestClient, anonymous }
import server/two_worlds
import ../share/days { date }
import ../share/schedule { change }
import ./account { joined, signed_in }
import ./certificates { Certificate }
import ./changes
import ./crew { Posting }
import ./declarations
import ./helpers { Hand, hired, post, posting, required, send_back }
import ./main { play }
import ./papers
import ./people { invited }

// This fails if a user can see or change what's another's, or use what's only for staff. It finds
// each export by itself.
test "each route keeps users apart" with scenarios {
  set_time_limit(5m)
  access_test.run(play_with_crew, set_up_users, [
    :shared("/_calls/account/join"),
    :shared("/_calls/reset/*"),
  ])
}

// The test above lets a `:shared` route send anything. This one plays a scene twice, changing only
// a secret, and fails if any route then sends an outsider something different.
test "only staff can tell what a member's email address is" with scenarios {
  set_time_limit(5m)
  two_worlds.run(play, worlds => {
    (admin, (bo, bo_id)) = (signed_in("admin"), invited("bo"))
    _ = worlds.secretly_either(
      owner: admin,
      outsiders: [bo, anonymous()],
      () => admin.post_call(Server.people.invite("Ann", "ann@example.com", :worker)),
      () => admin.post_call(Server.people.invite("Ann", "amy@example.com", :worker)),
    )

    try_coordinators_calls([bo, anonymous()], bo_id)
  })
}

test "no other worker can tell what was declared, verified or booked" with scenarios {
  set_time_limit(5m)
  two_worlds.run(play, worlds => {
    admin = signed_in("admin")
    (ann, bo, bosiet) = (hired(admin, "ann"), hired(admin, "bo"), required(admin, "BOSIET", 3))
    _ = worlds.secretly(owner: ann.client, outsiders: [bo.client, anonymous()], () => {
      ann.book(bosiet, "2027-03-02")
      ann.declare(bosiet, "2028-01-01")
      admin.post_call(Server.declarations.verify(Seen.of(ann.declared(bosiet))))
    })

    bo.book(bosiet, "2027-03-02")
    bo.declare(bosiet, "2028-01-01")
    try_coordinators_calls([bo.client, anonymous()], ann.id)
  })
}

test "no other worker can tell that a waiting date was sent back, or why" with scenarios {
  set_time_limit(5m)
  two_worlds.run(play, worlds => {
    admin = signed_in("admin")
    (ann, bo, h2s) = (hired(admin, "ann"), hired(admin, "bo"), required(admin, "H2S", 3))
    ann.declare(h2s, "2031-04-15")
    _ = worlds.secretly(owner: ann.client, outsiders: [bo.client, anonymous()], () => {
      send_back(admin, ann, h2s, "The card says 2027")
      ann.client.post_call(
        Server.declarations.declare(
          h2s,
          Edit.of(some(date("2031-04-15")), some(date("2031-04-15"))),
        )
      )
    })

    bo.book(h2s, "2027-03-02")
    bo.declare(h2s, "2028-01-01")
    try_coordinators_calls([bo.client, anonymous()], ann.id)
  })
}

// two_worlds can't make up the arguments for these.
fn try_coordinators_calls(outsiders: [TestClient], worker_id: Str) {
  entered = Edit.of(none, some(posting("2027-03-10", [(2, 2)])))
  for outsider in outsiders {
    expect outsider.send(Server.crew.save(worker_id, entered)) fails _
  }
}

// List what a lower role may use after `except`, so that a route that's added later is refused too.
const only_for_admins = """
  /_calls/people/* except /_calls/people/list /_calls/people/invite /_calls/people/withdraw
  /_calls/people/set_disabled
  """

// Both users are hired before their set-ups. Otherwise the test would take that early crew/save as
// its example, and couldn't have anyone else try it.
fn play_with_crew(scene: fn()) {
  play(() => {
    admin = signed_in("admin")
    for name in access_test.names {
      ticket = Certificate { name: "Ticket of {name}", course_days: 3, is_for_everyone: false }
      extra_certificates: List<Text> = [admin.send(Server.certificates.add(ticket))]
      post(admin, invited(name).1, Posting {
        ..posting("2027-03-10", [(2, 2)]),
        extra_certificates,
      })
    }

    scene()
  })
}

// This is called for each of two users, on one server. If the test can't make an export work, it
// prints a line to add here, and a release waits for that.
fn set_up_users(name: Str) -> Customer {
  (signed_out, admin) = (joined("old-{name}"), signed_in("admin"))
  expect signed_out.post("/_calls/sign_out", "").status() == 204
  ((clerk, _), (leaver, leaver_id)) =
    (invited("clerk-{name}", :coordinator), invited("left-{name}", :coordinator))
  spare = Certificate {
    name: "Spare of {name}",
    course_days: 3,
    is_for_everyone: false,
    advice: "Ask",
  }

  _ = admin.send(Server.certificates.add(spare))
  client = signed_in(name)
  own = client.send(Server.papers.mine()) else panic("`play_with_crew` hired them")
  (hand, ticket_id) = (Hand { client, id: own.worker_id }, own.posting.extra_certificates[0])
  hand.book(ticket_id, "2027-03-02")
  hand.declare(ticket_id, "2028-01-01")
  declared = Seen.of(hand.declared(ticket_id))
  hand.declare(ticket_id, "2082-01-01")

  // These only work once, so they come last, and the others try them first.
  hand.undo(ticket_id)
  post(admin, hand.id, Posting { ..own.posting, position: "Job of {name}" })
  admin.send(Server.changes.add(hand.id, change(:ashore, "2027-04-07", "2027-04-20")))
  admin.send(Server.declarations.verify(declared))
  Customer {
    people: [hand.client],
    staff: [copy admin, copy clerk],  // They may see every user's data.
    staff_only: [
      "/_calls/people/*", "/_calls/certificates/*", "/_calls/changes/*", "/_calls/chasing/*",
      "/_calls/reminders/*", "/_calls/crew/*", "/_calls/overview/*", "/_calls/papers/of_worker",
      "/_calls/declarations/verify", "/_calls/declarations/send_back",
    ],
    refused: [(signed_out, "/_calls/account/me"), (clerk, only_for_admins)],
    leavers: [(leaver, admin.new_call(Server.people.set_disabled(leaver_id, true)))],
  }
}
