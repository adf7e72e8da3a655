import tasks
import server/scenarios { kill, start }
import ../share/days { date }
import ./account { joined, signed_in }
import ./certificates { Certificate }
import ./helpers { Hand, hired, post, posting, required, verify }
import ./main { play }
import ./people { invited }

with scenarios

test "changing a date removes its verification for good, and saving it unchanged doesn't" {
  play(() => {
    admin = signed_in("admin")
    (ann, bosiet) = (hired(admin, "ann"), required(admin, "BOSIET", 3))
    ann.declare(bosiet, "2028-01-01")
    verify(admin, ann, bosiet)
    ann.declare(bosiet, "2028-01-01")
    expect ann.declared(bosiet).status is :verified
    for expires_on in [each("2027-12-31", "2028-01-02"), "2028-01-01"] {
      ann.declare(bosiet, expires_on)
      expect ann.declared(bosiet).status is :waiting and ann.paper(bosiet).checked is none
    }
  })
}

test "a date that changes while it's being verified ends up unverified" {
  play(() => {
    admin = signed_in("admin")
    (ann, bosiet) = (hired(admin, "ann"), required(admin, "BOSIET", 3))
    ann.declare(bosiet, "2028-01-01")
    seen = Seen.of(ann.declared(bosiet))
    change = Edit.of(some(date("2028-01-01")), some(date("2031-01-01")))
    simulate(only: [], () => {
      _ = tasks.map_index(2, i => if i == 0 {
        admin.post_call(Server.declarations.verify(seen))
      } else {
        ann.client.post_call(Server.declarations.declare(bosiet, change))
      })
    })

    expect ann.declared(bosiet).expires_on == date("2031-01-01")
    expect admin.send(Server.declarations.verify(seen)) fails e and e.code == "changed_elsewhere"
    expect ann.declared(bosiet).status is :waiting
  })
}

test "no worker verifies a date, and no coordinator verifies their own" {
  play(() => {
    (admin, (client, id)) = (signed_in("admin"), invited("cora", :coordinator))
    (ann, cora, bosiet) = (hired(admin, "ann"), Hand { client, id }, required(admin, "BOSIET", 3))
    post(admin, id, posting("2027-03-10", [(2, 2)]))
    ann.declare(bosiet, "2028-01-01")
    cora.declare(bosiet, "2028-01-01")
    expect verify(ann.client, ann, bosiet) fails e and e.kind is :forbidden
    expect verify(ann.client, cora, bosiet) fails e and e.kind is :forbidden
    expect verify(cora.client, cora, bosiet) fails e
      and e.message == "Another coordinator has to check your own papers."
    verify(admin, cora, bosiet)
  })
}

test "a date is declared only by someone on the crew who needs that certificate" {
  play(() => {
    admin = signed_in("admin")
    crane = Certificate { name: "Crane", course_days: 5, is_for_everyone: false }
    crane_id = admin.send(Server.certificates.add(crane))
    declaring = Server.declarations.declare(crane_id, Edit.of(none, some(date("2028-01-01"))))
    expect joined("mal").send(declaring) fails e and e.message == "You aren't on the crew list."
    expect hired(admin, "ann").client.send(declaring) fails e and e.kind is :not_found
  })
}

test "a verification outlasts a crash, and is made once if it's sent again" {
  play(() => {
    admin = signed_in("admin")
    (ann, bosiet) = (hired(admin, "ann"), required(admin, "BOSIET", 3))
    ann.declare(bosiet, "2028-01-01")
    verifying = Server.declarations.verify(Seen.of(ann.declared(bosiet)))
    same_call = admin.with_header("idempotency-key", "first")
    _ = simulate(() => same_call.post_call(verifying))
    same_call.send(verifying)
    kill()
    start([])
    expect ann.declared(bosiet).status is :verified
  })
}
