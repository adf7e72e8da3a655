import calls { Seen }
import server/scenarios { wait }
import ../share/days { span }
import ./account { signed_in }
import ./crew { post, posting }
import ./helpers { hired, required, verify }
import ./main { play }

with scenarios

test "a worker is ready once every date is verified and covers the next hitch" {
  play(() => {
    admin = signed_in("admin")
    ann = hired(admin, "ann")
    expect ann.papers().readiness is :nothing_required
    (bosiet, medical) = (required(admin, "BOSIET", 3), required(admin, "Medical", 1))
    ann.declare(bosiet, "2030-01-01")
    verify(admin, ann, bosiet)
    expect ann.papers().readiness is :not_ready
    ann.declare(medical, "2027-03-22")
    verify(admin, ann, medical)
    expect ann.papers().readiness is :not_ready
    ann.declare(medical, "2027-03-23")
    expect ann.papers().readiness is :unverified
    verify(admin, ann, medical)
    expect ann.papers().readiness is :ready

    post(admin, ann.id, posting("2027-03-11", [(2, 2)]))
    expect ann.papers().readiness is :not_ready
  })
}

test "a date that's sent back counts as none until it's saved again" {
  play(() => {
    admin = signed_in("admin")
    (ann, bosiet) = (hired(admin, "ann"), required(admin, "BOSIET", 3))
    ann.declare(bosiet, "2030-01-01")
    verify(admin, ann, bosiet)
    admin.send(Server.declarations.send_back(Seen.of(ann.declared(bosiet)), "Wrong year"))
    expect ann.papers().readiness is :not_ready
    expect ann.paper(bosiet).plan.hitch == span("2027-03-10", "2027-03-23")
    ann.declare(bosiet, "2030-01-01")
    expect ann.papers().readiness is :unverified
  })
}

test "the last chance to start a course ends at midnight in Trinidad" {
  play(() => {
    admin = signed_in("admin")
    (ann, bosiet) = (hired(admin, "ann", "2027-03-04"), required(admin, "BOSIET", 3))
    wait(18h)
    expect ann.paper(bosiet).plan.renewal?.course == span("2027-03-01", "2027-03-03")
    wait(1h)
    expect ann.paper(bosiet).plan.renewal is none
    expect ann.paper(bosiet).late_course == span("2027-03-18", "2027-03-20")
  })
}
