import tasks
import test_tabs { css }
import server/scenarios { wait }
import ../share/days { date, span }
import ../share/schedule { change }
import ./account { joined, signed_in }
import ./certificates { Certificate }
import ./crew { Posting }
import ./helpers { Hand, amend, hired, post, posting, required, verified_to }
import ./main { play }
import ./changes

with scenarios

test "a worker notes a course, and the chasing list follows it" with test_tabs {
  play(() => {
    admin = signed_in("admin")
    ann = hired(admin, "ann")
    ann.declare(required(admin, "BOSIET", 3), "2027-04-19")
    (own, office) = (ann.client.open_tab("/"), admin.open_tab("/chasing"))
    own.click("I've booked a course for BOSIET")
    own.type("First day of the course", "2027-04-05")
    own.click("Save booking")
    expect own.is_visible("You're offshore for some or all of 5–7 Apr 2027.")
    own.type("First day of the course", "2027-04-04")
    own.click("Save booking")
    wait(5s)
    expect office.texts(css(".follow-up > *")) == ["Booked in time", "4–6 Apr 2027"]
    expect office.texts(css(".stats dd")) == ["0 of 1", "0", "0", "1"]

    admin.send(Server.changes.add(ann.id, change(:offshore, "2027-04-06", "2027-04-06")))
    wait(5s)
    expect own.is_visible("Booked on days offshore")
      and office.is_visible("Booked on days offshore")
    expect office.texts(css(".stats dd")) == ["0 of 1", "0", "0", "0"]
      and office.is_visible("Remind")
    own.click("Remove the booking for BOSIET")
    expect own.is_visible("I've booked a course")
  })
}

test "the booking dialog gives the paperwork days, and the last break if there's one"
    with test_tabs {
  play(() => {
    admin = signed_in("admin")
    anil = hired(admin, "anil")
    (paperwork_days, expires_on, last_break) = each(
      (
        5,
        "2027-04-15",
        "Your last break for it is 24 Mar – 6 Apr 2027, and an earlier one will do too. ",
      ),
      (10, "2027-03-15", ""),
    )
    h2s = verified_to(admin, anil, "H2S", 3, expires_on)
    amend(admin, h2s, (edit it) => { it.paperwork_days = paperwork_days })
    tab = anil.client.open_tab("/")
    tab.click("I've booked a course for H2S")
    expected: Text = "It takes 3 days. Leave {paperwork_days} days after it for the paperwork. "
      + "{last_break}This tells your coordinator, and doesn't reserve a place."
    expect tab.texts(css("dialog p")) == [expected]
  })
}

test "a booking is refused in the past, on another course's days, twice, or off the crew" {
  play(() => {
    admin = signed_in("admin")
    (ann, bosiet, medical) =
      (hired(admin, "ann"), required(admin, "BOSIET", 3), required(admin, "Medical", 1))
    expect ann.book(bosiet, "2027-02-28") fails e and e.message == "That day has passed."
    ann.book(bosiet, "2027-03-01")
    expect ann.book(bosiet, "2027-03-05") fails e and e.message.contains("already noted")
    expect ann.book(medical, "2027-03-03") fails e
      and e.message == "You have another course on 1–3 Mar 2027."
    expect Hand { client: joined("mal"), id: "" }.book(medical, "2027-03-04") fails e
      and e.kind is :forbidden

    ann.book(medical, "2027-03-24")
    expect ann.paper(medical).booked?.outlook is some(:too_late)
    out_of_date = Seen.of(span("2027-03-04", "2027-03-04"))
    expect ann.client.send(Server.bookings.cancel(medical, out_of_date)) fails e
      and e.code == "changed_elsewhere"
  })
}

test "a course can't run into a later one, but can end the day before" {
  play(() => {
    admin = signed_in("admin")
    (ann, bosiet, medical) =
      (hired(admin, "ann"), required(admin, "BOSIET", 3), required(admin, "Medical", 1))
    ann.book(medical, "2027-03-05")
    expect ann.book(bosiet, each("2027-03-03", "2027-03-04")) fails e
      and e.message == "You have another course on 5 Mar 2027."
    ann.book(bosiet, "2027-03-02")
  })
}

test "courses that overlap once one is lengthened aren't in time" with test_tabs {
  play(() => {
    admin = signed_in("admin")
    (ann, bosiet, medical) =
      (hired(admin, "ann"), required(admin, "BOSIET", 3), required(admin, "Medical", 1))
    ann.book(bosiet, "2027-03-02")
    ann.book(medical, "2027-03-05")
    amend(admin, bosiet, (edit it) => { it.course_days = 4 })
    tab = ann.client.open_tab("/")
    expect tab.texts(css(".status")) == List.filled(2, Text("Overlaps another course"))
    tab.click("Remove the booking for Medical")
    expect tab.texts(css(".status")) == ["Booked in time"]
  })
}

test "a course isn't in time if its days were taken while it wasn't needed" {
  play(() => {
    admin = signed_in("admin")
    (ann, medical) = (hired(admin, "ann"), required(admin, "Medical", 1))
    extra = Certificate { name: "Crane", course_days: 3, is_for_everyone: false }
    crane = admin.send(Server.certificates.add(extra))
    rigger = posting("2027-03-10", [(2, 2)])
    operator = Posting { ..rigger, extra_certificates: [copy crane] }
    post(admin, ann.id, operator)
    ann.book(crane, "2027-03-02")
    post(admin, ann.id, rigger)
    ann.book(medical, "2027-03-02")
    expect ann.paper(medical).booked?.outlook is some(:in_time)
    post(admin, ann.id, operator)
    expect not ann.papers().papers.any(it => it.booked?.outlook is some(:in_time))
  })
}

test "of two overlapping courses that are noted at once, one is saved" {
  play(() => {
    admin = signed_in("admin")
    ann = hired(admin, "ann")
    ids = [required(admin, "BOSIET", 3), required(admin, "Medical", 1)]
    replies = tasks.map_index(
      2,
      i => ann.client.post_call(Server.bookings.book(ids[i], date("2027-03-02"))),
    )
    expect replies.count(reply => reply.contains("You have another course")) == 1
    expect ann.papers().papers.count(paper => paper.booked is not none) == 1
  })
}

test "a booking lasts until a new date is declared after the course has begun" {
  play(() => {
    admin = signed_in("admin")
    (ann, bosiet) = (hired(admin, "ann"), required(admin, "BOSIET", 3))
    ann.book(bosiet, "2027-03-02")
    ann.declare(bosiet, "2027-03-15")
    wait(72h)
    expect ann.paper(bosiet).booked?.outlook is some(:in_time)
    wait(24h)
    ann.declare(bosiet, "2027-03-15")
    expect ann.paper(bosiet).booked?.outlook is some(:over)
    ann.declare(bosiet, "2031-03-04")
    expect ann.paper(bosiet).booked is none
  })
}

test "a new date clears a booking on the course's first day, and not on the day before" {
  play(() => {
    admin = signed_in("admin")
    (ann, bosiet) = (hired(admin, "ann"), required(admin, "BOSIET", 3))
    ann.book(bosiet, "2027-03-02")
    ann.declare(bosiet, "2027-03-15")
    expect ann.paper(bosiet).booked is not none
    wait(24h)
    ann.declare(bosiet, "2031-03-02")
    expect ann.paper(bosiet).booked is none
  })
}

test "entering the date that's running out doesn't cost a worker the course that they're on" {
  play(() => {
    admin = signed_in("admin")

    // She's offshore from 4 to 17 March.
    (ann, bosiet) = (hired(admin, "ann", "2027-03-04"), required(admin, "BOSIET", 3))
    ann.book(bosiet, "2027-03-01")
    wait(24h)
    ann.declare(bosiet, each("2027-02-20", "2027-03-16"))
    expect ann.paper(bosiet).booked?.outlook is some(:in_time)
    ann.declare(bosiet, "2027-03-17")
    expect ann.paper(bosiet).booked is none
  })
}

test "someone on the last course that fits isn't told that they're too late" with test_tabs {
  play(() => {
    admin = signed_in("admin")
    (ann, bosiet) = (hired(admin, "ann", "2027-03-04"), required(admin, "BOSIET", 3))
    ann.book(bosiet, "2027-03-01")
    wait(24h)
    expect ann.client.open_tab("/").texts(css(".renewal dd")) == ["On the course now"]
    office = admin.open_tab("/chasing")
    expect office.texts(css(".due > *")) == ["On the course now"]
    expect office.texts(css(".stats dd")) == ["0 of 1", "0", "0", "1"]
  })
}
