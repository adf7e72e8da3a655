import test_tabs { css }
import server/scenarios { kill, start, stored_rows }
import ../share/days { date, span }
import ./account { joined, signed_in }
import ./crew { Posting }
import ./helpers { amend, hired, post, posting, required, verify }
import ./main { play }
import ./reminders
import ./people

with scenarios

test "a coordinator lists certificates, which are shown by name" with test_tabs {
  play(() => {
    tab = signed_in("admin").open_tab("/certificates")
    expect tab.has_text(css("main"), "No certificates yet")
    for (name, days) in [("H2S Alive", "1"), ("bosiet", "3")] {
      tab.click("Add a certificate")
      tab.type("Name", name)
      tab.type("Course length in days", days)
      tab.click("Save")
    }

    expect tab.texts(css("tbody strong")) == ["bosiet", "H2S Alive"]
    expect tab.texts(css("tbody .course")) == ["3 days", "1 day"]
  })
}

test "a repeated name and an impossible course length are explained" with test_tabs {
  play(() => {
    admin = signed_in("admin")
    _ = admin.send(Server.certificates.add(Certificate { name: "BOSIET", course_days: 3 }))
    tab = admin.open_tab("/certificates")
    tab.click("Add a certificate")
    tab.type("Name", " bosiet")
    tab.type("Course length in days", "0")
    tab.click("Save")
    expect tab.is_visible("Enter a course length from 1 to 90 days.")
    tab.type("Course length in days", "2")
    tab.click("Save")
    expect tab.is_visible("That certificate is already on the list.")
    expect admin.send(Server.certificates.list()).size == 1
  })
}

test "a worker can't add a certificate" {
  play(() => {
    adding = Server.certificates.add(Certificate { name: "BOSIET", course_days: 3 })
    expect joined("ann").send(adding) fails e and e.kind is :forbidden
  })
}

test "a renamed certificate keeps its verifications, as its form says" with test_tabs {
  play(() => {
    admin = signed_in("admin")
    (ann, h2s) = (hired(admin, "ann"), required(admin, "H2S", 3))
    ann.declare(h2s, "2027-04-19")
    verify(admin, ann, h2s)
    (before, tab) = (ann.declared(h2s), admin.open_tab("/certificates"))
    tab.click("Edit H2S")
    expect tab.texts(css("dialog p")) == [
      "Its dates and verifications stay, even if you rename it. For a different certificate, add that one separately.",
    ]
    tab.type("Name", "H2S Alive")
    tab.click("Save")
    expect ann.paper(h2s).certificate.name == "H2S Alive" and ann.declared(h2s) == before
  })
}

test "a longer course moves the last day to start, and keeps verifications" with test_tabs {
  play(() => {
    admin = signed_in("admin")
    (ann, bosiet) = (hired(admin, "ann"), required(admin, "BOSIET", 3))
    ann.declare(bosiet, "2027-04-19")
    verify(admin, ann, bosiet)
    tab = admin.open_tab("/certificates")
    tab.click("Edit BOSIET")
    tab.type("Course length in days", "14")
    tab.click("Save")
    expect ann.paper(bosiet).plan.renewal?.course == span("2027-03-24", "2027-04-06")
    expect ann.declared(bosiet).status is :verified
  })
}

test "a certificate for chosen workers is theirs alone, until it's removed" with test_tabs {
  play(() => {
    admin = signed_in("admin")
    (ann, bo) = (hired(admin, "ann"), hired(admin, "bo"))
    crane = Certificate { name: "Crane", course_days: 5, is_for_everyone: false }
    id = admin.send(Server.certificates.add(crane))
    post(admin, ann.id, Posting { ..posting("2027-03-10", [(2, 2)]), extra_certificates: [id] })
    ann.declare(id, "2027-04-19")
    ann.book(id, "2027-03-02")
    expect ann.papers().papers.size == 1 and bo.papers().papers.is_empty()

    tab = admin.open_tab("/certificates")
    expect tab.is_visible("Chosen workers")
    tab.click("Remove Crane")
    tab.click("Remove it")
    expect ann.papers().papers.is_empty() and ann.papers().posting.extra_certificates.is_empty()
    expect admin.send(Server.certificates.update(id, Edit.of(crane, crane))) fails e
      and e.message == "That certificate has been removed."
  })
}

test "a certificate that a worker no longer needs takes no reminder and no booking" {
  play(() => {
    admin = signed_in("admin")
    (anil, h2s) = (hired(admin, "anil"), required(admin, "H2S", 3))
    amend(admin, h2s, (edit it) => { it.is_for_everyone = false })
    expect admin.send(Server.reminders.send(anil.id, h2s)) fails e
      and e.message == "They no longer need that certificate."
    expect anil.book(h2s, "2027-03-02") fails e
      and e.message == "That certificate is no longer on your list."
  })
}

test "removing a certificate deletes its dates, bookings and reminders, and no other's" {
  play(() => {
    admin = signed_in("admin")
    (ann, leaver) = (hired(admin, "ann"), hired(admin, "bo"))
    (bosiet, medical) = (required(admin, "BOSIET", 3), required(admin, "Medical", 1))
    for hand in [copy ann, copy leaver] {
      for (id, starts_on) in [(copy bosiet, "2027-03-02"), (copy medical, "2027-03-08")] {
        hand.declare(id, "2027-04-19")
        hand.book(id, starts_on)
        admin.send(Server.reminders.send(hand.id, id))
      }
    }

    admin.send(Server.people.set_disabled(leaver.id, true))
    admin.send(Server.certificates.remove(Seen.of(admin.send(Server.certificates.list())[0])))
    for name in ["declarations", "bookings", "reminders"] {
      rows = stored_rows(name)
      expect rows.size == 2 and rows.all(row => row.key.contains(medical))
    }
  })
}

test "removing one of a worker's extra certificates leaves the other" {
  play(() => {
    admin = signed_in("admin")
    ann = hired(admin, "ann")
    extra_certificates = ["Crane", "Diving"].map(name => {
      admin.send(Server.certificates.add(Certificate {
        name,
        course_days: 5,
        is_for_everyone: false,
      }))
    })

    post(admin, ann.id, Posting { ..posting("2027-03-10", [(2, 2)]), extra_certificates })
    admin.send(Server.certificates.remove(Seen.of(admin.send(Server.certificates.list())[0])))
    expect ann.papers().papers.map(it => it.certificate.name) == ["Diving"]
  })
}

test "a certificate can't take another's name, or be removed once it has changed unseen" {
  play(() => {
    admin = signed_in("admin")
    _ = (required(admin, "BOSIET", 3), required(admin, "Medical", 1))
    seen = admin.send(Server.certificates.list())[1]
    taken = Edit.of(seen.certificate, Certificate { name: "bosiet", course_days: 1 })
    expect admin.send(Server.certificates.update(seen.id, taken)) fails e
      and e.message == "That certificate is already on the list."

    free = Edit.of(seen.certificate, Certificate { name: "H2S", course_days: 1 })
    _ = admin.send(Server.certificates.update(seen.id, free))
    expect admin.send(Server.certificates.remove(Seen.of(seen))) fails e
      and e.code == "changed_elsewhere"
  })
}

// ## When a course runs

test "a coordinator says when a course runs, and the list shows it after a restart" with test_tabs {
  play(() => {
    admin = signed_in("admin")
    tab = admin.open_tab("/certificates")
    tab.click("Add a certificate")
    tab.type("Name", "H2S")
    tab.type("Course length in days", "3")
    tab.click("Save")
    expect tab.texts(css(".starts :is(span, summary, small), .paperwork")) == ["Any day", "0 days"]

    tab.click("Edit H2S")
    for weekday in ["Monday", "Tuesday", "Thursday", "Friday", "Saturday", "Sunday", "Monday"] {
      tab.click(weekday)
    }

    for i, day in ["2027-04-22", "2027-03-09", "2027-03-03", "2027-04-22"] {
      tab.click("Add a published day")
      tab.type("Published day {i + 1}", day)
    }

    tab.click("Remove published day 2")
    tab.type("Paperwork days", "30")
    tab.click("Save")
    kill()
    start([])
    tab.reload()
    expect tab.texts(css(".starts :is(span, summary, small), .paperwork"))
      == ["Mondays, Wednesdays", "2 published days", "3 Mar 2027, 22 Apr 2027", "30 days"]
  })
}

test "the list says Monday to Friday for just those five days" with test_tabs {
  play(() => {
    admin = signed_in("admin")
    h2s = required(admin, "H2S", 3)
    tab = admin.open_tab("/certificates")
    cases: List<(List<Weekday>, Text)> = [
      ([:friday, :monday, :tuesday, :wednesday, :thursday], "Monday to Friday"),
      ([:monday, :tuesday, :wednesday, :thursday], "Mondays, Tuesdays, Wednesdays, Thursdays"),
      (
        [:monday, :tuesday, :wednesday, :thursday, :sunday],
        "Mondays, Tuesdays, Wednesdays, Thursdays, Sundays",
      ),
      (
        [:monday, :tuesday, :wednesday, :thursday, :friday, :saturday],
        "Mondays, Tuesdays, Wednesdays, Thursdays, Fridays, Saturdays",
      ),
    ]
    for (weekdays, shown) in cases {
      amend(admin, h2s, (edit it) => { it.weekdays = weekdays })
      tab.reload()
      expect tab.texts(css(".starts span")) == [shown]
    }
  })
}

test "the form asks for a course's own days" with test_tabs {
  play(() => {
    tab = signed_in("admin").open_tab("/certificates")
    tab.click("Add a certificate")
    expect tab.texts(css(".hint"))[0] == "The course's own days, in a row."
  })
}

test "the form explains a course with no weekday, or with 31 paperwork days" with test_tabs {
  play(() => {
    admin = signed_in("admin")
    _ = required(admin, "H2S", 3)
    (before, tab) = (admin.send(Server.certificates.list()), admin.open_tab("/certificates"))
    tab.click("Edit H2S")
    tab.type("Paperwork days", "31")
    tab.click("Save")
    expect tab.is_visible("Enter from 0 to 30 paperwork days.")
    tab.type("Paperwork days", "0")
    for weekday in Weekday.all { tab.click(weekday.label) }
    tab.click("Save")
    expect tab.is_visible("Tick at least one weekday.")
    expect admin.send(Server.certificates.list()) == before
  })
}

test "the server keeps a course's limits, and a worker can't change when it runs" {
  play(() => {
    admin = signed_in("admin")
    (anil, h2s) = (hired(admin, "anil"), required(admin, "H2S", 3))
    was = `{"name":"H2S","course_days":3}`
    dates = List.filled_by(101, i => "\"{days.date_of(days.day("2027-03-01") + i)}\"")
    for (client, field, status) in [
      (copy admin, Text(`"weekdays":[]`), 400),
      (copy admin, `"paperwork_days":31`, 400),
      (copy admin, `"paperwork_days":-1`, 400),
      (copy admin, "\"published\":[{dates.join(",")}]", 400),
      (copy anil.client, `"weekdays":["monday"]`, 403),
      (copy anil.client, `"paperwork_days":7`, 403),
      (copy admin, "\"published\":[{dates[1..].join(",")}]", 200),
    ] {
      now = was.replace("}", ",{field}}")
      body = "\{\"id\":\"{h2s}\",\"change\":\{\"was\":{was},\"now\":{now}}}"
      expect client.post("/_calls/certificates/update", body).status() == status
    }
  })
}
