import test_tabs { css, role }
import server/scenarios { becomes_true, wait }
import ../share/days { span }
import ../share/wording
import ./account { joined, signed_in }
import ./helpers { hired, post, posting, read_page, required, send_back, verified_to, verify }
import ./main { play }

with scenarios

test "a worker is ready once every date is verified and covers the next hitch" {
  play(() => {
    admin = signed_in("admin")
    ann = hired(admin, "ann")
    expect ann.papers().readiness is :nothing_required
    (bosiet, medical) = (required(admin, "BOSIET", 3), required(admin, "Medical", 1))
    ann.declare(bosiet, "2030-01-01")
    verify(admin, ann, bosiet)
    expect ann.papers().readiness is :not_ready
    ann.declare(medical, "2027-03-22")
    verify(admin, ann, medical)
    expect ann.papers().readiness is :not_ready
    ann.declare(medical, "2027-03-23")
    expect ann.papers().readiness is :unverified
    verify(admin, ann, medical)
    expect ann.papers().readiness is :ready

    post(admin, ann.id, posting("2027-03-11", [(2, 2)]), revision: :correction)
    expect ann.papers().readiness is :not_ready
  })
}

test "a worker who is offshore is judged by the hitch after this one" {
  play(() => {
    admin = signed_in("admin")

    // She's offshore through 9 March, and again from 24 March through 6 April.
    (ann, bosiet) = (hired(admin, "ann", "2027-02-24"), required(admin, "BOSIET", 3))
    for (expires_on, readiness) in [
      ("2027-03-15", Readiness.not_ready),
      ("2027-04-05", :not_ready),
      ("2027-04-06", :ready),
    ] {
      ann.declare(bosiet, expires_on)
      verify(admin, ann, bosiet)
      expect ann.papers().readiness == readiness
    }
  })
}

test "a date that's sent back counts as none until it's saved again" {
  play(() => {
    admin = signed_in("admin")
    (ann, bosiet) = (hired(admin, "ann"), required(admin, "BOSIET", 3))
    ann.declare(bosiet, "2030-01-01")
    verify(admin, ann, bosiet)
    send_back(admin, ann, bosiet, "Wrong year")
    expect ann.papers().readiness is :not_ready
    expect ann.paper(bosiet).plan.hitch == span("2027-03-10", "2027-03-23")
    ann.declare(bosiet, "2030-01-01")
    expect ann.papers().readiness is :unverified
  })
}

test "the last chance to start a course ends at midnight in Trinidad" {
  play(() => {
    admin = signed_in("admin")
    (ann, bosiet) = (hired(admin, "ann", "2027-03-04"), required(admin, "BOSIET", 3))
    wait(18h)
    expect ann.paper(bosiet).plan.renewal?.course == span("2027-03-01", "2027-03-03")
    wait(1h)
    expect ann.paper(bosiet).plan.renewal is none
    expect ann.paper(bosiet).suggestion?.course == span("2027-03-18", "2027-03-20")
  })
}

// ## Through the page

test "a worker declares a date, and is shown the hitch and the last break" with test_tabs {
  play(() => {
    admin = signed_in("admin")
    (ann, _) = (hired(admin, "ann"), required(admin, "BOSIET", 3))
    tab = ann.client.open_tab("/")
    expect tab.texts(css(".reasons > *")) == ["Not ready for the next hitch", "No date yet: BOSIET"]
    expect tab.texts(css(".next-hitch > *")) == ["Next hitch, in 9 days", "10–23 Mar 2027"]

    tab.type("Expiry date of BOSIET", "2027-04-19")
    tab.click("Save the date of BOSIET")
    expect tab.texts(css(".reasons p"))
      == ["Not verified yet: BOSIET", "Next to renew: BOSIET, by the break of 24 Mar – 6 Apr 2027"]
    expect tab.texts(css(".expiry .figure")) == ["19 Apr 2027"]
    expect tab.texts(css(".uncovered dd"))
      == ["7–20 Apr 2027", "It runs out 1 day before the last day."]
    expect tab.texts(css(".renewal dd"))
      == ["24 Mar – 6 Apr 2027", "Take the 3-day course on 4–6 Apr 2027."]
  })
}

test "a worker sees a verification arrive, and go when they change the date" with test_tabs {
  play(() => {
    admin = signed_in("admin")
    (ann, bosiet) = (hired(admin, "ann"), required(admin, "BOSIET", 3))
    ann.declare(bosiet, "2027-04-30")
    tab = ann.client.open_tab("/")
    verify(admin, ann, bosiet)
    expect becomes_true(10s, () => tab.is_visible("Ready for the next hitch"))
    expect tab.is_visible("Verified by Admin on 1 Mar 2027.")
    expect tab.is_visible("It runs out before that hitch starts.")

    tab.click("Change the date of BOSIET")
    tab.type("Expiry date of BOSIET", "2031-04-30")
    tab.set_network(each(:ok, :lost_reply(1)))
    tab.click("Save the date of BOSIET")
    wait(45s)
    expect tab.texts(css(".paper .badge")) == ["Not verified"]
    expect tab.is_visible("Covered for the next hitch, once the dates are verified")
  })
}

test "a coordinator sees the last decision beside Verify on a worker's papers" with test_tabs {
  play(() => {
    admin = signed_in("admin")
    anil = hired(admin, "anil")
    rigging = verified_to(admin, anil, "Rigging", 10, "2027-04-15")
    anil.declare(rigging, "2031-04-15")
    (tab, beside) = (admin.open_tab("/crew/{anil.id}"), css(".paper header :is(.decided, button)"))
    expect tab.texts(beside) == ["15 Apr 2027 was verified", "Verify", "Send back"]

    send_back(admin, anil, rigging, "The card says 2027")
    anil.declare(rigging, "2030-04-15")
    tab.reload()
    expect tab.texts(beside)
      == ["15 Apr 2031 was sent back: The card says 2027", "Verify", "Send back"]
    tab.click("Verify anil's Rigging")
    expect tab.texts(beside) == ["Send back"]
  })
}

test "nobody is ready with no certificates listed, and no date or one sent back covers nothing"
    with test_tabs {
  play(() => {
    admin = signed_in("admin")
    anil = hired(admin, "anil")
    expect read_page(anil.client, "/", ".reasons > *") == ["No certificates are required yet"]
    expect read_page(admin, "/crew", "tbody .badge") == ["None required"]
    expect read_page(admin, "/chasing", ".stats dd")[0] == "0 of 1"

    h2s = required(admin, "H2S", 3)
    expect read_page(admin, "/crew/{anil.id}", ".expiry dd, .uncovered dd, .paper button")
      == ["Not declared", "10–23 Mar 2027", "Without a date, it covers nothing."]

    anil.declare(h2s, "2031-04-15")
    send_back(admin, anil, h2s, "Wrong year")
    expect read_page(anil.client, "/", ".reasons p, .uncovered dd, .renewal dd") == [
      "Sent back: H2S",
      "10–23 Mar 2027",
      "A date that's sent back covers nothing.",
      "1–9 Mar 2027",
      "Take the 3-day course on 7–9 Mar 2027.",
    ]
  })
}

test "a worker who is offshore is told which renewals come too late" with test_tabs {
  play(() => {
    admin = signed_in("admin")
    ann = hired(admin, "ann", "2027-02-24")
    ann.declare(required(admin, "A fine one", 1), "2030-01-01")
    ann.declare(required(admin, "Expired", 2), "2027-02-28")
    ann.declare(required(admin, "Long", 15), "2027-03-30")
    tab = ann.client.open_tab("/")
    expect tab.texts(css(".next-hitch > *"))
      == ["Next hitch, in 23 days", "24 Mar – 6 Apr 2027", "Offshore now, through 9 Mar 2027"]
    expect tab.texts(css(".reasons p"))
      == ["Not valid to its last day: Expired, Long", "Not verified yet: A fine one"]
    expect tab.texts(css(".paper h3")) == ["Expired", "Long", "A fine one"]
    expect tab.count(css(".expiry .badge")) == 1
    expect tab.texts(css(".tone-danger .renewal dd")) == [
      "None left in time",
      "The first 2-day course that fits is 10–11 Mar 2027, after that hitch.",
      "None left in time",
      "No course fits any break.",
    ]
  })
}

test "a renewal with no break left isn't called hopeless, and doesn't hide the next"
    with test_tabs {
  play(() => {
    admin = signed_in("admin")

    // She's ashore from 17 to 23 March, and then for four weeks from 7 April.
    ann = hired(admin, "ann", "2027-03-03", [(2, 1), (2, 4)])
    ann.declare(required(admin, "Crane", 10), "2027-03-20")
    ann.declare(required(admin, "Medical", 1), "2027-03-20")
    expect ann.client.open_tab("/").texts(css(".reasons p")) == [
      "Not verified yet: Crane, Medical",
      "No break left in time to renew: Crane",
      "Next to renew: Medical, by the break of 17–23 Mar 2027",
    ]
  })
}

type FewWeeks = Int where 1 <= it <= 3
type CourseLength = Int where 1 <= it <= 25
type DaysToSpare = Int where 0 <= it <= 60

test "the verdict agrees with the plans, whatever they are" (
  weeks_ashore: (FewWeeks, FewWeeks),
  tickets: [(CourseLength, DaysToSpare); 3],
) with test_tabs {
  set_time_limit(2m)
  play(() => {
    admin = signed_in("admin")
    ann = hired(admin, "ann", "2027-03-03", [(2, weeks_ashore.0), (2, weeks_ashore.1)])
    for i, (course_days, to_spare) in tickets {
      expiry = days.date_of(ann.papers().next_hitch.last + to_spare)
      ann.declare(required(admin, "Ticket {i}", course_days), "{expiry}")
    }

    (papers, tab) = (ann.papers().papers, ann.client.open_tab("/"))
    advice = tab.texts(css(".reasons p")).filter(line => line.contains("to renew")).join("\n")
    soonest = papers.filter_map(it => it.plan.renewal?.leave).min_by(leave => leave.first)
    if soonest is some(leave) { expect advice.contains(wording.span(leave)) }
    stranded = papers.filter(it => it.plan.renewal is none)
    expect stranded.all(it => advice.contains(it.certificate.name))
    said = tab.texts(css(".reasons p, .renewal dd")).join("\n")
    expect said.lower_ascii().contains("no course fits")
      == stranded.any(it => it.suggestion is none)
  })
}

test "a newcomer has no papers, and a worker can't open another's" with test_tabs {
  play(() => {
    admin = signed_in("admin")
    (ann, bo) = (hired(admin, "ann"), hired(admin, "bo"))
    expect joined("cy").open_tab("/").is_visible("You aren't on the crew list yet")
    expect bo.client.open_tab("/crew/{ann.id}").texts(css("h1"))
      == ["You don't have permission to do that."]
  })
}

test "papers show the rotation in force and those to come, and the timeline follows"
    with test_tabs {
  play(() => {
    admin = signed_in("admin")
    ann = hired(admin, "ann", "2026-11-04")
    for (starts_on, weeks) in [("2027-03-01", 1), ("2027-03-02", 3), ("2027-09-01", 4)] {
      post(admin, ann.id, posting(starts_on, [(weeks, weeks)]), revision: :new_rotation)
    }

    for tab in [ann.client.open_tab("/"), admin.open_tab("/crew/{ann.id}")] {
      expect tab.texts(css(".rotation")) == [
        "In force: 1 on, 1 off, from 1 Mar 2027",
        "To come: 3 on, 3 off, from 2 Mar 2027",
        "To come: 4 on, 4 off, from 1 Sep 2027",
      ]

      // This hitch has days of three rotations.
      expect tab.count(role(:img, "Offshore 24 Feb – 22 Mar 2027")) == 1
    }
  })
}

test "the timeline draws each bar over the right days" with test_tabs {
  play(() => {
    admin = signed_in("admin")
    ann = hired(admin, "ann", "2027-02-24", [(2, 3)])
    ann.declare(required(admin, "BOSIET", 3), "2027-04-10")
    tab = ann.client.open_tab("/")
    expect tab.count(css(".lane .hitch")) == 6
    tab.click("3 months")
    expect tab.count(css(".lane .hitch")) == 3
    expect tab.texts(css(".month")) == ["Mar", "Apr", "May"]
    expect tab.count(css(".lane .cover.unverified")) == 1

    // The window is the 92 days from 1 March, so each day is about 1.087% of it.
    for (label, left, width) in [
      ("Offshore 24 Feb – 9 Mar 2027", "0", "9.78"),
      ("Offshore 5–18 May 2027", "70.65", "15.22"),
      ("Last break 10–30 Mar 2027", "9.78", "22.83"),
      ("Not covered 31 Mar – 13 Apr 2027", "32.61", "15.22"),
      ("Valid through 10 Apr 2027", "0", "44.57"),
    ] {
      expect tab.attribute(role(:img, label), "style") == "left: {left}%; width: {width}%;"
    }
  })
}

test "the keyboard reaches the dates of each hitch on the timeline" with test_tabs {
  play(() => {
    tab = hired(signed_in("admin"), "ann").client.open_tab("/")
    tab.focus("1 year")
    for hitch in ["10–23 Mar 2027", "7–20 Apr 2027"] {
      tab.press("tab")
      wait(1s)
      expect tab.texts(css("[role=tooltip]")) == ["Offshore {hitch}"]
    }
  })
}

test "nothing about a worker's papers is told only to a mouse" with test_tabs {
  play(() => {
    admin = signed_in("admin")
    (ann, bosiet) = (hired(admin, "ann"), required(admin, "BOSIET", 3))
    ann.declare(bosiet, "2027-04-19")
    ann.book(bosiet, "2027-03-02")

    // The cards write out what these bars stand for.
    repeated = ".last-break, .missed, .cover"
    for tab in [ann.client.open_tab("/"), admin.open_tab("/crew/{ann.id}")] {
      expect tab.count(css("main :is([data-tip], [title]):not(button, [tabindex='0'], {repeated})"))
        == 0
    }
  })
}

test "a certificate on its last day isn't expired, and only a near break is amber" with test_tabs {
  play(() => {
    admin = signed_in("admin")
    (ann, medical) = (hired(admin, "ann", "2027-04-16", [(2, 3)]), required(admin, "Medical", 1))
    ann.declare(medical, "2027-03-01")
    verify(admin, ann, medical)

    // These last breaks start on 30 April, which is 60 days away, and on 4 June.
    ann.declare(required(admin, "Near", 1), "2027-05-25")
    ann.declare(required(admin, "Far", 1), "2027-06-30")
    tab = ann.client.open_tab("/")
    expect tab.is_visible("Rigger · Cassia B") and not tab.is_visible("Expired")
    expect tab.texts(css(".rotation")) == ["To come: 2 on, 3 off, from 16 Apr 2027"]
    expect tab.texts(css(".paper.tone-warning h3")) == ["Medical", "Near"]
    expect tab.count(css(".lane .cover")) == 3 and tab.count(css(".lane .unverified")) == 2
  })
}
