// The courses that are suggested. Anil is offshore 10 to 23 March, 7 to 20 April and so on.
import calls { Seen }
import test_tabs { css, role }
import server/scenarios { TestClient, checkpoint, kill, last_as_reply, start, wait }
import ../share/days { date, span }
import ../share/schedule { change }
import ./account { signed_in }
import ./helpers {
  Hand, amend, chased_courses, hired, mailed_reminder, read_page, required, suggested, verified_to,
  verify,
}
import ./main { play }
import ./changes

with scenarios

// What the cards say under "Last break to renew".
fn cards(hand: Hand) -> List<Text> { read_page(hand.client, "/", ".renewal dd") }

// What the 90-day chasing list says under "Last break".
fn lines(admin: TestClient) -> List<Text> { read_page(admin, "/chasing", ".due > *") }

fn booking(hand: Hand) -> List<Text> {
  read_page(hand.client, "/", ".card-footer > :is(span, small)")
}

test "a course starts on its weekday, and leaves time for the paperwork" with test_tabs {
  play(() => {
    admin = signed_in("admin")
    anil = hired(admin, "anil")
    h2s = verified_to(admin, anil, "H2S", 3, "2027-04-15")
    amend(admin, h2s, (edit it) => { it.weekdays = [:monday] })
    expect cards(anil) == ["24 Mar – 6 Apr 2027", "Take the 3-day course on 29–31 Mar 2027."]
    amend(admin, h2s, (edit it) => { it.paperwork_days = 6 })
    expect cards(anil) == ["24 Mar – 6 Apr 2027", "Take the 3-day course on 29–31 Mar 2027."]
    amend(admin, h2s, (edit it) => { it.paperwork_days = 7 })
    expect cards(anil) == ["1–9 Mar 2027", "Take the 3-day course on 1–3 Mar 2027."]

    kill()
    start([])
    expect cards(anil) == ["1–9 Mar 2027", "Take the 3-day course on 1–3 Mar 2027."]
    expect lines(admin) == ["1–9 Mar 2027", "Course 1–3 Mar 2027"]
    expect anil.declared(h2s).status is :verified
  })
}

test "published days come first, and a later course is said not to be published" with test_tabs {
  play(() => {
    admin = signed_in("admin")
    anil = hired(admin, "anil")
    h2s = verified_to(admin, anil, "H2S", 3, "2027-04-15")
    amend(admin, h2s, (edit it) => {
      it.weekdays = [:monday]
      it.published = [date("2027-03-03"), date("2027-03-22"), date("2027-04-22")]
    })

    expect cards(anil) == ["1–9 Mar 2027", "Take the 3-day course on 3–5 Mar 2027."]
    anil.declare(h2s, "2027-05-10")
    verify(admin, anil, h2s)
    expect cards(anil) == [
      "21 Apr – 4 May 2027",
      "Take the 3-day course on 26–28 Apr 2027.",
      "This date isn't published yet.",
    ]
    expect read_page(admin, "/chasing", ".due small")
      == ["Course 26–28 Apr 2027", "This date isn't published yet"]
    expect mailed_reminder(admin, anil, h2s)
      .contains("on 26–28 Apr 2027. This date isn't published yet.")
  })
}

test "a worker whose breaks all miss the course is told so, and is chased" with test_tabs {
  play(() => {
    admin = signed_in("admin")
    keston = hired(admin, "keston", "2027-03-03", [(3, 1)])
    well_control = verified_to(admin, keston, "Well Control", 5, "2027-04-30")
    amend(admin, well_control, (edit it) => { it.weekdays = [:monday] })
    expect cards(keston) == ["None left in time", "No course fits any break."]
    expect read_page(admin, "/chasing?within=month", ".due > *")
      == ["None left", "No course fits any break"]
    amend(admin, well_control, (edit it) => { it.weekdays = [:monday, :wednesday] })
    expect cards(keston) == ["21–27 Apr 2027", "Take the 5-day course on 21–25 Apr 2027."]
  })
}

test "a course whose paperwork comes too late isn't said to be after the hitch" with test_tabs {
  play(() => {
    admin = signed_in("admin")
    anil = hired(admin, "anil")
    h2s = verified_to(admin, anil, "H2S", 3, "2027-03-15")
    amend(admin, h2s, (edit it) => { it.paperwork_days = 10 })
    expect cards(anil) == [
      "None left in time",
      "The first 3-day course that fits is 1–3 Mar 2027, but its paperwork days end too late.",
    ]
    expect mailed_reminder(admin, anil, h2s).contains(
      "No course is left in time, so please get in touch. The first 3-day course that fits is 1–3 Mar 2027."
    )
  })
}

// ## Bookings

test "a booking is in time only if its paperwork days are, and lasts through them" with test_tabs {
  play(() => {
    admin = signed_in("admin")
    anil = hired(admin, "anil")
    h2s = verified_to(admin, anil, "H2S", 3, "2027-03-15")
    amend(admin, h2s, (edit it) => { (it.weekdays, it.paperwork_days) = ([:monday], 5) })
    expect cards(anil) == ["1–9 Mar 2027", "Take the 3-day course on 1–3 Mar 2027."]

    wait(24h)
    anil.book(h2s, "2027-03-03")
    expect cards(anil) == [
      "None left in time",
      "The first 3-day course that fits is 29–31 Mar 2027, after that hitch.",
    ]
    expect read_page(anil.client, "/", ".uncovered .figure") == ["10–23 Mar 2027"]
    too_late: List<Text> = [
      "Booked, but too late",
      "3–5 Mar 2027",
      "Certificate expected by 10 Mar 2027",
      "In time for the hitch of 7–20 Apr 2027",
    ]
    expect booking(anil) == too_late
    expect read_page(admin, "/chasing", ".follow-up > :is(span, small)") == too_late

    anil.cancel(h2s)
    anil.book(h2s, "2027-03-02")
    expect cards(anil) == ["On the course now"]
    expect mailed_reminder(admin, anil, h2s).contains("you've booked for 2–4 Mar 2027 is in time.")

    wait(168h)
    expect booking(anil) == ["Booked in time", "2–4 Mar 2027", "Certificate expected by 9 Mar 2027"]
    expect cards(anil) == ["Certificate to come"] and lines(admin) == ["Certificate to come"]
    wait(24h)
    expect booking(anil) == ["Course over, new date needed", "2–4 Mar 2027"]
  })
}

test "a booking in time leaves the last break on the page, and takes its place in the mail"
    with test_tabs {
  play(() => {
    admin = signed_in("admin")
    anil = hired(admin, "anil")
    h2s = verified_to(admin, anil, "H2S", 3, "2027-04-15")
    anil.book(h2s, "2027-03-02")
    expect cards(anil) == ["24 Mar – 6 Apr 2027"] and lines(admin) == ["24 Mar – 6 Apr 2027"]
    text = mailed_reminder(admin, anil, h2s)
    expect text.contains("The course that you've booked for 2–4 Mar 2027 is in time.")
    expect not text.contains("last break")
  })
}

test "a course that's booked with another provider isn't said to have begun" with test_tabs {
  play(() => {
    admin = signed_in("admin")
    anil = hired(admin, "anil")
    h2s = verified_to(admin, anil, "H2S", 3, "2027-03-15")
    amend(admin, h2s, (edit it) => { it.published = [date("2027-03-15")] })
    anil.book(h2s, "2027-03-02")
    expect cards(anil) == ["Course booked"] and lines(admin) == ["Course booked"]
    expect booking(anil) == ["Booked in time", "2–4 Mar 2027"]
    wait(72h)
    expect cards(anil) == ["On the course now"]
  })
}

// ## One plan for each worker

test "certificates take turns for one break, and a booking moves the others" with test_tabs {
  play(() => {
    admin = signed_in("admin")
    anil = hired(admin, "anil")
    _ = (
      verified_to(admin, anil, "Rigging", 10, "2027-04-15"),
      verified_to(admin, anil, "H2S", 3, "2027-04-15"),
    )
    first_aid = verified_to(admin, anil, "First Aid", 2, "2027-04-15")
    medical = verified_to(admin, anil, "Medical", 1, "2027-04-15")
    unbooked: List<Text> = [
      "First Aid 8–9 Mar 2027",
      "Medical 24 Mar 2027",
      "H2S 25–27 Mar 2027",
      "Rigging 28 Mar – 6 Apr 2027",
    ]
    expect suggested(anil) == unbooked and chased_courses(admin, :quarter) == unbooked
    expect cards(anil)[..5] == [
      "1–9 Mar 2027",
      "Take the 2-day course on 8–9 Mar 2027.",
      "Other courses pushed it into an earlier break.",
      "24 Mar – 6 Apr 2027",
      "Take the 1-day course on 24 Mar 2027.",
    ]
    expect read_page(admin, "/chasing", ".due small") == [
      "Course 8–9 Mar 2027",
      "Other courses pushed it into an earlier break",
      "Course 24 Mar 2027",
      "Course 25–27 Mar 2027",
      "Course 28 Mar – 6 Apr 2027",
    ]
    expect anil.client.open_tab("/").count(role(:img, "Last break 1–9 Mar 2027")) == 1
    expect mailed_reminder(admin, anil, first_aid)
      .contains("Take the 2-day course on 8–9 Mar 2027.")

    anil.book(medical, "2027-04-01")
    expect booking(anil) == ["Booked in time", "1 Apr 2027"]
    expect cards(anil) == [
      "None left in time",
      "The first 10-day course that fits is 21–30 Apr 2027, after that hitch.",
      "Other courses leave it none in time.",
      "24 Mar – 6 Apr 2027",
      "Take the 2-day course on 2–3 Apr 2027.",
      "24 Mar – 6 Apr 2027",
      "Take the 3-day course on 4–6 Apr 2027.",
      "24 Mar – 6 Apr 2027",
    ]
    expect read_page(admin, "/chasing", ".certificate > span")
      == ["Rigging", "First Aid", "H2S", "Medical"]
    expect lines(admin)[..3]
      == ["None left", "First that fits: 21–30 Apr 2027", "Other courses leave it none in time"]

    anil.cancel(medical)
    expect suggested(anil) == unbooked and chased_courses(admin, :quarter) == unbooked
  })
}

test "a date goes first, then published days, and then the longer course" {
  play(() => {
    admin = signed_in("admin")
    anil = hired(admin, "anil")
    amend(admin, verified_to(admin, anil, "H2S", 3, "2027-04-15"), (edit it) => {
      it.weekdays = [:monday]
      it.published = [date("2027-04-02"), date("2027-05-20")]
    })

    _ = verified_to(admin, anil, "Well Control", 5, "2027-04-15")
    _ = (verified_to(admin, anil, "Medical", 1, "2027-03-15"), required(admin, "First Aid", 2))
    expect suggested(anil) == [
      "First Aid 7–8 Mar 2027",
      "Medical 9 Mar 2027",
      "Well Control 28 Mar – 1 Apr 2027",
      "H2S 2–4 Apr 2027",
    ]
  })
}

test "courses that tie take their turns by name, whatever its case" {
  play(() => {
    admin = signed_in("admin")
    anil = hired(admin, "anil")
    for name in ["Crane", "bosiet", "Diving"] { _ = required(admin, name, 2) }
    expect suggested(anil) == ["Diving 4–5 Mar 2027", "Crane 6–7 Mar 2027", "bosiet 8–9 Mar 2027"]
  })
}

test "a held date gives up its days on the chasing list, but not those that it has booked" {
  play(() => {
    admin = signed_in("admin")
    anil = hired(admin, "anil")
    rigging = verified_to(admin, anil, "Rigging", 10, "2027-04-15")
    well_control = verified_to(admin, anil, "Well Control", 5, "2027-04-15")
    expect suggested(anil) == ["Well Control 5–9 Mar 2027", "Rigging 28 Mar – 6 Apr 2027"]

    anil.declare(rigging, "2031-04-15")
    expect anil.paper(well_control).suggestion?.course == span("2027-04-02", "2027-04-06")
    expect mailed_reminder(admin, anil, well_control)
      .contains("Take the 5-day course on 2–6 Apr 2027.")
    expect chased_courses(admin, :quarter)
      == ["Rigging 21–30 Apr 2027", "Well Control 2–6 Apr 2027"]

    anil.book(rigging, "2027-03-28")
    expect chased_courses(admin, :quarter) == ["Well Control 5–9 Mar 2027"]
    anil.cancel(rigging)
    verify(admin, anil, rigging)
    expect chased_courses(admin, :quarter) == ["Well Control 2–6 Apr 2027"]
  })
}

test "a held date keeps its turn on the worker's own papers, and so in a reminder" {
  play(() => {
    admin = signed_in("admin")
    anil = hired(admin, "anil")
    anil.declare(verified_to(admin, anil, "Rigging", 10, "2027-04-15"), "2027-04-16")
    well_control = verified_to(admin, anil, "Well Control", 5, "2027-04-15")
    expect chased_courses(admin, :quarter)
      == ["Rigging 21–30 Apr 2027", "Well Control 2–6 Apr 2027"]
    expect suggested(anil) == ["Well Control 5–9 Mar 2027", "Rigging 28 Mar – 6 Apr 2027"]
    expect mailed_reminder(admin, anil, well_control)
      .contains("Take the 5-day course on 5–9 Mar 2027.")
  })
}

test "a course that only the others keep out isn't said to fit no break" with test_tabs {
  play(() => {
    admin = signed_in("admin")

    // Only this first break has more than seven days.
    anil = hired(admin, "anil", "2027-03-10", [(3, 1)])
    _ = verified_to(admin, anil, "Crane", 9, "2027-04-15")
    diving = verified_to(admin, anil, "Diving", 8, "2027-04-15")
    expect cards(anil)[..2] == ["None left in time", "Other courses leave it no room in any break."]
    expect lines(admin)[..2] == ["None left", "Other courses leave it no room in any break"]
    expect mailed_reminder(admin, anil, diving)
      .contains("Other courses leave it no room in any break, so")
  })
}

test "published days count until they're removed, even once they've all passed" {
  play(() => {
    admin = signed_in("admin")
    anil = hired(admin, "anil")
    h2s = verified_to(admin, anil, "H2S", 3, "2027-04-15")
    _ = verified_to(admin, anil, "Well Control", 5, "2027-04-15")
    amend(admin, h2s, (edit it) => { it.published = [date("2027-02-15")] })
    expect suggested(anil) == ["Well Control 30 Mar – 3 Apr 2027", "H2S 4–6 Apr 2027"]
    expect anil.paper(h2s).suggestion?.is_unpublished == true
    amend(admin, h2s, (edit it) => { it.published = [] })
    expect suggested(anil) == ["H2S 30 Mar – 1 Apr 2027", "Well Control 2–6 Apr 2027"]
    expect anil.paper(h2s).suggestion?.is_unpublished == false
  })
}

test "a booking that's too late or offshore still keeps other suggestions off its days" {
  play(() => {
    admin = signed_in("admin")
    anil = hired(admin, "anil")
    h2s = verified_to(admin, anil, "H2S", 3, "2027-03-15")
    _ = verified_to(admin, anil, "Medical", 1, "2027-04-15")
    anil.book(h2s, "2027-04-04")
    expect anil.paper(h2s).booked?.outlook is some(:too_late)
    expect suggested(anil) == ["H2S 7–9 Mar 2027", "Medical 3 Apr 2027"]
    admin.send(Server.changes.add(anil.id, change(:offshore, "2027-04-06", "2027-04-06")))
    expect anil.paper(h2s).booked?.outlook is some(:clashes)
    expect suggested(anil) == ["H2S 7–9 Mar 2027", "Medical 3 Apr 2027"]
  })
}

test "courses share a break while they fit, and a booking elsewhere makes room" with test_tabs {
  play(() => {
    admin = signed_in("admin")
    anil = hired(admin, "anil")
    (crane, bosiet, h2s) =
      (required(admin, "Crane", 11), required(admin, "BOSIET", 3), required(admin, "H2S", 1))
    for id in [copy crane, copy bosiet, copy h2s] { anil.declare(id, "2027-04-10") }
    expect suggested(anil)
      == ["H2S 9 Mar 2027", "BOSIET 24–26 Mar 2027", "Crane 27 Mar – 6 Apr 2027"]

    // The first of these is in an earlier break, and the second still takes days from this one.
    anil.book(h2s, "2027-03-02")
    anil.book(crane, "2027-03-24")
    expect suggested(anil) == ["BOSIET 4–6 Apr 2027"]
    expect anil.client.open_tab("/")
      .is_visible("Next to renew: BOSIET, by the break of 24 Mar – 6 Apr 2027")
  })
}

test "a course fits a break only in the days that bookings leave free" {
  play(() => {
    admin = signed_in("admin")
    anil = hired(admin, "anil")
    (bosiet, crane) = (required(admin, "BOSIET", 3), required(admin, "Crane", 5))
    for id in [copy bosiet, copy crane] { anil.declare(id, "2027-03-15") }
    anil.book(bosiet, "2027-03-04")
    expect suggested(anil) == ["Crane 24–28 Mar 2027"]

    // Only the last day of this one is left.
    anil.cancel(bosiet)
    anil.book(crane, "2027-03-01")
    wait(96h)
    expect suggested(anil) == ["BOSIET 7–9 Mar 2027"]
  })
}

test "a course that's too late for its own hitch still takes days from a break" {
  play(() => {
    admin = signed_in("admin")
    (anil, crane) = (hired(admin, "anil", "2027-02-24"), required(admin, "Crane", 12))
    anil.declare(crane, "2027-03-05")
    anil.declare(required(admin, "BOSIET", 3), "2027-03-30")
    anil.book(crane, "2027-03-10")
    expect suggested(anil) == ["Crane 10–21 Mar 2027", "BOSIET 7–9 Apr 2027"]
  })
}

// ## A course that's over

// Anil's BOSIET course was on 1 to 4 March, and it's now the 5th. Returns that certificate's id.
fn finish_bosiet(admin: TestClient, anil: Hand) -> Text {
  bosiet = verified_to(admin, anil, "BOSIET", 4, "2027-03-15")
  _ = verified_to(admin, anil, "Medical", 3, "2027-03-15")
  anil.book(bosiet, "2027-03-01")
  wait(96h)
  bosiet
}

test "a certificate whose course is over chooses last, until its booking goes" with test_tabs {
  play(() => {
    admin = signed_in("admin")
    anil = hired(admin, "anil")
    bosiet = finish_bosiet(admin, anil)
    expect cards(anil) == [
      "None left in time",
      "The first 4-day course that fits is 24–27 Mar 2027, after that hitch.",
      "Other courses leave it none in time.",
      "5–9 Mar 2027",
      "Take the 3-day course on 7–9 Mar 2027.",
    ]
    expect read_page(admin, "/chasing?within=month", ".due > *") == [
      "None left",
      "First that fits: 24–27 Mar 2027",
      "Other courses leave it none in time",
      "5–9 Mar 2027",
      "Course 7–9 Mar 2027",
    ]
    expect anil.papers().readiness is :not_ready

    anil.cancel(bosiet)
    unbooked: List<Text> = ["Medical 24–26 Mar 2027", "BOSIET 6–9 Mar 2027"]
    expect suggested(anil) == unbooked and chased_courses(admin, :quarter) == unbooked
  })
}

test "a held line chooses last on the chasing list" with test_tabs {
  play(() => {
    admin = signed_in("admin")
    anil = hired(admin, "anil")
    anil.declare(finish_bosiet(admin, anil), "2031-03-04")
    expect suggested(anil)[0] == "Medical 7–9 Mar 2027"
    expect chased_courses(admin, :quarter) == ["BOSIET 24–27 Mar 2027", "Medical 7–9 Mar 2027"]

    tab = admin.open_tab("/chasing")
    expect tab.texts(css(".due strong")) == ["None left", "5–9 Mar 2027"]
    expect tab.texts(css(".follow-up button")) == ["Verify", "Send back", "Remind"]
    tab.click("Verify anil's BOSIET")
    expect tab.texts(css(".certificate > span, .due small")) == ["Medical", "Course 7–9 Mar 2027"]
  })
}

test "a certificate whose course is over also waits for those with none in time" {
  play(() => {
    admin = signed_in("admin")
    anil = hired(admin, "anil")
    anil.book(verified_to(admin, anil, "H2S", 3, "2027-03-15"), "2027-03-05")
    _ = verified_to(admin, anil, "Medical", 3, "2027-03-15")
    wait(168h)
    both: List<Text> = ["H2S 27–29 Mar 2027", "Medical 24–26 Mar 2027"]
    expect suggested(anil) == both and chased_courses(admin, :quarter) == both
  })
}

test "two finished courses choose last, and take turns between themselves" with test_tabs {
  play(() => {
    admin = signed_in("admin")
    anil = hired(admin, "anil")
    anil.book(verified_to(admin, anil, "BOSIET", 4, "2027-04-15"), "2027-03-01")
    anil.book(verified_to(admin, anil, "H2S", 2, "2027-04-15"), "2027-03-05")
    _ = verified_to(admin, anil, "Medical", 1, "2027-04-15")
    wait(144h)
    expect read_page(anil.client, "/", ".reasons h2, .paper h3, .renewal dd:not(.figure)") == [
      "Ready for the next hitch",
      "H2S",
      "Take the 2-day course on 31 Mar – 1 Apr 2027.",
      "BOSIET",
      "Take the 4-day course on 2–5 Apr 2027.",
      "Medical",
      "Take the 1-day course on 6 Apr 2027.",
    ]
    expect read_page(admin, "/chasing", ".certificate > span, .due small") == [
      "H2S",
      "Course 31 Mar – 1 Apr 2027",
      "BOSIET",
      "Course 2–5 Apr 2027",
      "Medical",
      "Course 6 Apr 2027",
    ]
  })
}

test "a reminder after a finished course asks for the new date first" {
  play(() => {
    admin = signed_in("admin")
    anil = hired(admin, "anil")
    h2s = verified_to(admin, anil, "H2S", 3, "2027-03-15")
    anil.book(h2s, "2027-03-05")
    wait(168h)
    expect mailed_reminder(admin, anil, h2s).lines().filter(it => not it.is_blank())[1..5] == [
      "Your course of 5–7 Mar 2027 is over. Please enter your new expiry date.",
      "If you didn't pass:",
      "Its expiry date is 15 Mar 2027, so it doesn't cover your hitch of 10–23 Mar 2027.",
      "No course is left in time, so please get in touch. The first 3-day course that fits is 24–26 Mar 2027.",
    ]
  })
}

test "the card of a finished course asks for the new date first" with test_tabs {
  play(() => {
    admin = signed_in("admin")
    anil = hired(admin, "anil")
    _ = finish_bosiet(admin, anil)
    parts = "[aria-label=BOSIET] :is(.alert, .renewal dt, .renewal .figure)"
    expect read_page(anil.client, "/", parts) == [
      "Your course of 1–4 Mar 2027 is over. Please enter your new expiry date.",
      "If you didn't pass",
      "Last break to renew",
      "None left in time",
    ]
    expect read_page(admin, "/crew/{anil.id}", parts)[..2] == [
      "Their course of 1–4 Mar 2027 is over, and they have to enter the new expiry date.",
      "If they didn't pass",
    ]
  })
}

type FewDays = Int where 0 <= it <= 8

table Expiry | date: Str {
  passed     | "2027-02-15"
  soon       | "2027-03-15"
  later      | "2027-04-15"
}

test "other advice comes second exactly while a booking is over" (
  expiry: Expiry?,
  paperwork_days: FewDays,
  days_later: FewDays,
) with test_tabs {
  set_time_limit(2m)
  play(() => {
    admin = signed_in("admin")
    (anil, h2s) = (hired(admin, "anil"), required(admin, "H2S", 1))
    amend(admin, h2s, (edit it) => { it.paperwork_days = paperwork_days })
    if expiry is some(it) { anil.declare(h2s, it.date) }
    anil.book(h2s, "2027-03-01")
    wait(24h * days_later)
    for text in [
      mailed_reminder(admin, anil, h2s),
      read_page(anil.client, "/", ".paper").join(""),
    ] {
      (first, rest) = text.cut_text("If you didn't pass")
      expect (rest is not none) == (days_later > paperwork_days)
      expect first.contains("enter your new expiry date") == (rest is not none)
      if rest is not none {
        expect ["break", "1-day course", "in time"].all(it => not first.contains(it))
      }
    }
  })
}
