// The courses that are suggested. Anil is offshore 10 to 23 March, 7 to 20 April and so on.
import calls { Seen }
import test_tabs { css }
import server/scenarios { TestClient, checkpoint, kill, last_as_reply, start, wait }
import ../share/days { date }
import ./account { signed_in }
import ./bookings { book_for }
import ./helpers { Hand, amend, held, hired, verify }
import ./main { play }
import ./reminders

with scenarios

// What the cards say under "Last break to renew".
fn cards(hand: Hand) -> List<Text> { read(hand.client, "/", ".renewal dd") }

// What the 30-day chasing list says under "Last break".
fn lines(admin: TestClient) -> List<Text> { read(admin, "/chasing?within=month", ".due > *") }

fn booking(hand: Hand) -> List<Text> { read(hand.client, "/", ".card-footer > :is(span, small)") }

fn cancel(hand: Hand, certificate_id: Str) {
  booked = hand.paper(certificate_id).booked else panic("they've booked it")
  hand.client.send(Server.bookings.cancel(certificate_id, Seen.of(booked.course)))
}

fn read(client: TestClient, address: Str, selector: Str) -> List<Text> {
  tab = client.open_tab(address)
  texts = tab.texts(css(selector))
  tab.close()
  texts
}

fn reminder(admin: TestClient, hand: Hand, certificate_id: Str) -> Text {
  since = checkpoint()
  admin.send(Server.reminders.send(hand.id, certificate_id))
  wait(1m)
  last_as_reply(since.outgoing_calls("MAIL anil@example.com")).body
}

test "a course starts on its weekday, and leaves time for the paperwork" with test_tabs {
  play(() => {
    admin = signed_in("admin")
    anil = hired(admin, "anil")
    h2s = held(admin, anil, "H2S", 3, "2027-04-15")
    amend(admin, h2s, (edit it) => { it.weekdays = [:monday] })
    expect cards(anil) == ["24 Mar – 6 Apr 2027", "Take the 3-day course on 29–31 Mar 2027."]
    amend(admin, h2s, (edit it) => { it.paperwork_days = 6 })
    expect cards(anil) == ["24 Mar – 6 Apr 2027", "Take the 3-day course on 29–31 Mar 2027."]
    amend(admin, h2s, (edit it) => { it.paperwork_days = 7 })
    expect cards(anil) == ["1–9 Mar 2027", "Take the 3-day course on 1–3 Mar 2027."]

    kill()
    start([])
    expect cards(anil) == ["1–9 Mar 2027", "Take the 3-day course on 1–3 Mar 2027."]
    expect lines(admin) == ["1–9 Mar 2027", "Course 1–3 Mar 2027"]
    expect anil.declared(h2s).status is :verified
  })
}

test "published days come first, and a later course is said not to be published" with test_tabs {
  play(() => {
    admin = signed_in("admin")
    anil = hired(admin, "anil")
    h2s = held(admin, anil, "H2S", 3, "2027-04-15")
    amend(admin, h2s, (edit it) => {
      it.weekdays = [:monday]
      it.published = [date("2027-03-03"), date("2027-03-22"), date("2027-04-22")]
    })

    expect cards(anil) == ["1–9 Mar 2027", "Take the 3-day course on 3–5 Mar 2027."]
    anil.declare(h2s, "2027-05-10")
    verify(admin, anil, h2s)
    expect cards(anil) == [
      "21 Apr – 4 May 2027",
      "Take the 3-day course on 26–28 Apr 2027.",
      "This date isn't published yet.",
    ]
    expect read(admin, "/chasing", ".due small")
      == ["Course 26–28 Apr 2027", "This date isn't published yet"]
    expect reminder(admin, anil, h2s).contains("on 26–28 Apr 2027. This date isn't published yet.")
  })
}

test "a worker whose breaks all miss the course is told so, and is chased" with test_tabs {
  play(() => {
    admin = signed_in("admin")
    keston = hired(admin, "keston", "2027-03-03", [(3, 1)])
    well_control = held(admin, keston, "Well Control", 5, "2027-04-30")
    amend(admin, well_control, (edit it) => { it.weekdays = [:monday] })
    expect cards(keston) == ["None left in time", "No course fits any break."]
    expect lines(admin) == ["None left", "No course fits any break"]
    amend(admin, well_control, (edit it) => { it.weekdays = [:monday, :wednesday] })
    expect cards(keston) == ["21–27 Apr 2027", "Take the 5-day course on 21–25 Apr 2027."]
  })
}

test "a course whose paperwork comes too late isn't said to be after the hitch" with test_tabs {
  play(() => {
    admin = signed_in("admin")
    anil = hired(admin, "anil")
    h2s = held(admin, anil, "H2S", 3, "2027-03-15")
    amend(admin, h2s, (edit it) => { it.paperwork_days = 10 })
    expect cards(anil) == [
      "None left in time",
      "The first 3-day course that fits is 1–3 Mar 2027, but its paperwork days end too late.",
    ]
    expect reminder(admin, anil, h2s).contains(
      "No course is left in time, so please get in touch. The first 3-day course that fits is 1–3 Mar 2027."
    )
  })
}

// ## Bookings

test "a booking is in time only if its paperwork days are, and lasts through them" with test_tabs {
  play(() => {
    admin = signed_in("admin")
    anil = hired(admin, "anil")
    h2s = held(admin, anil, "H2S", 3, "2027-03-15")
    amend(admin, h2s, (edit it) => { (it.weekdays, it.paperwork_days) = ([:monday], 5) })
    expect cards(anil) == ["1–9 Mar 2027", "Take the 3-day course on 1–3 Mar 2027."]

    wait(24h)
    book_for(anil, h2s, "2027-03-03")
    expect cards(anil) == [
      "None left in time",
      "The first 3-day course that fits is 29–31 Mar 2027, after that hitch.",
    ]
    expect read(anil.client, "/", ".uncovered .figure") == ["10–23 Mar 2027"]
    too_late: List<Text> = [
      "Booked, but too late",
      "3–5 Mar 2027",
      "Certificate expected by 10 Mar 2027",
      "In time for the hitch of 7–20 Apr 2027",
    ]
    expect booking(anil) == too_late
    expect read(admin, "/chasing", ".follow-up > :is(span, small)") == too_late

    cancel(anil, h2s)
    book_for(anil, h2s, "2027-03-02")
    expect cards(anil) == ["On the course now"]
    expect reminder(admin, anil, h2s).contains("you've booked for 2–4 Mar 2027 is in time.")

    wait(168h)
    expect booking(anil) == ["Booked in time", "2–4 Mar 2027", "Certificate expected by 9 Mar 2027"]
    expect cards(anil) == ["Certificate to come"] and lines(admin) == ["Certificate to come"]
    wait(24h)
    expect booking(anil) == ["Course over, new date needed", "2–4 Mar 2027"]
  })
}

test "a course that's booked with another provider isn't said to have begun" with test_tabs {
  play(() => {
    admin = signed_in("admin")
    anil = hired(admin, "anil")
    h2s = held(admin, anil, "H2S", 3, "2027-03-15")
    amend(admin, h2s, (edit it) => { it.published = [date("2027-03-15")] })
    book_for(anil, h2s, "2027-03-02")
    expect cards(anil) == ["Course booked"] and lines(admin) == ["Course booked"]
    expect booking(anil) == ["Booked in time", "2–4 Mar 2027"]
    wait(72h)
    expect cards(anil) == ["On the course now"]
  })
}
