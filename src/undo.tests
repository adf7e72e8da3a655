// Undoing a slip in a date. Anil is offshore 10 to 23 March, 7 to 20 April and so on.
import calls { Seen }
import tasks
import test_tabs { BrowserTab, css }
import server/scenarios { TestClient, kill, start, wait }
import ../share/days { PlanDate, Span, date, span }
import ./account { signed_in }
import ./certificates { Certificate }
import ./chasing { Horizon }
import ./crew { Posting }
import ./helpers {
  Hand, chased_courses, hired, post, posting, read_page, required, save_on_card, send_back,
  suggested, verified_to, verify,
}
import ./main { play }
import ./declarations { Offer, Status }
import ./overview
import ./papers
import ./reminders
import ./bookings

with scenarios

fn begin() -> (TestClient, Hand, Text) {
  admin = signed_in("admin")
  (copy admin, hired(admin, "anil"), required(admin, "H2S", 3))
}

fn to_verify(admin: TestClient) -> List<Text> {
  admin.send(Server.overview.to_verify()).map(it => "{it.declared.expires_on}")
}

test "Undo takes back only the latest change, and only once" {
  play(() => {
    (_, anil, h2s) = begin()
    for day in [15, 16, 17] { anil.declare(h2s, "2027-04-{day}") }
    offer = anil.offer(h2s)
    anil.declare(h2s, "2027-04-17")
    expect anil.paper(h2s).undo == offer.value and offer.value.back_to == date("2027-04-16")
    anil.client.send(Server.declarations.undo(h2s, offer))
    expect anil.client.send(Server.declarations.undo(h2s, offer)) fails e and e.kind is :not_found
    expect anil.declared(h2s).expires_on == date("2027-04-16") and anil.paper(h2s).undo is none
  })
}

test "an old Undo doesn't take back a later change between the same dates" {
  play(() => {
    (_, anil, h2s) = begin()
    if each(true, false) { anil.declare(h2s, "2027-04-15") }
    anil.declare(h2s, "2027-05-15")
    undoing = Server.declarations.undo(h2s, anil.offer(h2s))
    anil.client.send(undoing)
    anil.declare(h2s, "2027-05-15")
    expect anil.client.send(undoing) fails e and e.code == "changed_elsewhere"
    expect anil.declared(h2s).expires_on == date("2027-05-15")
  })
}

test "a decision ends the offer, and saving the same date doesn't renew it" {
  play(() => {
    (admin, anil, h2s) = begin()
    anil.declare(h2s, "2072-04-15")
    offer = anil.offer(h2s)
    if each(true, false) { verify(admin, anil, h2s) } else { send_back(admin, anil, h2s, "No") }
    anil.declare(h2s, "2072-04-15")
    expect anil.paper(h2s).undo is none
    expect anil.client.send(Server.declarations.undo(h2s, offer)) fails e and e.kind is :not_found
  })
}

test "a verified date comes back waiting, and is chased as it was" {
  play(() => {
    admin = signed_in("admin")
    anil = hired(admin, "anil")
    h2s = verified_to(admin, anil, "H2S", 3, "2027-04-15")
    anil.declare(h2s, "2027-03-15")
    expect chased_courses(admin, :quarter) == ["H2S 7–9 Mar 2027"]
    anil.undo(h2s)
    expect chased_courses(admin, :quarter) == ["H2S 4–6 Apr 2027"]
      and to_verify(admin) == ["2027-04-15"]
    expect anil.papers().readiness is :unverified
    expect anil.declared(h2s).earlier?.verdict is some(:verified)
  })
}

test "a date that was sent back is so again, unless it had been saved again since" {
  play(() => {
    (admin, anil, h2s) = begin()
    anil.declare(h2s, "2031-04-15")
    send_back(admin, anil, h2s, "The card says 2027")
    is_saved_again = each(false, true)
    if is_saved_again { anil.declare(h2s, "2031-04-15") }
    (own, line) = (anil.paper(h2s), admin.send(Server.chasing.list(:month)))
    anil.declare(h2s, "2072-04-15")
    anil.undo(h2s)
    expect anil.paper(h2s) == own and admin.send(Server.chasing.list(:month)) == line
    expect own.checked?.reason
      == if is_saved_again { none } else { some(Text("The card says 2027")) }
    expect to_verify(admin).size == if is_saved_again { 1 } else { 0 }
  })
}

test "a line shows its reminder again, unless another was sent about the slip" {
  play(() => {
    (admin, anil, h2s) = begin()
    anil.declare(h2s, "2027-04-15")
    admin.send(Server.reminders.send(anil.id, h2s))
    anil.declare(h2s, "2027-03-15")
    is_reminded_again = each(false, true)
    if is_reminded_again { admin.send(Server.reminders.send(anil.id, h2s)) }
    anil.undo(h2s)
    line = admin.send(Server.chasing.list(:quarter)).chases[0]
    expect (line.paper.reminded_on is none) == is_reminded_again
  })
}

test "only the worker who saved a date is offered its Undo, or can use it" {
  play(() => {
    (admin, anil, h2s) = begin()
    bo = hired(admin, "bo")
    for hand in [copy anil, copy bo] { hand.declare(h2s, "2027-04-15") }
    undoing = Server.declarations.undo(h2s, anil.offer(h2s))
    expect bo.client.send(undoing) fails e and e.code == "changed_elsewhere"
    expect admin.send(undoing) fails e and e.kind is :forbidden
    expect to_verify(admin) == ["2027-04-15", "2027-04-15"]
    expect admin.send(Server.papers.of_worker(anil.id)).papers[0].undo is none
  })
}

test "an offer waits while its certificate isn't needed" {
  play(() => {
    (admin, anil, _) = begin()
    extra = Certificate { name: "Crane", course_days: 3, is_for_everyone: false }
    (crane, rigger) = (admin.send(Server.certificates.add(extra)), posting("2027-03-10", [(2, 2)]))
    operator = Posting { ..rigger, extra_certificates: [copy crane] }
    post(admin, anil.id, operator)
    anil.declare(crane, "2027-04-15")
    undoing = Server.declarations.undo(crane, anil.offer(crane))
    post(admin, anil.id, rigger)
    expect anil.client.send(undoing) fails e and e.kind is :not_found
    post(admin, anil.id, operator)
    anil.client.send(undoing)
    expect anil.paper(crane).declared is none
  })
}

// ## Bookings

// He's booked for 1 to 3 March, and on the 2nd his slip clears that.
fn slip_on_course(anil: Hand, h2s: Str) {
  anil.declare(h2s, "2027-04-15")
  anil.book(h2s, "2027-03-01")
  wait(24h)
  anil.declare(h2s, "2072-04-15")
  expect anil.paper(h2s).booked is none
}

test "a booking that the slip cleared comes back, though its course has begun" {
  play(() => {
    (_, anil, h2s) = begin()
    slip_on_course(anil, h2s)
    if each(false, true) {
      anil.declare(h2s, "2072-04-15")
      kill()
      start([])
    }

    anil.undo(h2s)
    expect anil.declared(h2s).expires_on == date("2027-04-15")
    expect anil.paper(h2s).booked?.course == span("2027-03-01", "2027-03-03")
    expect anil.paper(h2s).booked?.outlook is some(:in_time)
  })
}

test "a booking that's made after the slip is the only one" {
  play(() => {
    (_, anil, h2s) = begin()
    slip_on_course(anil, h2s)
    anil.book(h2s, "2027-03-24")
    anil.undo(h2s)
    expect anil.declared(h2s).expires_on == date("2027-04-15")
    expect anil.paper(h2s).booked?.course == span("2027-03-24", "2027-03-26")
  })
}

test "a booking that an earlier change cleared stays gone" {
  play(() => {
    (_, anil, h2s) = begin()
    slip_on_course(anil, h2s)
    anil.declare(h2s, "2031-04-15")
    anil.undo(h2s)
    expect anil.declared(h2s).expires_on == date("2072-04-15") and anil.paper(h2s).booked is none
  })
}

test "Undo doesn't clear a booking, even where saving the same date would" {
  play(() => {
    (_, anil, h2s) = begin()
    if each(true, false) { anil.declare(h2s, "2031-04-15") }
    anil.declare(h2s, "2027-03-15")
    anil.book(h2s, "2027-03-01")
    anil.undo(h2s)
    expect anil.paper(h2s).booked?.course == span("2027-03-01", "2027-03-03")
  })
}

test "a booking that comes back on another course's days isn't in time, and that course stays" {
  play(() => {
    (admin, anil, h2s) = begin()
    medical = required(admin, "Medical", 1)
    slip_on_course(anil, h2s)
    anil.book(medical, "2027-03-03")
    anil.undo(h2s)
    expect anil.paper(h2s).booked?.outlook is some(:double_booked)
    expect anil.paper(medical).booked?.course == span("2027-03-03", "2027-03-03")
  })
}

// ## At the same time

test "of an Undo and a verification of the slip that come at once, just one is saved" {
  play(() => {
    (admin, anil, h2s) = begin()
    slip_on_course(anil, h2s)
    (offer, slip) = (anil.offer(h2s), Seen.of(anil.declared(h2s)))
    simulate(only: [], () => {
      _ = tasks.map_index(3, i => if i == 0 {
        admin.post_call(Server.declarations.verify(slip))
      } else {
        anil.client.post_call(Server.declarations.undo(h2s, offer))
      })
    })

    undone = Card {
      expires_on: date("2027-04-15"),
      status: :waiting,
      course: span("2027-03-01", "2027-03-03"),
    }

    verified = Card { expires_on: date("2072-04-15"), status: :verified, course: none }
    expect [undone, verified].has(card(anil, h2s)) and anil.paper(h2s).undo is none
  })
}

test "an Undo outlasts a crash whole, and is made once if it's sent again" {
  play(() => {
    (_, anil, h2s) = begin()
    slip_on_course(anil, h2s)
    undoing = Server.declarations.undo(h2s, anil.offer(h2s))
    same_call = anil.client.with_header("idempotency-key", "first")
    _ = simulate(() => same_call.post_call(undoing))
    same_call.send(undoing)
    kill()
    start([])
    expect card(anil, h2s) == Card {
      expires_on: date("2027-04-15"),
      status: :waiting,
      course: span("2027-03-01", "2027-03-03"),
    }
  })
}

// ## Against a plain model

data Card { expires_on: PlanDate?, status: Status?, course: Span? }

fn card(hand: Hand, certificate_id: Str) -> Card {
  paper = hand.paper(certificate_id)
  Card {
    expires_on: paper.declared?.expires_on,
    status: paper.declared?.status,
    course: paper.booked?.course,
  }
}

type Year = Int where 2027 <= it <= 2029
type Move = save(Year) | undo | old_undo | verify | send_back | book | cancel

// The model keeps a picture of each card from before its latest change, with just the course that
// the change cleared.
test "Undo leads to the card as it was, whatever else is done" (moves: [(Bool, Move); 16]) {
  set_time_limit(2m)
  play(() => {
    (admin, anil, h2s) = begin()
    medical = required(admin, "Medical", 1)
    var pictures = Map<Text, Card>(), offers = List<Offer>()
    for (is_h2s, move) in moves {
      (id, other) = if is_h2s { (copy h2s, copy medical) } else { (copy medical, copy h2s) }
      (before, beside, offer) = (card(anil, id), card(anil, other), anil.paper(id).undo)
      match move {
        :save(year) => {
          anil.declare(id, "{year}-04-15")
          if before.expires_on != date("{year}-04-15") {
            is_cleared = card(anil, id).course is none
            pictures[id] = Card { ..before, course: if is_cleared { before.course } else { none } }
            offers.push(anil.offer(id).value)
          }
        }
        :undo => {
          was = pictures.swap_remove(id) else continue
          anil.undo(id)
          expect card(anil, id) == Card {
            expires_on: was.expires_on,
            status: if was.status is some(:verified) { some(Status.waiting) } else { was.status },
            course: if before.course is none { was.course } else { before.course },
          }
        }
        :old_undo => {
          for stale in offers {
            if stale == offer { continue }
            expect anil.client.send(Server.declarations.undo(id, Seen.of(stale))) fails _
          }

          expect card(anil, id) == before
        }
        :verify | :send_back => {
          if before.status is none { continue }
          if move is :verify { verify(admin, anil, id) } else { send_back(admin, anil, id, "No") }
          _ = pictures.swap_remove(id)
        }

        // One that starts today has begun, so the next new date clears it. Some are refused.
        :book => _ = anil.client.post_call(Server.bookings.book(id, date("2027-03-01")))
        :cancel =>
          anil.client.send(Server.bookings.cancel(id, Seen.of(before.course else continue)))
      }

      expect card(anil, other) == beside
      for it in anil.papers().papers {
        picture = pictures.get(it.certificate_id)
        expect (it.undo is none) == (picture is none) and it.undo?.back_to == picture?.expires_on
      }
    }
  })
}

// ## On the card

// The dates on the cards, each followed by any Undo.
fn dates(tab: BrowserTab) -> List<Text> { tab.texts(css(".expiry :is(.figure, .undo)")) }

test "a slip in the year is undone after a restart, on the card and on the lists" with test_tabs {
  play(() => {
    (admin, anil, _) = begin()
    tab = anil.client.open_tab("/")
    save_on_card(tab, "H2S", "2027-04-15")
    save_on_card(tab, "H2S", "2072-04-15")
    expect dates(tab) == ["15 Apr 2072", "Undo: back to 15 Apr 2027"]
    expect chased_courses(admin, :quarter).is_empty()
    tab.click("Sign out")
    kill()
    start([])

    later = signed_in("anil").open_tab("/", browser: "later")
    later.click("Undo: back to 15 Apr 2027, for H2S")
    expect dates(later) == ["15 Apr 2027"]
    expect later.is_visible("Take the 3-day course on 4–6 Apr 2027.")
    expect admin.open_tab("/chasing").texts(css(".due > *"))
      == ["24 Mar – 6 Apr 2027", "Course 4–6 Apr 2027"]
    expect to_verify(admin) == ["2027-04-15"]
  })
}

test "a first date is taken off, and the card asks for one again" with test_tabs {
  play(() => {
    (admin, anil, _) = begin()
    tab = anil.client.open_tab("/")
    save_on_card(tab, "H2S", "2029-06-01")
    if each(false, true) { tab.click("Change the date of H2S") }
    tab.click("Undo: back to no date, for H2S")
    expect tab.texts(css(".paper .badge")) == ["No date yet"] and dates(tab).is_empty()
    expect tab.value("Expiry date of H2S") == ""
    expect to_verify(admin).is_empty() and chased_courses(admin, :month) == ["H2S 7–9 Mar 2027"]
    save_on_card(tab, "H2S", "2027-04-15")
    expect dates(tab) == ["15 Apr 2027", "Undo: back to no date"]
  })
}

test "an Undo that reaches the server twice goes back just one change" with test_tabs {
  play(() => {
    (_, anil, _) = begin()
    tab = anil.client.open_tab("/")
    for day in [15, 16, 17, 17] { save_on_card(tab, "H2S", "2027-04-{day}") }
    tab.set_network(each(:lost_reply(1), :repeat(5s)))
    tab.click("Undo: back to 16 Apr 2027, for H2S")
    wait(1m)
    expect dates(tab) == ["16 Apr 2027"]
  })
}

test "an Undo that another phone has overtaken changes nothing, and the card catches up"
    with test_tabs {
  play(() => {
    (_, anil, h2s) = begin()
    tab = anil.client.open_tab("/")
    save_on_card(tab, "H2S", "2027-04-15")
    save_on_card(tab, "H2S", "2027-05-15")
    tab.set_network(:offline)
    save_on_card(anil.client.open_tab("/", browser: "phone"), "H2S", "2027-06-15")
    tab.click("Undo: back to 15 Apr 2027, for H2S")
    tab.set_network(:ok)
    wait(5s)
    expect anil.declared(h2s).expires_on == date("2027-06-15")
    expect dates(tab) == ["15 Jun 2027", "Undo: back to 15 May 2027"]
    tab.click("Undo: back to 15 May 2027, for H2S")
    expect dates(tab) == ["15 May 2027"]
  })
}

test "a coordinator has no Undo, and their send-back ends the worker's" with test_tabs {
  play(() => {
    (admin, anil, h2s) = begin()
    tab = anil.client.open_tab("/")
    save_on_card(tab, "H2S", "2027-04-15")
    save_on_card(tab, "H2S", "2072-04-15")
    expect dates(admin.open_tab("/crew/{anil.id}")) == ["15 Apr 2072"]
    tab.set_network(:offline)
    send_back(admin, anil, h2s, "Wrong year")
    tab.click("Undo: back to 15 Apr 2027, for H2S")
    tab.set_network(:ok)
    wait(5s)
    expect tab.is_visible("That change can no longer be undone.")
    expect dates(tab) == ["15 Apr 2072"] and tab.texts(css(".paper .badge")) == ["Sent back"]
    save_on_card(tab, "H2S", "2072-04-15")
    expect dates(tab) == ["15 Apr 2072"] and tab.texts(css(".paper .badge")) == ["Not verified"]
  })
}

test "undoing one date puts both courses back, and leaves the other's offer" with test_tabs {
  play(() => {
    admin = signed_in("admin")
    anil = hired(admin, "anil")
    _ = (required(admin, "Rigging", 10), required(admin, "Well Control", 5))
    tab = anil.client.open_tab("/")
    for name in ["Rigging", "Well Control"] { save_on_card(tab, name, "2027-04-15") }
    both: List<Text> = ["Well Control 5–9 Mar 2027", "Rigging 28 Mar – 6 Apr 2027"]
    expect suggested(anil) == both
    save_on_card(tab, "Rigging", "2031-04-15")
    expect suggested(anil)[0] == "Well Control 2–6 Apr 2027"
    tab.click("Undo: back to 15 Apr 2027, for Rigging")
    expect suggested(anil) == both and chased_courses(admin, :quarter) == both
    expect dates(tab) == ["15 Apr 2027", "Undo: back to no date", "15 Apr 2027"]
    expect tab.is_visible("Undo: back to no date, for Well Control")
  })
}

test "the card says if the date that it leads to will have to be verified again" with test_tabs {
  play(() => {
    admin = signed_in("admin")
    anil = hired(admin, "anil")
    _ = verified_to(admin, anil, "H2S", 3, "2027-04-15")
    tab = anil.client.open_tab("/")
    save_on_card(tab, "H2S", "2072-04-15")
    expect tab.is_visible("That date will have to be verified again.")
    save_on_card(tab, "H2S", "2031-04-15")
    expect not tab.is_visible("That date will have to be verified again.")
  })
}

test "a finished course that comes back asks for its new date again, and chooses last"
    with test_tabs {
  play(() => {
    admin = signed_in("admin")
    anil = hired(admin, "anil")
    anil.book(verified_to(admin, anil, "BOSIET", 4, "2027-03-15"), "2027-03-01")
    _ = verified_to(admin, anil, "Medical", 3, "2027-03-15")
    wait(96h)
    tab = anil.client.open_tab("/")
    save_on_card(tab, "BOSIET", "2031-03-04")
    expect tab.is_visible("I've booked a course for BOSIET")
    tab.click("Undo: back to 15 Mar 2027, for BOSIET")
    expect tab.texts(css("[aria-label=BOSIET] :is(.badge, .alert, .expiry .figure)")) == [
      "Not verified",
      "Your course of 1–4 Mar 2027 is over. Please enter your new expiry date.",
      "15 Mar 2027",
    ]
    expect tab.texts(css("[aria-label=Medical] .renewal dd"))
      == ["5–9 Mar 2027", "Take the 3-day course on 7–9 Mar 2027."]
    expect read_page(admin, "/chasing", ":is(.certificate, .due, .follow-up) > *") == [
      "BOSIET",
      "Expires 15 Mar 2027, not verified",
      "None left",
      "First that fits: 24–27 Mar 2027",
      "Other courses leave it none in time",
      "Course over, new date needed",
      "1–4 Mar 2027",
      "Remind",
      "Medical",
      "Expires 15 Mar 2027",
      "5–9 Mar 2027",
      "Course 7–9 Mar 2027",
      "Remind",
    ]
  })
}
