// What the scenes share. They start on Monday 1 March 2027.
import calls { Edit, Seen }
import test_tabs { BrowserTab, css }
import server/scenarios { TestClient, checkpoint, last_as_reply, wait }
import ../share/days { date }
import ../share/revision { Revision }
import ../share/schedule { rotation }
import ../share/wording
import ./bookings
import ./certificates { Certificate }
import ./chasing { Horizon }
import ./crew { Posting }
import ./declarations { Declared, Offer }
import ./papers { Paper, Papers }
import ./people { invited }
import ./reminders

pub data Hand { client: TestClient, id: Text }

// ## The crew and its certificates

// By default they're offshore 10 to 23 March, 7 to 20 April, 5 to 18 May and so on.
pub fn hired(
  coordinator: TestClient,
  name: Str,
  starts_on: Str = "2027-03-10",
  weeks: [(Int, Int)] = [(2, 2)],
) -> Hand {
  (client, id) = invited(name)
  post(coordinator, id, posting(starts_on, weeks))
  Hand { client, id }
}

// Each pair is the weeks offshore and then ashore.
pub fn posting(starts_on: Str, weeks: [(Int, Int)]) -> Posting {
  Posting { position: "Rigger", installation: "Cassia B", rotation: rotation(starts_on, weeks) }
}

pub fn post(coordinator: TestClient, id: Str, posting: Posting, revision: Revision? = none) {
  was = coordinator.send(Server.crew.one(id)).posting
  _ = coordinator.send(Server.crew.save(id, Edit.of(was, some(posting)), revision))
}

pub fn required(coordinator: TestClient, name: Str, course_days: Int) -> Text {
  coordinator.send(Server.certificates.add(Certificate { name, course_days }))
}

pub fn amend(coordinator: TestClient, certificate_id: Str, change: fn(edit Certificate)) {
  listed = coordinator.send(Server.certificates.list()).first_where(it => it.id == certificate_id)
  was = listed?.certificate else panic("it's listed")
  var now = copy was
  change(edit now)
  _ = coordinator.send(Server.certificates.update(certificate_id, Edit.of(was, now)))
}

// Lists a certificate, for which the worker then has this date verified.
pub fn verified_to(
  coordinator: TestClient,
  hand: Hand,
  name: Str,
  course_days: Int,
  expires_on: Str,
) -> Text {
  id = required(coordinator, name, course_days)
  hand.declare(id, expires_on)
  verify(coordinator, hand, id)
  id
}

// ## A worker's papers

pub fn Hand.papers(self) -> Papers {
  @client.send(Server.papers.mine()) else panic("they're on the crew")
}

pub fn Hand.paper(self, certificate_id: Str) -> Paper {
  @papers().papers.first_where(it => it.certificate_id == certificate_id) else panic("it's needed")
}

// The courses on their own papers, with the most pressing first.
pub fn suggested(hand: Hand) -> List<Text> { courses_in(hand.papers().papers) }

fn courses_in(papers: [Paper]) -> List<Text> {
  papers.filter_map(paper => {
    paper.suggestion.map(it => "{paper.certificate.name} {wording.span(it.course)}")
  })
}

pub fn Hand.declared(self, certificate_id: Str) -> Declared {
  @paper(certificate_id).declared else panic("they've declared it")
}

pub fn Hand.declare(self, certificate_id: Str, expires_on: Str) {
  change = Edit.of(@paper(certificate_id).declared?.expires_on, some(date(expires_on)))
  _ = @client.send(Server.declarations.declare(certificate_id, change))
}

pub fn Hand.offer(self, certificate_id: Str) -> Seen<Offer> {
  Seen.of(@paper(certificate_id).undo else panic("it can be undone"))
}

pub fn Hand.undo(self, certificate_id: Str) {
  @client.send(Server.declarations.undo(certificate_id, @offer(certificate_id)))
}

pub fn Hand.book(self, certificate_id: Str, starts_on: Str) {
  @client.send(Server.bookings.book(certificate_id, date(starts_on)))
}

pub fn Hand.cancel(self, certificate_id: Str) {
  booked = @paper(certificate_id).booked else panic("they've booked it")
  @client.send(Server.bookings.cancel(certificate_id, Seen.of(booked.course)))
}

// ## What a coordinator does

pub fn verify(coordinator: TestClient, hand: Hand, certificate_id: Str) {
  coordinator.send(Server.declarations.verify(Seen.of(hand.declared(certificate_id))))
}

pub fn send_back(coordinator: TestClient, hand: Hand, certificate_id: Str, reason: Str) {
  coordinator.send(Server.declarations.send_back(Seen.of(hand.declared(certificate_id)), reason))
}

// The courses on the chasing list, in its order.
pub fn chased_courses(coordinator: TestClient, horizon: Horizon) -> List<Text> {
  courses_in(coordinator.send(Server.chasing.list(horizon)).chases.map(it => it.paper))
}

// Sends a reminder, and returns the text of the mail that the worker gets.
pub fn mailed_reminder(coordinator: TestClient, hand: Hand, certificate_id: Str) -> Text {
  person = coordinator.send(Server.people.list()).first_where(it => it.id == hand.id)
  since = checkpoint()
  coordinator.send(Server.reminders.send(hand.id, certificate_id))
  wait(1m)
  last_as_reply(since.outgoing_calls("MAIL {person?.email else panic("they're listed")}")).body
}

// ## On the page

// Opens a screen just to read the texts that match a CSS selector.
pub fn read_page(client: TestClient, address: Str, selector: Str) -> List<Text> {
  tab = client.open_tab(address)
  texts = tab.texts(css(selector))
  tab.close()
  texts
}

pub fn save_on_card(tab: BrowserTab, name: Str, expires_on: Str) {
  if tab.is_visible("Change the date of {name}") { tab.click("Change the date of {name}") }
  tab.type("Expiry date of {name}", expires_on)
  tab.click("Save the date of {name}")
}
