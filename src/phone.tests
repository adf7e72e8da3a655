// What's on the screen of a phone, as Chromium lays it out.
import test_tabs { BrowserTab, css }
import server/scenarios { TestClient }
import ./account { signed_in }
import ./certificates { Certificate }
import ./crew { Posting }
import ./helpers { Hand, amend, hired, post, posting, required, save_on_card, send_back, verify }
import ./main { play }
import ./people { invited }

with scenarios, test_tabs

const width = 390
const height = 800

fn on_phone(client: TestClient, address: Str) -> BrowserTab {
  tab = client.open_tab(address)
  tab.resize(width, height)
  tab
}

// ## After a Save or an Undo

const names: List<Text> = ["H2S", "BOSIET", "Rigging", "Medical", "Crane", "Diving"]

// Anil's dates for those are the 15th of April, of May and so on.
fn with_six_dates(admin: TestClient) -> Hand {
  anil = hired(admin, "anil")
  for i, name in names { anil.declare(required(admin, name, 3), "2027-0{4 + i}-15") }
  anil
}

// The card's name, its date and its Undo, leaving out whatever is off the screen or under the bar.
fn in_sight(tab: BrowserTab, name: Str, bottom: Int = height) -> List<Text> {
  parts = css("[aria-label={name}] :is(h3, .expiry .figure, .expiry input, .undo button)")
  (bar, texts) = (tab.bounding_box(css(".shell > header")), tab.texts(parts))
  var seen = List<Text>()
  for i, box in tab.bounding_boxes(parts) {
    if box.y >= max(0.0, bar.y + bar.height) and box.y + box.height <= F64(bottom) {
      seen.push(texts[i])
    }
  }

  seen
}

test "a slip in the year stays in sight with its Undo, and so does the date that comes back" {
  play(() => {
    tab = on_phone(with_six_dates(signed_in("admin")).client, "/")
    save_on_card(tab, "H2S", "2072-04-15")
    expect in_sight(tab, "H2S") == ["H2S", "15 Apr 2072", "Undo: back to 15 Apr 2027"]
    expect tab.texts(css(".paper h3")) == names[1..] + names[..1]
    tab.click("Undo: back to 15 Apr 2027, for H2S")
    expect in_sight(tab, "H2S") == ["H2S", "15 Apr 2027"]
    expect tab.texts(css(".paper h3")) == names
  })
}

test "wherever a Save or an Undo sends a card, it stays in sight" {
  play(() => {
    admin = signed_in("admin")
    (anil, _) = (with_six_dates(admin), required(admin, "Undated", 3))
    (name, was) = each(
      ("H2S", "15 Apr 2027"),
      ("Medical", "15 Jul 2027"),
      ("Diving", "15 Sep 2027"),
      ("Undated", ""),
    )
    year = each(2007, 2027, 2072)
    undo = "Undo: back to {if was.is_empty() { "no date" } else { was }}"
    tab = on_phone(anil.client, "/")
    save_on_card(tab, name, "{year}-07-16")
    expect in_sight(tab, name) == [name, "16 Jul {year}", undo]
    tab.click("{undo}, for {name}")
    expect in_sight(tab, name) == [name, was]
  })
}

test "a card that's taller than the screen shows its top" {
  play(() => {
    admin = signed_in("admin")
    anil = with_six_dates(admin)
    amend(admin, anil.papers().papers[0].certificate_id, (edit it) => {
      it.advice = "WORDY ".repeat(50)
    })

    tab = anil.client.open_tab("/")
    tab.resize(width, 400)
    save_on_card(tab, "H2S", "2072-04-15")
    tab.click("Undo: back to 15 Apr 2027, for H2S")
    expect in_sight(tab, "H2S", bottom: 400) == ["H2S", "15 Apr 2027"]
  })
}

// ## Long words

const link =
  "https://forms.example.com/d/e/1FAIpQLSdXk3v9QmT7bN2cR8wY5zL0aH4uJ6eP1sG3fK9xV7nB2mC8qA/viewform"

// Checks that nothing lies beyond either side of the screen, or is cut off by what it's in.
fn check_fits(tab: BrowserTab) {
  expect not tab.overflows_horizontally(
    css("html, .card, dialog, button, tbody tr > :not(:has(button))")
  )
  boxes = tab.bounding_boxes(css("button, .button, .card, dialog, :is(.card, dialog, tbody) *"))
  expect boxes.filter(it => it.x < 0.0 or it.x + it.width > F64(width)) == []
}

test "a long link, reason or name leaves all of the card on the screen" {
  play(() => {
    admin = signed_in("admin")
    anil = hired(admin, "anil")
    place = each("advice", "reason", "name")
    name = if place == "name" { "W".repeat(80) } else { "H2S" }
    id = required(admin, name, 3)
    anil.declare(id, "2027-04-15")
    if place == "advice" {
      amend(admin, id, (edit it) => { it.advice = link })
    }

    if place == "reason" { send_back(admin, anil, id, link) }

    tab = on_phone(anil.client, "/")
    expect tab.has_text(css(".paper"), if place == "name" { name } else { link })
    check_fits(tab)
    tab.click("I've booked a course for {name}")
    check_fits(tab)
    check_fits(on_phone(admin, "/crew/{anil.id}"))
  })
}

fn one_word(size: Size, last: Str = "W") -> Text { "W".repeat(size - 1) + last }

// Fills each text that anyone can type with the longest word that it takes. The worker has a held
// date, one that's sent back and one that's verified, and a newcomer waits for a rotation.
fn with_longest_words(admin: TestClient) -> Hand {
  coordinator = invited("cora", :coordinator, called: one_word(100, "c")).0
  (client, id) = invited("anil", called: one_word(100, "a"))
  anil = Hand { client, id }
  post(admin, id, Posting {
    ..posting("2027-03-10", [(2, 2)]),
    position: one_word(80),
    installation: one_word(80),
  })

  admin.send(Server.people.invite(one_word(100), "{"w".repeat(64)}@example.com", :worker))
  ids = ["1", "2", "3", "4"].map(last => {
    admin.send(Server.certificates.add(Certificate {
      name: one_word(80, last),
      course_days: 1,
      advice: one_word(300),
      is_for_everyone: last != "4",
    }))
  })

  for it in ids[..3] { anil.declare(it, "2027-04-15") }
  for it in ids[..2] { send_back(coordinator, anil, it, one_word(300)) }
  anil.declare(ids[0], "2031-04-15")
  verify(coordinator, anil, ids[2])
  anil
}

test "every screen and dialog fits, whatever has been typed" {
  set_time_limit(2m)
  play(() => {
    admin = signed_in("admin")
    anil = with_longest_words(admin)
    (name, subject) = (one_word(80, "1"), "{one_word(100, "a")}'s {one_word(80, "1")}")
    own = on_phone(anil.client, "/")
    own.click("I've booked a course for {name}")
    check_fits(own)

    tab = on_phone(admin, "/")
    for (address, button) in [
      ("/chasing", "Send back {subject}"),
      ("/verify", "Send back {subject}"),
      ("/crew", "Invite a worker"),
      ("/crew/{anil.id}", "Send back {subject}"),
      ("/crew/{anil.id}/rotation", "Take off the crew"),
      ("/certificates", "Edit {name}"),
      ("/certificates", "Remove {name}"),
      ("/people", "Actions for anil@example.com"),
      ("/chasing", "Verify {subject}"),
    ] {
      tab.visit(address)
      check_fits(tab)
      tab.click(button)
      check_fits(tab)
    }
  })
}

test "held sideways, a phone keeps the buttons beside a long name or address" {
  play(() => {
    admin = signed_in("admin")
    for tab in [with_longest_words(admin).client.open_tab("/"), admin.open_tab("/people")] {
      tab.resize(height, width)
      expect tab.bounding_boxes(css("button")).all(it => it.x + it.width <= F64(height))
    }
  })
}
