import test_tabs { css }
import server/scenarios { TestClient, becomes_true, kill, start, wait }
import ../share/days
import ../share/wording
import ./account { signed_in }
import ./helpers { Hand, amend, hired, post, posting, required, send_back, verified_to, verify }
import ./main { play }
import ./people { invited }
import ./bookings

with scenarios

// The order of these last breaks isn't that of the names, the expiry dates or the hitches.
fn hire_crew(admin: TestClient) {
  bosiet = required(admin, "BOSIET", 3)
  for (name, starts_on, weeks, expires_on) in [
    ("ann", "2027-03-10", 2, "2027-04-19"),
    ("bo", "2027-02-17", 4, "2027-05-05"),
    ("cy", "2027-02-24", 2, "2027-02-28"),
    ("di", "2027-03-10", 2, "2027-06-30"),
  ] {
    hand = hired(admin, name, starts_on, [(weeks, weeks)])
    hand.declare(bosiet, expires_on)
    if name != "bo" { verify(admin, hand, bosiet) }
  }

  _ = hired(admin, "ed", "2027-03-08")
}

test "the list is in the order of last breaks, after those who have none" with test_tabs {
  play(() => {
    admin = signed_in("admin")
    hire_crew(admin)
    tab = admin.open_tab("/")
    expect tab.address() == "/chasing"
    expect tab.texts(css("tbody .name")) == ["cy", "ed", "bo", "ann"]
    expect tab.texts(css("tbody .name + small")) == List.filled(4, Text("Cassia B"))
    expect tab.texts(css(".due strong"))
      == ["None left", "1–7 Mar 2027", "17 Mar – 13 Apr 2027", "24 Mar – 6 Apr 2027"]
    expect tab.texts(css(".due small")) == [
      "First that fits: 10–12 Mar 2027",
      "Course 5–7 Mar 2027",
      "Course 11–13 Apr 2027",
      "Course 4–6 Apr 2027",
    ]
    expect tab.texts(css(".certificate small")) == [
      "Expired 28 Feb 2027",
      "No date yet",
      "Expires 5 May 2027, not verified",
      "Expires 19 Apr 2027",
    ]
    expect tab.texts(css(".at-risk span"))
      == ["24 Feb – 9 Mar 2027", "8–21 Mar 2027", "14 Apr – 11 May 2027", "7–20 Apr 2027"]
    expect tab.texts(css(".at-risk small"))
      == ["under way", "in 7 days", "in 44 days", "in 37 days"]
    expect tab.texts(css(".stats dd")) == ["2 of 5", "1", "1", "0"]

    tab.click("1 year")
    expect tab.texts(css("tbody .name")) == ["cy", "ed", "bo", "ann", "di"]
  })
}

test "a break on the horizon's last day is listed, and one a day later isn't" {
  play(() => {
    admin = signed_in("admin")
    bosiet = required(admin, "BOSIET", 3)
    hired(admin, "ann", "2027-03-17").declare(bosiet, "2027-04-15")
    hired(admin, "bo", "2027-03-18").declare(bosiet, "2027-04-15")
    expect admin.send(Server.chasing.list(:month)).chases.map(it => it.worker) == ["ann"]
    expect admin.send(Server.chasing.list(:unlimited)).chases.map(it => it.worker) == ["ann", "bo"]
  })
}

test "of two in the same break, the one whose course has to start sooner comes first" {
  play(() => {
    admin = signed_in("admin")
    _ = (hired(admin, "ann"), required(admin, "Medical", 1), required(admin, "BOSIET", 5))
    expect admin.send(Server.chasing.list(:unlimited)).chases.map(it => it.paper.certificate.name)
      == ["Medical", "BOSIET"]
  })
}

test "of two with no break left, the one whose hitch is sooner comes first" {
  play(() => {
    admin = signed_in("admin")
    _ = (hired(admin, "ann", "2027-03-03"), hired(admin, "bo", "2027-03-02"))
    _ = required(admin, "BOSIET", 3)
    expect admin.send(Server.chasing.list(:month)).chases.map(it => it.worker) == ["bo", "ann"]
  })
}

test "a certificate with no date is listed, even if no break is left and the hitch is far off" {
  play(() => {
    admin = signed_in("admin")
    _ = (hired(admin, "ann", "2027-04-05"), required(admin, "Diving", 40))
    expect admin.send(Server.chasing.list(:month)).chases.map(it => it.worker) == ["ann"]
  })
}

test "a renewal stays listed once its last break has passed, below those that are due" {
  play(() => {
    admin = signed_in("admin")

    // Her only break of 20 days is this one, and the hitch that's at risk isn't until September.
    ann = hired(admin, "ann", "2027-03-21")
    ann.declare(required(admin, "Diving", 20), "2027-09-01")
    ann.declare(required(admin, "Medical", 1), "2027-04-20")
    expect chased_names(admin, :quarter) == ["Diving", "Medical"]
    wait(24h)
    expect chased_names(admin, :quarter) == ["Medical", "Diving"]
    expect chased_names(admin, :year) == ["Diving", "Medical"]
  })
}

fn chased_names(admin: TestClient, horizon: Horizon) -> List<Text> {
  admin.send(Server.chasing.list(horizon)).chases.map(it => Text(it.paper.certificate.name))
}

test "a new coordinator is told how to begin, and a worker is kept out" with test_tabs {
  play(() => {
    admin = signed_in("admin")
    tab = admin.open_tab("/")
    expect tab.is_visible("Two steps to set up")
    ann = hired(admin, "ann")
    tab.reload()
    expect tab.is_visible("Nobody to chase")
    expect ann.client.send(Server.chasing.list(:unlimited)) fails e and e.kind is :forbidden
  })
}

// ## While a date waits to be verified

fn last_breaks(admin: TestClient) -> List<Text> {
  admin.send(Server.chasing.list(:month)).chases
    .map(it => it.paper.plan.renewal.map(last => wording.span(last.leave)) else "None left")
}

test "a later date doesn't take a worker off the list until it's verified" {
  play(() => {
    admin = signed_in("admin")
    (anil, h2s) = (hired(admin, "anil"), required(admin, "H2S", 3))
    anil.declare(h2s, "2027-04-15")
    verify(admin, anil, h2s)
    anil.declare(h2s, "2032-04-15")
    anil.declare(h2s, "2031-04-15")
    expect last_breaks(admin) == ["24 Mar – 6 Apr 2027"]
    expect anil.papers().readiness is :unverified
    expect wording.span(anil.paper(h2s).plan.hitch) == "30 Apr – 13 May 2031"

    anil.declare(h2s, "2027-03-20")
    expect last_breaks(admin) == ["1–9 Mar 2027"]
    anil.declare(h2s, "2031-04-15")
    expect last_breaks(admin) == ["24 Mar – 6 Apr 2027"]
    verify(admin, anil, h2s)
    expect last_breaks(admin).is_empty()
  })
}

test "saving a date that was sent back doesn't take a worker off the list" {
  play(() => {
    admin = signed_in("admin")
    (anil, h2s) = (hired(admin, "anil"), required(admin, "H2S", 3))
    anil.declare(h2s, "2031-04-15")
    expect last_breaks(admin).is_empty()
    send_back(admin, anil, h2s, "The card says 2027")
    anil.declare(h2s, "2031-04-15")
    kill()
    start([])
    expect last_breaks(admin) == ["1–9 Mar 2027"]
    expect admin.send(Server.chasing.list(:month)).chases
        .map(it => wording.span(it.paper.plan.hitch))
      == ["10–23 Mar 2027"]
  })
}

test "a held line shows the waiting date, and offers a decision in place of Remind" with test_tabs {
  play(() => {
    admin = signed_in("admin")
    (anil, h2s) = (hired(admin, "anil"), required(admin, "H2S", 3))
    anil.declare(h2s, "2027-04-15")
    verify(admin, anil, h2s)
    anil.declare(h2s, "2031-04-15")
    tab = admin.open_tab("/chasing?within=month")
    expect tab.texts(css(".certificate small"))
      == ["15 Apr 2027 was verified", "15 Apr 2031 is waiting"]
    expect tab.texts(css(".due strong, .at-risk span")) == ["24 Mar – 6 Apr 2027", "7–20 Apr 2027"]
    expect tab.texts(css(".follow-up button")) == ["Verify", "Send back"]
    expect tab.texts(css(".stats dd"))[0] == "0 of 1"

    // Neither of these is later than the verified date, so the line goes by what's declared.
    for (expires_on, shown) in [("2027-04-15", "15 Apr 2027"), ("2027-03-20", "20 Mar 2027")] {
      anil.declare(h2s, expires_on)
      expect becomes_true(
        10s,
        () => tab.texts(css(".certificate small")) == ["Expires {shown}, not verified"],
      )
      expect tab.texts(css(".follow-up button")) == ["Remind"]
    }

    anil.declare(h2s, "2031-04-15")
    tab.reload()
    tab.click("Send back anil's H2S")
    tab.type("What's wrong with it?", "The card says 2027")
    tab.click("Send it back")
    expect tab.texts(css(".certificate small, .follow-up button")) == ["Date sent back", "Remind"]
    anil.declare(h2s, "2031-04-15")
    tab.reload()
    expect tab.texts(css(".certificate small"))
      == ["15 Apr 2031 was sent back: The card says 2027", "15 Apr 2031 is waiting"]
    tab.click("Verify anil's H2S")
    expect tab.is_visible("Nobody to chase")
  })
}

test "a held line judges a booking by the hitch that's really at risk" with test_tabs {
  play(() => {
    admin = signed_in("admin")
    (anil, h2s) = (hired(admin, "anil"), required(admin, "H2S", 3))
    anil.declare(h2s, "2027-04-15")
    verify(admin, anil, h2s)
    anil.declare(h2s, "2031-04-15")
    (starts_on, outlook, in_time) =
      each(("2027-04-04", "Booked in time", "1"), ("2027-04-21", "Booked, but too late", "0"))
    anil.book(h2s, starts_on)
    tab = admin.open_tab("/chasing")
    expect tab.texts(css(".follow-up :is(.status, button)")) == [outlook, "Verify", "Send back"]
    expect tab.texts(css(".stats dd"))[3] == in_time
  })
}

test "a coordinator's own held line is left for another to decide" with test_tabs {
  play(() => {
    (admin, (client, id)) = (signed_in("admin"), invited("cora", :coordinator))
    post(admin, id, posting("2027-03-10", [(2, 2)]))
    (cora, h2s) = (Hand { client, id }, required(admin, "H2S", 3))
    cora.declare(h2s, "2031-04-15")
    send_back(admin, cora, h2s, "The card says 2027")
    cora.declare(h2s, "2031-04-15")
    expect cora.client.open_tab("/chasing").texts(css(".follow-up > *"))
      == ["For another coordinator"]
  })
}

type Fortnights = Int where 0 <= it <= 30
type CourseLength = Int where 1 <= it <= 25
type Verdict = verified | sent_back

// In each round the worker declares a date, which a coordinator may then decide on.
test "what a decision puts on the list stays there, whatever the worker declares" (
  course_days: CourseLength,
  rounds: [(Fortnights, Verdict?); 6],
) {
  set_time_limit(2m)
  play(() => {
    admin = signed_in("admin")
    (anil, h2s) =
      (hired(admin, "anil", "2027-03-10", [(2, 1), (2, 3)]), required(admin, "H2S", course_days))
    var promised = List<(Horizon, Day)>()
    for (fortnights, verdict) in rounds {
      anil.declare(h2s, "{days.date_of(anil.papers().today + 14 * fortnights)}")
      for (horizon, by) in promised {
        line = admin.send(Server.chasing.list(horizon)).chases.first()
        expect line is some(it) and (it.paper.plan.renewal is none or it.paper.plan.due() <= by)
      }

      match verdict {
        none => continue
        some(:verified) => verify(admin, anil, h2s)
        some(:sent_back) => send_back(admin, anil, h2s, "Wrong year")
      }

      promised = Horizon.all.filter_map(horizon => {
        admin.send(Server.chasing.list(horizon)).chases
          .first()
          .map(it => (horizon, it.paper.plan.due()))
      })
    }
  })
}

type DaysAhead = Int where 0 <= it <= 70

type Move =
  | declare(is_h2s: Bool, fortnights: Fortnights)
  | book(is_h2s: Bool, days_ahead: DaysAhead)

// Alone, the last course for H2S would be 29 to 31 March, in a break that starts within 30 days.
test "a renewal that's due alone stays listed, whatever else is declared or booked" (
  rigging_days: CourseLength,
  moves: [Move; 6],
) {
  set_time_limit(2m)
  play(() => {
    admin = signed_in("admin")
    anil = hired(admin, "anil")
    (h2s, rigging) =
      (verified_to(admin, anil, "H2S", 3, "2027-04-15"), required(admin, "Rigging", rigging_days))
    amend(admin, h2s, (edit it) => { (it.weekdays, it.paperwork_days) = ([:monday], 6) })
    for move in moves {
      match move {
        :declare(is_h2s, fortnights) => {
          expires_on = days.date_of(days.day("2027-03-01") + 14 * fortnights)
          anil.declare(if is_h2s { h2s } else { rigging }, "{expires_on}")
        }
        :book(is_h2s, days_ahead) => {
          starts_on = days.date("{days.date_of(days.day("2027-03-01") + days_ahead)}")

          // One that's offshore, or is a second for that certificate, is refused.
          _ = anil.client.post_call(
            Server.bookings.book(if is_h2s { h2s } else { rigging }, starts_on)
          )
        }
      }

      expect chased_names(admin, :month).has("H2S")
    }
  })
}
