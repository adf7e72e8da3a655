import calls { Seen }
import error
import tasks
import test_tabs { css }
import server/saved_state
import server/scenarios {
  PeerResponse, TestClient, checkpoint, kill, last_as_reply, main_host, set_peer, start, wait,
}
import ../share/days { day }
import ./account { signed_in }
import ./helpers {
  hired, mailed_reminder, post, posting, read_page, required, send_back, verified_to, verify,
}
import ./main { play }
import ./papers { Paper }
import ./people { invited }

with scenarios

test "a reminder mails the worker their dates, and is noted on the list" with test_tabs {
  play(() => {
    admin = signed_in("admin")
    (ann, bosiet) = (hired(admin, "ann"), required(admin, "BOSIET", 3))
    ann.declare(bosiet, "2027-04-19")
    (tab, since) = (admin.open_tab("/chasing"), checkpoint())
    tab.set_network(each(:ok, :lost_reply(1)))
    tab.click("Remind ann about BOSIET")
    wait(45s)
    expect tab.texts(css(".follow-up > *")) == ["Reminded today"]
    mails = since.outgoing_calls("MAIL ann@example.com")
    expect mails.size == 1
    text = last_as_reply(mails).body
    expect text.contains(
      "Its expiry date is 19 Apr 2027, so it doesn't cover your hitch of 7–20 Apr 2027."
    )
    expect text.contains("is 24 Mar – 6 Apr 2027. Take the 3-day course on 4–6 Apr 2027.")

    ann.declare(bosiet, "2031-04-19")
    expect ann.paper(bosiet).reminded_on is none
  })
}

test "two coordinators who remind at once send one mail, and another can go the next day" {
  play(() => {
    coordinators = [signed_in("admin"), invited("cora", :coordinator).0]
    (ann, bosiet) = (hired(coordinators[0], "ann"), required(coordinators[0], "BOSIET", 3))
    (reminding, since) = (Server.reminders.send(ann.id, bosiet), checkpoint())
    replies = tasks.map_index(2, i => coordinators[i].post_call(reminding))
    expect replies.count(reply => reply.contains("already been reminded")) == 1
    wait(24h)
    expect since.outgoing_calls("MAIL ann@example.com").size == 1
    coordinators[1].send(reminding)
    expect ann.client.send(reminding) fails e and e.kind is :forbidden
  })
}

test "a page that's left open overnight moves on to the next day" with test_tabs {
  play(() => {
    admin = signed_in("admin")
    (ann, bosiet) = (hired(admin, "ann", "2027-03-04"), required(admin, "BOSIET", 3))
    admin.send(Server.reminders.send(ann.id, bosiet))
    wait(18h + 55m)
    tab = admin.open_tab("/chasing")
    expect tab.texts(css(".due strong")) == ["1–3 Mar 2027"]
    wait(11m)
    expect tab.texts(css(".due strong")) == ["None left"]
    expect tab.texts(css(".follow-up > *")) == ["Remind", "Reminded 1 Mar 2027"]
  })
}

test "a reminder goes to one worker about one certificate, once a day even if it was sent back" {
  play(() => {
    admin = signed_in("admin")
    (ann, bo) = (hired(admin, "ann"), hired(admin, "bo"))
    (bosiet, medical) = (required(admin, "BOSIET", 3), required(admin, "Medical", 1))
    bo.declare(medical, "2028-01-01")
    send_back(admin, bo, medical, "Wrong year")
    since = checkpoint()
    text = mailed_reminder(admin, bo, medical)
    expect admin.send(Server.reminders.send(bo.id, medical)) fails e
      and e.message == "bo has already been reminded of that today."

    wait(1m)
    expect since.outgoing_calls("MAIL bo@example.com").size == 1
    expect since.outgoing_calls("MAIL ann@example.com").is_empty()
    expect text.contains("reminding you about your Medical")
    expect text.contains("We need its expiry date from you.")
    expect bo.paper(bosiet).reminded_on is none and ann.paper(medical).reminded_on is none
  })
}

test "asking for a date doesn't count as a reminder once that date is sent back" {
  play(() => {
    admin = signed_in("admin")
    (ann, bosiet) = (hired(admin, "ann"), required(admin, "BOSIET", 3))
    admin.send(Server.reminders.send(ann.id, bosiet))
    ann.declare(bosiet, "2030-03-15")
    send_back(admin, ann, bosiet, "Wrong year")
    expect ann.paper(bosiet).reminded_on is none
    admin.send(Server.reminders.send(ann.id, bosiet))
  })
}

test "nobody is mailed a waiting date that the chasing list doesn't go by" {
  play(() => {
    admin = signed_in("admin")
    (ann, bosiet) = (hired(admin, "ann"), required(admin, "BOSIET", 3))
    ann.declare(bosiet, "2027-04-15")
    verify(admin, ann, bosiet)
    ann.declare(bosiet, "2031-04-15")
    since = checkpoint()
    expect admin.send(Server.reminders.send(ann.id, bosiet)) fails e
      and e.message == "ann has a date waiting. Verify it or send it back first."
    wait(1m)
    expect since.outgoing_calls("MAIL ann@example.com").is_empty()
  })
}

test "a reminder goes by the rotation that's in force on each day" {
  play(() => {
    admin = signed_in("admin")
    (ann, bosiet) = (hired(admin, "ann"), required(admin, "BOSIET", 3))
    ann.declare(bosiet, "2027-05-31")
    post(admin, ann.id, posting("2027-05-19", [(3, 3)]), revision: :new_rotation)
    text = mailed_reminder(admin, ann, bosiet)
    expect text.contains("hitch of 5 May – 8 Jun 2027.") and text.contains("on 2–4 May 2027.")
  })
}

test "a reminder says who sent it and when, and that no course fits any break" {
  play(() => {
    admin = signed_in("admin")
    anil = hired(admin, "anil")
    diving = verified_to(admin, anil, "Diving", 15, "2027-04-15")
    expect mailed_reminder(admin, anil, diving).lines().filter(it => not it.is_blank()) == [
      "Admin is reminding you about your Diving. As of 1 Mar 2027:",
      "Its expiry date is 15 Apr 2027, so it doesn't cover your hitch of 7–20 Apr 2027.",
      "No course fits any break, so please get in touch.",
      "See your papers at https://app.example",
    ]
  })
}

type Step = remind | declare(is_later: Bool) | verify | send_back

test "a worker is shown as reminded only of what they have to do now" (steps: [Step; 12]) {
  set_time_limit(2m)
  play(() => {
    admin = signed_in("admin")
    (ann, bosiet) = (hired(admin, "ann"), required(admin, "BOSIET", 3))
    var to_do = "give a date", last_mailed = ""

    // A date is held if it's later than this, which is empty after a send-back.
    var accepted = "2099-12-31", is_held = false
    for i, step in steps {
      declared = ann.paper(bosiet).declared
      match step {
        :remind => {
          reply = admin.post_call(Server.reminders.send(ann.id, bosiet))
          expect reply.contains("has a date waiting") == is_held
          expect reply.contains("already been reminded") == (not is_held and last_mailed == to_do)
          if not is_held { last_mailed = copy to_do }
        }
        :declare(is_later) => {
          expires_on = if is_later { "2031-01-01" } else { "2028-01-01" }
          ann.declare(bosiet, expires_on)
          to_do = "renew by {expires_on}"
          is_held = expires_on > accepted
        }
        :verify => if declared is some(shown) {
          verify(admin, ann, bosiet)
          to_do = "renew by {shown.expires_on}"
          (accepted, is_held) = ("{shown.expires_on}", false)
        }
        :send_back => if declared is not none {
          send_back(admin, ann, bosiet, "Mistake {i}")
          to_do = "mend mistake {i}"
          (accepted, is_held) = ("", false)
        }
      }

      expect (ann.paper(bosiet).reminded_on is not none) == (last_mailed == to_do)
    }
  })
}

test "a reminder waits for the mail relay, unless its worker is disabled meanwhile" {
  play(() => {
    admin = signed_in("admin")
    (ann, bo, bosiet) = (hired(admin, "ann"), hired(admin, "bo"), required(admin, "BOSIET", 3))
    set_peer("smtp", :down)
    for id in [copy ann.id, copy bo.id] { admin.send(Server.reminders.send(id, bosiet)) }
    wait(5s)
    admin.send(Server.people.set_disabled(bo.id, true))
    since = checkpoint()
    set_peer("smtp", :ok)
    wait(1h)
    expect since.outgoing_calls("MAIL ann@example.com").size == 1
    expect since.outgoing_calls("MAIL bo@example.com").is_empty()
  })
}

// ## Reminders that fail

fn follow_ups(admin: TestClient) -> List<Text> { read_page(admin, "/chasing", ".follow-up > *") }

test "a reminder that the relay refuses says so, and can be sent again that day" with test_tabs {
  play(() => {
    admin = signed_in("admin")
    (anil, h2s) = (hired(admin, "anil"), required(admin, "H2S", 3))
    set_peer("smtp", :status(550))
    tab = admin.open_tab("/chasing")
    tab.click("Remind anil about H2S")
    wait(10s)
    expect tab.texts(css(".follow-up > *")) == ["Remind", "Reminder not sent, 1 Mar 2027"]
    kill()
    start([])
    tab.reload()
    expect tab.texts(css(".follow-up > *")) == ["Remind", "Reminder not sent, 1 Mar 2027"]

    set_peer("smtp", :ok)
    since = checkpoint()
    tab.click("Remind anil about H2S")
    wait(1h)
    expect since.outgoing_calls("MAIL anil@example.com").size == 1
    expect tab.texts(css(".follow-up > *")) == ["Reminded today"]
    expect admin.send(Server.reminders.send(anil.id, h2s)) fails e
      and e.message == "anil has already been reminded of that today."
  })
}

test "a failure is hidden while a course is booked in time, and goes with a send-back"
    with test_tabs {
  play(() => {
    admin = signed_in("admin")
    anil = hired(admin, "anil")
    h2s = verified_to(admin, anil, "H2S", 3, "2027-04-15")
    set_peer("smtp", :status(550))
    admin.send(Server.reminders.send(anil.id, h2s))
    wait(10s)
    anil.book(h2s, "2027-04-04")
    expect follow_ups(admin) == ["Booked in time", "4–6 Apr 2027"]
    anil.cancel(h2s)
    expect follow_ups(admin) == ["Remind", "Reminder not sent, 1 Mar 2027"]
    send_back(admin, anil, h2s, "Wrong year")
    expect follow_ups(admin) == ["Remind"]
  })
}

test "a reminder that's still being tried counts as sent" with test_tabs {
  play(() => {
    admin = signed_in("admin")
    (anil, h2s, since) = (hired(admin, "anil"), required(admin, "H2S", 3), checkpoint())
    set_peer("smtp", :down)
    admin.send(Server.reminders.send(anil.id, h2s))
    for minute in 0..15 {
      if minute == 4 { set_peer("smtp", :ok) }
      expect follow_ups(admin) == ["Reminded today"]
      wait(1m)
    }

    expect since.outgoing_calls("MAIL anil@example.com").size == 1
  })
}

type Relay = working | refusing | deferring | down | hung | dropping

table response(relay: Relay) -> PeerResponse {
  :working   => :ok
  :refusing  => :status(550)
  :deferring => :status(451)
  :down      => :down
  :hung      => :stall
  :dropping  => :drop
}

test "a reminder that's given up says so, unless a newer one has taken its place" with test_tabs {
  set_time_limit(2m)
  play(() => {
    admin = signed_in("admin")
    (anil, h2s) = (hired(admin, "anil"), required(admin, "H2S", 3))
    set_peer("smtp", response(each(:deferring, :down, :hung, :dropping)))
    admin.send(Server.reminders.send(anil.id, h2s))
    admin.send(Server.reminders.send(anil.id, required(admin, "Medical", 1)))
    wait(48h)
    admin.send(Server.reminders.send(anil.id, h2s))
    wait(48h)
    expect follow_ups(admin)
      == ["Remind", "Reminder not sent, 1 Mar 2027", "Remind", "Reminded 3 Mar 2027"]
    wait(48h)
    expect follow_ups(admin).has("Reminder not sent, 3 Mar 2027")
  })
}

test "a reminder that's dropped while its worker is disabled says so on their return"
    with test_tabs {
  play(() => {
    admin = signed_in("admin")
    (anil, h2s) = (hired(admin, "anil"), required(admin, "H2S", 3))
    set_peer("smtp", :down)
    admin.send(Server.reminders.send(anil.id, h2s))
    admin.send(Server.people.set_disabled(anil.id, true))
    wait(1m)
    admin.send(Server.people.set_disabled(anil.id, false))
    post(admin, anil.id, posting("2027-03-10", [(2, 2)]))
    expect follow_ups(admin) == ["Remind", "Reminder not sent, 1 Mar 2027"]
  })
}

type Event = remind | set_relay(Relay) | two_days | restart | new_date
type Fate = being_tried | taken | failed

test "a line says what became of its latest reminder" (at_first: Relay, events: [Event; 8]) {
  set_time_limit(2m)
  play(() => {
    admin = signed_in("admin")
    (anil, h2s) = (hired(admin, "anil"), required(admin, "H2S", 1))
    var relay = at_first, today = 1, sent_on = 0
    var fate: Fate? = none
    opening: List<Event> = [:set_relay(at_first), :remind]
    for i, event in opening + events[..] {
      match event {
        :remind => {
          is_repeat = sent_on == today and fate is some(:being_tried | :taken)
          reply = admin.post_call(Server.reminders.send(anil.id, h2s))
          expect reply.contains("already been reminded") == is_repeat
          if not is_repeat { (sent_on, fate) = (today, some(:being_tried)) }
        }
        :set_relay(it) => {
          relay = it
          set_peer("smtp", response(it), optional: true)
        }
        :two_days => {
          wait(48h, jumps: 10)
          today += 2
        }
        :restart => {
          kill()
          start([])
        }
        :new_date => {
          anil.declare(h2s, "2027-04-{10 + i}")
          fate = none
        }
      }

      wait(30m, jumps: 10)  // long enough for another try
      if fate is some(:being_tried) {
        if relay is :working { fate = some(:taken) }
        if relay is :refusing or today - sent_on > 3 { fate = some(:failed) }
      }

      Paper { reminded_on, not_sent_on, .. } = anil.paper(h2s)
      date = some(day("2027-02-28") + sent_on)
      expect reminded_on == if fate is some(:being_tried | :taken) { date } else { none }
      expect not_sent_on == if fate is some(:failed) { date } else { none }
    }
  })
}

// ## Older data

test "a reminder that an earlier release gave up is marked when the server starts" {
  play(() => {
    admin = signed_in("admin")
    (anil, h2s) = (hired(admin, "anil"), required(admin, "H2S", 3))
    set_peer("smtp", :down)
    admin.send(Server.reminders.send(anil.id, h2s))
    wait(1s)
    kill()
    main_host().run_function(() => {
      with saved_state.Store = database.open(state.store_options) {
        tasks.limit_waits(1m, () => {
          Letters {}.run_calls(database, :one_peer, _ => fail jobs.give_up(error.other("refused")))
        })
      }
    })

    start([])
    wait(1s)
    expect anil.paper(h2s).not_sent_on == day("2027-03-01") and anil.paper(h2s).reminded_on is none
  })
}

test "a letter with no id marks just the reminder with none that was saved at its time" {
  (earlier, later) = (Moment.epoch(), Moment.epoch() + 1ms)
  var db = State {}
  for (certificate_id, id, at) in [("a", "newer", later), ("b", "", earlier), ("c", "", later)] {
    db.reminders.put(("anil", certificate_id), Private("anil", Reminder { at, expiry: none, id }))
  }

  var expected = copy db
  failed = Reminder { at: later, expiry: none, has_failed: true }
  expected.reminders.put(("anil", "c"), Private("anil", failed))
  mark_failed(edit db, "anil", Identity("", later))
  expect db.reminders.all().values() == expected.reminders.all().values()
}
