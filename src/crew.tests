import tasks
import test_tabs { css }
import server/scenarios { TestClient, kill, start, wait }
import ../share/days
import ../share/schedule { change, rotation }
import ../share/wording
import ./account { signed_in }
import ./certificates { Certificate }
import ./changes
import ./helpers { hired, post, posting, required, verify }
import ./main { play }
import ./people { invited }
import ./overview
import ./reminders
import ./papers
import ./chasing

with scenarios

test "a coordinator enters an uneven rotation, and sees its hitches first" with test_tabs {
  play(() => {
    (admin, (_, id)) = (signed_in("admin"), invited("ann"))
    crane = Certificate { name: "Crane", course_days: 5, is_for_everyone: false }
    crane_id = admin.send(Server.certificates.add(crane))
    tab = admin.open_tab("/crew/{id}/rotation")
    tab.type("Position", "Rigger")
    tab.type("Installation", "Cassia B")
    tab.type("First day offshore", "2027-03-10")
    tab.click("Add a different hitch to the cycle")
    tab.type("Weeks offshore, hitch 2", "1")
    tab.type("Weeks ashore, hitch 2", "3")
    tab.click("Crane")
    expect tab.texts(css(".preview span"))[..3]
      == ["10–23 Mar 2027", "7–13 Apr 2027", "5–18 May 2027"]

    tab.click("Save rotation")
    expect admin.send(Server.crew.one(id)).posting
      == Posting { ..posting("2027-03-10", [(2, 2), (1, 3)]), extra_certificates: [crane_id] }
  })
}

test "a rotation with no shore leave, or a mistyped year, is explained" with test_tabs {
  play(() => {
    (admin, (_, id)) = (signed_in("admin"), invited("ann"))
    post(admin, id, posting("2027-03-10", [(2, 2)]))
    tab = admin.open_tab("/crew/{id}/rotation")
    tab.type("Weeks ashore", "0")
    tab.type("First day offshore", "0027-03-10")
    tab.click("Save rotation")
    expect tab.is_visible("Enter from 1 to 26 weeks.")
    expect tab.is_visible("Enter the year in full.")
    tab.type("First day offshore", "2207-03-10")
    tab.click("Save rotation")
    expect tab.is_visible("Enter a date between the years 2000 and 2099.")
  })
}

test "one coordinator's rotation doesn't overwrite another's unseen" {
  play(() => {
    (admin, (cora, _), (_, id)) =
      (signed_in("admin"), invited("cora", :coordinator), invited("ann"))
    post(cora, id, posting("2027-03-10", [(2, 2)]))
    late = Server.crew.save(id, Edit.of(none, some(posting("2027-03-17", [(1, 1)]))))
    expect admin.send(late) fails e and e.code == "changed_elsewhere"
  })
}

test "a worker can't set their own rotation" {
  play(() => {
    (ann, id) = invited("ann")
    saving = Server.crew.save(id, Edit.of(none, some(posting("2027-03-10", [(1, 26)]))))
    expect ann.send(saving) fails e and e.kind is :forbidden
  })
}

test "a worker leaves the crew when they're taken off it, or disabled" with test_tabs {
  play(() => {
    (admin, (_, id)) = (signed_in("admin"), invited("ann"))
    post(admin, id, posting("2027-03-10", [(2, 2)]))
    tab = admin.open_tab("/crew/{id}/rotation")
    tab.click("Take off the crew")
    tab.click("Take off")
    expect admin.send(Server.crew.one(id)).posting is none

    post(admin, id, posting("2027-03-10", [(2, 2)]))
    admin.send(Server.people.set_disabled(id, true))
    expect admin.send(Server.crew.one(id)).posting is none
    expect post(admin, id, posting("2027-03-10", [(2, 2)])) fails e
      and e.message.contains("disabled")
  })
}

test "a coordinator is warned if a correction drops the hitch that's under way" with test_tabs {
  play(() => {
    (admin, (_, id)) = (signed_in("admin"), invited("ann"))
    post(admin, id, posting("2027-02-24", [(2, 2)]))
    tab = admin.open_tab("/crew/{id}/rotation")
    expect tab.count(css("aside .alert")) == 0
    tab.type("First day offshore", "2027-03-24")
    tab.click("A correction")
    expect tab.has_text(css("aside .ashore-today"), "offshore today, and this one doesn't")
    tab.click("A new rotation")
    expect tab.count(css("aside .alert")) == 0
  })
}

test "withdrawing an invitation takes that person off the crew" with test_tabs {
  play(() => {
    admin = signed_in("admin")
    admin.send(Server.people.invite("ann", "ann@example.com", :worker))
    id = copy (admin.send(Server.people.list()).first_where(it => it.is_invited) else never).id
    post(admin, id, posting("2027-03-10", [(2, 2)]))
    tab = admin.open_tab("/people")
    expect tab.is_visible("Invited")
    tab.click("Actions for ann@example.com")
    tab.click("Withdraw invitation")
    expect admin.send(Server.overview.crew()).members.is_empty()
  })
}

test "a worker who leaves isn't chased, and finds their papers as they were if they come back" {
  play(() => {
    admin = signed_in("admin")
    (ann, bosiet) = (hired(admin, "ann"), required(admin, "BOSIET", 3))
    ann.declare(bosiet, "2027-04-19")
    verify(admin, ann, bosiet)
    ann.book(bosiet, "2027-03-02")
    admin.send(Server.reminders.send(ann.id, bosiet))
    before = admin.send(Server.papers.of_worker(ann.id))
    is_disabled = each(true, false)
    if is_disabled {
      admin.send(Server.people.set_disabled(ann.id, true))
    } else {
      admin.send(Server.crew.remove(Seen.of(admin.send(Server.crew.one(ann.id)))))
    }

    expect admin.send(Server.chasing.list(:unlimited)).chases.is_empty()
    if is_disabled { admin.send(Server.people.set_disabled(ann.id, false)) }
    post(admin, ann.id, posting("2027-03-10", [(2, 2)]))
    expect admin.send(Server.papers.of_worker(ann.id)) == before
  })
}

test "nobody is taken off the crew by a coordinator who hasn't seen their new rotation" {
  play(() => {
    admin = signed_in("admin")
    ann = hired(admin, "ann")
    seen = Seen.of(admin.send(Server.crew.one(ann.id)))
    post(admin, ann.id, posting("2027-03-17", [(2, 2)]), revision: :correction)
    expect admin.send(Server.crew.remove(seen)) fails e and e.code == "changed_elsewhere"
  })
}

// ## Changing a rotation

fn first_hitches(hand: helpers.Hand) -> List<Text> {
  hand.papers().hitches[..4].map(it => wording.span(it))
}

// Returns the hitch at risk, the last break and the course.
fn advice(hand: helpers.Hand, certificate_id: Str) -> List<Text> {
  plan = hand.paper(certificate_id).plan
  renewal = plan.renewal else panic("there's a break left")
  [plan.hitch, renewal.leave, renewal.course].map(it => wording.span(it))
}

test "next season's rotation leaves this season's hitches, and the course before them" {
  play(() => {
    admin = signed_in("admin")
    (anil, h2s) = (hired(admin, "anil"), required(admin, "H2S", 3))
    anil.declare(h2s, "2027-04-15")
    verify(admin, anil, h2s)
    post(admin, anil.id, posting("2027-05-19", [(3, 3)]), revision: :new_rotation)
    if each(false, true) {
      kill()
      start([])
    }

    expect first_hitches(anil)
      == ["10–23 Mar 2027", "7–20 Apr 2027", "5 May – 8 Jun 2027", "30 Jun – 20 Jul 2027"]
    expect anil.papers().readiness is :ready
    expect advice(anil, h2s) == ["7–20 Apr 2027", "24 Mar – 6 Apr 2027", "4–6 Apr 2027"]
    expect anil.book(h2s, "2027-05-16") fails e
      and e.message == "You're offshore for some or all of 16–18 May 2027."
  })
}

test "the form shows the hitches as they would be, and a rotation that would go" with test_tabs {
  play(() => {
    admin = signed_in("admin")
    (anil, h2s) = (hired(admin, "anil"), required(admin, "H2S", 3))
    anil.declare(h2s, "2027-04-18")
    post(admin, anil.id, posting("2027-05-19", [(3, 3)]), revision: :new_rotation)
    tab = admin.open_tab("/crew/{anil.id}/rotation")
    tab.type("First day offshore", "2027-04-12")
    tab.type("Weeks offshore", "1")
    tab.click("A new rotation")
    hitches: List<Text> = ["10–23 Mar 2027", "7–18 Apr 2027", "10–16 May 2027", "7–13 Jun 2027"]
    expect tab.texts(css(".preview span"))[..4] == hitches
    expect tab.texts(css("aside .alert"))
      == ["This rotation would go: 3 on, 3 off, from 19 May 2027."]

    tab.click("Save rotation")
    expect first_hitches(anil) == hitches
    expect advice(anil, h2s) == ["10–16 May 2027", "19 Apr – 9 May 2027", "7–9 May 2027"]
  })
}

test "a one-off change outranks both rotations, in the preview too" with test_tabs {
  play(() => {
    admin = signed_in("admin")
    (anil, h2s) = (hired(admin, "anil"), required(admin, "H2S", 3))
    anil.declare(h2s, "2027-05-31")
    admin.send(Server.changes.add(anil.id, change(:ashore, "2027-05-17", "2027-05-20")))
    tab = admin.open_tab("/crew/{anil.id}/rotation")
    tab.type("First day offshore", "2027-05-19")
    tab.type("Weeks offshore", "3")
    tab.type("Weeks ashore", "3")
    tab.click("A new rotation")
    expect tab.texts(css(".preview span"))[2..4] == ["5–16 May 2027", "21 May – 8 Jun 2027"]
    expect tab.count(css(".preview li")) == 3 + 6

    tab.click("Save rotation")
    expect first_hitches(anil)[2..] == ["5–16 May 2027", "21 May – 8 Jun 2027"]
    expect advice(anil, h2s) == ["21 May – 8 Jun 2027", "17–20 May 2027", "18–20 May 2027"]
  })
}

test "the form asks what a changed rotation is, and asks nothing about the rest" with test_tabs {
  play(() => {
    admin = signed_in("admin")
    anil = hired(admin, "anil")
    post(admin, anil.id, posting("2027-05-19", [(3, 3)]), revision: :new_rotation)
    (before, tab) = (anil.papers().hitches, admin.open_tab("/crew/{anil.id}/rotation"))
    tab.type("Position", "Medic")
    tab.type("Installation", "Juniper")
    expect not tab.is_visible("A correction")
    (field, saved, other) =
      each(("First day offshore", "2027-05-19", "2027-05-26"), ("Weeks ashore", "3", "4"))
    tab.type(field, other)
    expect tab.is_visible("A correction") and tab.count(css(".preview")) == 0
    tab.click("Save rotation")
    expect tab.is_visible("Say whether this is a new rotation or a correction.")
    expect anil.papers().posting.position == "Rigger"

    tab.click("A correction")
    tab.type(field, saved)
    tab.click("Save rotation")
    expect anil.papers().posting.position == "Medic" and anil.papers().hitches == before
  })
}

test "the latest rotation can be corrected or withdrawn, and an only one just corrected"
    with test_tabs {
  play(() => {
    admin = signed_in("admin")
    (anil, h2s) = (hired(admin, "anil"), required(admin, "H2S", 3))
    anil.declare(h2s, "2027-05-31")
    post(admin, anil.id, posting("2027-05-19", [(3, 3)]), revision: :new_rotation)
    expect advice(anil, h2s) == ["5 May – 8 Jun 2027", "21 Apr – 4 May 2027", "2–4 May 2027"]

    tab = admin.open_tab("/crew/{anil.id}/rotation")
    tab.type("First day offshore", "2027-05-26")
    tab.click("A correction")
    expect tab.texts(css(".going")) == ["This rotation would go: 3 on, 3 off, from 19 May 2027."]
    tab.click("Save rotation")
    expect first_hitches(anil)[2] == "5–18 May 2027"
    expect advice(anil, h2s) == ["26 May – 15 Jun 2027", "19–25 May 2027", "23–25 May 2027"]

    tab.visit("/crew/{anil.id}/rotation")
    tab.click("Withdraw the latest rotation")
    tab.set_network(each(:ok, :lost_reply(1)))
    tab.click("Withdraw it")
    wait(45s)
    expect advice(anil, h2s) == ["2–15 Jun 2027", "19 May – 1 Jun 2027", "30 May – 1 Jun 2027"]

    tab.visit("/crew/{anil.id}/rotation")
    expect not tab.is_visible("Withdraw the latest rotation")
    expect admin.send(withdrawal(admin, anil.id)) fails e
      and e.message == "Their only rotation can't be withdrawn. Correct it instead."
    tab.type("First day offshore", "2027-03-17")
    tab.click("A correction")
    tab.click("Save rotation")
    expect wording.span(anil.papers().next_hitch) == "17–30 Mar 2027"
    expect first_hitches(anil)[0] == "17–30 Mar 2027"
  })
}

fn withdrawal(coordinator: TestClient, id: Str) -> calls.ExportCall<()> {
  Server.crew.withdraw_rotation(Seen.of(coordinator.send(Server.crew.one(id))))
}

test "two coordinators who withdraw a rotation at once withdraw only that one" {
  play(() => {
    coordinators = [signed_in("admin"), invited("cora", :coordinator).0]
    anil = hired(coordinators[0], "anil")
    for starts_on in ["2027-05-19", "2027-09-01"] {
      post(coordinators[0], anil.id, posting(starts_on, [(3, 3)]), revision: :new_rotation)
    }

    withdrawing = withdrawal(coordinators[0], anil.id)
    replies = tasks.map_index(2, i => coordinators[i].post_call(withdrawing))
    expect replies.count(reply => reply.contains("changed_elsewhere")) == 1
    expect anil.papers().posting.rotation == rotation("2027-05-19", [(3, 3)])
  })
}

test "a save doesn't drop an earlier rotation that its coordinator hasn't seen" {
  play(() => {
    admin = signed_in("admin")
    (anil, september) = (hired(admin, "anil"), posting("2027-09-01", [(3, 3)]))
    post(admin, anil.id, september, revision: :new_rotation)
    seen = admin.send(Server.crew.one(anil.id)).posting
    post(admin, anil.id, posting("2027-05-19", [(1, 1)]), revision: :new_rotation)
    post(admin, anil.id, september, revision: :new_rotation)
    late = Edit.of(seen, some(posting("2027-04-12", [(1, 3)])))
    expect admin.send(Server.crew.save(anil.id, late, :new_rotation)) fails e
      and e.code == "changed_elsewhere"
  })
}

type Slot = Int where 0 <= it <= 12
type FewWeeks = Int where 1 <= it <= 3
type Step = enter(Revision, Slot, FewWeeks, FewWeeks) | withdraw

// A wall calendar has a square for each day from 1 March 2027, which is true if it's offshore.
fn drawn_over(calendar: [Bool], first: Int, on: Int, off: Int) -> List<Bool> {
  List.filled_by(366, day => if day < first {
    calendar[day]
  } else {
    (day - first) % (7 * (on + off)) < 7 * on
  })
}

test "the hitches match a wall calendar that each rotation is drawn over" (steps: [Step; 8]) {
  set_time_limit(2m)
  play(() => {
    admin = signed_in("admin")
    anil = hired(admin, "anil")
    (today, blank) = (anil.papers().today, List.filled(366, false))

    // Each sheet has a rotation's first day, and the calendar once that was drawn.
    var sheets: List<(Int, List<Bool>)> = [(9, drawn_over(blank, 9, 2, 2))]
    for step in steps {
      match step {
        :enter(revision, slot, on, off) => {
          first = 9 + 5 * slot
          post(
            admin,
            anil.id,
            posting("{days.date_of(today + first)}", [(on, off)]),
            revision: revision,
          )
          if revision is :correction { _ = sheets.pop() }
          calendar = drawn_over(sheets.last()?.1 else blank, first, on, off)
          sheets.retain(sheet => sheet.0 < first)
          sheets.push((first, calendar))
        }
        :withdraw => {
          reply = admin.post_call(withdrawal(admin, anil.id))
          expect reply.contains("can't be withdrawn") == (sheets.size == 1)
          if sheets.size > 1 { _ = sheets.pop() }
        }
      }

      hitches = anil.papers().hitches
      expect sheets.last()?.1 == List.filled_by(366, day => hitches.any(it => it.has(today + day)))
    }
  })
}

test "the preview is above Save on a phone, and beside the fields on a desk" with test_tabs {
  play(() => {
    admin = signed_in("admin")
    tab = admin.open_tab("/crew/{hired(admin, "anil").id}/rotation")
    tab.resize(390, 800)
    preview = tab.bounding_box(css("aside"))
    expect preview.y + preview.height <= tab.bounding_box("Save rotation").y
    tab.resize(1280, 800)
    field = tab.bounding_box("First day offshore")
    expect field.x + field.width <= tab.bounding_box(css("aside")).x
  })
}
