import tasks
import test_tabs { css }
import server/scenarios { wait }
import ../share/days { span }
import ../share/schedule { change }
import ./account { signed_in }
import ./helpers { hired, post, posting, required }
import ./main { play }

with scenarios

test "a relief trip splits a break, and the renewal moves to the part that fits" with test_tabs {
  play(() => {
    admin = signed_in("admin")
    ann = hired(admin, "ann")
    ann.declare(required(admin, "BOSIET", 3), "2027-04-19")
    tab = admin.open_tab("/crew/{ann.id}")
    tab.click("Add a change")
    tab.type("First day", "2027-04-01")
    tab.type("Last day", "2027-04-04")
    tab.click("Add it")
    expect tab.texts(css(".renewal dd"))
      == ["24–31 Mar 2027", "Take the 3-day course on 29–31 Mar 2027."]

    own = ann.client.open_tab("/")
    expect own.texts(css(".changes li div > *")) == ["1–4 Apr 2027", "4 days offshore"]
    expect not own.is_visible("Remove") and not own.is_visible("Add a change")

    tab.click("Remove the change for 1–4 Apr 2027")
    tab.click("Remove it")
    expect tab.texts(css(".renewal .figure")) == ["24 Mar – 6 Apr 2027"]
  })
}

test "being held over a day uncovers a hitch, even after the rotation is edited" {
  play(() => {
    admin = signed_in("admin")
    (ann, bosiet) = (hired(admin, "ann"), required(admin, "BOSIET", 3))
    ann.declare(bosiet, "2027-03-23")
    admin.send(Server.changes.add(ann.id, change(:offshore, "2027-03-24", "2027-03-24")))
    post(admin, ann.id, posting("2027-03-10", [(2, 3)]), revision: :correction)
    expect ann.paper(bosiet).plan.hitch == span("2027-03-10", "2027-03-24")
    expect ann.papers().readiness is :not_ready
  })
}

test "a change that's backwards, over, too long or a worker's own is refused" {
  play(() => {
    admin = signed_in("admin")
    ann = hired(admin, "ann")
    for (first, last, message) in [
      ("2027-04-02", "2027-04-01", "This is before the first day."),
      ("2027-02-01", "2027-02-28", "Those days have passed."),
      ("2027-04-01", "2028-04-01", "For more than a year, change their rotation instead."),
    ] {
      expect admin.send(Server.changes.add(ann.id, change(:ashore, first, last))) fails e
        and e.message == message
    }

    vacation = change(:ashore, "2027-03-10", "2027-03-23")
    expect ann.client.send(Server.changes.add(ann.id, vacation)) fails e and e.kind is :forbidden
    expect ann.client.send(Server.changes.remove(ann.id, vacation)) fails e and e.kind is :forbidden
  })
}

test "of two overlapping changes that are sent at once, one is saved" {
  play(() => {
    admin = signed_in("admin")
    ann = hired(admin, "ann")
    both = [
      change(:ashore, "2027-04-01", "2027-04-10"),
      change(:offshore, "2027-04-10", "2027-04-12"),
    ]
    simulate(only: [], () => {
      replies = tasks.map_index(2, i => admin.post_call(Server.changes.add(ann.id, both[i])))
      expect replies.count(reply => reply.contains("That overlaps the change for")) == 1
    })

    expect ann.papers().changes.size == 1
  })
}

test "a change is listed until its last day is over" {
  play(() => {
    admin = signed_in("admin")
    ann = hired(admin, "ann")
    admin.send(Server.changes.add(ann.id, change(:offshore, "2027-02-27", "2027-03-01")))
    expect ann.papers().changes.size == 1
    wait(24h)
    expect ann.papers().changes.is_empty()
  })
}

test "a change may last a whole leap year, and removing it leaves the others" {
  play(() => {
    admin = signed_in("admin")
    ann = hired(admin, "ann")
    (year, week) =
      (change(:ashore, "2028-01-01", "2028-12-31"), change(:ashore, "2027-04-07", "2027-04-13"))
    admin.send(Server.changes.add(ann.id, year))
    admin.send(Server.changes.add(ann.id, week))
    expect ann.papers().changes == [week, year]
    admin.send(Server.changes.remove(ann.id, year))
    expect ann.papers().changes == [week]
  })
}
