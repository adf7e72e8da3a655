// Two presses on one spot of the screen, in Chromium, whatever the first has moved there.
import test_tabs { BrowserTab, css }
import server/scenarios { TestClient, wait }
import ../share/days { date }
import ./account { signed_in }
import ./helpers { amend, held, hired, required, suggested }
import ./main { play }
import ./certificates

with scenarios, test_tabs

type Pointer = mouse | finger

fn press_twice(tab: BrowserTab, target: Str, gap: Duration, pointer: Pointer = :mouse) {
  tab.hover(target)
  spot = tab.bounding_box(target)
  for pause in [gap, 1s] {
    page = tab.bounding_box(css("html"))
    (x, y) = (spot.x + spot.width / 2.0 - page.x, spot.y + spot.height / 2.0 - page.y)
    if pointer is :mouse {
      tab.pointer_down()
      tab.pointer_up()
    } else {
      tab.finger_down(css("html"), x, y)
      tab.finger_up()
    }

    wait(pause)
  }
}

fn edit_rigging(admin: TestClient, certificate_id: Str) -> BrowserTab {
  amend(admin, certificate_id, (edit it) => {
    it.published = ["2027-03-03", "2027-03-05", "2027-04-02", "2027-04-30"].map(day => date(day))
  })

  tab = admin.open_tab("/certificates")
  tab.click("Edit Rigging")
  tab
}

fn published(admin: TestClient) -> List<Text> {
  admin.send(Server.certificates.list())[0].certificate.published.map(it => "{it}")
}

test "a double click removes one published day" {
  play(() => {
    admin = signed_in("admin")
    anil = hired(admin, "anil")
    tab = edit_rigging(admin, held(admin, anil, "Rigging", 3, "2027-03-15"))
    press_twice(tab, "Remove published day 1", each(80ms, 200ms))
    tab.click("Save")
    expect published(admin) == ["2027-03-05", "2027-04-02", "2027-04-30"]
    expect suggested(anil) == ["Rigging 5–7 Mar 2027"]
  })
}

test "two separate clicks remove two published days, and so do two quick keys" {
  play(() => {
    admin = signed_in("admin")
    tab = edit_rigging(admin, required(admin, "Rigging", 3))
    if each(none, some("enter"), some("space")) is some(key) {
      tab.press_in("Remove published day 1", key)
      tab.press(key)
    } else {
      press_twice(tab, "Remove published day 1", 2s)
    }

    tab.click("Save")
    expect published(admin) == ["2027-04-02", "2027-04-30"]
  })
}
