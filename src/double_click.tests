// Two presses on one spot of the screen, in Chromium, whatever the first has moved there.
import test_tabs { BoundingBox, BrowserTab, css }
import server/scenarios { TestClient, wait }
import ../share/days { date }
import ../share/schedule { change }
import ./account { signed_in }
import ./helpers { amend, hired, required, suggested, verified_to }
import ./main { play }
import ./people { invited }
import ./certificates
import ./changes

with scenarios, test_tabs

fn click_twice(tab: BrowserTab, target: Str, gap: Duration) {
  tab.hover(target)
  for pause in [gap, 1s] {
    tab.pointer_down()
    tab.pointer_up()
    wait(pause)
  }
}

fn double_tap(tab: BrowserTab, target: Str) {
  tab.hover(target)
  spot = tab.bounding_box(target)
  for pause in [200ms, 1s] {
    frame = css(if tab.is_visible(css("dialog")) { "dialog" } else { "html" })
    BoundingBox { x, y, .. } = tab.bounding_box(frame)
    tab.finger_down(frame, spot.x + spot.width / 2.0 - x, spot.y + spot.height / 2.0 - y)
    tab.finger_up()
    wait(pause)
  }
}

const four_days = ["2027-03-03", "2027-03-05", "2027-04-02", "2027-04-30"].map(day => date(day))

fn edit_rigging(admin: TestClient, certificate_id: Str) -> BrowserTab {
  amend(admin, certificate_id, (edit it) => { it.published = four_days })
  tab = admin.open_tab("/certificates")
  tab.click("Edit Rigging")
  tab
}

fn published(admin: TestClient) -> List<Text> {
  admin.send(Server.certificates.list())[0].certificate.published.map(it => "{it}")
}

test "a double click removes one published day" {
  play(() => {
    admin = signed_in("admin")
    anil = hired(admin, "anil")
    tab = edit_rigging(admin, verified_to(admin, anil, "Rigging", 3, "2027-03-15"))
    click_twice(tab, "Remove published day 1", each(80ms, 200ms))
    tab.click("Save")
    expect published(admin) == ["2027-03-05", "2027-04-02", "2027-04-30"]
    expect suggested(anil) == ["Rigging 5–7 Mar 2027"]
  })
}

test "two separate clicks remove two published days, and so do two quick keys" {
  play(() => {
    admin = signed_in("admin")
    tab = edit_rigging(admin, required(admin, "Rigging", 3))
    if each(none, some("enter"), some("space")) is some(key) {
      tab.press_in("Remove published day 1", key)
      tab.press(key)
    } else {
      click_twice(tab, "Remove published day 1", 2s)
    }

    tab.click("Save")
    expect published(admin) == ["2027-04-02", "2027-04-30"]
  })
}

fn check_one_of_four_goes(tab: BrowserTab, button: Str, row: Str) {
  wait(1s)
  expect tab.count(css(row)) == 4
  if each(true, false) { tab.double_click(button) } else { double_tap(tab, button) }
  expect tab.bounding_boxes(css(row)).size == 3
}

test "in every list, a double click or tap removes one row" {
  play(() => {
    admin = signed_in("admin")
    anil = hired(admin, "anil")
    for i in 1..=4 {
      id = required(admin, "C{i}", 1)
      amend(admin, id, (edit it) => { it.published = four_days })
      anil.declare(id, "2027-04-15")
      admin.send(Server.changes.add(anil.id, change(:ashore, "2027-05-0{i}", "2027-05-0{i}")))
    }

    (address, opener, button, row) = each(
      ("/certificates", "Edit C1", "Remove published day 2", ".published-days input"),
      ("/certificates", "Remove C2", "Remove it", "tbody .course"),
      ("/verify", "", "Verify anil's C2", "tbody .name"),
      ("/crew/ID", "Remove the change for 2 May 2027", "Remove it", ".changes li"),
    )
    tab = admin.open_tab(address.replace("ID", anil.id))
    if not opener.is_empty() { tab.click(opener) }
    check_one_of_four_goes(tab, button, row)
  })
}

test "a double click or tap removes one hitch from a rotation's cycle" {
  play(() => {
    tab = signed_in("admin").open_tab("/crew/{invited("anil").1}/rotation")
    tab.resize(390, 800)
    for _ in 0..3 { tab.click("Add a different hitch to the cycle") }

    // At the foot of the page, the button stays where it is when a row goes from above it.
    tab.scroll_by("Remove the last", 0.0, 5000.0)
    check_one_of_four_goes(tab, "Remove the last", ".pair ~ .pair")
  })
}
