import test_tabs { css }
import server/scenarios
import ./account { joined, signed_in }
import ./main { play }

with scenarios

test "a coordinator lists certificates, which are shown by name" with test_tabs {
  play(() => {
    tab = signed_in("admin").open_tab("/certificates")
    expect tab.has_text(css("main"), "No certificates yet")
    for (name, days) in [("H2S Alive", "1"), ("bosiet", "3")] {
      tab.click("Add a certificate")
      tab.type("Name", name)
      tab.type("Course length in days", days)
      tab.click("Save")
    }

    expect tab.texts(css("tbody strong")) == ["bosiet", "H2S Alive"]
    expect tab.texts(css("tbody .course")) == ["3 days", "1 day"]
  })
}

test "a repeated name and an impossible course length are explained" with test_tabs {
  play(() => {
    admin = signed_in("admin")
    _ = admin.send(Server.certificates.add(Certificate { name: "BOSIET", course_days: 3 }))
    tab = admin.open_tab("/certificates")
    tab.click("Add a certificate")
    tab.type("Name", " bosiet")
    tab.type("Course length in days", "0")
    tab.click("Save")
    expect tab.is_visible("Enter a course length from 1 to 90 days.")
    tab.type("Course length in days", "2")
    tab.click("Save")
    expect tab.is_visible("That certificate is already on the list.")
    expect admin.send(Server.certificates.list()).size == 1
  })
}

test "a worker can't add a certificate" {
  play(() => {
    adding = Server.certificates.add(Certificate { name: "BOSIET", course_days: 3 })
    expect joined("ann").send(adding) fails e and e.kind is :forbidden
  })
}
