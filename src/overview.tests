import calls { Seen }
import test_tabs { css }
import server/scenarios { TestClient, becomes_true, kill, start }
import ./account { joined, signed_in }
import ./declarations
import ./helpers { Hand, hired, post, posting, read_page, required, send_back, verify }
import ./main { play }
import ./people { invited }

with scenarios

test "waiting dates are listed by next hitch, and go once they're decided" with test_tabs {
  play(() => {
    admin = signed_in("admin")
    (ann, bo) = (hired(admin, "ann"), hired(admin, "bo", "2027-03-05"))
    (bosiet, medical) = (required(admin, "BOSIET", 3), required(admin, "Medical", 1))
    ann.declare(bosiet, "2027-03-22")
    bo.declare(bosiet, "2029-01-01")
    bo.declare(medical, "2028-01-01")
    verify(admin, bo, medical)
    tab = admin.open_tab("/verify")
    expect tab.texts(css("tbody .name")) == ["bo", "ann"]
    expect tab.texts(css("tbody strong")) == ["1 Jan 2029", "22 Mar 2027"]
    expect tab.texts(css("tbody .next > *"))
      == ["5–18 Mar 2027", "10–23 Mar 2027", "This date doesn't cover it"]
    expect tab.texts(css("nav .badge")) == ["2"]

    tab.click("Verify bo's BOSIET")
    expect bo.declared(bosiet).status is :verified
    tab.click("Send back ann's BOSIET")
    tab.type("What's wrong with it?", "The card says 2026.")
    tab.click("Send it back")
    expect tab.is_visible("Nothing to verify") and tab.count(css("nav .badge")) == 0

    own = ann.client.open_tab("/")
    expect own.is_visible("Admin sent this date back: The card says 2026.")
    own.click("Change the date of BOSIET")
    own.click("Save the date of BOSIET")
    expect becomes_true(10s, () => tab.texts(css("tbody .name")) == ["ann"])
  })
}

test "a date waits to be verified even if its course is booked" with test_tabs {
  play(() => {
    admin = signed_in("admin")
    (anil, h2s) = (hired(admin, "anil"), required(admin, "H2S", 3))
    anil.declare(h2s, "2027-04-15")
    anil.book(h2s, "2027-04-04")
    expect admin.open_tab("/verify").texts(css("tbody :is(.name, strong)"))
      == ["anil", "15 Apr 2027"]
  })
}

test "whoever goes out first is verified first, even if they come back last" with test_tabs {
  play(() => {
    admin = signed_in("admin")
    h2s = required(admin, "H2S", 3)
    hired(admin, "anil").declare(h2s, "2027-04-15")
    hired(admin, "keston", "2027-03-05", [(4, 4)]).declare(h2s, "2028-04-15")
    tab = admin.open_tab("/verify")
    expect tab.texts(css("tbody .name")) == ["keston", "anil"]
    expect tab.texts(css("tbody .next > span")) == ["5 Mar – 1 Apr 2027", "10–23 Mar 2027"]
  })
}

test "a waiting date is shown with the last decision, and what that was about" with test_tabs {
  play(() => {
    admin = signed_in("admin")
    (anil, h2s) = (hired(admin, "anil"), required(admin, "H2S", 3))
    anil.declare(h2s, "2031-04-15")
    expect last_decisions(admin).is_empty()
    send_back(admin, anil, h2s, "The card says 2027")
    anil.declare(h2s, "2031-04-15")
    kill()
    start([])
    expect last_decisions(admin) == ["15 Apr 2031 was sent back: The card says 2027"]
    anil.declare(h2s, "2027-04-15")
    expect last_decisions(admin) == ["15 Apr 2031 was sent back: The card says 2027"]

    verify(admin, anil, h2s)
    anil.declare(h2s, "2032-04-15")
    anil.declare(h2s, "2033-04-15")
    expect last_decisions(admin) == ["15 Apr 2027 was verified"]
  })
}

fn last_decisions(admin: TestClient) -> List<Text> { read_page(admin, "/verify", "tbody .decided") }

test "a date isn't verified by someone who hasn't seen that it was sent back meanwhile" {
  play(() => {
    admin = signed_in("admin")
    (anil, h2s) = (hired(admin, "anil"), required(admin, "H2S", 3))
    anil.declare(h2s, "2031-04-15")
    seen = Seen.of(anil.declared(h2s))
    send_back(invited("cora", :coordinator).0, anil, h2s, "The card says 2027")
    anil.declare(h2s, "2031-04-15")
    expect admin.send(Server.declarations.verify(seen)) fails e and e.code == "changed_elsewhere"
  })
}

test "Verify is stopped once if the date has changed on the screen" with test_tabs {
  play(() => {
    admin = signed_in("admin")
    (ann, bosiet) = (hired(admin, "ann"), required(admin, "BOSIET", 3))
    ann.declare(bosiet, "2028-01-01")
    tab = admin.open_tab(if each(true, false) { "/verify" } else { "/crew/{ann.id}" })
    ann.declare(bosiet, "2031-01-01")
    expect becomes_true(10s, () => tab.is_visible("1 Jan 2031"))
    tab.click("Verify ann's BOSIET")
    expect tab.has_text(css("body"), "has changed since")
    expect ann.declared(bosiet).status is :waiting
    tab.click("Verify ann's BOSIET")
    expect ann.declared(bosiet).status is :verified
  })
}

test "a coordinator isn't offered their own date to verify" with test_tabs {
  play(() => {
    (client, id) = invited("cora", :coordinator)
    post(client, id, posting("2027-03-10", [(2, 2)]))
    Hand { client, id }.declare(required(client, "BOSIET", 3), "2028-01-01")
    tab = client.open_tab("/verify")
    expect tab.is_visible("For another coordinator")
    tab.click("cora")
    expect tab.is_visible("Not verified") and not tab.is_visible("Verify")
  })
}

test "the crew list shows where each worker is, and whether they're ready" with test_tabs {
  play(() => {
    admin = signed_in("admin")
    (ann, bo) = (hired(admin, "ann"), hired(admin, "bo", "2027-02-24"))
    (_, bosiet) = (hired(admin, "cy", "2027-03-01", [(4, 4)]), required(admin, "BOSIET", 3))
    ann.declare(bosiet, "2027-03-23")
    verify(admin, ann, bosiet)
    bo.declare(bosiet, "2029-01-01")
    tab = admin.open_tab("/crew")
    expect tab.texts(css("tbody .name")) == ["cy", "ann", "bo"]
    expect tab.texts(css("tbody .place")) == ["Offshore now", "Ashore now", "Offshore now"]
    expect tab.texts(css("tbody .next > *")) == [
      "1–28 Mar 2027",
      "today",
      "10–23 Mar 2027",
      "in 9 days",
      "24 Mar – 6 Apr 2027",
      "in 23 days",
    ]
    expect tab.texts(css("tbody .badge")) == ["Not ready", "Ready", "To verify"]
    expect tab.count(css("tbody .hitch")) == 2 + 3 + 4
  })
}

test "whoever joins or is invited waits on the crew screen for a rotation" with test_tabs {
  play(() => {
    (_, (cora, _)) = (joined("ann"), invited("cora", :coordinator))
    tab = cora.open_tab("/crew")
    expect tab.is_visible("Nobody is on the crew list yet")
    tab.click("Invite a worker")
    tab.type("Their name", "bo")
    tab.type("Their email", "bo@example.com")
    tab.click("Invite")
    expect tab.texts(css(".newcomers strong")).sorted() == ["ann", "bo"]

    tab.click("Enter a rotation for bo")
    tab.type("Position", "Medic")
    tab.type("Installation", "Juniper")
    tab.type("First day offshore", "2027-03-10")
    tab.click("Save rotation")
    expect tab.texts(css(".newcomers strong")) == ["ann"]
    expect tab.texts(css("tbody .name")) == ["bo"]
  })
}
