// The example in README.md, step by step.
import test_tabs { css, open_tab }
import server/scenarios { checkpoint, wait }
import ./account { mailed_code, sign_in_by_form }
import ./main { play }

with scenarios, test_tabs

test "the example gives the same answers on whatever day it's followed" {
  set_time_limit(2m)
  play(() => {
    wait(24h * each(0, 4000), jumps: 10)
    office = open_tab("/")
    sign_in_by_form(office, "admin", "a-password")
    office.click("Certificates")
    office.click("Add a certificate")
    office.type("Name", "H2S")
    office.type("Course length in days", "3")
    office.click("Save")

    since = checkpoint()
    office.click("Crew")
    office.click("Invite a worker")
    office.type("Their name", "Anil")
    office.type("Their email", "anil@example.com")
    office.click("Invite")

    office.click("Enter a rotation for Anil")
    office.type("Position", "Rigger")
    office.type("Installation", "Cassia B")
    office.type("First day offshore", "2090-03-10")
    office.click("Save rotation")

    own = open_tab("/reset#{mailed_code("anil", since)}", browser: "private")
    own.type("Password", "another-password")
    own.click("Set password")
    own.click("Sign in with it")
    sign_in_by_form(own, "anil", "another-password")

    own.type("Expiry date of H2S", "2090-04-15")
    own.click("Save the date of H2S")
    expect own.texts(css(":is(.uncovered, .renewal) > *")) == [
      "First hitch that it won't cover",
      "7–20 Apr 2090",
      "It runs out 5 days before the last day.",
      "Last break to renew",
      "24 Mar – 6 Apr 2090",
      "Take the 3-day course on 4–6 Apr 2090.",
    ]

    office.click(css("nav a[href='/verify']"))
    office.click("Verify Anil's H2S")
    office.click("Chasing")
    office.click("All")
    expect office.texts(css("tbody :is(.name, .certificate > *, .due > *, .at-risk span, button)"))
      == [
        "Anil",
        "H2S",
        "Expires 15 Apr 2090",
        "24 Mar – 6 Apr 2090",
        "Course 4–6 Apr 2090",
        "7–20 Apr 2090",
        "Remind",
      ]
  })
}
