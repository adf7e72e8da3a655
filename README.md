# Papers for the Next Hitch

A readiness form for offshore crews in Trinidad. It checks each certificate against whole hitches, and finds the last shore leave in which to renew it.

- **A coordinator** lists the certificates, enters each worker's rotation and any one-off changes to it, and verifies their dates. The chasing list says whom to remind first.
- **A worker** declares their expiry dates and notes the courses that they've booked. For each certificate they see the first hitch that it won't cover, and the last break that's long enough for its course.

NOTES.md has the rules, and the questions that the brief left open.

## Starting it

    ADMIN_EMAIL=you@example.com ADMIN_PASSWORD=a-long-password stet run --watch

Open http://127.0.0.1:8081 and sign in as that admin, who is also a coordinator. Add certificates, invite a worker under Crew, and enter their rotation. `stet run` prints each mail in place of sending it. It needs Node 22.15 or later.

Anyone can create an account, but has no papers until a coordinator enters their rotation. Admins give out roles under People, and can demote or disable each other.

    stet prove              # proves the claims
    stet test --scripts     # runs the tests, which also need Chromium and Python 3

## What's proved
These hold for every change that the server can save (src/state.stet):
- Nobody declares a date or notes a course for someone else. Nor can anyone else delete one, unless its certificate is removed.
- A date that's new or changed is saved unverified.
- Only a coordinator verifies a date or sends it back, in their own name, and never their own date.
- Only a coordinator changes a rotation, the list of certificates or the record of reminders.

These hold for the functions that decide, whatever they're given:
- A certificate covers a hitch exactly when it's valid on all of its days (share/renewal.stet).
- The hitch in a plan is the first, from today on, that the certificate won't fully cover.
- The break in a plan is the last before that hitch that has room for the course, and there's none only if no course would fit.
- A suggested course never overlaps a day offshore, and never starts in the past.
- A worker is ready exactly when they need some certificates, and each is verified and lasts through the hitch (src/readiness.stet).
- A booking is in time exactly when it's all ashore, isn't over, and ends before the hitch (src/bookings.stet).
- Sorting the chasing list loses no line, and puts the last breaks in order, after those who have none (src/chasing.stet).
- A saved declaration, booking or reminder opens only for its worker or a coordinator (src/access.stet), and the compiler checks that no query or mutation opens one any other way.

## What's only tested
- Turning a rotation and its changes into days offshore, and knowing today's date in Trinidad. The proofs above take those as given.
- Gathering the right certificates and dates for each worker and for the chasing list, and that each search comes to an end. Plans are also compared with a slow, plain model.
- That no reply tells one worker anything of another's papers.
- That a coordinator never verifies a date that has changed since they saw it, and what happens with lost replies, restarts and people acting at once.
- Mail, and everything that the page shows.
- A crew of 400 with 12 certificates each, on the built server.

## The code
- share/ has the calendar and the planning, as pure functions. Start at share/schedule.stet and share/renewal.stet.
- src/ is the server. src/state.stet has what's saved and its rules, and src/access.stet says who may see what.
- site/ is the page, which starts in site/src/app.stet.

The page uses Stet's look, data tables, dialogs, menus, toasts and tooltips. It leaves out the tabs, since its rows of buttons only narrow one list or chart, and MultiSelect, since a worker's few extra certificates read better as checkboxes. There's no part for charts, so the timeline is drawn by hand.

## Putting it online
Stet's pages are experimental, and `stet doc KNOWN.pages` lists their known bugs.

For a hosting service, run `stet release --verify --target x86_64-linux-gnu` and then `stet deploy docker`, which adds a Dockerfile and out/backup. Ship everything in out/, and give it these settings. `stet doc DEPLOY BACKUPS` has the rest.
- HOST=0.0.0.0 serves other machines, and PORT is 8080 by default. HOSTS lists the names that people call it by, separated by commas, such as papers.example.com or a router's nas.lan or nas.fritz.box. The server refuses any other, apart from an address or a local name such as localhost.
- STET_BEHIND_PROXY=https says that a proxy in front of it handles TLS. With no proxy, as on a local network, set it to `none`. Passwords and cookies then travel unencrypted.
- DATA is the folder that it saves in, which has to be on a disk that lasts. After the first start, set DATA_THERE=1, so that it won't start empty if that disk is missing. Back it up with `out/backup --from FOLDER --to NEW_FOLDER`, and never with cp.
- ADMIN_EMAIL and ADMIN_PASSWORD add an admin. Use an address that's yours, since its mail can reset the password. If no admin can sign in, a new address adds another.
- SMTP is the mail relay's HOST:PORT, and SMTP_LOGIN is user:password@HOST if it needs a login. MAIL_FROM is the sender's address, and SITE_URL is where a mail's links lead. Without them the server starts, but nobody can join, be invited or be reminded. SMTP=log prints each mail instead.
