# Papers for the Next Hitch

This web app helps a crew coordinator in Trinidad to keep offshore workers' certificates from running out while they're at sea.

A worker's stint offshore is a *hitch*, and the shore leave between two hitches is a *break*. A certificate covers a hitch only if it's valid through the last day. For each certificate, the app finds the first hitch that it won't cover, and the last break in which a course can renew it. It plans each worker's courses together, so that they can take them all.

The coordinator lists the certificates and enters each worker's rotation. Workers declare their own expiry dates, and note the courses that they book. The coordinator verifies each date or sends it back, and works down a chasing list that's in the order of those last breaks.

## Try it
You need Stet, and Node 22.15 or later. This starts an empty server, which saves in the folder data/ and prints each mail in place of sending it:

    ADMIN_EMAIL=admin@example.com ADMIN_PASSWORD=a-long-password stet run

The example is set in 2090, so that you get these same answers whatever today's date is.

1. Open http://127.0.0.1:8080, and sign in with that email and password. You're an admin, and so a coordinator too.
2. Under **Certificates**, press **Add a certificate**. Name it H2S, give it a course length of 3 days, and press **Save**.
3. Under **Crew**, press **Invite a worker**, and invite Anil at anil@example.com.
4. Press **Enter rotation** beside his name. Make him a Rigger on Cassia B, whose first day offshore is 10 March 2090. Leave the weeks at 2 offshore and 2 ashore, and press **Save rotation**. He's now offshore 10–23 March, 7–20 April and so on.
5. Find his invitation in the terminal, and open its link in a private window. Set a password, and sign in as anil@example.com.
6. On his H2S card, enter 15 April 2090 and press **Save**. That falls in his second hitch, so the card says:

   | First hitch that it won't cover | Last break to renew |
   |-|-|
   | **7–20 Apr 2090** | **24 Mar – 6 Apr 2090** |
   | It runs out 5 days before the last day. | Take the 3-day course on 4–6 Apr 2090. |

7. Back in your own window, open **To verify** and press **Verify**.
8. Open **Chasing** and press **All**, since the list starts by looking just 90 days ahead. Here is his line:

   | Worker | Certificate | Last break | Hitch at risk | Follow-up |
   |-|-|-|-|-|
   | Anil | H2S | **24 Mar – 6 Apr 2090** | 7–20 Apr 2090 | Remind |
   | Cassia B | Expires 15 Apr 2090 | Course 4–6 Apr 2090 | | |

Pressing **Remind** mails him those dates. NOTES.md has the rules in full.

## Limits
- Certificates take turns to choose their courses, which can miss an arrangement that would fit. The card then blames other courses, and booking one of those on other days plans the rest around it.
- Until a coordinator has verified or sent back a worker's first date for a certificate, a slip in it can take their line off the chasing list.
- Undo goes back just one step, and a date that was typed before an Undo then needs "Keep mine" to be saved.
- Entering the old card's date during a course can clear the booking.
- A worker who renews before the booked day has to remove that booking.
- A wrong year in a course's published day is saved without a warning.
- "Withdraw invitation" deletes the worker's rotation without asking, and only People shows who never joined.
- A reminder that bounces after the mail relay has taken it still shows as sent.

## What's proved
`stet prove` shows that these hold for all data:

- **Who can change what** (src/state.stet). Nobody declares a date or notes a course for someone else, and a new or changed date is saved unverified. Only a coordinator verifies a date or sends it back, and never their own, though Undo can restore their last send-back. Only a coordinator changes a rotation or the list of certificates, or records a reminder.
- **A worker's papers** (src/papers_spec.stet). The hitch that's shown is the first, from today on, that the certificate won't cover. A worker is ready exactly when they need some certificates, and each is verified and lasts through their next hitch.
- **The suggested courses** (share/itinerary_spec.stet). None is in the past, on a day offshore, or on a day when that course doesn't start. None overlaps another, or a booking for another certificate that the worker needs. Each is the latest that's in time and fits around the others, or else the first that fits.
- **Bookings** (src/papers_spec.stet). One is called in time only if it's all ashore, overlaps no booking for another certificate that they need, and leaves time for its paperwork.
- **The coordinator's lists** (src/chasing.stet, src/overview.stet). The chasing list has every renewal whose last break starts in the time that it looks ahead, in the order of those breaks. Nothing that a worker declares or books takes off a line that a coordinator's last decision puts there, with their other courses left aside. To verify has every waiting date for a certificate that a worker needs.
- **What an accepted request saves** (src/declarations.stet, src/crew.stet). A coordinator decides only on the date that they were shown. Undo leads to the date that it named, brings back no verification and clears no booking. A new rotation changes no day before its first.
- **Privacy** (src/privacy.stet). What a worker is sent never depends on another worker's rotation, dates, bookings or reminders. That covers six requests: loading their account or their papers, declaring or undoing a date, and noting or removing a course.

The proofs end at the server's reply, and say nothing of a request that crashes or how long one takes. They trust Stet's libraries to store the data, to say who is calling, and to keep workers out of the coordinators' requests. The rules on who can change what don't cover data that another release saved.

## What's only tested
`stet test --scripts` runs the tests, which also need Chromium and Python 3. They alone cover:

- That valid requests are accepted and the rest refused, and that every other request keeps users apart.
- Everything that the page shows, including the example above. Double clicks and the layout on a phone are tested in Chromium only.
- Reminders and other mail, including noticing that one has failed.
- Accounts, roles, editing certificates, one-off changes to a rotation, and leaving the crew.
- The order in which certificates take their turns, and which reason is given for a booking that isn't in time.
- Lost replies, restarts and people acting at once.
- That the chasing list for 400 workers with 12 certificates each comes within a second. Only one of those workers has declared dates.

The planning, Undo and failing mail are also compared with slow, plain models.

## The code
The folder share/ has the calendar and the planning, as pure functions. The server is in src/, and the page is in site/. AGENTS.md says what to know before you change them.

The page uses Stet's look, data tables, dialogs, menus, toasts and tooltips. It leaves out the tabs, since its rows of buttons only narrow one list or chart, and MultiSelect, since the weekdays and a worker's few extra certificates read better as checkboxes. There's no part for charts, so the timeline is drawn by hand.

## Putting it online
Stet's pages are experimental, and `stet doc KNOWN.pages` lists their known bugs.

**Back up the data before every upgrade,** with `out/backup` as below. Once a new release has saved anything, an older one may refuse to open the data, and the backup is then the only way back.

For a hosting service, run `stet release --verify --target x86_64-linux-gnu` and then `stet deploy docker`, which adds a Dockerfile and out/backup. Ship everything in out/, and give it these settings. `stet doc DEPLOY BACKUPS` has the rest.
- HOST=0.0.0.0 serves other machines, and PORT is 8080 by default. HOSTS lists the names that people call it by, separated by commas, such as papers.example.com or a router's nas.lan or nas.fritz.box. The server refuses any other, apart from an address or a local name such as localhost.
- STET_BEHIND_PROXY=https says that a proxy in front of it handles TLS. With no proxy, as on a local network, set it to `none`. Passwords and cookies then travel unencrypted.
- DATA is the folder that it saves in, which has to be on a disk that lasts. After the first start, set DATA_THERE=1, so that it won't start empty if that disk is missing. Back it up with `out/backup --from FOLDER --to NEW_FOLDER`, and never with cp.
- ADMIN_EMAIL and ADMIN_PASSWORD add an admin. Use an address that's yours, since its mail can reset the password. If no admin can sign in, a new address adds another.
- SMTP is the mail relay's HOST:PORT, and SMTP_LOGIN is user:password@HOST if it needs a login. MAIL_FROM is the sender's address, and SITE_URL is where a mail's links lead. Without them the server starts, but nobody can join, be invited or be reminded. SMTP=log prints each mail instead.
