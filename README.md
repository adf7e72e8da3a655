# Papers for the Next Hitch

A readiness form for offshore crews in Trinidad. It checks each certificate against whole hitches, and finds the last shore leave in which to renew it.

- **A coordinator** lists the certificates and when their courses run, enters each worker's rotations, season by season, and any one-off changes to them, and verifies their dates. The chasing list says whom to remind first. A renewal that's due by a verified date, or whose date was sent back, stays on it until a later date is verified.
- **A worker** declares their expiry dates, can undo a slip in one, and notes the courses that they've booked. For each certificate they see the first hitch that it won't cover, and a course that renews it in time. Their courses are planned together, so that they can take them all.

NOTES.md has the rules.

**Taking turns can miss an arrangement that would fit.** A worker's certificates choose their courses one at a time, and none gives its days back. So one may be pushed into an earlier break, or left with none in time, where moving another would have made room. Its card and its line then say that other courses are the cause. Booking one of those on other days plans the rest around it.

**A finished course chooses last.** The app can't know whether the worker passed, so:
- A certificate whose booking is over chooses its course only after every other has one, in time or not. So does a held line on the chasing list, which goes by the last decision while a new date waits. Among themselves they take turns as the others do.
- While its booking is over, its card and its reminder ask for the new date first. What they say of a last break or another course comes under "If you didn't pass".
- Its line stays on the list, and the booking makes nobody ready.

**A reminder that fails says "Reminder not sent",** once the mail relay has refused it for good or the app has given up on it. Mail that bounces after the relay has taken it isn't noticed, so its line still says that the worker was reminded.

## Starting it

    ADMIN_EMAIL=you@example.com ADMIN_PASSWORD=a-long-password stet run --watch

Open http://127.0.0.1:8081 and sign in as that admin, who is also a coordinator. Add certificates, invite a worker under Crew, and enter their rotation. `stet run` prints each mail in place of sending it. It needs Node 22.15 or later.

Anyone can create an account, but has no papers until a coordinator enters their rotation. Admins give out roles under People, and can demote or disable each other.

    stet prove              # proves the claims
    stet test --scripts     # runs the tests, which also need Chromium and Python 3

## What's proved
A *decision* is a coordinator verifying a date or sending it back, and a date *waits* until it has one. A certificate's *hitch* is the first that it won't fully cover. *Paperwork days* run from the end of a course until the certificate comes.

### Who can change what
These hold for every change that the server can save, and are also checked as it's saved (src/state.stet):
- Nobody declares a date or notes a course for someone else. Nor can anyone else delete one, unless its certificate is removed.
- A date that's new or changed is saved unverified.
- Only a coordinator verifies a date or sends it back, in their own name, and never their own date. The one exception is Undo, which can put the last send-back, unchanged, back on the date that it was about.
- While a date stays the same, it never goes back to waiting, unless it was sent back and its worker saves it again.
- The last decision on a worker's certificate stays until a coordinator makes another, or the certificate is removed.
- Only a coordinator changes a rotation, the list of certificates, the record of reminders or someone else's name. The one exception is that the server itself can mark a reminder as failed.
- Each date, booking and reminder belongs to the worker that it's about, and none outlasts its certificate.

### A worker's papers
These hold for what the server works out from the saved data, on today's date in Trinidad (src/papers_spec.stet, share/itinerary_spec.stet, share/renewal.stet):
- A worker's papers are those for the certificates that they need, and go by their own dates. A date that was sent back counts as none.
- A certificate covers a hitch exactly when it's valid through the last day.
- The hitch that's shown is the first, from today on, that the certificate won't fully cover.
- A worker is ready exactly when they need some certificates, and each is verified and lasts through their next hitch. The crew list has every worker, and says the same.
- A worker can take all the courses that they're suggested. Each starts on one of that course's start days, and never in the past. None overlaps a hitch, another suggestion, or their booking for another certificate that they need.
- A suggestion is the latest course that's in time and fits around the worker's other bookings and suggestions. If none is in time, it's the first that fits around them. It's missing only if none ever would, or a course is booked in time.
- A certificate that doesn't choose last never gives way to a course that's suggested for one that does: its own would still be the best with those left out.
- A suggested course is in time, and has a last break, exactly when its paperwork days end before the hitch. That break is what's left of the whole shore leave that holds it.
- Other courses are named as the cause exactly when they've cost the certificate something: a later break, a course in time, or any course at all.
- A suggestion is marked as unpublished exactly when it starts after the last of its certificate's published days.
- A booking is in time exactly when it's all ashore, isn't over, has its paperwork days end before the hitch, and overlaps no booking for another certificate that they need. The certificate then keeps the last break that it would have without their other courses.
- A booking is over exactly when its paperwork days are. One that's called too late names the first hitch that starts after them.
- A reminder that's marked as failed is never shown as sent, and no other is shown as not sent. Marking it is only tested.
- Each search for a hitch, a break or a course comes to an end.

### The coordinator's lists
The chasing list is planned by the same rules, but not always from the same dates (src/chasing.stet, src/overview.stet):
- While a date waits, the chasing list goes by the last decision. After a verification it uses the earlier of the two dates, and after a send-back it uses no date.
- If there has been no decision yet, it uses the waiting date, so a slip in that date can take a line off.
- The list has a line for each renewal whose last break starts in the time that it looks ahead, for each with no break left, and for each certificate with no date. It has no others, and whatever it leaves off has a whole break to come.
- If the last decision would put a renewal on the list, leaving the worker's other courses aside, nothing that the worker declares or books takes it off.
- Renewals with no break left come first, by their hitches. The rest go by their last breaks, and then by when the course has to start. But one with a date and no break left comes last while its hitch is further off than the list looks.
- To verify has every waiting date for a certificate that a worker needs, and no others. Those who go out soonest come first.

### What each action does
These hold whenever the request is accepted:
- Declaring saves the date that was sent, and keeps the last decision. It stays verified only if the date is the same.
- Declaring clears a booking exactly when the course has begun, and the date is new and covers the hitch after the course.
- A first or a different date saves an offer to go back to what was there, and the same date leaves the offer as it is. A decision ends it.
- Undo takes back only the change that was shown, and leads to the date that it named, or to no date. It keeps the last decision, and can't itself be undone.
- Undo never brings back a verification. A date that was verified comes back waiting.
- Undo never clears a booking, and brings back the one that the change cleared unless there's another.
- An Undo straight after a slip is never refused, and leaves the date, any send-back and the booking as they were before it.
- Declaring and undoing leave every other date and booking alone. Noting or removing a course leaves every other booking alone.
- Verifying or sending back is done to the date that the coordinator was shown, and to no other.
- A course that's noted is all ashore, and doesn't start in the past.
- Saving a rotation saves the one that was sent, with just the certificates that were ticked and are still listed. It keeps the one-off changes. From its first day on, no other rotation counts.
- A new rotation changes no day before its first. A correction leaves those days as they'd be with the latest rotation withdrawn.
- Withdrawing a rotation removes the one that was shown as the latest, and keeps the others and the one-off changes.

### Privacy
- What a worker is sent, even as a refusal, never depends on another worker's rotation, dates, bookings or reminders. That's proved for six requests: loading their account, loading their papers, declaring a date, undoing one, noting a course and removing one (src/privacy.stet).
- A saved date, booking or reminder can be read only by its worker or a coordinator (src/access.stet), and the compiler checks that nothing else reads one, apart from the rules above and the code that marks a reminder as failed.

### Where the proofs stop
- They end at the server's reply. They trust Stet's libraries to store the data, to say who is calling, and to keep workers out of the requests that are for coordinators. They take the ranks in src/roles.stet as given.
- They say nothing of a request that crashes, or of how long one takes.
- The rules on who can change what don't cover data that an upgrade converts, or that another release saved. When the server starts, it checks just that each such row has the right owner and a listed certificate.
- The privacy proof covers just those six requests, so a new one has to be added to it.

## What's only tested
- That a valid request is accepted, and the other refusals, such as for courses or one-off changes that overlap, and a certificate's name that's taken.
- That a changed rotation has to be called new or a correction, and that those which it overtakes are deleted.
- Adding and removing one-off changes, editing certificates and when their courses run, leaving the crew, accounts and roles.
- The order in which a worker's certificates take their turns, and so which gives way to which, apart from those that choose last.
- Which reason is given for a booking that's neither in time nor over: too late, offshore, or overlapping another course.
- That noting or removing a course leaves the worker's own dates alone.
- That a worker's papers show the Undo that's saved, that nobody else is sent it, and that no two changes have the same id.
- Which lines are marked as held, and that those refuse a reminder.
- The timeline's hitches, the order of a worker's own papers, the names on each list, and that no line comes twice.
- That every other route keeps users apart, and that a worker is refused by those for coordinators.
- What happens with lost replies, restarts and people acting at once.
- Reminders and other mail, including whom they go to and noticing that one has failed, and everything that the page shows.
- That a double click or tap removes one row, that a saved card stays in sight, and that long words fit a phone's screen. Those are tested in Chromium alone.
- That the chasing list for a crew of 400 with 12 certificates each comes within a second, on the built server. Only one of that crew has declared dates.

A certificate's plan, a worker's whole plan, the hitches after a run of rotations, Undo after a run of changes, and a reminder through a run of mail faults, are also compared with slow, plain models.

## The code
- share/ has the calendar and the planning, as pure functions. share/schedule.stet says where a worker is, and share/timetable.stet when a course runs. share/renewal.stet plans one certificate alone, and share/itinerary.stet has them take turns.
- src/ is the server. src/state.stet has what's saved and its rules, and src/access.stet says who may see what.
- site/ is the page, which starts in site/src/app.stet.

The page uses Stet's look, data tables, dialogs, menus, toasts and tooltips. It leaves out the tabs, since its rows of buttons only narrow one list or chart, and MultiSelect, since the weekdays and a worker's few extra certificates read better as checkboxes. There's no part for charts, so the timeline is drawn by hand.

## Putting it online
Stet's pages are experimental, and `stet doc KNOWN.pages` lists their known bugs.

For a hosting service, run `stet release --verify --target x86_64-linux-gnu` and then `stet deploy docker`, which adds a Dockerfile and out/backup. Ship everything in out/, and give it these settings. `stet doc DEPLOY BACKUPS` has the rest.
- HOST=0.0.0.0 serves other machines, and PORT is 8080 by default. HOSTS lists the names that people call it by, separated by commas, such as papers.example.com or a router's nas.lan or nas.fritz.box. The server refuses any other, apart from an address or a local name such as localhost.
- STET_BEHIND_PROXY=https says that a proxy in front of it handles TLS. With no proxy, as on a local network, set it to `none`. Passwords and cookies then travel unencrypted.
- DATA is the folder that it saves in, which has to be on a disk that lasts. After the first start, set DATA_THERE=1, so that it won't start empty if that disk is missing. Back it up with `out/backup --from FOLDER --to NEW_FOLDER`, and never with cp.
- ADMIN_EMAIL and ADMIN_PASSWORD add an admin. Use an address that's yours, since its mail can reset the password. If no admin can sign in, a new address adds another.
- SMTP is the mail relay's HOST:PORT, and SMTP_LOGIN is user:password@HOST if it needs a login. MAIL_FROM is the sender's address, and SITE_URL is where a mail's links lead. Without them the server starts, but nobody can join, be invited or be reminded. SMTP=log prints each mail instead.
