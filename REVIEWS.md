# Reviews

## 9 January 2027, at dacfad9
Two small bugs, both on the page. I found none in the planning, the saved data or who may see what.

### Bugs
**1. A double click on Remove takes two published days.**
- Input: Rigging takes 3 days, and is published for 5 Feb, 5 Mar, 2 Apr and 30 Apr 2027. Anil works two weeks on and two off from 20 Jan, and his date is 25 Mar. In Chromium, a coordinator edits Rigging, double-clicks the × beside 5 Feb, and saves.
- Right: only 5 Feb goes, as with one click, since that's the only day that was chosen. Anil's course is 5–7 Mar, in time for the hitch of 17–30 Mar. A double click on Verify or on Undo takes just one row.
- Seen: 5 Mar goes too, with the clicks 80 or 200 ms apart. The form has one row fewer, and says nothing. Once it's saved, Anil has no break left, and his first course starts on 2 Apr.

**2. After a worker's own Undo, their next date is refused as if someone else had changed it.**
- Input: Anil saves a first date for H2S, 1 Jun 2029. He presses Change and types 1 Jun 2027, then presses "Undo: back to no date", and then Save.
- Right: 1 Jun 2027 is saved. The card says "No date yet" and asks for a date, and nobody else has touched it.
- Seen: nothing is saved. The card says "This changed while you were editing", and offers "Keep mine" and "Use theirs". Typing the date afresh after the Undo, or pressing Save again, doesn't help. "Keep mine" and then Save does, so nothing is lost.

### For the owner to decide
Each of these follows the rules as they're written, and could hurt someone. Each starts on 1 March 2027, with Anil offshore 10–23 March, 7–20 April and so on.

1. **A worker can be told "None left in time" when both courses fit.** BOSIET takes 3 days and starts Monday to Friday. Well Control takes 2, and starts on Thursdays. Both expire on 15 March. BOSIET is given 5–7 March, and Well Control 25–26 March, after the hitch. BOSIET on 1–3 March and Well Control on 4–5 March would do. The card blames other courses, but doesn't say that moving one would help. Should the plan look further before it gives up?
2. **A reminder after a finished course doesn't ask for the new date.** H2S is verified to 15 March, and Anil books 5–7 March. On 8 March his line says "Course over, new date needed", and offers Remind. The mail says "No course is left in time, so please get in touch. The first 3-day course that fits is 24–26 Mar 2027." Should it ask for his date instead?
3. **Undoing a slip costs a verification** (the open question in NOTES.md). Anil is ready, with 15 April verified. He saves 15 April 2072 and undoes it at once, and isn't ready until a coordinator verifies 15 April again.
4. **A second slip loses the date and the booking for good.** He has 15 April, and has booked 1–3 March. He saves 15 April 2072, which clears the booking, and then 16 April 2072. Undo leads to 15 April 2072, with no booking. From 2 March he couldn't note that course again, since its first day has passed.
5. **Until a coordinator first decides on a certificate, a slip takes it off the chasing list.** He saves 15 March, which won't cover his next hitch, and then 15 March 2072. The list says "Nobody to chase". To verify has only the 2072 date, and he isn't counted as ready.
6. **A slip in a published day's year stops that course for everyone.** With 29 March 2072 as H2S's only published day, his card says "None left in time", and offers 29–31 March 2072. It's saved without a warning.
7. **A coordinator can make themselves ready.** One with Anil's rotation and H2S verified to 20 March isn't ready. They correct their own rotation to one week on and three off, and the crew list says Ready. Nobody else checks that.

### What I tried
- **Planning and Undo:** 600 random workers on the built server, with rotations, corrections, one-off changes, published days, dates, decisions, bookings and Undo. Their papers and the chasing list matched a separate day-by-day model, in all 3,682 comparisons. Those all ran on one day, so the cases above that need a later day were simulated.
- **Strangers:** a visitor, another worker and a demoted coordinator were refused what isn't theirs. So were a coordinator's Undo of a worker's date, verifying their own, disabling an admin, and withdrawing an invitation that had been accepted.
- **Repeats and races:** in 100 races of two Undos and a Verify, just one was saved each time. A second reminder in a day was refused. A restart kept the papers and the offer of an Undo.
- **The page, in Chromium at phone and desktop widths:** double clicks and taps, Cancel, a reload in the middle of a form, and two coordinators editing one certificate or rotation.
- **Odd input:** names that differ in case or spaces, a year typed as 0027, an address for a worker who doesn't exist, and a server with no mail settings.
- **Size:** 400 workers with 12 dates each, over the next four years and then all in 2099. Each of the coordinator's three lists came within 0.1 s.
- **Not tried:** a real mail relay, other browsers, and data from an older release.

## 9 January 2027, second review, at 7a955c7
One small bug, in the page's layout on a phone. I found no lost data, wrong plan or leak. The code hasn't changed since the review above, so its bugs and questions still stand.

### Bug
**A long link in "Where to renew it" pushes part of the card off a phone's screen.**
- Input: H2S's "Where to renew it" is `https://forms.example.com/d/e/1FAIpQLSdXk3v9QmT7bN2cR8wY5zL0aH4uJ6eP1sG3fK9xV7nB2mC8qA/viewform`, which is well within the 300 characters allowed. Anil saves 15 Apr 2027, and opens his papers in Chromium at a phone's width of 390 px.
- Right: the whole card is on the screen, as it is with a short link. Workers use phones, and the hitch that a certificate won't cover is one of the two answers that they come for.
- Seen: the page is 700 px wide. "Not verified" and all of "First hitch that it won't cover" lie outside the card, off the right edge, and what's left looks like a whole card. The booking dialog opens partly off the screen. In a coordinator's view of his papers, Verify and Send back are off it too. The same link in a reason for sending a date back does that to "Sent back". Panning sideways reaches them, and a desktop is fine.

### For the owner to decide
Each of these follows the rules as they're written, and could hurt someone. Unless it says otherwise, each starts on 1 March 2027, with Anil offshore 10–23 March, 7–20 April and so on.

1. **A course that's been taken is planned again, and can cost another its place.** BOSIET takes 4 days and Medical 3, and both are verified to 15 March. Anil books BOSIET for 1–4 March, and Medical is given 7–9 March. On 5 March, before he has entered his new date, he's told to take BOSIET on 6–9 March. Medical says "None left in time", and offers 24–26 March, though 5–9 March is free. Entering the date mends his card, but the chasing list says "None left" for Medical until that date is verified. Should a finished course still take a turn?
2. **A reminder that the mail relay refuses is shown as sent.** With the relay answering "550 no such user", the line says "Reminded today", and another try that day is refused as a repeat. Only the server's log says that it wasn't sent. The same goes for an address such as josé@example.com, if the relay only takes ASCII. Should the line say so?
3. **Entering the old card's date during a course clears the booking.** Anil has no date for H2S, and books 1–3 March. On 2 March he enters the date on the card that he still holds, 15 April. That covers his next hitch, so the booking goes without a word. He's told to take the course on 4–6 April, and is chased for it. Noting 1–3 March again is refused, and Undo brings it back only by taking his date off.
4. **A worker who can't get in is chased like any other.** Anil is invited on 1 March, while offshore until the 9th, and his link has expired when he's back. "Forgot your password?" sends him nothing. His reminder asks for a date and says "See your papers", and neither the chasing list nor Crew shows that he never joined. Only People says "Invited". Should his line say so, or the reminder invite him again?
5. **"Withdraw invitation" deletes a rotation without asking.** One click takes an invited worker off the crew, with the rotation that was entered for them. Disable and "Take off the crew" both ask first.
6. **Renewing before the booked day leaves a false warning.** Anil books 7–9 March, gets an earlier place, and on 5 March has 4 March 2029 verified. On 15 March his card says "Course over, new date needed" under that verified date.
7. **Two workers with one name look the same on To verify.** Both rows say just "Anil" and "H2S", with no position or installation. So a coordinator holding one Anil's card can send back the other's date.

### What I tried
- **Older releases:** data saved by 9becc26, 1a51622, 128ae8f and cc66aef, each killed and then started with this one. Dates, decisions, bookings, reminders and one-off changes were all kept, and Undo worked on them. Forms left open across the upgrade still saved. Going back was refused, and harmed nothing.
- **Mail,** through a small SMTP relay of my own: a full mailbox, a refused address and a hung connection held up nobody else's reminder, and the hung ones came once after a kill. Accents and a line with just a dot arrived whole.
- **Accounts:** joining with an invited address, inviting someone twice or who has joined or is disabled, a coordinator re-inviting an admin, two workers sharing a phone, and a session that ends under an open dialog.
- **The rotation's preview:** 40 random new rotations and corrections, typed in Chromium in four time zones. It matched the server's hitches each time.
- **A page that changes while it's in use:** a row that moves under the pointer or off the page under its dialog, Enter held on Verify, double taps on a dialog above a Verify, a correction while next season is added, and a relief trip added during a booking. None saved anything that wasn't shown.
- **Outages,** simulated: a save whose replies are lost for a minute, and a page that's offline overnight. Both say so.
- **The data folder:** a second server is refused it. With its journal cut in half, the server starts from what's left, and logs that.
- **Size, on the page:** 401 workers, each with 12 certificates and 30 one-off changes. The chasing list's 4,812 lines loaded, were searched and took a reminder in under a second each.
- **Not tried:** a relay with TLS or a login, other browsers, a real phone, and the release, Docker and backup steps.
