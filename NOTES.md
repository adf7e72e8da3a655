# Notes

## Open questions
None.

## Rules that must always hold

### Who may see and do what
- **A visitor** can only sign in, join or reset a password. Anyone can join, but sees nothing of the crew until a coordinator enters their rotation.
- **A worker** sees their own rotation, dates and bookings, and no other worker's. Only they can declare or undo their dates, or note or remove their bookings. Not even a coordinator can do that for them.
- **A coordinator** sees every worker's papers. Only a coordinator changes a rotation or the list of certificates, or sends a reminder.
- **An admin** is a coordinator who also gives out roles, and can demote or disable another admin.

### Dates and decisions
- Only a coordinator verifies a date or sends it back. They decide in their own name, on the very date that they were shown, and never on their own papers.
- Changing a date removes its verification. Changing it back doesn't restore that, even by Undo.
- While a date stays the same, nobody can make it unreviewed again, except its worker after it was sent back.
- The last decision on a worker's certificate is replaced only by a coordinator's next one. Undo can only put a send-back on the date that had it before the slip.
- Undo leads only to the date that it named, or to no date if it said so. It changes no other certificate's date or booking, and never clears a booking.
- No date, booking or reminder is kept for a certificate that isn't on the list.

### Planning
- A certificate covers a hitch only if it's valid through the hitch's last day. The hitch that's shown for it is the first that it won't cover, leaving out those that are over.
- Nobody is shown as ready unless every certificate that they need is verified and covers their next hitch.
- A worker can take all the courses that they're suggested. Each starts on a day when that course does, and never in the past. None shares a day with another, with a hitch under the rotation in force that day, or with their booking for another certificate that they need, even one that's too late, offshore or over.
- No course is called in time unless its paperwork days end before the hitch. Nor is a booking that overlaps a day offshore or another of the worker's courses, even after a rotation or a certificate changes.
- A certificate's suggestion is its latest course that's in time and fits around the worker's others, and its last break is what's left of the whole break that holds that course. If none is in time, it's the first that fits. Nobody is told that no course fits any break while one does, however far ahead.
- A suggestion for a certificate that chooses last never moves or takes away a suggestion for one that doesn't.
- Entering a new rotation changes no day before its first.

### Chasing
- The chasing list has every renewal whose last break starts in the time that it looks ahead, in the order of those breaks. One is left off only while its last break is still to come.
- A renewal that a coordinator's last decision would put on the list if planned alone stays there, whatever the worker declares or books.
- A reminder that's known to have failed is never shown as sent, and an older reminder's failure never marks a newer one.

### The page
- One double click or double tap removes at most one row, in any list. Separate clicks, and keys however quick, each remove one.
- Nothing that anyone types pushes part of a card, a dialog or a button off a phone's screen. A long link wraps, and stays whole.

## Other rules that a user would notice

### The crew and its rotations
- Today is the date in Trinidad, wherever the server or the reader is. Dates lie in the years 2000 to 2099.
- There's one crew, and every coordinator looks after every worker. One who goes offshore may edit their own rotation and which certificates they need, and so can make themselves ready.
- A rotation is a cycle of one to four hitches, and each hitch and each break lasts from 1 to 26 weeks. A crew-change day is offshore, so a hitch of two weeks is 14 days, including its first and its last.
- The days before a worker's first rotation are shore leave. So for someone who is offshore now, the coordinator enters the day that they went out.
- A coordinator who changes a saved rotation's first day or weeks, and only then, has to say whether it's a new rotation or a correction. A new one takes over on its first day, and saved ones that start on or after that day go. A correction does the same in place of the latest rotation, so an only one is replaced whole.
- Before it's saved, the form shows the coming hitches as they would be, and any rotation that would go. On a phone they're above Save.
- The latest rotation can be withdrawn if there's one before it, which then runs on.
- A one-off change puts a worker offshore or ashore for up to a year, whatever any rotation says. It can't overlap another or lie wholly in the past, and it outlasts every edit of the rotations.
- Days offshore that touch make one hitch, even across a changeover. A worker's next hitch is the first that starts today or later.
- A worker's papers show the rotation in force and those to come, with their first days.
- Taking someone off the crew, or disabling their account, deletes their rotations and keeps what they've declared.

### Certificates and their courses
- A certificate is needed by everyone, or by the workers for whom a coordinator ticks it. No two have the same name. Editing one keeps its dates, verifications and bookings, even if it's renamed. Its form says so, and that a different certificate should be added separately.
- A course is a run of 1 to 90 calendar days, weekends and holidays included, and travel left out. It starts on the weekdays that are ticked for it, of which there's at least one.
- A certificate can have up to 100 published first days. Through the last of them, its course starts only on those, whatever the weekday. After that the weekdays apply, and a suggestion says that its date isn't published yet. They're saved in order, each once, and may lie in the past. They count until they're removed, even once they've all passed.
- From 0 to 30 paperwork days follow a course. They may be spent offshore or on another course.
- A new certificate has every weekday, nothing published and no paperwork days. The list of certificates shows all three, and says "Monday to Friday" if just those five are ticked.

### Dates and Undo
- Saving a verified date unchanged keeps its verification.
- A coordinator can send a date back with a reason, even one that's verified. It then counts as no date, until the worker saves it again or corrects it.
- To verify puts those who go out soonest first. Beside a waiting date, it shows the last decision, the expiry that it was about, and any reason. So does a coordinator's view of a worker's papers.
- A worker's cards go with the most pressing first, so a new date can move one. After their Save or Undo, the page scrolls as far as it takes to show that card's name, date and any Undo.
- Saving a first or a different date offers Undo on the worker's own card, until a coordinator decides on that date. The offer says where it leads, and outlasts signing out, a restart and saving the same date again.
- Undo puts the certificate back as it was, and can't itself be undone. But a date that was verified comes back waiting, as the card says beside Undo. One that had been sent back is sent back again, with its reason. Its chasing line shows its earlier reminder again, unless another was sent about the slip.
- Undo brings back a booking that the save cleared, unless the worker now has another for that certificate. It does so though the course has begun, is over, or now overlaps a hitch or another course, and the card then says which.
- An Undo from a page that's out of date changes nothing, even if the same dates have been saved again since. The card then shows what's saved.

### Suggestions and bookings
- A worker's certificates take turns to choose a course. Those with a date go first, then within that those with published days, then the longer course, then by name. Those left with none in time then take the first that fits, in the same order.
- A certificate whose booking is over chooses last, and so does a held line on the chasing list. They wait until every other has a course, in time or not, and then take turns in the same way.
- Cards, chasing lines and reminders give a course's first and last days. The card and the line say if other courses pushed it into an earlier break, or left it none in time or none at all.
- A booking is refused if it starts in the past, or overlaps a day offshore or another of the worker's courses. It needn't start on a day when the listed course does. It goes when they declare a new date after the course has begun, if that date covers the hitch after the course.
- A certificate that's booked in time gets no suggestion and no warning. It keeps the last break, and the place on the chasing list, that it would have if planned alone.
- A booking isn't over until its paperwork days are. If it has any, and can be attended, it shows the day by which the certificate is expected. One that's too late says which hitch it is in time for.
- While a booking is over, its card and its reminder ask for the new date first. What they say of a last break or another course comes under "If you didn't pass", or in a coordinator's view "If they didn't pass".

### The chasing list and reminders
- The list counts a last break that's under way from today, and ties go to the course that has to start sooner. A last break that starts within 60 days is shown in amber.
- A certificate with no date, or with no break left, is listed however short a time the list looks ahead. Those with no break left come first, in the order of their hitches. But one that has a date is at the bottom while its hitch is beyond that time.
- A worker's own papers go by what they declared, but while a date waits, the list plans their courses by the last decision on it. After a verification it uses the earlier of the two dates, after a send-back no date, and with no decision the waiting date.
- A line is *held* while it goes by a decision and not by the waiting date. It shows both, and its booking is judged by that line's hitch. It has Verify and Send back in place of Remind, and a reminder for it is refused.
- A reminder follows the worker's own papers, so its course can differ from the list's while another of their lines is held. If the course is booked in time, it gives the booking. One can be sent each day for each certificate, or another if the date has since changed or been sent back.
- A reminder counts as sent while it's still being tried. It has failed once the relay refuses it for good, it has been tried for three days, or a try finds its worker disabled or their address invalid. Its line then says "Reminder not sent", with the day on which Remind was pressed, and offers Remind even that day. That outlasts a restart, and goes when the reminder would have.
