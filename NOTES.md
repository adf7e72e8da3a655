# Notes

## Open questions
None.

## Rules that must always hold

### Who may see and do what
- **A visitor** can only sign in, join or reset a password.
- **Someone who has joined** sees nothing of the crew until a coordinator enters their rotation.
- **A worker** sees their own rotation and papers, declares their own expiry dates, undoes a slip in one, and notes their own course bookings.
- **A coordinator** lists the certificates, enters rotations, sees every worker's papers, verifies dates or sends them back, and sends reminders.
- **An admin** is a coordinator who also gives out roles.

### Declarations
- A worker sees only their own declarations.
- Nobody declares a date for someone else, not even a coordinator.
- Changing a date removes its verification, and changing it back doesn't restore that, even by Undo.
- Only a coordinator verifies a date or sends it back. They do it in their own name, and never for their own papers. Undo can only put their send-back on the date that had it before the slip.
- While a date stays the same, nobody can make it unreviewed again, except its worker after it was sent back.
- The last decision on a worker's certificate is replaced only by a coordinator's next one.
- A coordinator never verifies a date other than the one that they were shown.

### Undo
- Undo leads only to the date that it named, or to no date if it said so.
- Undo changes no other certificate's date or booking, and never clears a booking.
- Only the worker who saved a date can undo it.
- Undo never brings back a verification.

### Planning
- A certificate covers a hitch only if it's valid through the hitch's last day.
- The hitch that's shown for a certificate is the first that it won't fully cover, leaving out those that are over.
- A worker can take all the courses that they're suggested. Each starts on a day when that course does, and shares no day with another, with their booking for another certificate that they need, or with a hitch.
- No course is called in time unless its paperwork days end before the hitch.
- A certificate's suggestion is its latest course that's in time and fits around the worker's others. Its last break is what's left of the whole break that holds that course.
- A certificate that chooses last never moves or takes away a suggestion for one that doesn't. Its booking still keeps them off its days, since the worker has to be able to take them all.
- Entering a new rotation changes no day before its first.
- A suggested course never overlaps a day offshore under the rotation in force that day, and never starts in the past.
- If no course is left in time, the one that's shown is the first that fits around the rest. Nobody is told that no course fits any break while one does, however far ahead.
- Nobody is shown as ready unless every certificate that they need is verified and covers their next hitch.
- The chasing list has every renewal whose last break starts in the time that it looks ahead, in the order of those breaks.
- A renewal is left off the chasing list only while its last break is still to come.
- A renewal that a coordinator's last decision would put on the chasing list if planned alone stays there, whatever the worker declares or books.

### Bookings
- Only a worker notes or removes their own course, and no other worker can see it.
- A booking is never shown as in time if it overlaps a day offshore or another of the worker's courses, or its paperwork days end too late, even after a rotation or a certificate changes.

### Reminders
- A reminder that's known to have failed is never shown as sent.
- An older reminder's failure never marks a newer one.

### The crew
- Only a coordinator changes a rotation or the list of certificates, or sends a reminder.
- No date, booking or reminder is kept for a certificate that isn't on the list.

### The page
- One double click or double tap removes at most one row, in any list. Separate clicks, and keys however quick, each remove one.
- Nothing that anyone types pushes part of a card, a dialog or a button off a phone's screen. A long link wraps, and stays whole.

## Other rules that a user would notice
- Today is the date in Trinidad, wherever the server or the reader is.
- There's one crew, and every coordinator looks after every worker.
- A coordinator who goes offshore may edit their own rotation, and which certificates they need. So they can make themselves ready, though they can't verify their own dates.
- A crew-change day is offshore. A hitch of two weeks is 14 days, including its first and its last.
- A course is a run of calendar days, weekends and holidays included, and travel left out. It starts on the weekdays that are ticked for it, of which there's at least one.
- A certificate can have up to 100 published first days. Through the last of them, its course starts only on those, whatever the weekday. After that the weekdays apply, and a suggestion says that its date isn't published yet. They're saved in order, each once, and may lie in the past. They count until they're removed, even once they've all passed.
- From 0 to 30 paperwork days follow a course. They may be spent offshore or on another course.
- A certificate begins with every weekday, nothing published and no paperwork days, as do those that were saved before it had these. The list of certificates shows all three, and says "Monday to Friday" if just those five are ticked.
- A rotation is a cycle of one to four hitches. Each hitch and each break lasts from 1 to 26 weeks, and a course from 1 to 90 days. Dates lie in the years 2000 to 2099.
- The days before a worker's first rotation are shore leave. So for someone who is offshore now, the coordinator enters the day that they went out.
- A coordinator who changes a saved rotation's first day or weeks has to say whether it's a new rotation or a correction. Changing only the position, installation or certificates asks nothing.
- A new rotation takes over on its first day, and saved rotations that start on or after that day go. A correction does the same in place of the latest rotation, so an only one is replaced whole.
- The latest rotation can be withdrawn if there's one before it, which then runs on.
- A worker's papers show the rotation in force and those to come, with their first days.
- Before it's saved, the form shows the coming hitches as they would be, and any rotation that would go. On a phone they're above Save.
- A certificate is needed by everyone, or by the workers for whom a coordinator ticks it. No two have the same name. Removing one deletes every date and booking for it, and editing one keeps them, with their verifications, even if it's renamed. The form that edits one says so, and that a different certificate should be added separately.
- Taking someone off the crew, or disabling their account, deletes their rotations and keeps what they've declared.
- A coordinator can send a date back with a reason, even one that's verified. It then counts as no date, until the worker saves it again or corrects it.
- A worker's own papers go by what they declared, though a waiting date never makes them ready.
- While a date waits, the chasing list goes by the last decision on that certificate. After a verification it uses the earlier of the two dates, and after a send-back it uses no date. With no decision, it uses the waiting date.
- A line that's held by a decision shows it and the waiting date, with Verify and Send back in place of Remind. Its booking is judged by that line's hitch. A line whose waiting date is no later than the verified one isn't held.
- A worker's cards go with the most pressing first, so a new date can move one. After their Save or Undo, the page scrolls as far as it takes to show that card's name, date and any Undo.
- Saving a verified date unchanged keeps its verification.
- Saving a first or a different date offers Undo on the worker's own card, until a coordinator decides on that date. It says where it leads, and outlasts signing out and a restart. Saving the same date again leaves the offer as it is. Dates that were saved before there was Undo have none.
- Undo takes back only the latest change, and can't itself be undone. It puts the certificate back as it was, apart from a verification. So a verified date comes back waiting, as the card says beside Undo, and one that had been sent back is sent back again, with its reason.
- Undo brings back a booking that the save cleared, unless the worker now has another for that certificate. It does so though the course has begun, is over, or now overlaps a hitch or another course, and the card then says which.
- After an Undo, a chasing line shows its earlier reminder again, unless another was sent about the slip.
- An Undo from a page that's out of date changes nothing, even if the same dates have been saved again since. The card then shows what's saved.
- A worker's next hitch is the first that starts today or later.
- A certificate with no date covers nothing, so it's on the chasing list from the start, however short a time that looks ahead.
- The chasing list goes by the first day of each last break, counting one that's under way from today. Ties go to the course that has to start sooner.
- A renewal with no break left is always chased. Those come first, in the order of their hitches, but one is at the bottom while its hitch is beyond the time that the list looks ahead.
- To verify lists every waiting date for a certificate that a worker needs, with those who go out soonest first. It shows the last decision, the expiry that it was about, and any reason. So does a coordinator's view of a worker's papers, beside Verify.
- The chasing list looks 90 days ahead unless the coordinator chooses otherwise. A last break that starts within 60 days is shown in amber.
- A one-off change puts a worker offshore or ashore for up to a year, whatever any rotation says. It can't overlap another or lie wholly in the past, and it outlasts every edit of the rotations.
- Days offshore that touch make one hitch, even across a changeover.
- A booking is refused if it starts in the past, or overlaps a day offshore or another of the worker's courses. It goes when they declare a new date after the course has begun, if that date covers the hitch after the course. It doesn't change their readiness, and needn't start on a day when the listed course does.
- A booking isn't over until its paperwork days are. If it has any, and can be attended, it shows the day by which the certificate is expected. One that's too late says which hitch it is in time for.
- A coordinator's view of a card whose booking is over says "If they didn't pass".
- Every booking for a certificate that the worker needs keeps other suggestions off its days, even if it's too late or offshore.
- A certificate that's booked in time gets no suggestion and no warning. It keeps the last break, and the place on the chasing list, that it would have if planned alone.
- A reminder is an email that follows the worker's own papers, so its course can differ from the chasing list's while another of their dates is held. If the course is booked in time, it gives the booking. One can be sent each day for each certificate, or another if the date has since changed or been sent back. One is refused for a line that's held.
- A reminder counts as sent while it's still being tried. It has failed once the relay refuses it for good, it has been tried for three days, or a try finds its worker disabled or their address invalid. Its line then says "Reminder not sent", with the day on which Remind was pressed, and offers Remind even that day. That outlasts a restart, and goes when the reminder would have.
- A worker's certificates take turns to choose a course. Those with a date go first, then within that those with published days, then the longer course, then by name. Those left with none in time then take the first that fits, in the same order. Only then do those that choose last take their turns, in the same way.
- The chasing list plans a worker's courses from the dates that it goes by, held ones included.
- Cards, chasing lines and reminders give a course's first and last days. The card and the line say if other courses pushed it into an earlier break, or left it none in time or none at all.
