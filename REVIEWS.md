# Reviews

## 9 January 2027, at dacfad9
Two small bugs, both on the page. I found none in the planning, the saved data or who may see what.

### Bugs
**1. A double click on Remove takes two published days.**
- Input: Rigging takes 3 days, and is published for 5 Feb, 5 Mar, 2 Apr and 30 Apr 2027. Anil works two weeks on and two off from 20 Jan, and his date is 25 Mar. In Chromium, a coordinator edits Rigging, double-clicks the × beside 5 Feb, and saves.
- Right: only 5 Feb goes, as with one click, since that's the only day that was chosen. Anil's course is 5–7 Mar, in time for the hitch of 17–30 Mar. A double click on Verify or on Undo takes just one row.
- Seen: 5 Mar goes too, with the clicks 80 or 200 ms apart. The form has one row fewer, and says nothing. Once it's saved, Anil has no break left, and his first course starts on 2 Apr.

**2. After a worker's own Undo, their next date is refused as if someone else had changed it.**
- Input: Anil saves a first date for H2S, 1 Jun 2029. He presses Change and types 1 Jun 2027, then presses "Undo: back to no date", and then Save.
- Right: 1 Jun 2027 is saved. The card says "No date yet" and asks for a date, and nobody else has touched it.
- Seen: nothing is saved. The card says "This changed while you were editing", and offers "Keep mine" and "Use theirs". Typing the date afresh after the Undo, or pressing Save again, doesn't help. "Keep mine" and then Save does, so nothing is lost.

### For the owner to decide
Each of these follows the rules as they're written, and could hurt someone. Each starts on 1 March 2027, with Anil offshore 10–23 March, 7–20 April and so on.

1. **A worker can be told "None left in time" when both courses fit.** BOSIET takes 3 days and starts Monday to Friday. Well Control takes 2, and starts on Thursdays. Both expire on 15 March. BOSIET is given 5–7 March, and Well Control 25–26 March, after the hitch. BOSIET on 1–3 March and Well Control on 4–5 March would do. The card blames other courses, but doesn't say that moving one would help. Should the plan look further before it gives up?
2. **A reminder after a finished course doesn't ask for the new date.** H2S is verified to 15 March, and Anil books 5–7 March. On 8 March his line says "Course over, new date needed", and offers Remind. The mail says "No course is left in time, so please get in touch. The first 3-day course that fits is 24–26 Mar 2027." Should it ask for his date instead?
3. **Undoing a slip costs a verification** (the open question in NOTES.md). Anil is ready, with 15 April verified. He saves 15 April 2072 and undoes it at once, and isn't ready until a coordinator verifies 15 April again.
4. **A second slip loses the date and the booking for good.** He has 15 April, and has booked 1–3 March. He saves 15 April 2072, which clears the booking, and then 16 April 2072. Undo leads to 15 April 2072, with no booking. From 2 March he couldn't note that course again, since its first day has passed.
5. **Until a coordinator first decides on a certificate, a slip takes it off the chasing list.** He saves 15 March, which won't cover his next hitch, and then 15 March 2072. The list says "Nobody to chase". To verify has only the 2072 date, and he isn't counted as ready.
6. **A slip in a published day's year stops that course for everyone.** With 29 March 2072 as H2S's only published day, his card says "None left in time", and offers 29–31 March 2072. It's saved without a warning.
7. **A coordinator can make themselves ready.** One with Anil's rotation and H2S verified to 20 March isn't ready. They correct their own rotation to one week on and three off, and the crew list says Ready. Nobody else checks that.

### What I tried
- **Planning and Undo:** 600 random workers on the built server, with rotations, corrections, one-off changes, published days, dates, decisions, bookings and Undo. Their papers and the chasing list matched a separate day-by-day model, in all 3,682 comparisons. Those all ran on one day, so the cases above that need a later day were simulated.
- **Strangers:** a visitor, another worker and a demoted coordinator were refused what isn't theirs. So were a coordinator's Undo of a worker's date, verifying their own, disabling an admin, and withdrawing an invitation that had been accepted.
- **Repeats and races:** in 100 races of two Undos and a Verify, just one was saved each time. A second reminder in a day was refused. A restart kept the papers and the offer of an Undo.
- **The page, in Chromium at phone and desktop widths:** double clicks and taps, Cancel, a reload in the middle of a form, and two coordinators editing one certificate or rotation.
- **Odd input:** names that differ in case or spaces, a year typed as 0027, an address for a worker who doesn't exist, and a server with no mail settings.
- **Size:** 400 workers with 12 dates each, over the next four years and then all in 2099. Each of the coordinator's three lists came within 0.1 s.
- **Not tried:** a real mail relay, other browsers, and data from an older release.
