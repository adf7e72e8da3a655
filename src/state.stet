// What the server saves, and the rules that it follows. Rows are held in memory, and each change is
// synced to a log on disk before the reply is sent.
import server/members
import server/private_rows { Private }
import server/saved_state
import server/store
import ../share/days { Day, PlanDate }
import ../share/schedule { Change, Rotation, Schedule, is_rostered }
import ../share/timetable { PaperworkDays, PublishedDays, Timetable, Weekdays, every_weekday }
import ./roles { Role }

// A form shows the message that follows each `where`.
pub type UserName = Text
  where not it.is_blank() and it.char_count() <= 100, "Enter a name of up to 100 characters."

pub type Label = Text
  where not it.is_blank() and it.char_count() <= 80, "Fill this in, with up to 80 characters."

pub type Remark = Text where it.char_count() <= 300, "Keep this to 300 characters."

pub type Reason = Text
  where not it.is_blank() and it.char_count() <= 300, "Say why, in up to 300 characters."

pub type CourseDays = Int where 1 <= it <= 90, "Enter a course length from 1 to 90 days."

// `advice` tells workers where and how to renew it. Its course starts on the `published` days,
// and after the last of those on the `weekdays`.
pub data Certificate {
  name: Label,
  course_days: CourseDays,
  is_for_everyone: Bool = true,
  advice: Remark = "",
  weekdays: Weekdays = every_weekday,
  published: PublishedDays = [],
  paperwork_days: PaperworkDays = 0,
}

pub fn Certificate.timetable(self) -> Timetable {
  Timetable(@course_days, @weekdays, @published, @paperwork_days)
}

// `extra_certificates` has the ids of those that they need beyond what everyone does.
pub data Worker {
  position: Label,
  installation: Label,
  rotation: Rotation,  // the latest
  extra_certificates: List<Text> = [],
  changes: List<Change> = [],
  earlier_rotations: List<Rotation> = [],  // in the order of their first days
}

pub fn Worker.rotations(self) -> List<Rotation> { @earlier_rotations + [@rotation] }

// Whether what the coordinator entered puts them offshore on this day.
pub spec fn Worker.is_rostered(self, day: Int) -> Bool {
  is_rostered(@earlier_rotations + [@rotation], @changes, day)
}

pub fn Worker.schedule(self) -> Schedule {
  claim every day: Int { result.is_at_sea(day) == @is_rostered(day) }

  Schedule(@rotations(), @changes)
}

pub type Verdict = verified | sent_back(reason: Reason)

pub data Review { coordinator_id: Text, at: Moment, verdict: Verdict }

// A review, with the date that it was about.
pub data Decision { expires_on: PlanDate, review: Review }

// What a certificate was before its worker's latest change.
pub data Undo {
  change_id: Text,  // which tells it from another change between the same dates
  back_to: PlanDate?,
  was_sent_back: Bool,
  cleared: Booking?,  // by that change
}

pub data Declaration {
  expires_on: PlanDate,  // the last day on which the certificate is valid
  review: Review? = none,
  earlier: Decision? = none,  // the last decision, while this date waits for its own
  undo: Undo? = none,
}
  // A decision ends the offer of an Undo.
  where undo is none or (review is none and keeps_decision(undo, earlier))

// An Undo to no date has no decision to lose, and one to a date that was sent back has that very
// send-back to restore.
fn keeps_decision(undo: Undo?, last: Decision?) -> Bool {
  if undo?.was_sent_back == true {
    last?.expires_on == undo?.back_to and last?.review.verdict is some(:sent_back(_))
  } else {
    undo?.back_to is not none or last is none
  }
}

pub fn Declaration.last_decision(self) -> Decision? {
  if @review is some(review) { Decision { expires_on: @expires_on, review } } else { @earlier }
}

pub fn Declaration.is_verified(self) -> Bool { @review?.verdict is some(:verified) }

pub fn Declaration.is_sent_back(self) -> Bool { @review?.verdict is some(:sent_back(_)) }

pub data Booking { starts_on: PlanDate }

pub data Reminder {
  at: Moment,
  expiry: Day?,              // the date that the worker was reminded of, if they had one
  id: Text = "",             // empty only in older data (src/reminders_older.stet)
  has_failed: Bool = false,  // for good, and not just so far
}

// A worker's id and a certificate's. The worker owns each private row that has this key.
pub type PaperKey = (Text, Text)

pub type Certificates = store.Table<Text, Certificate>

pub type State {
  // By user id. Show these to others, and not email addresses.
  pub names: store.Table<Text, UserName> = store.Table(),
  pub certificates: store.Table<Text, Certificate> = store.Table(),  // by id
  pub workers: store.Table<Text, Worker> = store.Table(),            // by user id
  pub declarations: store.Table<PaperKey, Private<Declaration>> = store.Table(),
  pub bookings: store.Table<PaperKey, Private<Booking>> = store.Table(),
  pub reminders: store.Table<PaperKey, Private<Reminder>> = store.Table(),
}

pub State is store.Tables

pub const database = saved_state.Database<State>.new()

// Users sign in with an email address that they've shown is theirs. Their session is in a cookie.
pub const store_options: saved_state.Options = saved_state.Options {
  members: members.Options {
    token_transport: :cookie,
    names: :confirmed_emails,
    // So that an admin who leaves can be removed by another. Any admin can then demote or disable
    // the rest.
    top_role: Role.admin.rank(),
  },
}

pub State is saved_state.Stored {
  keeps_members = true
  keeps_jobs = true
  staff_role = Role.coordinator.rank()  // The lowest rank for an export that takes `Staff`.

  // This runs after every change, whichever mutation, job or sign-up made it. If a rule is broken,
  // nothing is saved.
  fn rules(before: State, after: State, edit tx: saved_state.Tx) {
    State { names, certificates, workers, declarations, bookings, reminders } = after
    is_coordinator = tx.role >= Role.coordinator.rank()

    only_own_name = names.all_changes(before.names, (member_id, _, _) => member_id == tx.user_id)
    kept_names = tx.keeps_rule(
      "only a coordinator can set someone else's name",
      only_own_name or is_coordinator,
    )
    proved require kept_names

    same_certificates = certificates.all_changes(before.certificates, (_, _, _) => false)
    kept_certificates = tx.keeps_rule(
      "only a coordinator changes the list of certificates",
      is_coordinator or same_certificates,
    )
    proved require kept_certificates

    same_workers = workers.all_changes(before.workers, (_, _, _) => false)
    kept_workers =
      tx.keeps_rule("only a coordinator changes a rotation", is_coordinator or same_workers)
    proved require kept_workers

    // Here and for bookings, the last case lets a row go when its certificate does.
    own_dates = declarations.all_changes(before.declarations, (key, was, now) => {
      key.0 == tx.user_id
        or inside(now)?.expires_on == inside(was)?.expires_on
        or (now is none and not certificates.has(key.1))
    })

    kept_own_dates = tx.keeps_rule("nobody declares a date for someone else", own_dates)
    proved require kept_own_dates

    starts_unverified = declarations.all_changes(before.declarations, (_, was, now) => {
      declared = inside(now) else return true
      declared.review is none
        or inside(was)?.expires_on == declared.expires_on
        or restores_send_back(inside(was), declared)
    })

    kept_unverified = tx.keeps_rule("changing a date removes its verification", starts_unverified)
    proved require kept_unverified

    fair_reviews = declarations.all_changes(before.declarations, (key, was, now) => {
      declared = inside(now) else return true
      review = declared.review else return true
      inside(was)?.review == review
        or (key.0 == tx.user_id and restores_send_back(inside(was), declared))
        or (is_coordinator and review.coordinator_id == tx.user_id and key.0 != tx.user_id)
    })

    kept_reviews = tx.keeps_rule(
      "only a coordinator reviews a date, in their own name, and never their own date",
      fair_reviews,
    )
    proved require kept_reviews

    // The rules above cover a date that changes, and a review that's given or replaced.
    reviews_stay = declarations.all_changes(before.declarations, (key, was, now) => {
      (some(earlier), some(declared)) = (inside(was), inside(now)) else return true
      is_stripped = earlier.review is not none
        and declared.review is none
        and declared.expires_on == earlier.expires_on
      not is_stripped or (key.0 == tx.user_id and earlier.review?.verdict is some(:sent_back(_)))
    })

    kept_reviews_stay = tx.keeps_rule(
      "a date keeps its review, unless its worker saves it again after it was sent back",
      reviews_stay,
    )
    proved require kept_reviews_stay

    decisions_stay = declarations.all_changes(before.declarations, (key, was, now) => {
      inside(now)?.last_decision() == inside(was)?.last_decision()
        or (is_coordinator and inside(now)?.review is not none)
        or (now is none and not certificates.has(key.1))
    })

    kept_decisions =
      tx.keeps_rule("only a coordinator's next decision replaces the last", decisions_stay)
    proved require kept_decisions

    own_bookings = bookings.all_changes(before.bookings, (key, _, now) => {
      key.0 == tx.user_id or (now is none and not certificates.has(key.1))
    })

    kept_bookings = tx.keeps_rule("only a worker notes their own courses", own_bookings)
    proved require kept_bookings

    // The mail's queue makes its changes in nobody's name.
    only_failures = reminders.all_changes(before.reminders, (_, was, now) => {
      tx.user_id == ""
        and inside(was) is some(it)
        and inside(now) == Reminder { ..it, has_failed: true }
    })

    kept_reminders =
      tx.keeps_rule("only a coordinator sends a reminder", is_coordinator or only_failures)
    proved require kept_reminders
  }

  fn invariants(before: State, after: State, edit checks: saved_state.Checks) {
    right_owners = after.declarations.all_changes(
      before.declarations,
      (key, _, now) => is_owned(key, now),
    )
      and after.bookings.all_changes(before.bookings, (key, _, now) => is_owned(key, now))
      and after.reminders.all_changes(before.reminders, (key, _, now) => is_owned(key, now))
    kept_owners = checks.keeps_rule("a private row belongs to the worker it's about", right_owners)
    proved require kept_owners

    // No row is about a certificate that isn't listed. That takes two rules, since adding a row
    // could break it, and so could removing a certificate.
    are_listed = after.declarations.all_changes(
      before.declarations,
      (key, was, _) => was is not none or after.certificates.has(key.1),
    )
      and after.bookings.all_changes(
        before.bookings,
        (key, was, _) => was is not none or after.certificates.has(key.1),
      )
      and after.reminders.all_changes(
        before.reminders,
        (key, was, _) => was is not none or after.certificates.has(key.1),
      )
    kept_listed = checks.keeps_rule("a new private row is about a listed certificate", are_listed)
    proved require kept_listed

    nothing_left = after.certificates.all_changes(before.certificates, (id, _, now) => {
      now is not none or not after.has_rows_about(id)
    })

    kept_tidy = checks.keeps_rule("a certificate's rows are removed with it", nothing_left)
    proved require kept_tidy
  }
}

// Whether an Undo puts a coordinator's last send-back on the date that had it before the slip.
fn restores_send_back(was: Declaration?, now: Declaration) -> Bool {
  was?.undo?.was_sent_back == true
    and now.is_sent_back()
    and now.last_decision() == was?.last_decision()
}

fn State.has_rows_about(self, certificate_id: Str) -> Bool {
  @declarations.all().keys().any(key => key.1 == certificate_id)
    or @bookings.all().keys().any(key => key.1 == certificate_id)
    or @reminders.all().keys().any(key => key.1 == certificate_id)
}

fn is_owned<T>(key: PaperKey, row: Private<T>?) -> Bool { row is none or row?.owner == key.0 }

// What claims mean by a worker's saved date, booking and reminder.
pub spec fn State.declaration(self, worker_id: Str, certificate_id: Str) -> Declaration? {
  inside(@declarations.row((worker_id, certificate_id)))
}

pub spec fn State.booking(self, worker_id: Str, certificate_id: Str) -> Booking? {
  inside(@bookings.row((worker_id, certificate_id)))
}

pub spec fn State.reminder(self, worker_id: Str, certificate_id: Str) -> Reminder? {
  inside(@reminders.row((worker_id, certificate_id)))
}

// This reads any worker's row, so it's only for the rules and the claims.
fn inside<T: Copy + Owned>(row: Private<T>?) -> T? {
  stored = try row
  stored.read(private_rows.read_as(stored.owner))
}
