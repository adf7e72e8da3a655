// What the server saves, and the rules that it follows. Rows are held in memory, and each change is
// synced to a log on disk before the reply is sent.
part state_rules

import server/members
import server/private_rows { Private }
import server/saved_state { Checks, Tx }
import server/store
import ../share/days { Day, PlanDate }
import ../share/schedule { Change, Rotation, Schedule, all_rotations, is_rostered }
import ../share/timetable { PaperworkDays, PublishedDays, Timetable, Weekdays, every_weekday }
import ./roles { Role }

// A form shows the message that follows each `where`.
pub type UserName = Text
  where not it.is_blank() and it.char_count() <= 100, "Enter a name of up to 100 characters."

pub type Label = Text
  where not it.is_blank() and it.char_count() <= 80, "Fill this in, with up to 80 characters."

pub type Remark = Text where it.char_count() <= 300, "Keep this to 300 characters."

pub type Reason = Text
  where not it.is_blank() and it.char_count() <= 300, "Say why, in up to 300 characters."

pub type CourseDays = Int where 1 <= it <= 90, "Enter a course length from 1 to 90 days."

// `advice` tells workers where and how to renew it. Its course starts on the `published` days,
// and after the last of those on the `weekdays`.
pub data Certificate {
  name: Label,
  course_days: CourseDays,
  is_for_everyone: Bool = true,
  advice: Remark = "",
  weekdays: Weekdays = every_weekday,
  published: PublishedDays = [],
  paperwork_days: PaperworkDays = 0,
}

pub fn Certificate.timetable(self) -> Timetable {
  Timetable(@course_days, @weekdays, @published, @paperwork_days)
}

// `extra_certificates` has the ids of those that they need beyond what everyone does.
pub data Worker {
  position: Label,
  installation: Label,
  rotation: Rotation,  // the latest
  extra_certificates: List<Text> = [],
  changes: List<Change> = [],
  earlier_rotations: List<Rotation> = [],  // in the order of their first days
}

pub fn Worker.rotations(self) -> List<Rotation> { all_rotations(@earlier_rotations, @rotation) }

// Whether what the coordinator entered puts them offshore on this day.
pub spec fn Worker.is_rostered(self, day: Int) -> Bool {
  is_rostered(@earlier_rotations + [@rotation], @changes, day)
}

pub fn Worker.schedule(self) -> Schedule {
  claim every day: Int { result.is_at_sea(day) == @is_rostered(day) }

  Schedule(@rotations(), @changes)
}

pub type Verdict = verified | sent_back(reason: Reason)

pub data Review { coordinator_id: Text, at: Moment, verdict: Verdict }

// A review, with the date that it was about.
pub data Decision { expires_on: PlanDate, review: Review }

// What a certificate was before its worker's latest change.
pub data Undo {
  change_id: Text,  // which tells it from another change between the same dates
  back_to: PlanDate?,
  was_sent_back: Bool,
  cleared: Booking?,  // by that change
}

pub data Declaration {
  expires_on: PlanDate,  // the last day on which the certificate is valid
  review: Review? = none,
  earlier: Decision? = none,  // the last decision, while this date waits for its own
  undo: Undo? = none,
}
  // A decision ends the offer of an Undo.
  where undo is none or (review is none and keeps_decision(undo, earlier))

// An Undo to no date has no decision to lose, and one to a date that was sent back has that very
// send-back to restore.
fn keeps_decision(undo: Undo?, last: Decision?) -> Bool {
  if undo?.was_sent_back == true {
    last?.expires_on == undo?.back_to and last?.review.verdict is some(:sent_back(_))
  } else {
    undo?.back_to is not none or last is none
  }
}

pub fn Declaration.last_decision(self) -> Decision? {
  if @review is some(review) { Decision { expires_on: @expires_on, review } } else { @earlier }
}

pub fn Declaration.is_verified(self) -> Bool { @review?.verdict is some(:verified) }

pub fn Declaration.is_sent_back(self) -> Bool { @review?.verdict is some(:sent_back(_)) }

pub data Booking { starts_on: PlanDate }

pub data Reminder {
  at: Moment,
  expiry: Day?,              // the date that the worker was reminded of, if they had one
  id: Text = "",             // empty only in older data (src/reminders_older.stet)
  has_failed: Bool = false,  // for good, and not just so far
}

// A worker's id and a certificate's. The worker owns each private row that has this key.
pub type PaperKey = (Text, Text)

pub type Certificates = store.Table<Text, Certificate>

pub type State {
  // By user id. Show these to others, and not email addresses.
  pub names: store.Table<Text, UserName> = store.Table(),
  pub certificates: store.Table<Text, Certificate> = store.Table(),  // by id
  pub workers: store.Table<Text, Worker> = store.Table(),            // by user id
  pub declarations: store.Table<PaperKey, Private<Declaration>> = store.Table(),
  pub bookings: store.Table<PaperKey, Private<Booking>> = store.Table(),
  pub reminders: store.Table<PaperKey, Private<Reminder>> = store.Table(),
}

pub State is store.Tables

pub const database = saved_state.Database<State>.new()

// Users sign in with an email address that they've shown is theirs. Their session is in a cookie.
pub const store_options: saved_state.Options = saved_state.Options {
  members: members.Options {
    token_transport: :cookie,
    names: :confirmed_emails,
    // So that an admin who leaves can be removed by another. Any admin can then demote or disable
    // the rest.
    top_role: Role.admin.rank(),
  },
}

pub State is saved_state.Stored {
  keeps_members = true
  keeps_jobs = true
  staff_role = Role.coordinator.rank()  // The lowest rank for an export that takes `Staff`.

  // This runs after every change, whichever mutation, job or sign-up made it. If a rule is broken,
  // nothing is saved. What each one tests is in src/state_rules.stet.
  fn rules(before: State, after: State, edit tx: Tx) {
    State { names, certificates, workers, declarations, bookings, reminders } = after

    may_name = is_coordinator(tx) or are_names_own(before.names, names, tx)
    kept_names = tx.keeps_rule("only a coordinator can set someone else's name", may_name)
    proved require kept_names

    may_list = is_coordinator(tx) or is_unchanged(before.certificates, certificates)
    kept_list = tx.keeps_rule("only a coordinator changes the list of certificates", may_list)
    proved require kept_list

    may_post = is_coordinator(tx) or is_unchanged(before.workers, workers)
    kept_workers = tx.keeps_rule("only a coordinator changes a rotation", may_post)
    proved require kept_workers

    own_dates = are_dates_own(before.declarations, declarations, certificates, tx)
    kept_own_dates = tx.keeps_rule("nobody declares a date for someone else", own_dates)
    proved require kept_own_dates

    start_unreviewed = are_new_dates_unreviewed(before.declarations, declarations)
    kept_unreviewed = tx.keeps_rule("changing a date removes its verification", start_unreviewed)
    proved require kept_unreviewed

    kept_fair_reviews = tx.keeps_rule(
      "only a coordinator reviews a date, in their own name, and never their own date",
      are_reviews_fair(before.declarations, declarations, tx),
    )
    proved require kept_fair_reviews

    kept_reviews = tx.keeps_rule(
      "a date keeps its review, unless its worker saves it again after it was sent back",
      are_reviews_kept(before.declarations, declarations, tx),
    )
    proved require kept_reviews

    kept_decisions = tx.keeps_rule(
      "only a coordinator's next decision replaces the last",
      are_decisions_kept(before.declarations, declarations, certificates, tx),
    )
    proved require kept_decisions

    own_bookings = are_bookings_own(before.bookings, bookings, certificates, tx)
    kept_bookings = tx.keeps_rule("only a worker notes their own courses", own_bookings)
    proved require kept_bookings

    may_remind = is_coordinator(tx) or are_marked_by_queue(before.reminders, reminders, tx)
    kept_reminders = tx.keeps_rule("only a coordinator sends a reminder", may_remind)
    proved require kept_reminders
  }

  fn invariants(before: State, after: State, edit checks: Checks) {
    State { certificates, declarations, bookings, reminders, .. } = after

    right_owners = are_owned(before.declarations, declarations)
      and are_owned(before.bookings, bookings)
      and are_owned(before.reminders, reminders)
    kept_owners = checks.keeps_rule("a private row belongs to the worker it's about", right_owners)
    proved require kept_owners

    // No row is about a certificate that isn't listed. That takes two rules, since adding a row
    // could break it, and so could removing a certificate.
    all_listed = are_listed(before.declarations, declarations, certificates)
      and are_listed(before.bookings, bookings, certificates)
      and are_listed(before.reminders, reminders, certificates)
    kept_listed = checks.keeps_rule("a new private row is about a listed certificate", all_listed)
    proved require kept_listed

    nothing_left = are_removed_whole(before.certificates, after)
    kept_tidy = checks.keeps_rule("a certificate's rows are removed with it", nothing_left)
    proved require kept_tidy
  }
}

// What claims mean by a worker's saved date, booking and reminder.
pub spec fn State.declaration(self, worker_id: Str, certificate_id: Str) -> Declaration? {
  inside(@declarations.row((worker_id, certificate_id)))
}

pub spec fn State.booking(self, worker_id: Str, certificate_id: Str) -> Booking? {
  inside(@bookings.row((worker_id, certificate_id)))
}

pub spec fn State.reminder(self, worker_id: Str, certificate_id: Str) -> Reminder? {
  inside(@reminders.row((worker_id, certificate_id)))
}

// This reads any worker's row, so it's only for the rules and the claims.
fn inside<T: Copy + Owned>(row: Private<T>?) -> T? {
  stored = try row
  stored.read(private_rows.read_as(stored.owner))
}
