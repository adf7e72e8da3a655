// A worker notes the course that they've booked, so that their coordinator can stop chasing it.
import calls { Seen }
import server/backend { Now, User }
import server/private_rows { Private }
import ../share/booked { Booked, Outlook }
import ../share/days { Day, PlanDate, Span, starting }
import ../share/renewal
import ../share/schedule { Schedule }
import ../share/timetable { Timetable }
import ../share/wording
import ./access
import ./certificates
import ./state { Booking, State }

pub fn course(db: State, user: User, worker_id: Str, certificate_id: Str) -> Span? {
  booking = try access.row(db.bookings, user, worker_id, certificate_id)
  starting(booking.starts_on.day_number(), (try db.certificates.get(certificate_id)).course_days)
}

pub spec fn is_in_time(
  schedule: Schedule,
  today: Int,
  booked: Span,
  paperwork_days: Int,
  hitch: Span,
) -> Bool {
  today <= booked.last + paperwork_days < hitch.first
    and every day in booked.first..=booked.last { not schedule.is_at_sea(day) }
}

// `hitch` is the first that the certificate won't cover, and `others` are their other courses.
pub fn judge(
  schedule: Schedule,
  today: Day,
  timetable: Timetable,
  booked: Span,
  hitch: Span,
  others: [Span],
) -> Booked {
  // Nobody is reassured by a course that they can't attend, or whose certificate comes too late.
  claim (result.outlook is :in_time)
    == (is_in_time(schedule, today, booked, timetable.paperwork_days, hitch)
      and every other in others { other.last < booked.first or booked.last < other.first })
  claim result.course == booked and is_dated(schedule, today, timetable.paperwork_days, result)

  expected_by = timetable.expected_by(booked)
  outlook: Outlook = if expected_by < today {
    :over
  } else if not schedule.is_ashore_for(booked) {
    :clashes
  } else if others.any(other => other.overlaps(booked)) {
    :double_booked
  } else if expected_by < hitch.first {
    :in_time
  } else {
    :too_late
  }

  in_time_for = if outlook is :too_late { some(schedule.next_hitch(expected_by + 1)) } else { none }
  Booked { course: booked, expected_by, outlook, in_time_for }
}

// Says that it's over once its paperwork days are, and that one which is too late names the first
// hitch that starts after those.
pub spec fn is_dated(schedule: Schedule, today: Int, paperwork_days: Int, booked: Booked) -> Bool {
  booked.expected_by == booked.course.last + paperwork_days
    and (booked.outlook is :over) == (booked.expected_by < today)
    and (booked.outlook is :too_late) == (booked.in_time_for is not none)
    and if booked.in_time_for is some(hitch) {
      schedule.is_next_hitch(booked.expected_by + 1, hitch)
    }
}

export mutation book(
  user: User,
  edit db: State,
  now: Now,
  certificate_id: Text,
  starts_on: PlanDate,
) {
  // What's saved is what was asked for, and the worker is free to attend all of it.
  claim if succeeds {
    db.booking(user.id, certificate_id) == Booking { starts_on }
      and starts_on.day_number() >= days.today(now)
      and db.workers.row(user.id) is some(saved)
      and every day: Int {
        if is_on_course(db, user.id, certificate_id, day) { not saved.is_rostered(day) }
      }
  }

  claim db.bookings.differs_only_at((old db).bookings, (user.id, certificate_id))

  worker = access.holder(db, user, certificate_id)
  if db.bookings.has((user.id, certificate_id)) {
    fail calls.invalid("You've already noted a course for this. Remove that one first.")
  }

  certificate = db.certificates.get(certificate_id) else panic("they need it, so it exists")
  wanted = starting(starts_on.day_number(), certificate.course_days)
  if wanted.first < days.today(now) { refuse("That day has passed.") }
  if not worker.schedule().is_ashore_for(wanted) {
    refuse("You're offshore for some or all of {wording.span(wanted)}.")
  }

  others = certificates.needed_by(db.certificates, worker)
    .map(listed => course(db, user, user.id, listed.id))
  check_no_overlap(others, wanted)
  db.bookings.put((user.id, certificate_id), Private(user.id, Booking { starts_on }))
}

fn check_no_overlap(others: [Span?], wanted: Span) {
  for other in others {
    if other is some(taken) and taken.overlaps(wanted) {
      refuse("You have another course on {wording.span(taken)}.")
    }
  }
}

pub spec fn is_on_course(db: State, worker_id: Str, certificate_id: Str, day: Int) -> Bool {
  db.booking(worker_id, certificate_id) is some(booking)
    and db.certificates.row(certificate_id) is some(certificate)
    and 0 <= day - booking.starts_on.day_number() < certificate.course_days
}

fn refuse(reason: Str) { fail calls.invalid(reason, field: "starts_on") }

export mutation cancel(user: User, edit db: State, certificate_id: Text, seen: Seen<Span>) {
  claim if succeeds and db.certificates.row(certificate_id) is not none {
    db.booking(user.id, certificate_id) is none
  }

  claim db.bookings.differs_only_at((old db).bookings, (user.id, certificate_id))

  seen.check_unchanged(course(db, user, user.id, certificate_id) else return)
  db.bookings.remove((user.id, certificate_id))
}

// A new expiry date is taken to come from a course that has begun, unless it doesn't even cover the
// hitch that follows. Then it's most likely the old certificate's, entered late. Returns the
// booking if it went.
pub fn clear_if_renewed(
  edit db: State,
  user: User,
  certificate_id: Str,
  schedule: Schedule,
  today: Day,
  expiry: Day,
) -> Booking? {
  booking = try access.row(db.bookings, user, user.id, certificate_id)
  first = booking.starts_on.day_number()
  if first > today or not renewal.covers(expiry, schedule.hitch_from(first)) { return none }
  db.bookings.remove((user.id, certificate_id))
  booking
}

// This skips the checks of `book`, since the course has begun. A booking made since then stays.
pub fn bring_back(edit db: State, user: User, certificate_id: Str, cleared: Booking) {
  if not db.bookings.has((user.id, certificate_id)) {
    db.bookings.put((user.id, certificate_id), Private(user.id, cleared))
  }
}
