// One plan for all of a worker's certificates, which take turns to choose their courses.
import ./days { Day, Span }
import ./renewal { Plan, Renewal }
import ./schedule { Schedule }
import ./timetable { Timetable }

// A certificate that the worker needs, with the plan that it would have `alone`.
pub data Need {
  id: Text,
  timetable: Timetable,
  expiry: Day?,
  alone: Plan,
  fits_alone: Bool,  // in some break, however late
  booking: Span?,
  is_booked_in_time: Bool,
}

// It's unpublished if it comes after the last of the certificate's published days.
pub data Suggestion { course: Span, is_unpublished: Bool }

// What the worker's other courses have cost a certificate.
pub type Crowding = earlier_break | none_in_time | none_at_all

// The suggestion is the plan's course, or else the first that fits. A certificate that's booked in
// time has none, and keeps the plan that it would have alone.
pub data Advice { plan: Plan, suggestion: Suggestion?, crowding: Crowding? }

// Returns the advice for each need. Of two that tie for a turn, the one that's listed first has it.
pub fn advise(schedule: Schedule, today: Day, needs: [Need]) -> List<Advice> {
  courses = take_turns(schedule, today, needs)
  List.filled_by(needs.size, i => advice(schedule, today, needs[i], courses[i]))
}

fn Need.turn(self) -> (Bool, Bool, Int) {
  (@expiry is none, not @timetable.has_published(), -@timetable.course_days)
}

fn take_turns(schedule: Schedule, today: Day, needs: [Need]) -> List<Span?> {
  turns = List
    .filled_by(needs.size, i => i)
    .filter(i => needs[i].fits_alone and not needs[i].is_booked_in_time)
    .sorted_by(i => needs[i].turn())
  var courses: List<Span?> = List.filled(needs.size, none)
  for i in turns {
    last = needs[i].alone.renewal else continue
    window = Span { first: today, last: last.course.first }
    courses[i] =
      latest_around(schedule, needs[i].timetable, window, taken(needs, courses, needs[i].id))
  }

  for i in turns {
    if courses[i] is not none { continue }
    courses[i] =
      earliest_around(schedule, today, needs[i].timetable, taken(needs, courses, needs[i].id))
  }

  courses
}

// Returns the bookings of the other certificates, and the courses that they've chosen so far.
fn taken(needs: [Need], courses: [Span?], id: Str) -> List<Span> {
  var spans = List<Span>()
  for i, need in needs {
    if need.id == id { continue }
    if need.booking is some(booking) { spans.push(booking) }
    if courses[i] is some(course) { spans.push(course) }
  }

  spans
}

// Returns the latest course that starts in `window`, and has none of the days that are `taken`.
fn latest_around(schedule: Schedule, timetable: Timetable, window: Span, taken: [Span]) -> Span? {
  var last = window.last
  loop {
    course = try renewal.latest_course(schedule, timetable, Span { first: window.first, last })
    in_the_way = taken.first_where(other => other.overlaps(course)) else return course
    last = in_the_way.first - timetable.course_days
  }
}

fn earliest_around(schedule: Schedule, today: Day, timetable: Timetable, taken: [Span]) -> Span? {
  var first = today
  loop {
    course = try renewal.earliest_course(schedule, first, timetable)
    in_the_way = taken.first_where(other => other.overlaps(course)) else return course
    first = in_the_way.last + 1
  }
}

fn advice(schedule: Schedule, today: Day, need: Need, chosen: Span?) -> Advice {
  Need { timetable, alone, .. } = need
  if need.is_booked_in_time {
    return Advice { plan: alone, suggestion: none, crowding: none }
  }

  stranded = Plan { hitch: alone.hitch, renewal: none }
  course = chosen else {
    crowding: Crowding? = if need.fits_alone { some(:none_at_all) } else { none }
    return Advice { plan: stranded, suggestion: none, crowding }
  }

  suggestion = Suggestion { course, is_unpublished: timetable.is_unpublished(course.first) }
  best = alone.renewal else return Advice { plan: stranded, suggestion, crowding: none }
  if timetable.expected_by(course) >= alone.hitch.first {
    return Advice { plan: stranded, suggestion, crowding: some(:none_in_time) }
  }

  if course.first >= best.leave.first {
    plan = Plan { ..alone, renewal: Renewal { leave: best.leave, course } }
    return Advice { plan, suggestion, crowding: none }
  }

  plan = Plan { ..alone, renewal: Renewal(schedule, today, course) }
  Advice { plan, suggestion, crowding: some(:earlier_break) }
}
