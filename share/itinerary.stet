// One plan for all of a worker's certificates, which take turns to choose their courses.
part itinerary_spec

import ./days { Day, Span }
import ./renewal { Plan, Renewal, can_take, is_in_time, is_open }
import ./schedule { Schedule }
import ./timetable { Timetable }

// A certificate that the worker needs, with the plan that it would have `alone`.
pub data Need {
  id: Text,
  timetable: Timetable,
  expiry: Day?,
  alone: Plan,
  fits_alone: Bool,  // in some break, however late
  booking: Span?,
  is_booked_in_time: Bool,
  chooses_last: Bool,  // since it may well need no course
}

// It's unpublished if it comes after the last of the certificate's published days.
pub data Suggestion { course: Span, is_unpublished: Bool }

// What the worker's other courses have cost a certificate.
pub type Crowding = earlier_break | none_in_time | none_at_all

// The suggestion is the plan's course, or else the first that fits. A certificate that's booked in
// time has none, and keeps the plan that it would have alone.
pub data Advice { plan: Plan, suggestion: Suggestion?, crowding: Crowding? }

// Returns the advice for each need. Of two that tie for a turn, the one that's listed first has it.
pub fn advise(schedule: Schedule, today: Day, needs: [Need]) -> List<Advice> {
  proved require every need in needs { is_need(schedule, today, need) }
  claim result.size == needs.size and every i in 0..needs.size {
    Need { expiry, timetable, is_booked_in_time, .. } = needs[i]
    Advice { plan, suggestion, crowding } = result[i]
    plan.hitch == needs[i].alone.hitch
      and is_advised(
        schedule, today, expiry, timetable, is_booked_in_time, plan, suggestion, crowding,
      )
  }

  claim is_one_plan(schedule, today, needs, result.map(it => it.suggestion?.course))

  courses = take_turns(schedule, today, needs)
  List.filled_by(needs.size, i => advice(schedule, today, needs[i], courses[i]))
}

// Those with a date go first, then those with published days, and then the longer course.
fn Need.turn(self) -> (Bool, Bool, Int) {
  (@expiry is none, not @timetable.has_published(), -@timetable.course_days)
}

type Round = latest_in_time | first_that_fits

fn take_turns(schedule: Schedule, today: Day, needs: [Need]) -> List<Span?> {
  proved require every need in needs { is_need(schedule, today, need) }
  claim is_one_plan(schedule, today, needs, result)

  var courses: List<Span?> = List.filled(needs.size, none)
  take_both_rounds(schedule, today, needs, edit courses, are_last: false)
  take_both_rounds(schedule, today, needs, edit courses, are_last: true)
  courses
}

// Gives their turns either to the needs that choose last, or to the others.
fn take_both_rounds(
  schedule: Schedule,
  today: Day,
  needs: [Need],
  edit courses: List<Span?>,
  are_last: Bool,
) {
  proved require every need in needs { is_need(schedule, today, need) }
  proved require can_take_all(schedule, today, needs, courses)
  proved require every i in 0..needs.size {
    if needs[i].chooses_last or not are_last { courses[i] is none }
  }

  claim can_take_all(schedule, today, needs, courses)
  claim every i in 0..needs.size {
    if needs[i].chooses_last == are_last {
      has_best(schedule, today, needs, courses, i)
    } else {
      courses[i] == (old courses)[i]
    }
  }

  turns = List
    .filled_by(needs.size, i => i)
    .filter(
      i => needs[i].chooses_last == are_last
        and needs[i].fits_alone
        and not needs[i].is_booked_in_time
    )
    .sorted_by(i => needs[i].turn())
  take_round(schedule, today, needs, turns, :latest_in_time, edit courses)
  take_round(schedule, today, needs, turns, :first_that_fits, edit courses)
}

// Gives a turn to each need that has no course yet.
fn take_round(
  schedule: Schedule,
  today: Day,
  needs: [Need],
  turns: [Int],
  round: Round,
  edit courses: List<Span?>,
) {
  proved require every need in needs { is_need(schedule, today, need) }
  proved require every i in turns { 0 <= i < needs.size and not needs[i].is_booked_in_time }
  proved require can_take_all(schedule, today, needs, courses)
  proved require (every i in turns { needs[i].chooses_last })
    or ((every i in turns { not needs[i].chooses_last }) and last_are_waiting(needs, courses))
  claim every j in 0..needs.size { turns.has(j) or courses[j] == (old courses)[j] }
  claim can_take_all(schedule, today, needs, courses) and extends(old courses, courses)
  claim every i in turns {
    if (old courses)[i] is none { has_chosen(schedule, today, needs, courses, round, i) }
  }

  spec at_first = courses
  for done, i in turns {
    invariant can_take_all(schedule, today, needs, courses) and extends(at_first, courses)
    invariant every j in 0..needs.size { turns.has(j) or courses[j] == at_first[j] }
    invariant every j in 0..needs.size {
      if at_first[j] is none and (courses[j] is not none or any k in 0..done { turns[k] == j }) {
        has_chosen(schedule, today, needs, courses, round, j)
      }
    }

    if courses[i] is not none { continue }
    courses[i] = choose(schedule, today, needs[i], round, taken(needs, courses, needs[i].id))
  }
}

fn choose(schedule: Schedule, today: Day, need: Need, round: Round, taken: [Span]) -> Span? {
  proved require is_need(schedule, today, need)
  claim if result is some(course) {
    can_take(schedule, today, need.timetable, course)
      and misses_all(taken, course.first, need.timetable.course_days)
      and is_offered(need, round, course.first)
  }

  claim every start: Int {
    if start >= today
        and is_open(schedule, need.timetable, start)
        and misses_all(taken, start, need.timetable.course_days)
        and is_offered(need, round, start) {
      is_preferred(round, result, start)
    }
  }

  match round {
    :latest_in_time => {
      window = Span { first: today, last: (try need.alone.renewal).course.first }
      latest_around(schedule, need.timetable, window, taken)
    }
    :first_that_fits => earliest_around(schedule, today, need.timetable, taken)
  }
}

// Returns the bookings of the other certificates, and the courses that they've chosen so far.
fn taken(needs: [Need], courses: [Span?], id: Str) -> List<Span> {
  proved require courses.size == needs.size
  claim every start: Int, size: Int {
    misses_all(result, start, size) == is_clear(needs, courses, id, start, size, heeds_last: true)
  }

  var spans = List<Span>()
  for i, need in needs {
    if need.id == id { continue }
    if need.booking is some(booking) { spans.push(booking) }
    if courses[i] is some(course) { spans.push(course) }
  }

  spans
}

// Returns the latest course that starts in `window`, and has none of the days that are `taken`.
fn latest_around(schedule: Schedule, timetable: Timetable, window: Span, taken: [Span]) -> Span? {
  claim if result is some(course) {
    can_take(schedule, window.first, timetable, course)
      and course.first <= window.last
      and misses_all(taken, course.first, timetable.course_days)
  }

  claim every start in window.first..=window.last {
    if is_open(schedule, timetable, start) and misses_all(taken, start, timetable.course_days) {
      result is some(course) and start <= course.first
    }
  }

  claim terminates

  var last = window.last
  loop {
    invariant last <= window.last
    decreases last - window.first

    course = try renewal.latest_course(schedule, timetable, Span { first: window.first, last })
    in_the_way = taken.first_where(other => other.overlaps(course)) else return course
    last = in_the_way.first - timetable.course_days
  }
}

fn earliest_around(schedule: Schedule, today: Day, timetable: Timetable, taken: [Span]) -> Span? {
  claim if result is some(course) {
    can_take(schedule, today, timetable, course)
      and misses_all(taken, course.first, timetable.course_days)
  }

  claim every start: Int {
    if start >= today
        and is_open(schedule, timetable, start)
        and misses_all(taken, start, timetable.course_days) {
      result is some(course) and course.first <= start
    }
  }

  claim terminates

  var first = today
  loop {
    invariant every start in today..first {
      not (is_open(schedule, timetable, start) and misses_all(taken, start, timetable.course_days))
    }

    decreases last_day(taken) - first

    course = try renewal.earliest_course(schedule, first, timetable)
    in_the_way = taken.first_where(other => other.overlaps(course)) else return course
    first = in_the_way.last + 1
  }
}

fn advice(schedule: Schedule, today: Day, need: Need, chosen: Span?) -> Advice {
  proved require is_need(schedule, today, need)
  proved require if chosen is some(course) {
    not need.is_booked_in_time and can_take(schedule, today, need.timetable, course)
  }

  claim result.suggestion?.course == chosen and result.plan.hitch == need.alone.hitch
  claim is_advised(
    schedule, today, need.expiry, need.timetable, need.is_booked_in_time, result.plan,
    result.suggestion, result.crowding,
  )

  Need { timetable, alone, .. } = need
  if need.is_booked_in_time {
    return Advice { plan: alone, suggestion: none, crowding: none }
  }

  stranded = Plan { hitch: alone.hitch, renewal: none }
  course = chosen else {
    crowding: Crowding? = if need.fits_alone { some(:none_at_all) } else { none }
    return Advice { plan: stranded, suggestion: none, crowding }
  }

  suggestion = Suggestion { course, is_unpublished: timetable.is_unpublished(course.first) }
  best = alone.renewal else return Advice { plan: stranded, suggestion, crowding: none }
  if timetable.expected_by(course) >= alone.hitch.first {
    return Advice { plan: stranded, suggestion, crowding: some(:none_in_time) }
  }

  if course.first >= best.leave.first {
    plan = Plan { ..alone, renewal: Renewal { leave: best.leave, course } }
    return Advice { plan, suggestion, crowding: none }
  }

  plan = Plan { ..alone, renewal: Renewal(schedule, today, course) }
  Advice { plan, suggestion, crowding: some(:earlier_break) }
}
