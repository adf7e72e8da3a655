// Which hitch a certificate lets down first, and the last break in which to renew it.
import ./days { Day, Span }
import ./schedule { Schedule }
import ./timetable { Timetable }

// `leave` is what's left of the whole break that holds the `course`.
pub data Renewal { leave: Span, course: Span }

// `hitch` is the first that the certificate won't fully cover. There's no `renewal` if no course
// is in time for it.
pub data Plan { hitch: Span, renewal: Renewal? }

// The day from which to chase it: the last break's first, or else the hitch's.
pub fn Plan.due(self) -> Day { @renewal?.leave.first else @hitch.first }

// Sorts plans by their last breaks, after those that have none left.
pub fn Plan.order(self) -> (Bool, Day, Day) {
  match @renewal {
    none => (false, @hitch.first, @hitch.last)
    some(Renewal { leave, course }) => (true, leave.first, course.first)
  }
}

// `expiry` is the last day on which the certificate is valid, or none if there's no certificate.
pub fn covers(expiry: Day?, hitch: Span) -> Bool {
  claim if hitch.first <= hitch.last {
    result == every day in hitch.first..=hitch.last { is_valid_on(expiry, day) }
  }

  expiry is some(last_valid) and hitch.last <= last_valid
}

pub spec fn is_valid_on(expiry: Day?, day: Int) -> Bool {
  expiry is some(last_valid) and day <= last_valid
}

// Says that the course starts on this day, and is all ashore.
pub spec fn is_open(schedule: Schedule, timetable: Timetable, start: Int) -> Bool {
  timetable.starts_on(start)
    and every day in start..start + timetable.course_days { not schedule.is_at_sea(day) }
}

// Says that a course which starts on this day has its paperwork done before the hitch.
pub spec fn is_in_time(timetable: Timetable, start: Int, hitch: Span) -> Bool {
  start + timetable.course_days + timetable.paperwork_days <= hitch.first
}

// Says that the worker could go on this course.
pub spec fn can_take(schedule: Schedule, today: Int, timetable: Timetable, course: Span) -> Bool {
  today <= course.first
    and course.last == course.first + timetable.course_days - 1
    and is_open(schedule, timetable, course.first)
}

// Plans a certificate as if the worker needed no other.
pub fn plan(schedule: Schedule, today: Day, expiry: Day?, timetable: Timetable) -> Plan {
  claim is_plan(schedule, today, expiry, timetable, result)
  claim terminates

  // Nobody is sent on a course while they're offshore, in the past, or too late for the hitch.
  claim if result.renewal is some(Renewal { course, .. }) {
    every day in course.first..=course.last {
      not schedule.is_at_sea(day)
        and today <= day
        and day + timetable.paperwork_days < result.hitch.first
    }
  }

  first_lapsed_day = if expiry is some(last_valid) { max(today, last_valid + 1) } else { today }
  hitch = schedule.hitch_from(first_lapsed_day)
  last_in_time = hitch.first - timetable.paperwork_days - timetable.course_days
  course = latest_course(schedule, timetable, Span { first: today, last: last_in_time })
  Plan { hitch, renewal: course.map(it => Renewal(schedule, today, it)) }
}

// Says that the plan is sound, and that no later course would be in time. If there's no renewal,
// none would.
pub spec fn is_plan(
  schedule: Schedule,
  today: Int,
  expiry: Day?,
  timetable: Timetable,
  found: Plan,
) -> Bool {
  is_sound(schedule, today, expiry, timetable, found) and every start: Int {
    if start >= today
        and is_open(schedule, timetable, start)
        and is_in_time(timetable, start, found.hitch) {
      found.renewal is some(last) and start <= last.course.first
    }
  }
}

// Says that the hitch is a real one that isn't over, and that the certificate isn't valid on its
// last day. Nobody is offshore with a lapsed certificate before the hitch that they're warned of.
// Any renewal is in time for it.
pub spec fn is_sound(
  schedule: Schedule,
  today: Int,
  expiry: Day?,
  timetable: Timetable,
  found: Plan,
) -> Bool {
  schedule.is_hitch(found.hitch)
    and found.hitch.last >= today
    and not is_valid_on(expiry, found.hitch.last)
    and (every day in today..found.hitch.first {
      if schedule.is_at_sea(day) { is_valid_on(expiry, day) }
    })
    and if found.renewal is some(Renewal { leave, course }) {
      can_take(schedule, today, timetable, course)
        and is_in_time(timetable, course.first, found.hitch)
        and is_whole_break(schedule, today, leave, course)
    }
}

// Says that the break is all of the shore leave that's left around the course.
spec fn is_whole_break(schedule: Schedule, today: Int, leave: Span, course: Span) -> Bool {
  today <= leave.first <= course.first
    and course.last <= leave.last
    and (every day in leave.first..=leave.last { not schedule.is_at_sea(day) })
    and (leave.first == today or schedule.is_at_sea(leave.first - 1))
    and schedule.is_at_sea(leave.last + 1)
}

pub fn Renewal.new(schedule: Schedule, today: Day, course: Span) -> Renewal {
  proved require today <= course.first <= course.last
  proved require every day in course.first..=course.last { not schedule.is_at_sea(day) }
  claim result.course == course and is_whole_break(schedule, today, result.leave, course)

  var first = course.first
  while first > today and not schedule.is_offshore(first - 1) { first -= 1 }
  Renewal { leave: Span { first, last: schedule.hitch_from(course.last).first - 1 }, course }
}

// Returns the latest course that starts in `window`. It walks back past each day that's in the way.
pub fn latest_course(schedule: Schedule, timetable: Timetable, window: Span) -> Span? {
  claim if result is some(course) {
    can_take(schedule, window.first, timetable, course) and course.first <= window.last
  }

  claim every start in window.first..=window.last {
    if is_open(schedule, timetable, start) { result is some(course) and start <= course.first }
  }

  var last = window.last
  while last >= window.first {
    invariant every start in last + 1..=window.last { not is_open(schedule, timetable, start) }

    course = timetable.course(try timetable.last_start(Span { first: window.first, last }))
    in_the_way = schedule.first_day_offshore(course) else return course
    last = in_the_way - timetable.course_days
  }

  none
}

// Returns the first course that a worker could take at all, even if it's too late.
pub fn earliest_course(schedule: Schedule, today: Day, timetable: Timetable) -> Span? {
  claim if result is some(course) { can_take(schedule, today, timetable, course) }
  claim every start: Int {
    if start >= today and is_open(schedule, timetable, start) {
      result is some(course) and course.first <= start
    }
  }

  claim terminates

  // Any course that starts later than this could have been taken a cycle sooner.
  repeat = schedule.repeating_cycle(timetable.weekly_from(today))
  var first = today
  while first <= repeat.last {
    invariant first >= today
    invariant every start in today..first { not is_open(schedule, timetable, start) }

    course = timetable.course(timetable.first_start(Span { first, last: repeat.last }) else break)
    in_the_way = schedule.last_day_offshore(course) else return course
    first = in_the_way + 1
  }

  prove every start: Int {
    if start >= today { not is_open(schedule, timetable, start) }
  } by {
    if start >= today { never_open(schedule, today, repeat, timetable, start) }
  }

  none
}

proof fn never_open(
  schedule: Schedule,
  today: Int,
  repeat: Span,
  timetable: Timetable,
  start: Int,
) {
  size = repeat.last - repeat.first + 1

  require today <= repeat.first <= repeat.last and schedule.repeats(repeat) and start >= today
  require every day: Int {
    if day >= repeat.first { timetable.starts_on(day + size) == timetable.starts_on(day) }
  }

  require every sooner in today..=repeat.last { not is_open(schedule, timetable, sooner) }

  claim not is_open(schedule, timetable, start)

  decreases start - today

  if start > repeat.last { never_open(schedule, today, repeat, timetable, start - size) }
}

// No course for a sooner expiry is in a later break than the last for a later expiry, and there's
// none where a later expiry has none.
pub proof fn sooner_is_no_later(
  schedule: Schedule,
  today: Int,
  timetable: Timetable,
  sooner: Day?,
  early: Plan,
  later: Day?,
  late: Plan,
) {
  require sooner is none or (sooner is some(day) and is_valid_on(later, day))
  require is_sound(schedule, today, sooner, timetable, early)
  require is_plan(schedule, today, later, timetable, late)
  claim if early.renewal is some(first) {
    late.renewal is some(second) and first.leave.first <= second.leave.first
  }
}
