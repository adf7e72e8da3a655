// Which hitch a certificate lets down first, and the last break in which to renew it.
import ./days { Day, Span, starting }
import ./schedule { Schedule }

// `leave` is what's left of a break, and `course` is the latest course that fits in it.
pub data Renewal { leave: Span, course: Span }

// `hitch` is the first that the certificate won't fully cover. There's no `renewal` if no break
// before it is long enough.
pub data Plan { hitch: Span, renewal: Renewal? }

// The day from which to chase it: the last break's first, or else the hitch's.
pub fn Plan.due(self) -> Day { @renewal?.leave.first else @hitch.first }

// Sorts plans by their last breaks, after those that have none left.
pub fn Plan.order(self) -> (Bool, Day, Day) {
  match @renewal {
    none => (false, @hitch.first, @hitch.last)
    some(Renewal { leave, course }) => (true, leave.first, course.first)
  }
}

// `expiry` is the last day on which the certificate is valid, or none if there's no certificate.
pub fn covers(expiry: Day?, hitch: Span) -> Bool {
  claim if hitch.first <= hitch.last {
    result == every day in hitch.first..=hitch.last { is_valid_on(expiry, day) }
  }

  expiry is some(last_valid) and hitch.last <= last_valid
}

pub spec fn is_valid_on(expiry: Day?, day: Int) -> Bool {
  expiry is some(last_valid) and day <= last_valid
}

spec fn is_free(schedule: Schedule, first: Int, size: Int) -> Bool {
  every day in first..first + size { not schedule.is_at_sea(day) }
}

pub fn plan(schedule: Schedule, today: Day, expiry: Day?, course_days: Int) -> Plan {
  require course_days >= 1
  claim is_plan(schedule, today, expiry, course_days, result)
  claim terminates

  // Nobody is sent on a course while they're offshore, in the past, or too late for the hitch.
  claim if result.renewal is some(Renewal { course, .. }) {
    every day in course.first..=course.last {
      not schedule.is_at_sea(day) and today <= day < result.hitch.first
    }
  }

  first_lapsed_day = if expiry is some(last_valid) { max(today, last_valid + 1) } else { today }
  hitch = schedule.hitch_from(first_lapsed_day)
  Plan { hitch, renewal: last_chance(schedule, today, hitch.first, course_days) }
}

// Says that the hitch is a real one that isn't over, and that the certificate isn't valid on its
// last day. Nobody is offshore with a lapsed certificate before the hitch that they're warned of.
pub spec fn is_plan(
  schedule: Schedule,
  today: Int,
  expiry: Day?,
  course_days: Int,
  found: Plan,
) -> Bool {
  schedule.is_hitch(found.hitch)
    and found.hitch.last >= today
    and not is_valid_on(expiry, found.hitch.last)
    and (every day in today..found.hitch.first {
      if schedule.is_at_sea(day) { is_valid_on(expiry, day) }
    })
    and is_last_chance(schedule, today, found.hitch.first, course_days, found.renewal)
}

// Says that no later course would end before `due`, and that the break is all of the shore leave
// that's left around the course. If there's no renewal, no course from today on would fit.
spec fn is_last_chance(
  schedule: Schedule,
  today: Int,
  due: Int,
  course_days: Int,
  renewal: Renewal?,
) -> Bool {
  match renewal {
    none => every start in today..=due - course_days { not is_free(schedule, start, course_days) }
    some(Renewal { leave, course }) => today <= leave.first <= course.first
      and course.first + course_days - 1 == course.last
      and course.last == leave.last
      and leave.last < due
      and (every day in leave.first..=leave.last { not schedule.is_at_sea(day) })
      and (leave.first == today or schedule.is_at_sea(leave.first - 1))
      and schedule.is_at_sea(leave.last + 1)
      and every start in course.first + 1..=due - course_days {
        not is_free(schedule, start, course_days)
      }
  }
}

// Walks back from `due`, which is a day offshore, one run of shore leave at a time.
fn last_chance(schedule: Schedule, today: Day, due: Day, course_days: Int) -> Renewal? {
  require course_days >= 1
  proved require schedule.is_at_sea(due)
  claim is_last_chance(schedule, today, due, course_days, result)

  var at_sea = due
  while at_sea > today {
    leave = leave_before(schedule, today, at_sea)
    if leave.size() >= course_days {
      return Renewal { leave, course: starting(leave.last - course_days + 1, course_days) }
    }

    at_sea = leave.first - 1
  }

  none
}

// Returns the days ashore that lead up to `day`, going back no further than today. There are none
// if the day before is offshore.
fn leave_before(schedule: Schedule, today: Day, day: Day) -> Span {
  var first = day
  while first > today and not schedule.is_offshore(first - 1) { first -= 1 }
  Span { first, last: day - 1 }
}

// For someone who can't renew in time, this finds the first course that they could take at all.
pub fn earliest_course(schedule: Schedule, today: Day, course_days: Int) -> Span? {
  require course_days >= 1
  claim is_first_chance(schedule, today, course_days, result)

  // Any course that starts later than this could have been taken a cycle sooner.
  repeat = schedule.repeating_cycle(today)
  var first = today
  for day in today..repeat.last + course_days {
    invariant today <= first <= day and day - first < course_days
    invariant every ashore in first..day { not schedule.is_at_sea(ashore) }
    invariant every start in today..first { not is_free(schedule, start, course_days) }

    if schedule.is_offshore(day) {
      first = day + 1
    } else if day - first + 1 == course_days {
      return Span { first, last: day }
    }
  }

  prove every start: Int {
    if start >= today { not is_free(schedule, start, course_days) }
  } by {
    never_free(schedule, today, repeat, course_days, start)
  }

  none
}

// Says that the course fits and no earlier one would. If there's none, none would ever fit.
pub spec fn is_first_chance(
  schedule: Schedule,
  today: Int,
  course_days: Int,
  found: Span?,
) -> Bool {
  match found {
    none => every start: Int {
      if start >= today { not is_free(schedule, start, course_days) }
    }
    some(course) => course.first >= today
      and course.last == course.first + course_days - 1
      and is_free(schedule, course.first, course_days)
      and every start in today..course.first { not is_free(schedule, start, course_days) }
  }
}

proof fn never_free(schedule: Schedule, today: Int, repeat: Span, course_days: Int, start: Int) {
  require today <= repeat.first <= repeat.last and schedule.repeats(repeat) and start >= today
  require every sooner in today..=repeat.last { not is_free(schedule, sooner, course_days) }
  claim not is_free(schedule, start, course_days)
  decreases start - today

  if start > repeat.last {
    never_free(schedule, today, repeat, course_days, start - (repeat.last - repeat.first + 1))
  }
}

// A sooner expiry never has a later last break, and never has one where a later expiry has none.
pub proof fn sooner_is_no_later(
  schedule: Schedule,
  today: Int,
  course_days: Int,
  sooner: Day?,
  early: Plan,
  later: Day?,
  late: Plan,
) {
  require course_days >= 1 and (sooner is none or (sooner is some(day) and is_valid_on(later, day)))
  require is_plan(schedule, today, sooner, course_days, early)
  require is_plan(schedule, today, later, course_days, late)
  claim if early.renewal is some(first) {
    late.renewal is some(second) and first.leave.first <= second.leave.first
  }

  prove early.hitch.first <= late.hitch.first

  if early.renewal is some(first) {
    prove is_free(schedule, first.course.first, course_days)
    prove late.renewal is some(second) and first.course.first <= second.course.first
  }
}
