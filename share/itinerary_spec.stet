// What it means for a worker's courses to make one plan. None of this is ever run.
part of itinerary

pub spec fn is_need(schedule: Schedule, today: Int, need: Need) -> Bool {
  renewal.is_plan(schedule, today, need.expiry, need.timetable, need.alone)
    and need.fits_alone
      == any start: Int { start >= today and is_open(schedule, need.timetable, start) }
}

// All that can be said of one certificate's advice without looking at the others.
pub spec fn is_advised(
  schedule: Schedule,
  today: Int,
  expiry: Day?,
  timetable: Timetable,
  is_booked_in_time: Bool,
  plan: Plan,
  suggestion: Suggestion?,
  crowding: Crowding?,
) -> Bool {
  renewal.is_sound(schedule, today, expiry, timetable, plan)
    and if is_booked_in_time {
      renewal.is_plan(schedule, today, expiry, timetable, plan)
        and suggestion is none
        and crowding is none
    } else {
      (if plan.renewal is some(last) { suggestion?.course == last.course })
        and (if suggestion is some(Suggestion { course, is_unpublished }) {
          can_take(schedule, today, timetable, course)
            and is_in_time(timetable, course.first, plan.hitch) == (plan.renewal is not none)
            and is_unpublished == timetable.is_unpublished(course.first)
        })
        and explains(schedule, today, timetable, plan, suggestion is not none, crowding)
    }
}

// Says that other courses are blamed exactly when the certificate would have done better alone.
spec fn explains(
  schedule: Schedule,
  today: Int,
  timetable: Timetable,
  plan: Plan,
  has_course: Bool,
  crowding: Crowding?,
) -> Bool {
  is_worse_off = any start: Int {
    start >= today
      and is_open(schedule, timetable, start)
      and (if has_course { is_in_time(timetable, start, plan.hitch) })
      and (if plan.renewal is some(last) { start > last.leave.last })
  }

  match crowding {
    none => not is_worse_off
    some(:earlier_break) => is_worse_off and plan.renewal is not none
    some(:none_in_time) => is_worse_off and plan.renewal is none and has_course
    some(:none_at_all) => is_worse_off and not has_course
  }
}

// Says that the worker can take all the courses, and that none of them could be bettered without
// moving another. One that doesn't choose last couldn't be bettered by moving those that do.
pub spec fn is_one_plan(schedule: Schedule, today: Int, needs: [Need], courses: [Span?]) -> Bool {
  can_take_all(schedule, today, needs, courses)
    and every i in 0..needs.size { has_best(schedule, today, needs, courses, i) }
}

spec fn has_best(schedule: Schedule, today: Int, needs: [Need], courses: [Span?], i: Int) -> Bool {
  every start: Int {
    if not needs[i].is_booked_in_time and is_free(schedule, today, needs, courses, i, start) {
      is_no_worse(needs[i].timetable, needs[i].alone.hitch, courses[i], start)
    }
  }
}

// Compares the chosen course with one that starts on another day. In time is better than not. Of
// two that are in time the later is better, and of two that aren't the sooner.
pub spec fn is_no_worse(timetable: Timetable, hitch: Span, chosen: Span?, start: Int) -> Bool {
  chosen is some(course)
    and if is_in_time(timetable, start, hitch) {
      is_in_time(timetable, course.first, hitch) and start <= course.first
    } else {
      is_in_time(timetable, course.first, hitch) or course.first <= start
    }
}

spec fn can_take_all(schedule: Schedule, today: Int, needs: [Need], courses: [Span?]) -> Bool {
  courses.size == needs.size and every i in 0..needs.size {
    if courses[i] is some(course) {
      not needs[i].is_booked_in_time
        and can_take(schedule, today, needs[i].timetable, course)
        and is_clear(
          needs,
          courses,
          needs[i].id,
          course.first,
          needs[i].timetable.course_days,
          heeds_last: true,
        )
    }
  }
}

// Says that this need's course could start on that day, with all that it gives way to where
// they are.
spec fn is_free(
  schedule: Schedule,
  today: Int,
  needs: [Need],
  courses: [Span?],
  i: Int,
  start: Int,
) -> Bool {
  start >= today
    and is_open(schedule, needs[i].timetable, start)
    and is_clear(
      needs,
      courses,
      needs[i].id,
      start,
      needs[i].timetable.course_days,
      heeds_last: needs[i].chooses_last,
    )
}

// Says that no other certificate has a booking or a course on any of these days. Without
// `heeds_last`, the courses of those that choose last don't count.
pub spec fn is_clear(
  needs: [Need],
  courses: [Span?],
  id: Str,
  start: Int,
  size: Int,
  heeds_last: Bool,
) -> Bool {
  every j in 0..needs.size {
    needs[j].id == id
      or (misses(needs[j].booking, start, size)
        and if heeds_last or not needs[j].chooses_last { misses(courses[j], start, size) })
  }
}

pub spec fn misses(other: Span?, start: Int, size: Int) -> Bool {
  if other is some(span) { span.last < start or start + size <= span.first }
}

spec fn misses_all(taken: [Span], start: Int, size: Int) -> Bool {
  every span in taken { span.last < start or start + size <= span.first }
}

// No span runs past this day.
spec fn last_day(taken: [Span]) -> Int {
  claim result >= 0 and every span in taken { span.last <= result }

  taken.sum(span => max(0, span.last))
}

spec fn last_are_waiting(needs: [Need], courses: [Span?]) -> Bool {
  every i in 0..needs.size {
    if needs[i].chooses_last { courses[i] is none }
  }
}

// Says that no course that was chosen has changed.
spec fn extends(before: [Span?], after: [Span?]) -> Bool {
  before.size == after.size
    and every i in 0..before.size { before[i] is none or after[i] == before[i] }
}

// Says that this need has the best course that the round offers, of those that are still free.
spec fn has_chosen(
  schedule: Schedule,
  today: Int,
  needs: [Need],
  courses: [Span?],
  round: Round,
  i: Int,
) -> Bool {
  (if courses[i] is some(course) { is_offered(needs[i], round, course.first) })
    and every start: Int {
      if is_free(schedule, today, needs, courses, i, start) and is_offered(needs[i], round, start) {
        is_preferred(round, courses[i], start)
      }
    }
}

spec fn is_offered(need: Need, round: Round, start: Int) -> Bool {
  round is :first_that_fits or is_in_time(need.timetable, start, need.alone.hitch)
}

spec fn is_preferred(round: Round, chosen: Span?, start: Int) -> Bool {
  chosen is some(course)
    and if round is :latest_in_time { start <= course.first } else { course.first <= start }
}
