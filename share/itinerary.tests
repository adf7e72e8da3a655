import ./days { PlanDate, day, starting }
import ./schedule { Change, Place, rotation }
import ./timetable { Weekday }

type Weeks = Int where 1 <= it <= 3
type Offset = Int where 0 <= it <= 70
type Length = Int where 1 <= it <= 9
type Paperwork = Int where 0 <= it <= 12
type Ticked = List<Weekday> where 1 <= it.size <= 3
type Offsets = List<Offset> where 1 <= it.size <= 3

// A certificate as the coordinator and the worker entered it. Days count from `today`.
data Entered {
  course_days: Length,
  paperwork_days: Paperwork,
  ticked: Ticked?,
  published_in: Offsets?,
  expires_in: Offset?,
  booked_in: Offset?,
  chooses_last: Bool,
}

const today = day("2027-03-01")

fn Entered.weekdays(self) -> List<Weekday> { @ticked else timetable.every_weekday }

fn Entered.published(self) -> List<PlanDate> {
  offsets = @published_in else return []
  offsets.map(offset => PlanDate.of(days.date_of(today + offset - 5)) else never)
}

fn Entered.booking(self) -> Span? {
  @booked_in.map(offset => starting(today + offset, @course_days))
}

// Every course that the worker could go on, until long after everything has begun to repeat.
fn Entered.courses(self, schedule: Schedule) -> List<Span> {
  (weekdays, published) = (@weekdays(), @published())
  List.filled_by(700, i => starting(today + i, @course_days)).filter(course => {
    timetable.starts_by_hand(weekdays, published, course.first) and schedule.is_ashore_for(course)
  })
}

fn break_by_hand(schedule: Schedule, course: Span) -> Span {
  var leave = course
  while leave.first > today and not schedule.is_offshore(leave.first - 1) { leave.first -= 1 }
  while not schedule.is_offshore(leave.last + 1) { leave.last += 1 }
  leave
}

// Follows the rules word for word, with a calendar on which each day is marked by who has it.
fn advise_by_hand(schedule: Schedule, entered: [Entered], needs: [Need]) -> List<Advice> {
  var order = List<Int>(), marks = List<(Int, Span)>()
  for has_date in [true, false] {
    for has_published in [true, false] {
      for length in reverse 1..=9 {
        for i, it in entered {
          is_now = (it.expires_in is not none, it.published_in is not none, Int(it.course_days))
            == (has_date, has_published, length)
          if is_now and not needs[i].is_booked_in_time { order.push(i) }
        }
      }
    }
  }

  for i, it in entered {
    if it.booking() is some(booking) { marks.push((i, booking)) }
  }

  var advice = needs.map(it => Advice { plan: it.alone, suggestion: none, crowding: none })
  for (is_last, is_first_round) in [(false, true), (false, false), (true, true), (true, false)] {
    for i in order.filter(
      it => entered[it].chooses_last == is_last and advice[it].suggestion is none
    ) {
      (hitch, all) = (needs[i].alone.hitch, entered[i].courses(schedule))
      in_time = all.filter(it => it.last + entered[i].paperwork_days < hitch.first)
      free = (if is_first_round { in_time.reversed() } else { copy all }).first_where(
        it => marks.all(((owner, span)) => owner == i or not span.overlaps(it))
      )
      advice[i].plan.renewal = none
      course = free else {
        if not all.is_empty() { advice[i].crowding = some(:none_at_all) }
        continue
      }

      marks.push((i, course))
      published = entered[i].published()
      is_unpublished = published.max() is some(last) and last.day_number() < course.first
      advice[i].suggestion = Suggestion { course, is_unpublished }
      advice[i].crowding = none
      if is_first_round {
        leave = break_by_hand(schedule, course)
        advice[i].plan.renewal = Renewal { leave, course }
        if in_time.any(it => it.first > leave.last) { advice[i].crowding = some(:earlier_break) }
      } else if not in_time.is_empty() {
        advice[i].crowding = some(:none_in_time)
      }
    }
  }

  advice
}

test "a worker's plan matches one made by hand" (
  weeks: [(Weeks, Weeks); 2],
  departure: (Place, Offset, Length)?,
  entered: [Entered; 6],
) {
  var changes = List<Change>()
  if departure is some((place, offset, size)) {
    (first, last) = (days.date_of(today + offset), days.date_of(today + offset + size))
    changes.push(Change { first, last, place })
  }

  turns = weeks.map(((on, off)) => (Int(on), Int(off)))
  schedule = Schedule([rotation("2027-03-10", turns)], changes)
  needs = List.filled_by(entered.size, i => {
    it = entered[i]
    (expiry, booking) = (it.expires_in.map(offset => today + offset), it.booking())
    runs = Timetable(it.course_days, it.weekdays(), it.published(), it.paperwork_days)
    alone = renewal.plan(schedule, today, expiry, runs)
    fits_alone = renewal.earliest_course(schedule, today, runs) is not none
    is_booked_in_time = booking is some(course) and course.last < alone.hitch.first
    Need {
      id: "{i}",
      timetable: runs,
      expiry,
      alone,
      fits_alone,
      booking,
      is_booked_in_time,
      chooses_last: it.chooses_last,
    }
  })

  advised = advise(schedule, today, needs)
  expect advised == advise_by_hand(schedule, entered, needs)

  // The others get just what they would if those that choose last wanted no course.
  spared =
    needs.map(it => Need { ..it, is_booked_in_time: it.is_booked_in_time or it.chooses_last })
  for i, it in advise(schedule, today, spared) { expect needs[i].chooses_last or it == advised[i] }
}
