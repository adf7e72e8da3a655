import ./days { PlanDate, date, day, span }
import ./schedule { Change, Place, Rotation, Turn, change, rotation }
import ./timetable { PaperworkDays, Weekday }

// Offshore 10 to 23 March, 7 to 20 April, 5 to 18 May and so on.
fn two_and_two() -> Schedule { Schedule([rotation("2027-03-10", [(2, 2)])], []) }

fn plan_on(today: Str, schedule: Schedule, expiry: Str, course_days: Int) -> Plan {
  plan(schedule, day(today), day(expiry), Timetable(course_days))
}

test "a certificate that expires on a hitch's last day covers it, and a day sooner doesn't" {
  april = span("2027-04-07", "2027-04-20")
  expect covers(day("2027-04-20"), april) and not covers(day("2027-04-19"), april)
  expect plan_on("2027-03-01", two_and_two(), "2027-04-19", 3).hitch == april
  expect plan_on("2027-03-01", two_and_two(), "2027-04-20", 3).hitch
    == span("2027-05-05", "2027-05-18")
}

test "the course ends on the last day of the break before that hitch" {
  expect plan_on("2027-03-01", two_and_two(), "2027-04-19", 3).renewal
    == Renewal { leave: span("2027-03-24", "2027-04-06"), course: span("2027-04-04", "2027-04-06") }
}

test "a break that's too short is passed over for an earlier one" {
  // Ashore 10 to 30 March, and then only 14 to 20 April.
  uneven = Schedule([rotation("2027-03-03", [(1, 3), (2, 1)])], [])
  expect plan_on("2027-03-01", uneven, "2027-04-25", 7).renewal?.leave
    == span("2027-04-14", "2027-04-20")
  expect plan_on("2027-03-01", uneven, "2027-04-25", 8).renewal?.leave
    == span("2027-03-10", "2027-03-30")
}

test "only what's left of a break counts" {
  expect plan_on("2027-04-04", two_and_two(), "2027-04-19", 3).renewal?.leave
    == span("2027-04-04", "2027-04-06")
  expect plan_on("2027-04-05", two_and_two(), "2027-04-19", 3).renewal is none
  expect earliest_course(two_and_two(), day("2027-04-05"), Timetable(3))
    == span("2027-04-21", "2027-04-23")
}

test "a certificate that lapses during this hitch can't be renewed in time" {
  expect plan_on("2027-03-15", two_and_two(), each("2027-03-22", "2020-01-01"), 1)
    == Plan { hitch: span("2027-03-10", "2027-03-23"), renewal: none }
}

test "a course that's longer than every break is never suggested" {
  expect plan_on("2027-03-01", two_and_two(), "2099-12-31", 15).renewal is none
  expect earliest_course(two_and_two(), day("2027-03-01"), Timetable(15)) is none
}

test "a long course is found in a vacation that's more than four years away" {
  schedule =
    Schedule([rotation("2027-03-10", [(2, 2)])], [change(:ashore, "2032-01-01", "2032-01-31")])
  expect earliest_course(schedule, day("2027-03-01"), Timetable(31))
    == span("2031-12-24", "2032-01-23")
}

test "the first course that fits can be in the last break of the longest cycle" {
  schedule = Schedule([rotation("2027-03-01", [(26, 12), (26, 12), (26, 12), (26, 13)])], [])
  expect earliest_course(schedule, day("2027-03-01"), Timetable(90))
    == span("2029-11-05", "2030-02-02")
}

test "a long course is found in a rotation that starts years from now" {
  schedule = Schedule([rotation("2027-03-01", [(2, 2)]), rotation("2031-01-01", [(1, 5)])], [])
  expect earliest_course(schedule, day("2027-03-01"), Timetable(31))
    == span("2031-01-08", "2031-02-07")
}

test "the first course that fits can come after published days that are years away" {
  mondays = Timetable(3, [:monday], [date("2027-03-22"), date("2099-12-16")])
  expect not two_and_two().is_ashore_for(span("2099-12-16", "2099-12-18"))
  expect earliest_course(two_and_two(), day("2027-03-01"), mondays)
    == span("2099-12-28", "2099-12-30")
}

type Few = Int where 1 <= it <= 3
type Offset = Int where 0 <= it <= 120
type Length = Int where 1 <= it <= 25

type Ticked = List<Weekday> where 1 <= it.size <= 7
type Offsets = List<Offset> where it.size <= 4

// Lists every hitch and break, and picks from them as a coordinator with a wall calendar would.
fn plan_by_hand(
  schedule: Schedule,
  today: Day,
  expiry: Day?,
  course_days: Int,
  paperwork_days: Int,
  starts_on: fn(Day) -> Bool,
) -> Plan {
  var runs = List<Span>()
  for day in today - 400..today + 900 {
    if not runs.is_empty() and schedule.is_offshore(day) == schedule.is_offshore(day - 1) {
      runs[runs.size - 1].last = day
    } else {
      runs.push(Span { first: day, last: day })
    }
  }

  var renewals = List<Renewal>()
  for run in runs.filter(it => it.last >= today) {
    if not schedule.is_offshore(run.first) {
      leave = Span { first: max(run.first, today), last: run.last }
      for first in leave.first..=leave.last - course_days + 1 {
        course = Span { first, last: first + course_days - 1 }
        if starts_on(first) { renewals.push(Renewal { leave, course }) }
      }
    } else if run.last > (expiry else 0) {
      renewal = renewals.last_where(it => it.course.last + paperwork_days < run.first)
      return Plan { hitch: run, renewal }
    }
  }

  panic("some hitch isn't covered")
}

test "plans match those made by hand" (
  turn: (Few, Few),
  other_turn: (Few, Few),
  changeover: (Offset, Few, Few)?,
  departures: [(Place, Offset, Length); 3],
  days_in: Offset,
  expires_in: Offset?,
  course_days: Length,
  ticked: Ticked?,
  published_in: Offsets,
  paperwork_days: PaperworkDays,
) {
  start = day("2027-01-01")
  changes = departures.map(((place, offset, size)) => Change {
    first: days.date_of(start + offset),
    last: days.date_of(start + offset + size - 1),
    place,
  })

  weeks: [(Int, Int)] = [(turn.0, turn.1), (other_turn.0, other_turn.1)]
  var rotations: List<Rotation> = [rotation("2027-01-20", weeks)]
  if changeover is some((offset, on, off)) {
    rotations.push(rotation("{days.date_of(day("2027-01-21") + offset)}", [(on, off)]))
  }

  schedule = Schedule(rotations, changes)
  (today, expiry) = (start + days_in, expires_in.map(offset => start + 2 * offset))
  weekdays: List<Weekday> = ticked else timetable.every_weekday
  published = published_in.map(offset => PlanDate.of(days.date_of(start + 2 * offset)) else never)
  expect plan(schedule, today, expiry, Timetable(course_days, weekdays, published, paperwork_days))
    == plan_by_hand(schedule, today, expiry, course_days, paperwork_days, first => {
      timetable.starts_by_hand(weekdays, published, first)
    })
}
