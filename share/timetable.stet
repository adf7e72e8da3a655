// When a certificate's course runs.
import ./days { Day, PlanDate, Span, starting }

pub table Weekday | label: Str {
  monday          | "Monday"
  tuesday         | "Tuesday"
  wednesday       | "Wednesday"
  thursday        | "Thursday"
  friday          | "Friday"
  saturday        | "Saturday"
  sunday          | "Sunday"
}

pub type Weekdays = List<Weekday> where it.size >= 1, "Tick at least one weekday."

pub const every_weekday: Weekdays = [
  :monday, :tuesday, :wednesday, :thursday, :friday, :saturday, :sunday,
]

pub const max_published = 100

pub type PublishedDays = List<PlanDate>
  where it.size <= max_published, "Enter up to 100 published days."

pub type PaperworkDays = Int where 0 <= it <= 30, "Enter from 0 to 30 paperwork days."

// Day 0 was a Thursday.
fn weekday_number(day: Day) -> Int { (day + 3).floor_mod(7) }

// Whether what the coordinator entered has the course start on this day.
pub spec fn is_start_day(weekdays: [Weekday], published: [PlanDate], day: Int) -> Bool {
  if any date in published { day <= date.day_number() } {
    any date in published { day == date.day_number() }
  } else {
    any weekday in weekdays { (day + 3).floor_mod(7) == Int(weekday) }
  }
}

// A certificate's course, in day numbers.
pub type Timetable {
  pub readonly course_days: Int,
  pub readonly paperwork_days: Int,
  weekdays: List<Weekday>,
  published: List<Day>,
  last_published: Day?,
}
  claim @course_days >= 1 and @paperwork_days >= 0
  claim every day in @published { @last_published is some(last) and day <= last }

pub fn Timetable.new(
  course_days: Int,
  weekdays: Weekdays = every_weekday,
  published: PublishedDays = [],
  paperwork_days: PaperworkDays = 0,
) -> Timetable {
  require course_days >= 1
  claim result.course_days == course_days and result.paperwork_days == paperwork_days
  claim every day: Int {
    result.starts_on(day) == is_start_day(weekdays, published, day)
  }

  claim every day: Int {
    result.is_unpublished(day)
      == (not published.is_empty() and every date in published { date.day_number() < day })
  }

  numbers = published.map(date => Int(date.day_number()))
  Timetable {
    course_days,
    paperwork_days,
    weekdays,
    last_published: numbers.max(),
    published: numbers,
  }
}

// What the claims mean by a day on which the course starts.
pub spec fn Timetable.starts_on(self, day: Int) -> Bool {
  if @last_published is some(last) and day <= last {
    any it in @published { it == day }
  } else {
    any weekday in @weekdays { (day + 3).floor_mod(7) == Int(weekday) }
  }
}

pub fn Timetable.has_published(self) -> Bool { @last_published is not none }

pub fn Timetable.is_unpublished(self, day: Day) -> Bool {
  @last_published is some(last) and day > last
}

// Returns the first day, no sooner than `from`, from which only the weekdays count.
pub fn Timetable.weekly_from(self, from: Day) -> Day {
  claim result >= from and every day: Int, weeks: Int {
    if day >= result and weeks >= 0 { @starts_on(day + 7 * weeks) == @starts_on(day) }
  }

  if @last_published is some(last) { max(from, last + 1) } else { from }
}

pub fn Timetable.course(self, first: Day) -> Span { starting(first, @course_days) }

// The last of the paperwork days that follow the course, or else its own last day.
pub fn Timetable.expected_by(self, course: Span) -> Day { course.last + @paperwork_days }

pub fn Timetable.first_start(self, window: Span) -> Day? {
  claim if result is some(day) { window.first <= day <= window.last and @starts_on(day) }
  claim every day in window.first..=window.last {
    if @starts_on(day) { result is some(first) and first <= day }
  }

  var first: Day? = none
  if not @is_unpublished(window.first) {
    for day in @published {
      if window.has(day) { first = min(day, first else day) }
    }
  }

  if first is not none { return first }
  for day in @weekly_from(window.first)..=window.last {
    if @is_usual(day) { return day }
  }

  none
}

pub fn Timetable.last_start(self, window: Span) -> Day? {
  claim if result is some(day) { window.first <= day <= window.last and @starts_on(day) }
  claim every day in window.first..=window.last {
    if @starts_on(day) { result is some(last) and day <= last }
  }

  for day in reverse @weekly_from(window.first)..=window.last {
    if @is_usual(day) { return day }
  }

  var last: Day? = none
  for day in @published {
    if window.has(day) { last = max(day, last else day) }
  }

  last
}

fn Timetable.is_usual(self, day: Day) -> Bool {
  number = weekday_number(day)
  @weekdays.any(weekday => Int(weekday) == number)
}
