import ./days { date, day, span }

// Asks the calendar for the weekday, where a Timetable counts it.
pub fn starts_by_hand(weekdays: [Weekday], published: [PlanDate], first: Day) -> Bool {
  on = days.date_of(first)
  if published.any(it => on <= it) { return published.any(it => on == it) }
  weekdays.has(Weekday.all[on.weekday() - 1])
}

test "published days replace the weekdays through the last of them" {
  mondays = Timetable(3, [:monday], [date("2027-03-22"), date("2027-03-03"), date("2027-04-22")])
  starts = List
    .filled_by(64, i => day("2027-03-01") + i)
    .filter(it => mondays.first_start(starting(it, 1)) == it)
  expect starts == ["2027-03-03", "2027-03-22", "2027-04-22", "2027-04-26", "2027-05-03"].map(day)
  expect mondays.last_start(span("2027-03-01", "2027-04-25")) == day("2027-04-22")
  expect mondays.last_start(span("2027-03-23", "2027-04-21")) is none
  expect not mondays.is_unpublished(day("2027-04-22")) and mondays.is_unpublished(day("2027-04-23"))
}
