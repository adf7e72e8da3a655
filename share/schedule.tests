import ./days { date, day, span }

// Each pair is the weeks offshore and then ashore.
pub fn rotation(starts_on: Str, weeks: [(Int, Int)]) -> Rotation {
  turns = weeks.map(((on, off)) => Turn { weeks_offshore: on, weeks_ashore: off })
  Rotation { starts_on: date(starts_on), turns }
}

pub fn change(place: Place, first: Str, last: Str) -> Change {
  Change { first: date(first), last: date(last), place }
}

test "an even rotation repeats, and there's no hitch before its first day" {
  schedule = Schedule([rotation("2027-03-10", [(2, 2)])], [])
  expect schedule.hitches_in(span("2027-01-01", "2027-04-07"))
    == [span("2027-03-10", "2027-03-23"), span("2027-04-07", "2027-04-20")]
}

test "an uneven rotation takes its turns in order" {
  schedule = Schedule([rotation("2027-03-03", [(2, 1), (1, 3)])], [])
  expect schedule.hitches_in(span("2027-03-16", "2027-05-11")) == [
    span("2027-03-03", "2027-03-16"),
    span("2027-03-24", "2027-03-30"),
    span("2027-04-21", "2027-05-04"),
  ]
}

test "one-off changes lengthen, add and cancel hitches" {
  schedule = Schedule(
    [rotation("2027-03-10", [(2, 2)])],
    [
      change(:offshore, "2027-03-24", "2027-03-25"),
      change(:offshore, "2027-03-30", "2027-03-30"),
      change(:ashore, "2027-04-07", "2027-04-20"),
    ],
  )

  expect schedule.hitches_in(span("2027-03-01", "2027-05-04"))
    == [span("2027-03-10", "2027-03-25"), span("2027-03-30", "2027-03-30")]
}

test "a later rotation takes over on its first day, and days that touch make one hitch" {
  schedule = Schedule([rotation("2027-03-10", [(2, 2)]), rotation("2027-05-19", [(3, 3)])], [])
  expect schedule.hitches_in(span("2027-03-01", "2027-06-30")) == [
    span("2027-03-10", "2027-03-23"),
    span("2027-04-07", "2027-04-20"),
    span("2027-05-05", "2027-06-08"),
    span("2027-06-30", "2027-07-20"),
  ]
}

test "a hitch is the next one until its first day is over" {
  schedule = Schedule([rotation("2027-03-10", [(2, 2)])], [])
  expect schedule.next_hitch(day("2027-03-10")) == span("2027-03-10", "2027-03-23")
  expect schedule.next_hitch(day("2027-03-11")) == span("2027-04-07", "2027-04-20")
}

test "the days offshore match a calendar that's written out day by day" (turns: Turns) {
  schedule = Schedule([Rotation { starts_on: date("2027-03-10"), turns }], [])
  var today = day("2027-03-10")
  for turn in turns + turns + turns {
    for count in 0..7 * (turn.weeks_offshore + turn.weeks_ashore) {
      expect schedule.is_offshore(today) == (count < 7 * turn.weeks_offshore)
      today += 1
    }
  }
}
