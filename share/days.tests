pub fn date(text: Str) -> PlanDate { time.Date.parse(text) else panic("not a date") }

pub fn day(text: Str) -> Day { date(text).day_number() }

pub fn span(first: Str, last: Str) -> Span { Span { first: day(first), last: day(last) } }

test "the day changes at midnight in Trinidad" {
  expect today(time.parse("2027-03-02T03:59:59Z") else never) == day("2027-03-01")
  expect today(time.parse("2027-03-02T04:00:00Z") else never) == day("2027-03-02")
}

test "spans overlap if they share even one day" {
  march = span("2027-03-01", "2027-03-31")
  expect march.size() == 31
  expect march.overlaps(span("2027-03-31", "2027-04-02"))
  expect march.overlaps(span("2027-02-20", "2027-03-01"))
  expect not march.overlaps(span("2027-04-01", "2027-04-02"))
  expect not march.overlaps(span("2027-02-20", "2027-02-28"))
}
