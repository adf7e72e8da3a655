import ./days

test "a span names its month and year as few times as it can" {
  expect span(days.span("2027-03-10", "2027-03-10")) == "10 Mar 2027"
  expect span(days.span("2027-03-10", "2027-03-23")) == "10–23 Mar 2027"
  expect span(days.span("2027-03-24", "2027-04-06")) == "24 Mar – 6 Apr 2027"
  expect span(days.span("2027-12-29", "2028-12-30")) == "29 Dec 2027 – 30 Dec 2028"
}

expect [4, 5, 6, 7].map(start => from_today(5, start))
  == ["under way", "today", "tomorrow", "in 2 days"]
