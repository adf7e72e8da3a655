// Days and runs of days. Planning counts in day numbers, and forms and saved rows use dates.
import time

// The range catches a slip in typing the year, and bounds how far a plan has to look.
pub type PlanDate = time.Date
  where 2000 <= it.year <= 2099, "Enter a date between the years 2000 and 2099."

// The number of days since 1 January 1970.
pub type Day = Int

// The days from `first` through `last`, including both.
pub data Span { first: Day, last: Day }

pub fn Span.size(self) -> Int { @last - @first + 1 }

pub fn Span.has(self, day: Day) -> Bool { @first <= day <= @last }

pub fn Span.overlaps(self, other: Span) -> Bool { @first <= other.last and other.first <= @last }

pub fn starting(first: Day, size: Int) -> Span { Span { first, last: first + size - 1 } }

const ms_per_hour = 3_600_000

// Trinidad is four hours behind UTC all year.
pub fn today(now: Moment) -> Day {
  claim if 1970 <= time.date(now).year < 9999 {
    0 <= now.ms() - (24 * result + 4) * ms_per_hour < 24 * ms_per_hour
  }

  time.date(now - 4h).day_number()
}

pub fn date_of(day: Day) -> time.Date { time.Date.from_day_number(day) }
