// How dates, rotations and plans are written, on the page and in mail. The month is always a word,
// since crews mix people who read 3/4 as March with people who read it as April.
import time
import ./days { Day, Span, date_of }
import ./itinerary { Crowding }
import ./schedule { Rotation }

pub fn month(date: time.Date) -> Text { time.month_names[date.month - 1].first_bytes(3) }

pub fn date(value: time.Date) -> Text { "{value.day} {month(value)} {value.year}" }

pub fn day(value: Day) -> Text { date(date_of(value)) }

// Leaves out whatever the first day shares with the last.
pub fn span(value: Span) -> Text {
  (first, last) = (date_of(value.first), date_of(value.last))
  if first == last { return date(last) }
  if first.year != last.year { return "{date(first)} – {date(last)}" }
  if first.month != last.month { return "{first.day} {month(first)} – {date(last)}" }
  "{first.day}–{date(last)}"
}

pub fn day_count(count: Int) -> Text { count.with_noun("day", "days") }

// Says when something starts that isn't over yet.
pub fn from_today(today: Day, start: Day) -> Text {
  if start < today { return "under way" }
  match start - today {
    0 => "today"
    1 => "tomorrow"
    else => "in {day_count(start - today)}"
  }
}

fn rotation(value: Rotation) -> Text {
  value.turns.map(turn => "{turn.weeks_offshore} on, {turn.weeks_ashore} off").join(", then ")
}

pub fn dated_rotation(value: Rotation) -> Text { "{rotation(value)}, from {date(value.starts_on)}" }

pub table crowding(cost: Crowding) -> Str {
  :earlier_break => "Other courses pushed it into an earlier break"
  :none_in_time  => "Other courses leave it none in time"
  :none_at_all   => "Other courses leave it no room in any break"
}

pub fn ask_for_new_date(course: Span) -> Text {
  "Your course of {span(course)} is over. Please enter your new expiry date."
}
