// The course that a worker has booked, as src/bookings.stet judges it.
import ./days { Day, Span }

// A booking is judged afresh each time it's shown, since the rotation or the course may change.
pub type Outlook = in_time | too_late | clashes | double_booked | over

pub data Booked {
  course: Span,
  expected_by: Day,  // the last of its paperwork days, or else its own last day
  outlook: Outlook,
  in_time_for: Span?,  // a later hitch, if it's too late
}

pub fn is_booked_in_time(booked: Booked?) -> Bool { booked?.outlook is some(:in_time) }
