// What there is to say of a renewal. The card, the chasing list and the reminder all go by this,
// and each has its own words for it.
import ./booked { Booked, is_booked_in_time }
import ./days { Span }
import ./itinerary { Suggestion }
import ./renewal { Plan }

pub type Remedy =
  | booked_in_time(course: Span, last_break: Span?)
  | in_last_break(course: Span, last_break: Span)
  | too_late(course: Span)  // the first that fits
  | no_course

// Only the suggestion is ever offered as a course to take, and never the plan's own.
pub fn Remedy.new(plan: Plan, suggestion: Suggestion?, booked: Booked?) -> Remedy {
  last_break = plan.renewal?.leave
  if booked is some(it) and is_booked_in_time(it) { return :booked_in_time(it.course, last_break) }
  course = suggestion?.course else return :no_course
  if last_break is some(leave) { :in_last_break(course, leave) } else { :too_late(course) }
}
