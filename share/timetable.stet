// When a certificate's course runs.
import ./days { PlanDate }

pub table Weekday | label: Str {
  monday    | "Monday"
  tuesday   | "Tuesday"
  wednesday | "Wednesday"
  thursday  | "Thursday"
  friday    | "Friday"
  saturday  | "Saturday"
  sunday    | "Sunday"
}

pub type Weekdays = List<Weekday> where it.size >= 1, "Tick at least one weekday."

pub const every_weekday: Weekdays =
  [:monday, :tuesday, :wednesday, :thursday, :friday, :saturday, :sunday]

pub const max_published = 100

pub type PublishedDays = List<PlanDate>
  where it.size <= max_published, "Enter up to 100 published days."

pub type PaperworkDays = Int where 0 <= it <= 30, "Enter from 0 to 30 paperwork days."
