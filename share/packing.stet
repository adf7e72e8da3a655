// Whether several courses fit in one break.
import ./days { Span }

pub type Fit = fits | too_many

// `days` is how much of the break the courses take together.
pub data Load { days: Int, fit: Fit }

// `lengths` has the days of each course that's still to book.
pub fn load(leave: Span, booked: [Span], lengths: [Int]) -> Load {
  needed = booked.sum(course => course.size()) + lengths.sum()
  Load { days: needed, fit: if needed <= leave.size() { :fits } else { :too_many } }
}
