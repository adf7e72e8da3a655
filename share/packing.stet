// Whether several courses fit in one break.
import ./days { Span, starting }

// A break that's `split_up` has enough free days, but no way was found to use them.
pub type Fit = fits | split_up | too_many

// `days` is how much of the break the courses take together.
pub data Load { days: Int, fit: Fit }

// `lengths` has the days of each course that's still to book.
pub fn load(leave: Span, booked: [Span], lengths: [Int]) -> Load {
  needed = booked.sum(course => days_in_both(course, leave)) + lengths.sum()
  if needed > leave.size() { return Load { days: needed, fit: :too_many } }
  Load { days: needed, fit: if finds_room(leave, booked, lengths) { :fits } else { :split_up } }
}

fn days_in_both(a: Span, b: Span) -> Int { max(0, min(a.last, b.last) - max(a.first, b.first) + 1) }

// Gives each course, longest first, the first days that are free. This can miss a tight fit, but
// trying every order could hang the page.
fn finds_room(leave: Span, booked: [Span], lengths: [Int]) -> Bool {
  var taken: List<Span> = copy booked
  for length in lengths.sorted().reversed() {
    var course = starting(leave.first, length)
    while taken.any(other => other.overlaps(course)) { course = starting(course.first + 1, length) }
    if course.last > leave.last { return false }
    taken.push(course)
  }

  true
}
