import ./days { starting }

type Gap = Int where 0 <= it <= 7
type Length = Int where 1 <= it <= 6
type BreakLength = Int where 1 <= it <= 21

// Tries every first day for every course.
fn can_book(leave: Span, booked: [Span], lengths: [Int]) -> Bool {
  length = lengths.first() else return true
  for first in leave.first..=leave.last - length + 1 {
    course = starting(first, length)
    if booked.any(other => other.overlaps(course)) { continue }
    if can_book(leave, booked + [course], lengths[1..]) { return true }
  }

  false
}

test "what's said of a break agrees with trying every way to book it" (
  size: BreakLength,
  bookings: [(Gap, Length)?; 2],
  courses: [Length?; 3],
) {
  // A booking may begin before what's left of the break, or end after it.
  var booked = List<Span>(), next_free = -4
  for booking in bookings {
    (gap, length) = booking else continue
    booked.push(starting(next_free + gap, length))
    next_free += gap + length
  }

  (leave, lengths) = (starting(0, size), courses.filter_map(it => it.map(length => Int(length))))
  found = load(leave, booked, lengths)
  is_possible = can_book(leave, booked, lengths)
  if found.fit is :fits { expect is_possible }
  if found.fit is :too_many { expect not is_possible }
  if is_possible and (booked.is_empty() or lengths.size <= 1) { expect found.fit is :fits }
  is_taken = List.filled_by(size, day => booked.any(course => course.has(day)))
  expect found.days == is_taken.count(it => it) + lengths.sum()
}
