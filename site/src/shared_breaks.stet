// Each certificate is planned by itself, so several may count on the same break. This says so.
import ../../share/days { Day, Span }
import ../../share/packing
import ../../share/wording
import ../../src/papers { Paper }
import ./booking { is_booked_in_time }

pub view SharedBreaks(papers: List<Paper>, today: Day) {
  for leave in breaks_to_book(papers, today) key leave.first {
    sharing = papers.filter(paper => counts_on(paper, leave))
    if sharing.size < 2 { continue }
    names = sharing.map(paper => paper.certificate.name).join(", ")
    lengths = sharing
      .filter(paper => unbooked_break(paper) == leave)
      .map(paper => Int(paper.certificate.course_days))
    booked = sharing
      .filter(paper => unbooked_break(paper) != leave)
      .filter_map(paper => paper.booked?.course)
    load = packing.load(leave, booked, lengths)
    fits = load.fit is :fits

    <p class="alert shared-break" class.warning={fits} class.danger={not fits}>
      <strong>"{sharing.size} courses share the break of {wording.span(leave)}: "</strong>
      "{names}. They take {load.days} days of its {leave.size()}, "
      {advice(load.fit)}
    </p>
  }
}

table advice(fit: packing.Fit) -> Str {
  :fits     => "so book them on different days."
  :split_up => "but a booked course may have to move to make room."
  :too_many => "so they won't all fit."
}

// Returns the last breaks of the coming year that have a course still to book.
fn breaks_to_book(papers: [Paper], today: Day) -> List<Span> {
  var found = List<Span>()
  for paper in papers {
    leave = unbooked_break(paper) else continue
    if leave.first - today <= 365 and not found.has(leave) { found.push(leave) }
  }

  found
}

// Someone who hasn't given a date most likely holds the certificate, and needs no course.
fn unbooked_break(paper: Paper) -> Span? {
  if paper.expiry is none or is_booked_in_time(paper) { none } else { paper.plan.renewal?.leave }
}

fn counts_on(paper: Paper, leave: Span) -> Bool {
  unbooked_break(paper) == leave or (paper.booked is some(booked) and booked.course.overlaps(leave))
}
