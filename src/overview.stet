// What a coordinator sees of the whole crew.
import server/backend { Now, Staff, User }
import ../share/days { Span }
import ./declarations { Declared }
import ./papers
import ./state { State }

pub data Waiting {
  worker: Text,
  certificate: Text,
  declared: Declared,
  next_hitch: Span,
  covers_next_hitch: Bool,
  may_review: Bool,
}

// Those who go offshore soonest come first.
export query to_verify(staff: Staff, db: State, now: Now) -> List<Waiting> {
  var found = List<Waiting>()
  for worker in papers.of_everyone(db, User.of_staff(staff), days.today(now)) {
    for paper in worker.papers {
      if paper.declared is some(declared) and declared.status is :waiting {
        found.push(Waiting {
          worker: worker.name,
          certificate: paper.certificate.name,
          declared,
          next_hitch: worker.next_hitch,
          covers_next_hitch: paper.covers_next_hitch,
          may_review: worker.may_review,
        })
      }
    }
  }

  found.sorted_by(waiting => waiting.next_hitch.first)
}
