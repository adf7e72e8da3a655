// What a coordinator sees of the whole crew.
import server/backend { Now, Staff, User }
import ../share/days { Day, Span }
import ./declarations { Declared }
import ./papers { Papers }
import ./readiness { Readiness }
import ./roles { Role }
import ./state { State }

pub data Member {
  key id: Text,
  name: Text,
  position: Text,
  installation: Text,
  hitches: List<Span>,
  next_hitch: Span,
  readiness: Readiness,
}

pub data Crew { today: Day, members: List<Member> }

export query crew(staff: Staff, db: State, now: Now) -> Crew {
  claim succeeds and every member in result.members {
    any shown: Papers {
      papers.are_true(db, days.today(now), shown)
        and shown.worker_id == member.id
        and shown.next_hitch == member.next_hitch
        and shown.readiness == member.readiness
    }
  }

  // The server only lets a coordinator in, but a proof doesn't know that.
  claim succeeds
    and if staff.role >= Role.coordinator.rank() {
      every id: Text {
        if db.workers.row(id) is not none {
          any member in result.members { member.id == id }
        }
      }
    }

  today = days.today(now)
  members = papers.of_everyone(db, User.of_staff(staff), today).map(worker => Member {
    id: worker.worker_id,
    name: worker.name,
    position: worker.posting.position,
    installation: worker.posting.installation,
    hitches: worker.hitches,
    next_hitch: worker.next_hitch,
    readiness: worker.readiness,
  })

  Crew { today, members }
}

pub data Waiting {
  worker: Text,
  certificate: Text,
  declared: Declared,
  next_hitch: Span,
  covers_next_hitch: Bool,
  may_review: Bool,
}

// Those who go offshore soonest come first.
export query to_verify(staff: Staff, db: State, now: Now) -> List<Waiting> {
  var found = List<Waiting>()
  for worker in papers.of_everyone(db, User.of_staff(staff), days.today(now)) {
    for paper in worker.papers {
      if paper.declared is some(declared) and declared.status is :waiting {
        found.push(Waiting {
          worker: worker.name,
          certificate: paper.certificate.name,
          declared,
          next_hitch: worker.next_hitch,
          covers_next_hitch: paper.covers_next_hitch,
          may_review: worker.may_review,
        })
      }
    }
  }

  found.sorted_by(waiting => waiting.next_hitch.first)
}
