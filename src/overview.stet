// What a coordinator sees of the whole crew.
import server/backend { Now, Staff, User }
import ../share/days { Day, Span }
import ./declarations { Declared }
import ./papers { Papers }
import ./readiness { Readiness }
import ./roles { Role }
import ./state { State }

pub data Member {
  key id: Text,
  name: Text,
  position: Text,
  installation: Text,
  hitches: List<Span>,
  next_hitch: Span,
  readiness: Readiness,
}

pub data Crew { today: Day, members: List<Member> }

export query crew(staff: Staff, db: State, now: Now) -> Crew {
  claim succeeds and every member in result.members {
    any shown: Papers {
      papers.are_true(db, days.today(now), :declared, shown)
        and shown.worker_id == member.id
        and shown.next_hitch == member.next_hitch
        and shown.readiness == member.readiness
    }
  }

  // The server only lets a coordinator in, but a proof doesn't know that.
  claim succeeds
    and if staff.role >= Role.coordinator.rank() {
      every id: Text {
        if db.workers.row(id) is not none {
          any member in result.members { member.id == id }
        }
      }
    }

  today = days.today(now)
  members = papers.of_everyone(db, User.of_staff(staff), today, :declared).map(worker => Member {
    id: worker.worker_id,
    name: worker.name,
    position: worker.posting.position,
    installation: worker.posting.installation,
    hitches: worker.hitches,
    next_hitch: worker.next_hitch,
    readiness: worker.readiness,
  })

  Crew { today, members }
}

pub data Waiting {
  worker: Text,
  certificate: Text,
  declared: Declared,
  next_hitch: Span,
  covers_next_hitch: Bool,
  may_review: Bool,
}

export query to_verify(staff: Staff, db: State, now: Now) -> List<Waiting> {
  // Every date that waits has a line.
  claim succeeds
    and if staff.role >= Role.coordinator.rank() {
      every worker_id: Text, certificate_id: Text {
        if is_waiting(db, worker_id, certificate_id) {
          any it in result {
            it.declared.worker_id == worker_id and it.declared.certificate_id == certificate_id
          }
        }
      }
    }

  // There are no other lines, and those who go offshore soonest come first.
  claim succeeds and every it in result { is_true(db, days.today(now), it) }
  claim succeeds
    and every i in 1..result.size { result[i - 1].next_hitch.first <= result[i].next_hitch.first }

  lines = waiting_in(papers.of_everyone(db, User.of_staff(staff), days.today(now), :declared))
  prove every it in lines { is_true(db, days.today(now), it) }
  lines.sorted_by(waiting => waiting.next_hitch.first)
}

fn waiting_in(whole: [Papers]) -> List<Waiting> {
  claim every worker in whole {
    every paper in worker.papers {
      if paper.declared?.status is some(:waiting) {
        any it in result { paper.declared == it.declared }
      }
    }
  }

  claim every it in result {
    it.declared.status is :waiting and any worker in whole {
      it.next_hitch == worker.next_hitch
        and any paper in worker.papers { paper.declared == it.declared }
    }
  }

  var found = List<Waiting>()
  for worker in whole {
    for paper in worker.papers {
      if paper.declared is some(declared) and declared.status is :waiting {
        found.push(Waiting {
          worker: worker.name,
          certificate: paper.certificate.name,
          declared,
          next_hitch: worker.next_hitch,
          covers_next_hitch: paper.covers_next_hitch,
          may_review: worker.may_review,
        })
      }
    }
  }

  found
}

spec fn is_waiting(db: State, worker_id: Str, certificate_id: Str) -> Bool {
  db.workers.row(worker_id) is some(worker)
    and papers.is_needed(db, worker, certificate_id)
    and db.declaration(worker_id, certificate_id) is some(saved)
    and saved.review is none
}

// Says that the line has a date that waits, and that worker's own next hitch.
spec fn is_true(db: State, today: Day, line: Waiting) -> Bool {
  Declared { worker_id, certificate_id, expires_on, .. } = line.declared
  is_waiting(db, worker_id, certificate_id)
    and db.declaration(worker_id, certificate_id)?.expires_on == expires_on
    and db.workers.row(worker_id) is some(worker)
    and worker.schedule().is_next_hitch(today, line.next_hitch)
}
