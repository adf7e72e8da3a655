// The coordinator's chasing list, which has a line for each renewal that's coming up.
import server/backend { Now, Staff, User }
import ../share/days { Day }
import ./papers { Paper, Papers }
import ./roles { Role }
import ./state { State }

pub data Chase { worker_id: Text, worker: Text, installation: Text, paper: Paper }

pub data ChasingList { today: Day, crew_size: Int, ready: Int, chases: List<Chase> }

pub type Horizon = month | quarter | year | unlimited

table Horizon.days(self) -> Int? {
  :month     => 30
  :quarter   => 90
  :year      => 365
  :unlimited => none
}

export query list(staff: Staff, db: State, now: Now, horizon: Horizon) -> ChasingList {
  // The server only lets a coordinator in, but a proof doesn't know that.
  claim succeeds
    and if staff.role >= Role.coordinator.rank() {
      any whole: List<Papers> {
        papers.is_whole_crew(db, days.today(now), whole)
          and lists_what_is_due(whole, horizon, result.chases)
          and leaves_off_only_what_can_wait(whole, result.chases)
          and result.ready == whole.count(worker => worker.readiness is :ready)
      }
    }

  claim succeeds and is_in_order(result.chases)

  today = days.today(now)
  crew = papers.of_everyone(db, User.of_staff(staff), today)
  ready = crew.count(worker => worker.readiness is :ready)
  ChasingList { today, crew_size: crew.size, ready, chases: in_order(due_within(crew, horizon)) }
}

fn due_within(crew: [Papers], horizon: Horizon) -> List<Chase> {
  claim lists_what_is_due(crew, horizon, result)
  claim leaves_off_only_what_can_wait(crew, result)

  var chases = List<Chase>()
  for worker in crew {
    for paper in worker.papers {
      is_far_off = horizon.days() is some(limit) and paper.plan.due() - worker.today > limit
      if is_far_off and paper.expiry is not none { continue }
      installation = worker.posting.installation
      chases.push(Chase { worker_id: worker.worker_id, worker: worker.name, installation, paper })
    }
  }

  chases
}

// Says that each paper that's due has a line under its own worker, and that there are no others.
spec fn lists_what_is_due(crew: [Papers], horizon: Horizon, chases: [Chase]) -> Bool {
  (every worker in crew {
    every paper in worker.papers {
      if is_due(paper, worker.today, horizon) {
        any chase in chases { is_line_for(chase, worker, paper) }
      }
    }
  })
    and every chase in chases {
      any worker in crew {
        any paper in worker.papers {
          is_line_for(chase, worker, paper) and is_due(paper, worker.today, horizon)
        }
      }
    }
}

// The harm, whatever the horizon: a renewal that nobody is chasing still has a whole break to come.
spec fn leaves_off_only_what_can_wait(crew: [Papers], chases: [Chase]) -> Bool {
  every worker in crew {
    every paper in worker.papers {
      (paper.plan.renewal is some(last) and last.leave.first > worker.today)
        or any chase in chases { is_line_for(chase, worker, paper) }
    }
  }
}

spec fn is_line_for(chase: Chase, worker: Papers, paper: Paper) -> Bool {
  chase.worker_id == worker.worker_id and identical(chase.paper, paper)
}

// With no break left, it goes by the hitch. With no date, it's always due.
spec fn is_due(paper: Paper, today: Day, horizon: Horizon) -> Bool {
  starts = if paper.plan.renewal is some(last) { last.leave.first } else { paper.plan.hitch.first }
  paper.expiry is none or match horizon {
    :month => starts <= today + 30
    :quarter => starts <= today + 90
    :year => starts <= today + 365
    :unlimited => true
  }
}

// Those with no break left come first, by their hitches. The rest go by their last breaks, and a
// tie goes to the course that has to start sooner.
spec fn is_in_order(chases: [Chase]) -> Bool {
  every i in 1..chases.size {
    (above, below) = (chases[i - 1].paper.plan, chases[i].paper.plan)
    match (above.renewal, below.renewal) {
      (none, none) => above.hitch.first <= below.hitch.first
      (none, some(_)) => true
      (some(_), none) => false
      (some(a), some(b)) => a.leave.first < b.leave.first
        or (a.leave.first == b.leave.first and a.course.first <= b.course.first)
    }
  }
}

fn in_order(chases: [Chase]) -> List<Chase> {
  claim is_permutation(result, chases) and is_in_order(result)

  // Once the list reaches someone who has a break left, each later line's break is no earlier.
  claim every i in 1..result.size {
    if result[i - 1].paper.plan.renewal is some(earlier) {
      result[i].paper.plan.renewal is some(later) and earlier.leave.first <= later.leave.first
    }
  }

  chases.sorted_by(chase => chase.paper.plan.order())
}
