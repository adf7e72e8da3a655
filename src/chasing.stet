// The coordinator's chasing list, which has a line for each renewal that's coming up.
import server/backend { Now, Staff, User }
import ../share/days { Day }
import ./papers { Paper }
import ./state { State }

pub data Chase { worker_id: Text, worker: Text, installation: Text, paper: Paper }

pub data ChasingList { today: Day, crew_size: Int, ready: Int, chases: List<Chase> }

pub type Horizon = month | quarter | year | unlimited

table Horizon.days(self) -> Int? {
  :month     => 30
  :quarter   => 90
  :year      => 365
  :unlimited => none
}

export query list(staff: Staff, db: State, now: Now, horizon: Horizon) -> ChasingList {
  today = days.today(now)
  crew = papers.of_everyone(db, User.of_staff(staff), today)
  var chases = List<Chase>()
  for worker in crew {
    for paper in worker.papers {
      if horizon.days() is some(limit) and paper.plan.due() - today > limit { continue }
      installation = worker.posting.installation
      chases.push(Chase { worker_id: worker.worker_id, worker: worker.name, installation, paper })
    }
  }

  ready = crew.count(worker => worker.readiness is :ready)
  ChasingList { today, crew_size: crew.size, ready, chases: in_order(chases) }
}

fn in_order(chases: [Chase]) -> List<Chase> {
  claim is_permutation(result, chases)

  // Once the list reaches someone who has a break left, each later line's break is no earlier.
  claim every i in 1..result.size {
    if result[i - 1].paper.plan.renewal is some(earlier) {
      result[i].paper.plan.renewal is some(later) and earlier.leave.first <= later.leave.first
    }
  }

  chases.sorted_by(chase => chase.paper.plan.order())
}
