// The coordinator's chasing list, which has a line for each renewal that's coming up.
import server/backend { Now, Staff, User }
import ../share/days { Day }
import ../share/renewal { Plan, is_plan, sooner_is_no_later }
import ./papers { Paper, Papers }
import ./readiness
import ./roles { Role }
import ./state { Certificate, Decision, State, Worker }

pub data Chase {
  worker_id: Text,
  worker: Text,
  installation: Text,
  paper: Paper,
  is_held: Bool,  // by the last decision, while another date waits
  may_review: Bool,
}

pub data ChasingList { today: Day, crew_size: Int, ready: Int, chases: List<Chase> }

pub type Horizon = month | quarter | year | unlimited

table Horizon.days(self) -> Int? {
  :month     => 30
  :quarter   => 90
  :year      => 365
  :unlimited => none
}

export query list(staff: Staff, db: State, now: Now, horizon: Horizon) -> ChasingList {
  // The server only lets a coordinator in, but a proof doesn't know that.
  claim succeeds
    and if staff.role >= Role.coordinator.rank() {
      any whole: List<Papers> {
        papers.is_whole_crew(db, days.today(now), :last_decision, whole)
          and lists_what_is_due(whole, horizon, result.chases)
          and leaves_off_only_what_can_wait(whole, result.chases)
          and result.ready == whole.count(worker => worker.readiness is :ready)
      }
    }

  claim succeeds and is_in_order(result.chases, days.today(now), horizon)

  today = days.today(now)
  crew = papers.of_everyone(db, User.of_staff(staff), today, :last_decision)
  ready = crew.count(worker => worker.readiness is :ready)
  chases = in_order(due_within(crew, horizon), today, horizon)
  ChasingList { today, crew_size: crew.size, ready, chases }
}

fn is_far_off(paper: Paper, today: Day, horizon: Horizon) -> Bool {
  paper.expiry is not none and horizon.days() is some(limit) and paper.plan.due() - today > limit
}

fn due_within(crew: [Papers], horizon: Horizon) -> List<Chase> {
  claim lists_what_is_due(crew, horizon, result)
  claim leaves_off_only_what_can_wait(crew, result)

  var chases = List<Chase>()
  for worker in crew {
    for paper in worker.papers {
      if is_far_off(paper, worker.today, horizon) and paper.plan.renewal is not none { continue }
      chases.push(Chase {
        worker_id: worker.worker_id,
        worker: worker.name,
        installation: worker.posting.installation,
        paper,
        is_held: readiness.is_held(paper.declared),
        may_review: worker.may_review,
      })
    }
  }

  chases
}

// Says that each paper that's due, or has no break left, has a line under its own worker, and that
// there are no others.
spec fn lists_what_is_due(crew: [Papers], horizon: Horizon, chases: [Chase]) -> Bool {
  (every worker in crew {
    every paper in worker.papers {
      if is_due(paper, worker.today, horizon) or paper.plan.renewal is none {
        any chase in chases { is_line_for(chase, worker, paper) }
      }
    }
  })
    and every chase in chases {
      any worker in crew {
        any paper in worker.papers {
          is_line_for(chase, worker, paper)
            and (is_due(paper, worker.today, horizon) or paper.plan.renewal is none)
        }
      }
    }
}

// The harm, whatever the horizon: a renewal that nobody is chasing still has a whole break to come.
spec fn leaves_off_only_what_can_wait(crew: [Papers], chases: [Chase]) -> Bool {
  every worker in crew {
    every paper in worker.papers {
      (paper.plan.renewal is some(last) and last.leave.first > worker.today)
        or any chase in chases { is_line_for(chase, worker, paper) }
    }
  }
}

// Nobody types their way off the list. This starts from what `list` claims, and takes the `plan`
// that the last decision comes to when planned alone, whatever has been declared or booked since.
pub proof fn decisions_stay_listed(
  db: State,
  today: Day,
  horizon: Horizon,
  crew: [Papers],
  chases: [Chase],
  worker_id: Str,
  certificate_id: Str,
  worker: Worker,
  decision: Decision,
  certificate: Certificate,
  plan: Plan,
) {
  expiry = decided_expiry(decision)

  require papers.is_whole_crew(db, today, :last_decision, crew)
  require lists_what_is_due(crew, horizon, chases)
  require db.workers.row(worker_id) == worker and papers.is_needed(db, worker, certificate_id)
  require db.certificates.row(certificate_id) is some(it) and identical(it, certificate)
  require db.declaration(worker_id, certificate_id)?.last_decision() == decision
  require is_plan(worker.schedule(), today, expiry, certificate.timetable(), plan)

  claim if falls_due(expiry, plan, today, horizon) or plan.renewal is none {
    any chase in chases {
      chase.worker_id == worker_id and chase.paper.certificate_id == certificate_id
    }
  }

  prove every shown in crew {
    every paper in shown.papers {
      if shown.worker_id == worker_id
          and paper.certificate_id == certificate_id
          and (falls_due(expiry, plan, today, horizon) or plan.renewal is none) {
        is_due(paper, shown.today, horizon) or paper.plan.renewal is none
      }
    }
  } by {
    if shown.worker_id == worker_id and paper.certificate_id == certificate_id {
      sooner_is_no_later(
        worker.schedule(),
        today,
        certificate.timetable(),
        paper.expiry,
        paper.plan,
        expiry,
        plan,
      )
    }
  }

  prove any shown in crew {
    shown.worker_id == worker_id
      and any paper in shown.papers { paper.certificate_id == certificate_id }
  }
}

spec fn decided_expiry(decision: Decision) -> Day? {
  if decision.review.verdict is :verified {
    some(Int(decision.expires_on.day_number()))
  } else {
    none
  }
}

spec fn is_line_for(chase: Chase, worker: Papers, paper: Paper) -> Bool {
  chase.worker_id == worker.worker_id and identical(chase.paper, paper)
}

// With no break left, it goes by the hitch. With no date, it's always due.
spec fn is_due(paper: Paper, today: Day, horizon: Horizon) -> Bool {
  falls_due(paper.expiry, paper.plan, today, horizon)
}

spec fn falls_due(expiry: Day?, plan: Plan, today: Day, horizon: Horizon) -> Bool {
  starts = if plan.renewal is some(last) { last.leave.first } else { plan.hitch.first }
  expiry is none or match horizon {
    :month => starts <= today + 30
    :quarter => starts <= today + 90
    :year => starts <= today + 365
    :unlimited => true
  }
}

// Lines that aren't due yet come last, so that they can't bury those that are.
spec fn is_in_order(chases: [Chase], today: Day, horizon: Horizon) -> Bool {
  every i in 1..chases.size {
    (above, below) = (chases[i - 1].paper, chases[i].paper)
    match (is_due(above, today, horizon), is_due(below, today, horizon)) {
      (true, false) => true
      (false, true) => false
      else => may_precede(above.plan, below.plan)
    }
  }
}

// Those with no break left come first, by their hitches. The rest go by their last breaks, and a
// tie goes to the course that has to start sooner.
spec fn may_precede(above: Plan, below: Plan) -> Bool {
  match (above.renewal, below.renewal) {
    (none, none) => above.hitch.first <= below.hitch.first
    (none, some(_)) => true
    (some(_), none) => false
    (some(a), some(b)) => a.leave.first < b.leave.first
      or (a.leave.first == b.leave.first and a.course.first <= b.course.first)
  }
}

fn in_order(chases: [Chase], today: Day, horizon: Horizon) -> List<Chase> {
  claim is_permutation(result, chases) and is_in_order(result, today, horizon)

  // Once the list reaches someone who has a break left, no line that's due has an earlier one.
  claim every i in 1..result.size {
    if is_due(result[i].paper, today, horizon)
        and result[i - 1].paper.plan.renewal is some(earlier) {
      result[i].paper.plan.renewal is some(later) and earlier.leave.first <= later.leave.first
    }
  }

  chases.sorted_by(chase => (is_far_off(chase.paper, today, horizon), chase.paper.plan.order()))
}
