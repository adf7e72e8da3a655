// What it means for a worker's papers to be true to the saved rows. None of this is ever run.
part of papers

pub spec fn is_whole_crew(db: State, today: Day, basis: Basis, whole: [Papers]) -> Bool {
  (every it in whole { are_true(db, today, basis, it) }) and every id: Text {
    if db.workers.row(id) is not none {
      any it in whole { it.worker_id == id }
    }
  }
}

// Says that the papers are those of someone on the crew, as of today.
pub spec fn are_true(db: State, today: Day, basis: Basis, shown: Papers) -> Bool {
  worker = db.workers.row(shown.worker_id) else return false
  schedule = worker.schedule()
  shown.today == today
    and (every day: Int { schedule.is_at_sea(day) == worker.is_rostered(day) })
    and schedule.is_next_hitch(today, shown.next_hitch)
    and (shown.readiness is :ready) == is_ready(db, shown.worker_id, worker, shown.next_hitch)
    and (shown.readiness is :not_ready) == shown.papers.any(it => not it.covers_next_hitch)
    and say_if_covered(db, shown.worker_id, shown.next_hitch, shown.papers)
    and are_needed(db, worker, shown.papers)
    and are_one_plan(db, schedule, today, shown.papers)
    and every it in shown.papers { is_true(db, shown.worker_id, schedule, today, basis, it) }
}

// Says that each paper covers the next hitch exactly if its declared date lasts through it.
spec fn say_if_covered(db: State, worker_id: Str, next_hitch: Span, papers: [Paper]) -> Bool {
  every it in papers {
    expiry = declared_expiry(db.declaration(worker_id, it.certificate_id))
    it.covers_next_hitch == renewal.is_valid_on(expiry, next_hitch.last)
  }
}

pub spec fn is_needed(db: State, worker: Worker, certificate_id: Str) -> Bool {
  db.certificates.row(certificate_id) is some(certificate)
    and (certificate.is_for_everyone or worker.extra_certificates.has(certificate_id))
}

spec fn are_needed(db: State, worker: Worker, papers: [Paper]) -> Bool {
  (every it in papers { is_needed(db, worker, it.certificate_id) }) and every id: Text {
    if is_needed(db, worker, id) {
      any it in papers { it.certificate_id == id }
    }
  }
}

spec fn is_ready(db: State, worker_id: Str, worker: Worker, hitch: Span) -> Bool {
  (any id: Text { is_needed(db, worker, id) }) and every id: Text {
    if is_needed(db, worker, id) {
      db.declaration(worker_id, id) is some(saved)
        and saved.review?.verdict is some(:verified)
        and saved.expires_on.day_number() >= hitch.last
    }
  }
}

// Says that the paper is planned from this worker's own date and booking, and from this
// certificate's course.
spec fn is_true(
  db: State,
  worker_id: Str,
  schedule: Schedule,
  today: Day,
  basis: Basis,
  shown: Paper,
) -> Bool {
  certificate = db.certificates.row(shown.certificate_id) else return false
  follows_rows(db, worker_id, schedule, today, basis, shown)
    and is_advised(schedule, today, certificate.timetable(), shown)
}

spec fn is_advised(schedule: Schedule, today: Day, timetable: Timetable, shown: Paper) -> Bool {
  Paper { expiry, plan, suggestion, crowding, .. } = shown
  is_booked = shown.booked?.outlook is some(:in_time)
  itinerary.is_advised(schedule, today, expiry, timetable, is_booked, plan, suggestion, crowding)
}

// The part of a paper that doesn't depend on taking turns.
spec fn follows_rows(
  db: State,
  worker_id: Str,
  schedule: Schedule,
  today: Day,
  basis: Basis,
  shown: Paper,
) -> Bool {
  certificate = db.certificates.row(shown.certificate_id) else return false
  saved = db.declaration(worker_id, shown.certificate_id)
  is_sent_back = saved?.review?.verdict is some(:sent_back(_))
  has_failed = db.reminder(worker_id, shown.certificate_id)?.has_failed
  shown.certificate.name == certificate.name
    and shown.certificate.course_days == certificate.course_days
    and shown.certificate.paperwork_days == certificate.paperwork_days
    and (if shown.declared is some(it) {
      it.worker_id == worker_id and it.certificate_id == shown.certificate_id
    })
    and shown.declared?.expires_on == saved?.expires_on
    and (shown.declared?.status is some(:verified)) == (saved?.review?.verdict is some(:verified))
    and (shown.declared?.status is some(:sent_back)) == is_sent_back
    and shown.declared?.earlier?.expires_on == saved?.earlier?.expires_on
    and shown.declared?.earlier?.verdict == saved?.earlier?.review.verdict
    and shown.expiry
      == (if basis is :declared { declared_expiry(saved) } else { held_expiry(saved) })
    and (if shown.reminded_on is not none { has_failed == false })
    and (if shown.not_sent_on is not none { has_failed == true })
    and follows_booking(
      db, worker_id, shown.certificate_id, schedule, today, shown.plan.hitch, shown.booked,
    )
}

spec fn follows_booking(
  db: State,
  worker_id: Str,
  id: Str,
  schedule: Schedule,
  today: Day,
  hitch: Span,
  shown: Booked?,
) -> Bool {
  certificate = db.certificates.row(id) else return false
  match (db.booking(worker_id, id), shown) {
    (none, none) => true
    (some(booking), some(booked)) => booked.course.first == booking.starts_on.day_number()
      and booked.course.last == booked.course.first + certificate.course_days - 1
      and bookings.is_dated(schedule, today, certificate.paperwork_days, booked)
      and (booked.outlook is :in_time)
        == (bookings.is_in_time(schedule, today, booked.course, certificate.paperwork_days, hitch)
          and not is_double_booked(db, worker_id, id, booked.course))
    else => false
  }
}

// Says that each suggestion keeps clear of the worker's other courses, and that no better one
// would. Unless it chooses last itself, it never gives way to the suggestion of one that does.
spec fn are_one_plan(db: State, schedule: Schedule, today: Day, papers: [Paper]) -> Bool {
  every it in papers {
    db.certificates.row(it.certificate_id) is some(certificate)
      and fits_in(schedule, today, certificate.timetable(), papers, it)
  }
}

spec fn fits_in(
  schedule: Schedule,
  today: Day,
  timetable: Timetable,
  papers: [Paper],
  shown: Paper,
) -> Bool {
  (id, chosen) = (shown.certificate_id, shown.suggestion?.course)
  (if chosen is some(course) {
    is_clear(papers, id, course.first, timetable.course_days, heeds_last: true)
  })
    and every start: Int {
      if shown.booked?.outlook is not some(:in_time)
          and start >= today
          and renewal.is_open(schedule, timetable, start)
          and is_clear(papers, id, start, timetable.course_days, heeds_last: chooses_last(shown)) {
        itinerary.is_no_worse(timetable, shown.plan.hitch, chosen, start)
      }
    }
}

// Says that its booking is over, or that it's held, and so isn't planned from the declared date.
spec fn chooses_last(shown: Paper) -> Bool {
  shown.booked?.outlook is some(:over) or shown.expiry != readiness.expiry(shown.declared)
}

// Says that no other certificate has a booking or a suggestion on any of these days. Without
// `heeds_last`, the suggestions of those that choose last don't count.
spec fn is_clear(
  papers: [Paper],
  certificate_id: Str,
  start: Int,
  size: Int,
  heeds_last: Bool,
) -> Bool {
  every other in papers {
    other.certificate_id == certificate_id
      or (itinerary.misses(other.booked?.course, start, size)
        and if heeds_last or not chooses_last(other) {
          itinerary.misses(other.suggestion?.course, start, size)
        })
  }
}

spec fn declared_expiry(saved: Declaration?) -> Day? {
  if saved is some(it) and it.review?.verdict is not some(:sent_back(_)) {
    some(Int(it.expires_on.day_number()))
  } else {
    none
  }
}

// After a verification it's the earlier of the two dates, and after a send-back there's none.
spec fn held_expiry(saved: Declaration?) -> Day? {
  declaration = saved else return none
  (declared, last) = (declaration.expires_on.day_number(), declaration.last_decision())
  decision = last else return some(Int(declared))
  if decision.review.verdict is :sent_back(_) { return none }
  some(Int(min(decision.expires_on.day_number(), declared)))
}

// A booking for a certificate that they no longer need isn't shown, and doesn't count.
spec fn is_double_booked(db: State, worker_id: Str, certificate_id: Str, course: Span) -> Bool {
  worker = db.workers.row(worker_id) else return false
  any id: Text {
    id != certificate_id
      and is_needed(db, worker, id)
      and db.certificates.row(id) is some(certificate)
      and db.booking(worker_id, id) is some(other)
      and course.first - certificate.course_days < other.starts_on.day_number() <= course.last
  }
}

// The harms, in terms of what the coordinator entered and with none of the planning's own words.
pub proof fn true_papers_do_no_harm(
  db: State,
  today: Day,
  basis: Basis,
  worker: Worker,
  shown: Papers,
) {
  require db.workers.row(shown.worker_id) == worker and are_true(db, today, basis, shown)

  // Nobody is sent on a course in the past, or on a day offshore.
  claim every it in shown.papers {
    every day: Int {
      if is_suggested(it, day)
          or (it.plan.renewal is some(last) and last.course.first <= day <= last.course.last) {
        day >= today and not worker.is_rostered(day)
      }
    }
  }

  // Nobody is sent on a course that doesn't start that day, or for the wrong number of days.
  claim every it in shown.papers {
    if it.suggestion?.course is some(course) {
      db.certificates.row(it.certificate_id) is some(saved)
        and is_start_day(saved.weekdays, saved.published, course.first)
        and course.last - course.first + 1 == saved.course_days
    }
  }

  // Nobody is sent on two courses at once, or on one while they've booked another that they need.
  claim every it in shown.papers {
    every day: Int {
      if is_suggested(it, day) {
        (every other in shown.papers {
          other.certificate_id == it.certificate_id or not is_suggested(other, day)
        })
          and every id: Text {
            if id != it.certificate_id and is_needed(db, worker, id) {
              not bookings.is_on_course(db, shown.worker_id, id, day)
            }
          }
      }
    }
  }

  // Nobody is given a last break, or told that a booking is in time, and then has to go out while
  // they're still waiting for the certificate.
  claim every it in shown.papers {
    db.certificates.row(it.certificate_id) is some(saved)
      and (if it.plan.renewal is some(last) {
        last.course.last + saved.paperwork_days < it.plan.hitch.first
      })
      and (if it.booked is some(Booked { course, outlook: :in_time, .. }) {
        course.last + saved.paperwork_days < it.plan.hitch.first
      })
  }

  // Nobody is told that a course is in time if they'd have to be on another at once.
  claim every it in shown.papers {
    every other in shown.papers {
      if it.booked is some(Booked { course, outlook: :in_time, .. })
          and other.booked is some(rival)
          and other.certificate_id != it.certificate_id {
        course.last < rival.course.first or rival.course.last < course.first
      }
    }
  }

  // Someone who is called ready has a trip that's yet to start, and is ashore again the day after
  // it. Nothing that they need lapses before then, so being offshore now doesn't hide the coming
  // break.
  claim if shown.readiness is :ready {
    Span { first, last } = shown.next_hitch
    today <= first <= last
      and worker.is_rostered(first)
      and not worker.is_rostered(first - 1)
      and not worker.is_rostered(last + 1)
      and every id: Text {
        if is_needed(db, worker, id) {
          db.declaration(shown.worker_id, id) is some(saved)
            and saved.expires_on.day_number() >= last
        }
      }
  }
}

spec fn is_suggested(shown: Paper, day: Int) -> Bool {
  shown.suggestion is some(it) and it.course.first <= day <= it.course.last
}

// ## From the rows to the papers

proof fn judged_by_rows(
  db: State,
  worker_id: Str,
  worker: Worker,
  schedule: Schedule,
  today: Day,
  basis: Basis,
  papers: [Paper],
  hitch: Span,
) {
  require are_needed(db, worker, papers)
  require every it in papers { is_true(db, worker_id, schedule, today, basis, it) }
  claim is_ready(db, worker_id, worker, hitch)
    == (not papers.is_empty() and every it in papers {
      it.declared is some(declared)
        and declared.status is :verified
        and declared.expires_on.day_number() >= hitch.last
    })
}

proof fn order_keeps_plan(
  db: State,
  schedule: Schedule,
  today: Day,
  papers: [Paper],
  sorted: [Paper],
) {
  require is_permutation(sorted, papers) and are_one_plan(db, schedule, today, papers)
  claim are_one_plan(db, schedule, today, sorted)

  prove every id: Text, start: Int, size: Int, heeds_last: Bool {
    is_clear(sorted, id, start, size, heeds_last) == is_clear(papers, id, start, size, heeds_last)
  }
}

spec fn are_planned_from_rows(
  db: State,
  worker_id: Str,
  worker: Worker,
  planner: Planner,
  papers: [Paper],
) -> Bool {
  Planner { schedule, today, basis, next_hitch } = planner
  are_needed(db, worker, papers)
    and are_one_plan(db, schedule, today, papers)
    and say_if_covered(db, worker_id, next_hitch, papers)
    and every it in papers { is_true(db, worker_id, schedule, today, basis, it) }
}

// Says that each need is its own certificate's, and agrees with its date and its booking.
spec fn are_alone(planner: Planner, saved: [Saved], alone: [Alone]) -> Bool {
  alone.size == saved.size and every i in 0..saved.size {
    Alone { need, booked } = alone[i]
    itinerary.is_need(planner.schedule, planner.today, need)
      and need.id == saved[i].id
      and identical(need.timetable, saved[i].certificate.timetable())
      and need.booking == booked?.course
      and need.is_booked_in_time == (booked?.outlook is some(:in_time))
      and need.chooses_last
        == (booked?.outlook is some(:over) or need.expiry != readiness.expiry(saved[i].declared))
  }
}

// What the itinerary claims of the needs is then true of their papers.
proof fn turns_make_one_plan(
  schedule: Schedule,
  today: Day,
  needs: [Need],
  advice: [Advice],
  papers: [Paper],
) {
  require itinerary.is_one_plan(schedule, today, needs, advice.map(it => it.suggestion?.course))
  require papers.size == needs.size and every i in 0..needs.size {
    papers[i].certificate_id == needs[i].id
      and papers[i].plan.hitch == needs[i].alone.hitch
      and papers[i].suggestion == advice[i].suggestion
      and papers[i].booked?.course == needs[i].booking
      and (papers[i].booked?.outlook is some(:in_time)) == needs[i].is_booked_in_time
      and chooses_last(papers[i]) == needs[i].chooses_last
  }

  claim every i in 0..needs.size {
    fits_in(schedule, today, needs[i].timetable, papers, papers[i])
  }
}

// Planning the fetched rows gives papers that are true to the saved ones, in whatever order.
proof fn planning_follows_rows(
  db: State,
  worker_id: Str,
  worker: Worker,
  planner: Planner,
  saved: [Saved],
  sorted: [Paper],
) {
  alone = planner.plan_alone(saved)
  papers = planner.plan_together(saved, alone)

  require db.workers.row(worker_id) == worker and are_fetched(db, worker_id, worker, saved)
  require is_permutation(sorted, papers)

  claim are_planned_from_rows(db, worker_id, worker, planner, sorted)

  Planner { schedule, today, basis, next_hitch } = planner
  prove every i in 0..saved.size { papers[i].certificate_id == saved[i].id }
  prove every i in 0..saved.size {
    Alone { need, booked } = alone[i]
    follows_booking(db, worker_id, saved[i].id, schedule, today, need.alone.hitch, booked)
  } by {
    if saved[i].course is some(course) {
      finds_other_courses(db, worker_id, worker, saved, saved[i].id, course)
    }
  }

  prove every i in 0..saved.size {
    papers[i].booked == alone[i].booked and papers[i].plan.hitch == alone[i].need.alone.hitch
  }

  prove every i in 0..saved.size {
    follows_rows(db, worker_id, schedule, today, basis, papers[i])
  }

  prove say_if_covered(db, worker_id, next_hitch, papers)
  prove are_needed(db, worker, papers)
  prove every it in papers { is_true(db, worker_id, schedule, today, basis, it) }
  prove are_one_plan(db, schedule, today, papers)
  order_keeps_plan(db, schedule, today, papers, sorted)
}

// Says that there's an item for each certificate that the worker needs, and for no other.
spec fn are_fetched(db: State, worker_id: Str, worker: Worker, saved: [Saved]) -> Bool {
  (every it in saved {
    is_needed(db, worker, it.id) and is_fetched(db, worker_id, it)
  })
    and every id: Text {
      if is_needed(db, worker, id) {
        any it in saved { it.id == id }
      }
    }
}

// Says that the certificate, date, reminder and booking that were fetched are the saved ones.
spec fn is_fetched(db: State, worker_id: Str, saved: Saved) -> Bool {
  certificate = db.certificates.row(saved.id) else return false
  declaration = db.declaration(worker_id, saved.id)
  identical(saved.certificate, certificate)
    and saved.declared == declaration.map(it => declarations.shown(worker_id, saved.id, it))
    and saved.reminder == db.reminder(worker_id, saved.id)
    and match (db.booking(worker_id, saved.id), saved.course) {
      (none, none) => true
      (some(booking), some(course)) => course.first == booking.starts_on.day_number()
        and course.last == course.first + certificate.course_days - 1
      else => false
    }
}

// Looking for an overlap among the fetched courses gives the same answer as among the saved rows.
proof fn finds_other_courses(
  db: State,
  worker_id: Str,
  worker: Worker,
  saved: [Saved],
  certificate_id: Str,
  course: Span,
) {
  require db.workers.row(worker_id) == worker and are_fetched(db, worker_id, worker, saved)
  claim is_double_booked(db, worker_id, certificate_id, course)
    == any other in other_courses(saved, certificate_id) {
      other.first <= course.last and course.first <= other.last
    }
}
