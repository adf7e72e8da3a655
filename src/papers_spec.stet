// What it means for a worker's papers to be true to the saved rows. None of this is ever run.
part of papers

pub spec fn is_whole_crew(db: State, today: Day, basis: Basis, whole: [Papers]) -> Bool {
  (every it in whole { are_true(db, today, basis, it) }) and every id: Text {
    if db.workers.row(id) is not none {
      any it in whole { it.worker_id == id }
    }
  }
}

// Says that the papers are those of someone on the crew, as of today.
pub spec fn are_true(db: State, today: Day, basis: Basis, shown: Papers) -> Bool {
  worker = db.workers.row(shown.worker_id) else return false
  schedule = worker.schedule()
  shown.today == today
    and (every day: Int { schedule.is_at_sea(day) == worker.is_rostered(day) })
    and schedule.is_next_hitch(today, shown.next_hitch)
    and (shown.readiness is :ready) == is_ready(db, shown.worker_id, worker, shown.next_hitch)
    and (shown.readiness is :not_ready) == shown.papers.any(it => not it.covers_next_hitch)
    and (every it in shown.papers {
      it.covers_next_hitch == renewal.is_valid_on(
        declared_expiry(db.declaration(shown.worker_id, it.certificate_id)),
        shown.next_hitch.last,
      )
    })
    and are_needed(db, worker, shown.papers)
    and every it in shown.papers { is_true(db, shown.worker_id, schedule, today, basis, it) }
}

pub spec fn is_needed(db: State, worker: Worker, certificate_id: Str) -> Bool {
  db.certificates.row(certificate_id) is some(certificate)
    and (certificate.is_for_everyone or worker.extra_certificates.has(certificate_id))
}

spec fn are_needed(db: State, worker: Worker, papers: [Paper]) -> Bool {
  (every it in papers { is_needed(db, worker, it.certificate_id) }) and every id: Text {
    if is_needed(db, worker, id) {
      any it in papers { it.certificate_id == id }
    }
  }
}

spec fn is_ready(db: State, worker_id: Str, worker: Worker, hitch: Span) -> Bool {
  (any id: Text { is_needed(db, worker, id) }) and every id: Text {
    if is_needed(db, worker, id) {
      db.declaration(worker_id, id) is some(saved)
        and saved.review?.verdict is some(:verified)
        and saved.expires_on.day_number() >= hitch.last
    }
  }
}

// Says that the paper is planned from this worker's own date and booking, and from this
// certificate's course.
spec fn is_true(
  db: State,
  worker_id: Str,
  schedule: Schedule,
  today: Day,
  basis: Basis,
  shown: Paper,
) -> Bool {
  certificate = db.certificates.row(shown.certificate_id) else return false
  saved = db.declaration(worker_id, shown.certificate_id)
  timetable = certificate.timetable()
  is_sent_back = saved?.review?.verdict is some(:sent_back(_))
  shown.certificate.name == certificate.name
    and shown.certificate.course_days == certificate.course_days
    and shown.certificate.paperwork_days == certificate.paperwork_days
    and (if shown.declared is some(it) {
      it.worker_id == worker_id and it.certificate_id == shown.certificate_id
    })
    and shown.declared?.expires_on == saved?.expires_on
    and (shown.declared?.status is some(:verified)) == (saved?.review?.verdict is some(:verified))
    and (shown.declared?.status is some(:sent_back)) == is_sent_back
    and shown.declared?.earlier?.expires_on == saved?.earlier?.expires_on
    and shown.declared?.earlier?.verdict == saved?.earlier?.review.verdict
    and shown.expiry
      == (if basis is :declared { declared_expiry(saved) } else { held_expiry(saved) })
    and itinerary.is_advised(
      schedule,
      today,
      shown.expiry,
      timetable,
      shown.booked?.outlook is some(:in_time),
      shown.plan,
      shown.suggestion,
      shown.crowding,
    )
    and match (db.booking(worker_id, shown.certificate_id), shown.booked) {
      (none, none) => true
      (some(booking), some(booked)) => booked.course.first == booking.starts_on.day_number()
        and booked.course.last == booked.course.first + certificate.course_days - 1
        and bookings.is_dated(schedule, today, certificate.paperwork_days, booked)
        and (booked.outlook is :in_time)
          == (bookings.is_in_time(
            schedule, today, booked.course, certificate.paperwork_days, shown.plan.hitch,
          ) and not is_double_booked(db, worker_id, shown.certificate_id, booked.course))
      else => false
    }
}

spec fn declared_expiry(saved: Declaration?) -> Day? {
  if saved is some(it) and it.review?.verdict is not some(:sent_back(_)) {
    some(Int(it.expires_on.day_number()))
  } else {
    none
  }
}

// After a verification it's the earlier of the two dates, and after a send-back there's none.
spec fn held_expiry(saved: Declaration?) -> Day? {
  declaration = saved else return none
  (declared, last) = (declaration.expires_on.day_number(), declaration.last_decision())
  decision = last else return some(Int(declared))
  if decision.review.verdict is :sent_back(_) { return none }
  some(Int(min(decision.expires_on.day_number(), declared)))
}

// A booking for a certificate that they no longer need isn't shown, and doesn't count.
spec fn is_double_booked(db: State, worker_id: Str, certificate_id: Str, course: Span) -> Bool {
  worker = db.workers.row(worker_id) else return false
  any id: Text {
    id != certificate_id
      and is_needed(db, worker, id)
      and db.certificates.row(id) is some(certificate)
      and db.booking(worker_id, id) is some(other)
      and course.first - certificate.course_days < other.starts_on.day_number() <= course.last
  }
}

// The harms, in terms of what the coordinator entered and with none of the planning's own words.
pub proof fn true_papers_do_no_harm(
  db: State,
  today: Day,
  basis: Basis,
  worker: Worker,
  shown: Papers,
) {
  require db.workers.row(shown.worker_id) == worker and are_true(db, today, basis, shown)

  // Nobody is sent on a course in the past, or on a day offshore.
  claim every it in shown.papers {
    every day: Int {
      if is_suggested(it, day) { day >= today and not worker.is_rostered(day) }
    }
  }

  // Nobody is told that a course is in time if they'd have to be on another at once.
  claim every it in shown.papers {
    every other in shown.papers {
      if it.booked is some(Booked { course, outlook: :in_time, .. })
          and other.booked is some(rival)
          and other.certificate_id != it.certificate_id {
        course.last < rival.course.first or rival.course.last < course.first
      }
    }
  }

  // Someone who is called ready has a trip that's yet to start, and is ashore again the day after
  // it. Nothing that they need lapses before then, so being offshore now doesn't hide the coming
  // break.
  claim if shown.readiness is :ready {
    Span { first, last } = shown.next_hitch
    today <= first <= last
      and worker.is_rostered(first)
      and not worker.is_rostered(first - 1)
      and not worker.is_rostered(last + 1)
      and every id: Text {
        if is_needed(db, worker, id) {
          db.declaration(shown.worker_id, id) is some(saved)
            and saved.expires_on.day_number() >= last
        }
      }
  }
}

spec fn is_suggested(shown: Paper, day: Int) -> Bool {
  (shown.plan.renewal is some(last) and last.course.first <= day <= last.course.last)
    or (shown.suggestion is some(it) and it.course.first <= day <= it.course.last)
}

proof fn judged_by_rows(
  db: State,
  worker_id: Str,
  worker: Worker,
  schedule: Schedule,
  today: Day,
  basis: Basis,
  papers: [Paper],
  hitch: Span,
) {
  require are_needed(db, worker, papers)
  require every it in papers { is_true(db, worker_id, schedule, today, basis, it) }
  claim is_ready(db, worker_id, worker, hitch)
    == (not papers.is_empty() and every it in papers {
      it.declared is some(declared)
        and declared.status is :verified
        and declared.expires_on.day_number() >= hitch.last
    })
}

// Looking for an overlap among the fetched courses gives the same answer as among the saved rows.
proof fn finds_other_courses(
  db: State,
  worker_id: Str,
  worker: Worker,
  saved: [Saved],
  certificate_id: Str,
  course: Span,
) {
  require db.workers.row(worker_id) == worker
  require every id: Text {
    if is_needed(db, worker, id) {
      any it in saved { it.listed.id == id }
    }
  }

  require every it in saved {
    is_needed(db, worker, it.listed.id) and match (db.booking(worker_id, it.listed.id), it.course) {
      (none, none) => true
      (some(booking), some(other)) => other.first == booking.starts_on.day_number()
        and db.certificates.row(it.listed.id) is some(certificate)
        and other.last == other.first + certificate.course_days - 1
      else => false
    }
  }

  claim is_double_booked(db, worker_id, certificate_id, course)
    == any other in other_courses(saved, certificate_id) {
      other.first <= course.last and course.first <= other.last
    }
}
