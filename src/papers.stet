// A worker's papers: each certificate that they need, checked against their hitches.
part papers_spec

import unicode
import server/backend { Now, Staff, User }
import ../share/booked { Booked, is_booked_in_time }
import ../share/days { Day, Span, starting }
import ../share/itinerary { Crowding, Need, Suggestion }
import ../share/renewal { Plan }
import ../share/schedule { Change, Schedule }
import ../share/timetable { Timetable, is_start_day }
import ./access
import ./account
import ./bookings
import ./certificates { Listed }
import ./crew { Posting }
import ./declarations { Declared, Offer }
import ./readiness { Readiness }
import ./state { Certificate, Declaration, Reminder, Review, State, Worker }

// Who verified a date or sent it back. Only one that was sent back has a reason.
pub data Checked { by: Text, on: Day, reason: Text }

// The chasing list plans by the last decision while a date waits. All else goes by what's declared.
pub type Basis = declared | last_decision

// This leaves out the published days, which would be sent again on every line of the chasing list.
pub data Summary { name: Text, course_days: Int, paperwork_days: Int, advice: Text }

pub data Paper {
  key certificate_id: Text,
  certificate: Summary,
  declared: Declared?,
  checked: Checked?,
  undo: Offer?,             // only on the reader's own papers
  expiry: Day?,             // the date that the plan goes by
  covers_next_hitch: Bool,  // as it's declared
  plan: Plan,
  suggestion: Suggestion?,
  crowding: Crowding?,
  booked: Booked?,
  reminded_on: Day?,
  not_sent_on: Day?,  // in place of that, if the reminder failed
}

pub data Papers {
  key worker_id: Text,
  name: Text,
  posting: Posting,
  changes: List<Change>,  // that aren't over
  is_own: Bool,
  may_review: Bool,
  today: Day,
  hitches: List<Span>,  // over the next year
  next_hitch: Span,
  readiness: Readiness,
  papers: List<Paper>,  // with the most pressing first
}

// It's none for someone who isn't on the crew list.
export query mine(user: User, db: State, now: Now) -> Papers? {
  claim succeeds and (result is none) == (db.workers.row(user.id) is none)
  claim if succeeds and result is some(own) {
    own.worker_id == user.id and are_true(db, days.today(now), :declared, own)
  }

  worker = try access.worker(db, user, user.id)
  assess(db, user, user.id, worker, days.today(now), :declared)
}

export query of_worker(staff: Staff, db: State, now: Now, id: Text) -> Papers {
  claim if succeeds {
    result.worker_id == id and are_true(db, days.today(now), :declared, result)
  }

  of_member(db, User.of_staff(staff), id, days.today(now))
}

pub fn of_member(db: State, user: User, id: Str, today: Day) -> Papers {
  assess(db, user, id, access.crew_member(db, user, id), today, :declared)
}

// Returns the papers of each worker whom the user may see, in the order of their names.
pub fn of_everyone(db: State, user: User, today: Day, basis: Basis) -> List<Papers> {
  claim every it in result { are_true(db, today, basis, it) }
  claim if access.is_coordinator(user) { is_whole_crew(db, today, basis, result) }

  ids = db.workers.all().keys().filter(id => access.worker(db, user, id) is not none)
  whole = ids.map(
    id => assess(db, user, id, db.workers.get(id) else panic("it's their key"), today, basis)
  )
  prove every i in 0..ids.size { whole[i].worker_id == ids[i] }
  prove if access.is_coordinator(user) { is_whole_crew(db, today, basis, whole) }
  whole.sorted_by(it => unicode.name_key(it.name))
}

fn assess(
  db: State,
  user: User,
  worker_id: Str,
  worker: Worker,
  today: Day,
  basis: Basis,
) -> Papers {
  proved require access.may_see(user, worker_id)
  proved require db.workers.row(worker_id) == worker
  claim result.worker_id == worker_id and are_true(db, today, basis, result)

  schedule = worker.schedule()
  next_hitch = schedule.next_hitch(today)
  papers = needed_papers(db, user, worker_id, worker, schedule, today, basis, next_hitch)
  proof judged_by_rows(db, worker_id, worker, schedule, today, basis, papers, next_hitch)
  Papers {
    worker_id,
    name: account.name_of(db, worker_id),
    posting: crew.posting_of(worker),
    changes: worker.changes.filter(change => change.span().last >= today),
    is_own: worker_id == user.id,
    may_review: access.is_coordinator(user) and access.may_review(user.id, worker_id),
    today,
    hitches: schedule.hitches_in(starting(today, 366)),
    next_hitch,
    readiness: readiness.judge(papers.map(it => it.declared), next_hitch),
    papers,
  }
}

// Returns a paper for each certificate that the worker needs, with the most pressing first.
fn needed_papers(
  db: State,
  user: User,
  worker_id: Str,
  worker: Worker,
  schedule: Schedule,
  today: Day,
  basis: Basis,
  next_hitch: Span,
) -> List<Paper> {
  proved require access.may_see(user, worker_id)
  proved require db.workers.row(worker_id) == worker
  claim are_needed(db, worker, result) and are_one_plan(db, schedule, today, result)
  claim every it in result { is_true(db, worker_id, schedule, today, basis, it) }
  claim every it in result {
    it.covers_next_hitch == renewal.is_valid_on(
      declared_expiry(db.declaration(worker_id, it.certificate_id)),
      next_hitch.last,
    )
  }

  saved = fetch_all(db, user, worker_id, worker)
  alone = papers_from(worker_id, saved, schedule, today, basis, next_hitch)
  spec needed = certificates.needed_by(db.certificates, worker)
  prove every id: Text {
    if is_needed(db, worker, id) {
      any listed in needed { listed.id == id }
    }
  }

  prove every i in 0..needed.size { saved[i].id == needed[i].id }
  prove every i in 0..needed.size { alone[i].certificate_id == needed[i].id }
  prove every it in saved { is_needed(db, worker, it.id) }
  prove every it in saved { is_fetched(db, worker_id, it) }
  prove every i in 0..needed.size {
    follows_rows(db, worker_id, schedule, today, basis, alone[i])
  } by {
    if saved[i].course is some(course) {
      finds_other_courses(db, worker_id, worker, saved, saved[i].id, course)
    }
  }

  prove every it in alone {
    it.covers_next_hitch == renewal.is_valid_on(
      declared_expiry(db.declaration(worker_id, it.certificate_id)),
      next_hitch.last,
    )
  }

  papers = planned_together(schedule, today, saved, alone)
  prove every i in 0..needed.size { papers[i].certificate_id == needed[i].id }
  prove are_needed(db, worker, papers)
  prove every it in papers { is_true(db, worker_id, schedule, today, basis, it) }
  prove are_one_plan(db, schedule, today, papers)
  sorted = most_pressing_first(papers)
  proof order_keeps_plan(db, schedule, today, papers, sorted)
  sorted
}

fn most_pressing_first(papers: [Paper]) -> List<Paper> { papers.sorted_by(it => it.plan.order()) }

// All that's saved about one worker and one certificate.
pub type Saved {
  id: Text,
  certificate: Certificate,
  declaration: Declaration?,
  checked: Checked?,
  undo: Offer?,
  course: Span?,
  reminder: Reminder?,
}

// Rows are fetched first, and the planning gets no `db`. That's how src/privacy.stet can prove that
// it doesn't depend on anyone else's.
pub fn fetch_all(db: State, user: User, worker_id: Str, worker: Worker) -> List<Saved> {
  certificates.needed_by(db.certificates, worker).map(listed => fetch(db, user, worker_id, listed))
}

fn fetch(db: State, user: User, worker_id: Str, listed: Listed) -> Saved {
  declaration = declarations.find(db, user, worker_id, listed.id)
  Saved {
    id: listed.id,
    certificate: db.certificates.get(listed.id) else panic("it's listed"),
    declaration,
    checked: declaration?.review.map(review => checked(db, review)),
    undo: if access.may_undo(user, worker_id) {
      declaration?.undo.map(it => declarations.offer(it))
    } else {
      none
    },
    course: bookings.course(db, user, worker_id, listed.id),
    reminder: access.row(db.reminders, user, worker_id, listed.id),
  }
}

fn papers_from(
  worker_id: Str,
  saved: [Saved],
  schedule: Schedule,
  today: Day,
  basis: Basis,
  next_hitch: Span,
) -> List<Paper> {
  saved.map(
    it => planned_alone(
      worker_id,
      it,
      other_courses(saved, it.id),
      schedule,
      today,
      basis,
      next_hitch,
    )
  )
}

// Takes the paper that each certificate would have `alone`, and gives it its turn.
fn planned_together(schedule: Schedule, today: Day, saved: [Saved], alone: [Paper]) -> List<Paper> {
  proved require alone.size == saved.size and every i in 0..saved.size {
    renewal.is_plan(
      schedule,
      today,
      alone[i].expiry,
      saved[i].certificate.timetable(),
      alone[i].plan,
    )
  }

  claim result.size == saved.size and every i in 0..saved.size {
    Paper { plan, suggestion, crowding, .. } = result[i]
    identical(result[i], Paper { ..alone[i], plan, suggestion, crowding })
      and plan.hitch == alone[i].plan.hitch
      and is_advised(schedule, today, saved[i].certificate.timetable(), result[i])
  }

  claim every i in 0..saved.size {
    fits_in(schedule, today, saved[i].certificate.timetable(), result, result[i])
  }

  needs = List.filled_by(
    saved.size,
    i => need(schedule, today, alone[i], saved[i].certificate.timetable()),
  )
  advice = itinerary.advise(schedule, today, needs)
  papers = List.filled_by(saved.size, i => Paper {
    ..alone[i],
    plan: advice[i].plan,
    suggestion: advice[i].suggestion,
    crowding: advice[i].crowding,
  })

  spec courses = advice.map(it => it.suggestion?.course)
  prove every id: Text, start: Int, size: Int, heeds_last: Bool {
    is_clear(papers, id, start, size, heeds_last)
      == itinerary.is_clear(needs, courses, id, start, size, heeds_last)
  }

  papers
}

fn need(schedule: Schedule, today: Day, alone: Paper, timetable: Timetable) -> Need {
  // Only a held line on the chasing list goes by a date other than the one that's declared.
  is_held = alone.expiry != readiness.expiry(alone.declared)
  Need {
    id: alone.certificate_id,
    timetable,
    expiry: alone.expiry,
    alone: alone.plan,
    fits_alone: alone.plan.renewal is not none
      or renewal.earliest_course(schedule, today, timetable) is not none,
    booking: alone.booked?.course,
    is_booked_in_time: is_booked_in_time(alone.booked),
    chooses_last: alone.booked?.outlook is some(:over) or is_held,
  }
}

fn other_courses(saved: [Saved], certificate_id: Str) -> List<Span> {
  claim every other in result {
    any it in saved { it.id != certificate_id and it.course == other }
  }

  claim every it in saved {
    if it.id != certificate_id and it.course is some(course) {
      any other in result { other == course }
    }
  }

  saved.filter_map(it => if it.id == certificate_id { none } else { it.course })
}

fn planned_alone(
  worker_id: Str,
  saved: Saved,
  others: [Span],
  schedule: Schedule,
  today: Day,
  basis: Basis,
  next_hitch: Span,
) -> Paper {
  timetable = saved.certificate.timetable()
  declared = saved.declaration.map(it => declarations.shown(worker_id, saved.id, it))
  expiry = match basis {
    :declared => readiness.expiry(declared)
    :last_decision => readiness.chased_expiry(declared)
  }

  Certificate { name, course_days, paperwork_days, advice, .. } = saved.certificate
  plan = renewal.plan(schedule, today, expiry, timetable)
  booked =
    saved.course.map(it => bookings.judge(schedule, today, timetable, it, plan.hitch, others))
  reminder = current_reminder(saved.reminder, expiry, saved.declaration?.review)
  Paper {
    certificate_id: saved.id,
    certificate: Summary { name, course_days, paperwork_days, advice },
    declared,
    checked: saved.checked,
    undo: saved.undo,
    expiry,
    covers_next_hitch: renewal.covers(readiness.expiry(declared), next_hitch),
    plan,
    suggestion: none,
    crowding: none,
    booked,
    reminded_on: if reminder is some(it) and not it.has_failed { days.today(it.at) } else { none },
    not_sent_on: if reminder is some(it) and it.has_failed { days.today(it.at) } else { none },
  }
}

// A reminder about an earlier expiry date is left out, since that renewal is done with. So is one
// from before the date was sent back, since the worker has something new to mend.
fn current_reminder(saved: Reminder?, expiry: Day?, review: Review?) -> Reminder? {
  reminder = try saved
  if review is some(it) and it.verdict is :sent_back(_) and reminder.at < it.at { return none }
  if reminder.expiry == expiry { reminder } else { none }
}

fn checked(db: State, review: Review) -> Checked {
  Checked {
    by: account.name_of(db, review.coordinator_id),
    on: days.today(review.at),
    reason: if review.verdict is :sent_back(reason) { reason } else { "" },
  }
}
