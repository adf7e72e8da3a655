// A worker's papers: each certificate that they need, checked against their hitches.
part papers_spec

import unicode
import server/backend { Now, Staff, User }
import ../share/booked { Booked, is_booked_in_time }
import ../share/days { Day, Span, starting }
import ../share/itinerary { Advice, Crowding, Need, Suggestion }
import ../share/renewal { Plan }
import ../share/schedule { Change, Schedule }
import ../share/timetable { Timetable, is_start_day }
import ./access
import ./account
import ./bookings
import ./certificates { Listed }
import ./crew { Posting }
import ./declarations { Declared, Offer }
import ./readiness { Readiness }
import ./state { Certificate, Declaration, Reminder, Review, State, Worker }

// Who verified a date or sent it back. Only one that was sent back has a reason.
pub data Checked { by: Text, on: Day, reason: Text }

// The chasing list plans by the last decision while a date waits. All else goes by what's declared.
pub type Basis = declared | last_decision

// This leaves out the published days, which would be sent again on every line of the chasing list.
pub data Summary { name: Text, course_days: Int, paperwork_days: Int, advice: Text }

pub data Paper {
  key certificate_id: Text,
  certificate: Summary,
  declared: Declared?,
  checked: Checked?,
  undo: Offer?,             // only on the reader's own papers
  expiry: Day?,             // the date that the plan goes by
  covers_next_hitch: Bool,  // as it's declared
  plan: Plan,
  suggestion: Suggestion?,
  crowding: Crowding?,
  booked: Booked?,
  reminded_on: Day?,
  not_sent_on: Day?,  // in place of that, if the reminder failed
}

pub data Papers {
  key worker_id: Text,
  name: Text,
  posting: Posting,
  changes: List<Change>,  // that aren't over
  is_own: Bool,
  may_review: Bool,
  today: Day,
  hitches: List<Span>,  // over the next year
  next_hitch: Span,
  readiness: Readiness,
  papers: List<Paper>,  // with the most pressing first
}

// It's none for someone who isn't on the crew list.
export query mine(user: User, db: State, now: Now) -> Papers? {
  claim succeeds and (result is none) == (db.workers.row(user.id) is none)
  claim if succeeds and result is some(own) {
    own.worker_id == user.id and are_true(db, days.today(now), :declared, own)
  }

  worker = try access.worker(db, user, user.id)
  assess(db, user, user.id, worker, days.today(now), :declared)
}

export query of_worker(staff: Staff, db: State, now: Now, id: Text) -> Papers {
  claim if succeeds {
    result.worker_id == id and are_true(db, days.today(now), :declared, result)
  }

  of_member(db, User.of_staff(staff), id, days.today(now))
}

pub fn of_member(db: State, user: User, id: Str, today: Day) -> Papers {
  assess(db, user, id, access.crew_member(db, user, id), today, :declared)
}

// Returns the papers of each worker whom the user may see, in the order of their names.
pub fn of_everyone(db: State, user: User, today: Day, basis: Basis) -> List<Papers> {
  claim every it in result { are_true(db, today, basis, it) }
  claim if access.is_coordinator(user) { is_whole_crew(db, today, basis, result) }

  ids = db.workers.all().keys().filter(id => access.worker(db, user, id) is not none)
  whole = ids.map(
    id => assess(db, user, id, db.workers.get(id) else panic("it's their key"), today, basis)
  )
  prove every i in 0..ids.size { whole[i].worker_id == ids[i] }
  prove if access.is_coordinator(user) { is_whole_crew(db, today, basis, whole) }
  whole.sorted_by(it => unicode.name_key(it.name))
}

fn assess(
  db: State,
  user: User,
  worker_id: Str,
  worker: Worker,
  today: Day,
  basis: Basis,
) -> Papers {
  proved require access.may_see(user, worker_id)
  proved require db.workers.row(worker_id) == worker
  claim result.worker_id == worker_id and are_true(db, today, basis, result)

  planner = Planner(worker.schedule(), today, basis)
  Planner { schedule, next_hitch, .. } = planner
  papers = needed_papers(db, user, worker_id, worker, planner)
  proof judged_by_rows(db, worker_id, worker, schedule, today, basis, papers, next_hitch)
  Papers {
    worker_id,
    name: account.name_of(db, worker_id),
    posting: crew.posting_of(worker),
    changes: worker.changes.filter(change => change.span().last >= today),
    is_own: worker_id == user.id,
    may_review: access.is_coordinator(user) and access.may_review(user.id, worker_id),
    today,
    hitches: schedule.hitches_in(starting(today, 366)),
    next_hitch,
    readiness: readiness.judge(papers.map(it => it.declared), next_hitch),
    papers,
  }
}

// Returns a paper for each certificate that the worker needs, with the most pressing first.
fn needed_papers(
  db: State,
  user: User,
  worker_id: Str,
  worker: Worker,
  planner: Planner,
) -> List<Paper> {
  proved require access.may_see(user, worker_id)
  proved require db.workers.row(worker_id) == worker
  claim are_planned_from_rows(db, worker_id, worker, planner, result)

  saved = fetch_all(db, user, worker_id, worker)
  alone = planner.plan_alone(saved)
  together = planner.plan_together(saved, alone)
  sorted = together.sorted_by(it => it.plan.order())

  proof planning_follows_rows(db, worker_id, worker, planner, saved, sorted)
  sorted
}

// ## Fetching the rows

// All that's saved about one worker and one certificate.
pub type Saved {
  id: Text,
  certificate: Certificate,
  declared: Declared?,
  review: Review?,
  checked: Checked?,
  undo: Offer?,
  course: Span?,
  reminder: Reminder?,
}

// Rows are fetched first, and the planning gets no `db`. That's how src/privacy.stet can prove that
// it doesn't depend on anyone else's.
pub fn fetch_all(db: State, user: User, worker_id: Str, worker: Worker) -> List<Saved> {
  proved require access.may_see(user, worker_id)
  claim are_fetched(db, worker_id, worker, result)

  certificates.needed_by(db.certificates, worker).map(listed => fetch(db, user, worker_id, listed))
}

fn fetch(db: State, user: User, worker_id: Str, listed: Listed) -> Saved {
  declaration = declarations.find(db, user, worker_id, listed.id)
  Saved {
    id: listed.id,
    certificate: db.certificates.get(listed.id) else panic("it's listed"),
    declared: declaration.map(it => declarations.shown(worker_id, listed.id, it)),
    review: declaration?.review,
    checked: declaration?.review.map(review => checked(db, review)),
    undo: if access.may_undo(user, worker_id) {
      declaration?.undo.map(it => declarations.offer(it))
    } else {
      none
    },
    course: bookings.course(db, user, worker_id, listed.id),
    reminder: access.row(db.reminders, user, worker_id, listed.id),
  }
}

fn checked(db: State, review: Review) -> Checked {
  Checked {
    by: account.name_of(db, review.coordinator_id),
    on: days.today(review.at),
    reason: if review.verdict is :sent_back(reason) { reason } else { "" },
  }
}

// ## Planning each certificate alone

// What all of a worker's certificates are planned against.
type Planner { schedule: Schedule, today: Day, basis: Basis, next_hitch: Span }

fn Planner.new(take schedule: Schedule, today: Day, basis: Basis) -> Planner {
  next_hitch = schedule.next_hitch(today)
  Planner { schedule, today, basis, next_hitch }
}

// A certificate before it takes its turn: the course that it needs, and how its booking stands.
type Alone { need: Need, booked: Booked? }

fn Planner.plan_alone(self, saved: [Saved]) -> List<Alone> {
  claim are_alone(self, saved, result)

  saved.map(it => @plan_one(it, other_courses(saved, it.id)))
}

fn Planner.plan_one(self, saved: Saved, others: [Span]) -> Alone {
  timetable = saved.certificate.timetable()
  is_held = @basis is :last_decision and readiness.is_held(saved.declared)
  expiry = if is_held {
    readiness.chased_expiry(saved.declared)
  } else {
    readiness.expiry(saved.declared)
  }

  plan = renewal.plan(@schedule, @today, expiry, timetable)
  booked =
    saved.course.map(it => bookings.judge(@schedule, @today, timetable, it, plan.hitch, others))
  fits_alone =
    plan.renewal is not none or renewal.earliest_course(@schedule, @today, timetable) is not none
  need = Need {
    id: saved.id,
    timetable,
    expiry,
    alone: plan,
    fits_alone,
    booking: saved.course,
    is_booked_in_time: is_booked_in_time(booked),
    chooses_last: booked?.outlook is some(:over) or is_held,
  }

  Alone { need, booked }
}

fn other_courses(saved: [Saved], certificate_id: Str) -> List<Span> {
  claim every other in result {
    any it in saved { it.id != certificate_id and it.course == other }
  }

  claim every it in saved {
    if it.id != certificate_id and it.course is some(course) {
      any other in result { other == course }
    }
  }

  saved.filter_map(it => if it.id == certificate_id { none } else { it.course })
}

// ## Planning them together

// The certificates take turns to choose their courses, and only then does each have a paper.
fn Planner.plan_together(self, saved: [Saved], alone: [Alone]) -> List<Paper> {
  proved require are_alone(self, saved, alone)
  claim result.size == saved.size and every i in 0..saved.size {
    fits_in(@schedule, @today, saved[i].certificate.timetable(), result, result[i])
  }

  needs = alone.map(it => it.need)
  advice = itinerary.advise(@schedule, @today, needs)
  papers = List.filled_by(saved.size, i => @paper(saved[i], alone[i], advice[i]))

  proof turns_make_one_plan(@schedule, @today, needs, advice, papers)
  papers
}

fn Planner.paper(self, saved: Saved, alone: Alone, advice: Advice) -> Paper {
  Certificate { name, course_days, paperwork_days, advice: where_to_renew, .. } = saved.certificate
  reminder = current_reminder(saved.reminder, alone.need.expiry, saved.review)
  Paper {
    certificate_id: saved.id,
    certificate: Summary { name, course_days, paperwork_days, advice: where_to_renew },
    declared: saved.declared,
    checked: saved.checked,
    undo: saved.undo,
    expiry: alone.need.expiry,
    covers_next_hitch: renewal.covers(readiness.expiry(saved.declared), @next_hitch),
    plan: advice.plan,
    suggestion: advice.suggestion,
    crowding: advice.crowding,
    booked: alone.booked,
    reminded_on: if reminder is some(it) and not it.has_failed { days.today(it.at) } else { none },
    not_sent_on: if reminder is some(it) and it.has_failed { days.today(it.at) } else { none },
  }
}

// A reminder about an earlier expiry date is left out, since that renewal is done with. So is one
// from before the date was sent back, since the worker has something new to mend.
fn current_reminder(saved: Reminder?, expiry: Day?, review: Review?) -> Reminder? {
  reminder = try saved
  if review is some(it) and it.verdict is :sent_back(_) and reminder.at < it.at { return none }
  if reminder.expiry == expiry { reminder } else { none }
}
