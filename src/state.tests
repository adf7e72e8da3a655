// These tests break each rule in `State.rules` on purpose. The mutations never do, so nothing else
// would notice if a rule were weakened or removed.

import ../share/days { date }
import ../share/schedule { rotation }

const bosiet = Certificate { name: "BOSIET", course_days: 3 }

fn rigger(starts_on: Str) -> Worker {
  Worker { position: "Rigger", installation: "Cassia B", rotation: rotation(starts_on, [(2, 2)]) }
}

fn verified_by(coordinator_id: Str) -> Review {
  Review { coordinator_id, at: Moment.epoch(), verdict: :verified }
}

fn declare(edit db: State, worker_id: Str, expires_on: Str, review: Review?) {
  was = inside(db.declarations.get((worker_id, "bosiet")))
  earlier = if review is none { was?.last_decision() } else { none }
  declaration = Declaration { expires_on: date(expires_on), review, earlier }
  db.declarations.put((worker_id, "bosiet"), Private(worker_id, declaration))
}

fn sample() -> State {
  var saved = State {}
  saved.certificates.insert("bosiet", bosiet)
  saved.workers.insert("ann", rigger("2027-03-10"))
  declare(edit saved, "ann", "2027-06-01", verified_by("cy"))
  declare(edit saved, "cora", "2027-06-01", none)
  declare(edit saved, "ed", "2027-06-01", Review { ..verified_by("cy"), verdict: :sent_back("No") })
  saved
}

// Returns whether the rules let someone make this edit to the sample. Cora is a coordinator, and
// everyone else is a worker.
fn is_allowed(user_id: Str, make_edit: fn(edit State)) -> Bool {
  is_allowed_from(sample(), user_id, make_edit)
}

fn is_allowed_from(before: State, user_id: Str, make_edit: fn(edit State)) -> Bool {
  role = if user_id == "cora" { Role.coordinator } else { Role.worker }
  var after = copy before, tx = saved_state.fake_tx(user_id, Moment.epoch(), role.rank())
  make_edit(edit after)
  saved_state.run_rules(before, after, edit tx)
  tx.broken_rule is none
}

test "only a coordinator can set someone else's name" {
  expect is_allowed(each("ann", "cora"), db => db.names.put("ann", "Ann"))
  expect not is_allowed("bo", db => db.names.put("ann", "Ann"))
}

test "only a coordinator changes the list of certificates" {
  expect is_allowed("cora", db => db.certificates.put("other", bosiet))
  expect not is_allowed("ann", db => db.certificates.put("other", bosiet))
  expect not is_allowed("ann", db => db.certificates.remove("bosiet"))
}

test "only a coordinator changes a rotation" {
  expect is_allowed("cora", db => db.workers.put("ann", rigger("2027-03-17")))
  expect not is_allowed("ann", db => db.workers.put(each("ann", "bo"), rigger("2027-03-17")))
  expect not is_allowed("ann", db => db.workers.remove("ann"))
}

test "nobody declares a date for someone else" {
  expect is_allowed("ann", db => declare(edit db, "ann", "2028-01-01", none))
  expect not is_allowed(each("bo", "cora"), db => declare(edit db, "ann", "2028-01-01", none))
  expect not is_allowed("cora", db => declare(edit db, "bo", "2028-01-01", none))
  expect not is_allowed(each("bo", "cora"), db => db.declarations.remove(("ann", "bosiet")))
  expect not is_allowed("bo", db => db.declarations.remove(("cora", "bosiet")))
}

test "changing a date removes its verification" {
  expect not is_allowed("ann", db => declare(edit db, "ann", "2028-01-01", verified_by("cy")))
}

test "only a coordinator reviews a date, in their own name, and never their own date" {
  expect is_allowed("cora", db => declare(edit db, "ann", "2027-06-01", verified_by("cora")))
  expect not is_allowed("cora", db => declare(edit db, "ann", "2027-06-01", verified_by("di")))
  expect not is_allowed("cora", db => declare(edit db, "cora", "2027-06-01", verified_by("cora")))
  expect not is_allowed("bo", db => declare(edit db, "ann", "2027-06-01", verified_by("bo")))
}

test "nobody strips the verification from a date that stays" {
  expect not is_allowed(
    each("ann", "bo", "cora"),
    db => declare(edit db, "ann", "2027-06-01", none),
  )
}

test "only its worker asks for another look at a date that was sent back" {
  expect is_allowed("ed", db => declare(edit db, "ed", "2027-06-01", none))
  expect not is_allowed(each("bo", "cora"), db => declare(edit db, "ed", "2027-06-01", none))
}

test "only a coordinator's next decision replaces the last" {
  worker_id = each("ann", "ed")
  made_up = Decision { expires_on: date("2031-06-01"), review: verified_by("cy") }
  waiting = Declaration { expires_on: date("2031-06-01"), earlier: each(none, some(made_up)) }
  expect is_allowed(worker_id, db => declare(edit db, worker_id, "2031-06-01", none))
  expect not is_allowed(
    worker_id,
    db => db.declarations.put((worker_id, "bosiet"), Private(worker_id, waiting)),
  )
  expect not is_allowed(worker_id, db => db.declarations.remove((worker_id, "bosiet")))
}

// The sample, after this worker has changed the date that was decided on.
fn after_slip(worker_id: Str) -> State {
  var saved = sample()
  was = inside(saved.declarations.get((worker_id, "bosiet"))) else panic("it's in the sample")
  undo = Undo {
    change_id: "slip",
    back_to: was.expires_on,
    was_sent_back: was.is_sent_back(),
    cleared: none,
  }

  slip = Declaration { expires_on: date("2072-06-01"), earlier: was.last_decision(), undo }
  saved.declarations.put((worker_id, "bosiet"), Private(worker_id, slip))
  saved
}

test "an Undo restores no verification" {
  before = after_slip("ann")
  expect is_allowed_from(before, "ann", db => declare(edit db, "ann", "2027-06-01", none))
  expect not is_allowed_from(
    before,
    "ann",
    db => declare(edit db, "ann", "2027-06-01", verified_by("cy")),
  )
}

test "only its worker's Undo restores a send-back, unchanged and on the same date" {
  (before, no) = (after_slip("ed"), Review { ..verified_by("cy"), verdict: :sent_back("No") })
  expect is_allowed_from(before, "ed", db => declare(edit db, "ed", "2027-06-01", no))
  expect not is_allowed_from(
    before,
    each("bo", "cora"),
    db => declare(edit db, "ed", "2027-06-01", no),
  )
  expect not is_allowed_from(before, "ed", db => declare(edit db, "ed", "2027-06-02", no))
  forged = each(verified_by("cy"), Review { ..no, verdict: :sent_back("Fine") })
  expect not is_allowed_from(before, "ed", db => declare(edit db, "ed", "2027-06-01", forged))

  var with_no_offer = sample()
  declare(edit with_no_offer, "ed", "2072-06-01", none)
  expect not is_allowed_from(with_no_offer, "ed", db => declare(edit db, "ed", "2027-06-01", no))
}

test "a private row belongs to the worker it's about" {
  anns = Private("ann", Declaration { expires_on: date("2028-01-01") })
  expect not is_allowed("bo", db => db.declarations.put(("bo", "bosiet"), anns))
}

test "only a worker notes their own courses" {
  anns = Private("ann", Booking { starts_on: date("2027-03-02") })
  expect is_allowed("ann", db => db.bookings.put(("ann", "bosiet"), anns))
  expect not is_allowed(each("bo", "cora"), db => db.bookings.put(("ann", "bosiet"), anns))
  expect not is_allowed("bo", db => db.bookings.put(("bo", "bosiet"), anns))
}

test "only a coordinator sends a reminder" {
  anns = Private("ann", Reminder { at: Moment.epoch(), expiry: none })
  expect is_allowed("cora", db => db.reminders.put(("ann", "bosiet"), anns))
  expect not is_allowed("ann", db => db.reminders.put(("ann", "bosiet"), anns))
  expect not is_allowed("cora", db => db.reminders.put(("bo", "bosiet"), anns))
}

fn remind(edit db: State, reminder: Reminder) {
  db.reminders.put(("ann", "bosiet"), Private("ann", reminder))
}

test "the mail's queue can mark a reminder as failed, and do nothing else to one" {
  sent = Reminder { at: Moment.epoch(), expiry: none, id: "first" }
  failed = Reminder { ..sent, has_failed: true }
  expect not is_allowed("", db => remind(edit db, failed))

  var before = sample()
  remind(edit before, sent)
  expect is_allowed_from(before, "", db => remind(edit db, failed))
  expect not is_allowed_from(before, "ann", db => remind(edit db, failed))
  expect not is_allowed_from(before, "", db => remind(edit db, Reminder { ..failed, id: "other" }))
  expect not is_allowed_from(before, "", db => db.reminders.remove(("ann", "bosiet")))
  remind(edit before, failed)
  expect not is_allowed_from(before, "", db => remind(edit db, sent))
}

test "a date can go along with its certificate" {
  expect is_allowed("cora", db => remove_bosiet(edit db))
}

fn remove_bosiet(edit db: State) {
  db.certificates.remove("bosiet")
  for key in db.declarations.all().keys() { db.declarations.remove(key) }
}

type Leftover = declaration | booking | reminder

fn leave(edit db: State, leftover: Leftover, certificate_id: Str) {
  key: PaperKey = ("cora", certificate_id)
  match leftover {
    :declaration =>
      db.declarations.put(key, Private("cora", Declaration { expires_on: date("2027-06-01") }))
    :booking => db.bookings.put(key, Private("cora", Booking { starts_on: date("2027-03-02") }))
    :reminder =>
      db.reminders.put(key, Private("cora", Reminder { at: Moment.epoch(), expiry: none }))
  }
}

test "no row is added for a certificate that isn't listed" {
  leftover = each(Leftover.declaration, :booking, :reminder)
  expect is_allowed("cora", db => leave(edit db, leftover, "bosiet"))
  expect not is_allowed("cora", db => leave(edit db, leftover, "other"))
}

test "no row outlasts its certificate" {
  leftover = each(Leftover.declaration, :booking, :reminder)
  var before = sample()
  leave(edit before, leftover, "bosiet")
  expect not is_allowed_from(before, "cora", db => {
    remove_bosiet(edit db)
    leave(edit db, leftover, "bosiet")
  })
}
