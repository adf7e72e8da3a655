// Proves that nothing which a worker is sent depends on another worker's rows. Nothing calls this.
// It covers each export that reads or saves papers and doesn't take `Staff`, so add any new one.
import calls { CallError, Edit, Seen }
import server/backend { Now, Tx, User }
import server/private_rows { Private }
import ../share/days { PlanDate, Span }
import ./account
import ./bookings
import ./declarations { Offer }
import ./papers
import ./roles { Role }
import ./state { Booking, Declaration, Reminder, State, Worker }

// Adds, changes or removes a worker's rotation, and their rows about one certificate.
pub data Secret {
  worker_id: Text,
  certificate_id: Text,
  worker: Worker?,
  declaration: Private<Declaration>?,
  booking: Private<Booking>?,
  reminder: Private<Reminder>?,
}

fn with_secret(db: State, secret: Secret) -> State {
  var other = copy db
  key = (secret.worker_id, secret.certificate_id)
  if secret.worker is some(row) {
    other.workers.put(secret.worker_id, row)
  } else {
    other.workers.remove(secret.worker_id)
  }

  if secret.declaration is some(row) {
    other.declarations.put(key, row)
  } else {
    other.declarations.remove(key)
  }

  if secret.booking is some(row) {
    other.bookings.put(key, row)
  } else {
    other.bookings.remove(key)
  }

  if secret.reminder is some(row) {
    other.reminders.put(key, row)
  } else {
    other.reminders.remove(key)
  }

  other
}

// This doesn't ask src/access.stet, or a mistake there would change the rule along with the code.
fn is_outsider(user: User, secret: Secret) -> Bool {
  user.id != secret.worker_id and user.role < Role.coordinator.rank()
}

// So that a mutation can't copy the secret into a row that its caller may read.
spec fn have_same_rows(db: State, other: State, user_id: Str) -> Bool {
  identical(db.names, other.names)
    and identical(db.certificates, other.certificates)
    and identical(db.workers.row(user_id), other.workers.row(user_id))
    and every id: Text {
      key = (user_id, id)
      identical(db.declarations.row(key), other.declarations.row(key))
        and identical(db.bookings.row(key), other.bookings.row(key))
        and identical(db.reminders.row(key), other.reminders.row(key))
    }
}

type Outcome<T, E> = replied(T) | refused(E)

fn outcome<T, E>(call: fn() -> T fails E) -> Outcome<T, E> {
  :replied(call() catch refusal { return :refused(refusal) })
}

pub fn me_tells_nothing(db: State, secret: Secret, user: User) -> ProofOnly<Bool> fails nothing {
  claim result

  if not is_outsider(user, secret) { return proof_only(true) }
  other = with_secret(db, secret)
  (here, there) = (outcome(() => account.me(user, db)), outcome(() => account.me(user, other)))
  proof_only(identical(here, there))
}

pub fn mine_tells_nothing(db: State, secret: Secret, user: User, now: Now) -> ProofOnly<Bool>
    fails nothing {
  claim result

  if not is_outsider(user, secret) { return proof_only(true) }
  other = with_secret(db, secret)
  prove have_same_rows(db, other, user.id)
  if db.workers.get(user.id) is some(worker) {
    saved = papers.fetch_all(db, user, user.id, worker)
    other_saved = papers.fetch_all(other, user, user.id, worker)
    prove identical(saved, other_saved)
  }

  (here, there) =
    (outcome(() => papers.mine(user, db, now)), outcome(() => papers.mine(user, other, now)))
  proof_only(identical(here, there))
}

pub fn declare_tells_nothing(
  edit db: State,
  edit tx: Tx,
  secret: Secret,
  user: User,
  now: Now,
  certificate_id: Text,
  change: Edit<PlanDate?>,
) -> ProofOnly<Bool> fails nothing {
  claim result

  if not is_outsider(user, secret) { return proof_only(true) }
  var other = with_secret(db, secret), other_tx = copy tx
  here = outcome(() => declarations.declare(user, edit db, edit tx, now, certificate_id, change))

  // allow(lost-edit): it's only compared
  there = outcome(
    () => declarations.declare(user, edit other, edit other_tx, now, certificate_id, change)
  )
  proof_only(identical(here, there) and have_same_rows(db, other, user.id))
}

pub fn undo_tells_nothing(
  edit db: State,
  secret: Secret,
  user: User,
  certificate_id: Text,
  seen: Seen<Offer>,
) -> ProofOnly<Bool> fails nothing {
  claim result

  if not is_outsider(user, secret) { return proof_only(true) }
  var other = with_secret(db, secret)
  here = outcome(() => declarations.undo(user, edit db, certificate_id, seen))

  // allow(lost-edit): it's only compared
  there = outcome(() => declarations.undo(user, edit other, certificate_id, seen))
  proof_only(identical(here, there) and have_same_rows(db, other, user.id))
}

pub fn book_tells_nothing(
  edit db: State,
  secret: Secret,
  user: User,
  now: Now,
  certificate_id: Text,
  starts_on: PlanDate,
) -> ProofOnly<Bool> fails nothing {
  claim result

  if not is_outsider(user, secret) { return proof_only(true) }
  var other = with_secret(db, secret)
  here = outcome(() => bookings.book(user, edit db, now, certificate_id, starts_on))

  // allow(lost-edit): it's only compared
  there = outcome(() => bookings.book(user, edit other, now, certificate_id, starts_on))
  proof_only(identical(here, there) and have_same_rows(db, other, user.id))
}

pub fn cancel_tells_nothing(
  edit db: State,
  secret: Secret,
  user: User,
  certificate_id: Text,
  seen: Seen<Span>,
) -> ProofOnly<Bool> fails nothing {
  claim result

  if not is_outsider(user, secret) { return proof_only(true) }
  var other = with_secret(db, secret)
  here = outcome(() => bookings.cancel(user, edit db, certificate_id, seen))

  // allow(lost-edit): it's only compared
  there = outcome(() => bookings.cancel(user, edit other, certificate_id, seen))
  proof_only(identical(here, there) and have_same_rows(db, other, user.id))
}
