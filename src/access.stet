// Who may see and do what. Queries and mutations get a worker's rows from these functions, and
// don't test the user themselves.
import calls
import server/backend { User }
import server/private_rows { Private }
import server/store
import ./roles { Role }
import ./state { Certificates, PaperKey, State, Worker }

pub fn is_coordinator(user: User) -> Bool { user.role >= Role.coordinator.rank() }

// This is the only way for an export to look inside a private row.
pub fn open<T>(user: User, stored: Private<T>) -> read T? {
  from stored

  // A worker sees only their own rows, and a coordinator sees everyone's.
  claim (result is not none) == (stored.owner == user.id or user.role >= Role.coordinator.rank())

  stored.read(private_rows.read_as(if is_coordinator(user) { stored.owner } else { user.id }))
}

// Returns a worker's row about a certificate, if the user may see it.
pub fn row<T: store.Row + Copy + Owned>(
  rows: store.Table<PaperKey, Private<T>>,
  user: User,
  worker_id: Str,
  certificate_id: Str,
) -> T? {
  stored = try rows.get((worker_id, certificate_id))
  if stored.owner != worker_id {
    panic("`State.invariants` keeps each row under its owner's id")
  }

  open(user, stored)
}

pub spec fn may_see(user: User, worker_id: Str) -> Bool {
  worker_id == user.id or user.role >= Role.coordinator.rank()
}

// Another worker gets the same answer whether or not there's such a person.
pub fn worker(db: State, user: User, id: Str) -> Worker? {
  claim if result is not none { may_see(user, id) }

  if id == user.id or is_coordinator(user) { db.workers.get(id) } else { none }
}

pub fn crew_member(db: State, user: User, id: Str) -> Worker {
  worker(db, user, id) else fail calls.not_found("They aren't on the crew list.")
}

pub fn needs(certificates: Certificates, saved: Worker, certificate_id: Str) -> Bool {
  certificates.get(certificate_id) is some(certificate)
    and (certificate.is_for_everyone or saved.extra_certificates.has(certificate_id))
}

// Returns the user's own row, if they need this certificate.
pub fn holder(db: State, user: User, certificate_id: Str) -> Worker {
  saved = db.workers.get(user.id) else fail calls.forbidden("You aren't on the crew list.")
  if not needs(db.certificates, saved, certificate_id) {
    fail calls.not_found("That certificate is no longer on your list.")
  }

  saved
}

pub fn may_undo(user: User, worker_id: Str) -> Bool { user.id == worker_id }

// A coordinator who also goes offshore needs a colleague to check their papers.
pub fn may_review(coordinator_id: Str, worker_id: Str) -> Bool { coordinator_id != worker_id }
