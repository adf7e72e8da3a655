// Workers declare their expiry dates and undo their slips, and coordinators verify the dates or
// send them back.
import calls { Edit, Seen }
import server/backend { Now, Staff, Tx, User }
import server/private_rows { Private }
import ../share/days { PlanDate }
import ./access
import ./bookings
import ./state { Declaration, Reason, Review, State, Undo, Verdict }

pub type Status = waiting | verified | sent_back

pub data Decided { expires_on: PlanDate, verdict: Verdict }

// A declaration as a coordinator saw it when they decided on it.
pub data Declared {
  worker_id: Text,
  certificate_id: Text,
  expires_on: PlanDate,
  status: Status,
  earlier: Decided?,  // the last decision, if this date is waiting
}

// The Undo that a worker's card offers. It leads to no date if `back_to` is none.
pub data Offer { change_id: Text, back_to: PlanDate? }

pub fn offer(saved: Undo) -> Offer { Offer { change_id: saved.change_id, back_to: saved.back_to } }

pub fn find(db: State, user: User, worker_id: Str, certificate_id: Str) -> Declaration? {
  access.row(db.declarations, user, worker_id, certificate_id)
}

pub fn shown(worker_id: Str, certificate_id: Str, saved: Declaration) -> Declared {
  status: Status = match saved.review?.verdict {
    none => :waiting
    some(:verified) => :verified
    some(:sent_back(_)) => :sent_back
  }

  earlier =
    saved.earlier.map(it => Decided { expires_on: it.expires_on, verdict: it.review.verdict })
  Declared { worker_id, certificate_id, expires_on: saved.expires_on, status, earlier }
}

// Saving a verified date as it is changes nothing. Saving one that was sent back asks for another
// look.
export mutation declare(
  user: User,
  edit db: State,
  edit tx: Tx,
  now: Now,
  certificate_id: Text,
  change: Edit<PlanDate?>,
) -> PlanDate? {
  spec was = (old db).declaration(user.id, certificate_id)

  // The date that's saved is the one that was sent. It's verified only if it was, and is the same.
  claim if succeeds {
    db.declaration(user.id, certificate_id) is some(saved)
      and result == saved.expires_on
      and result == change.over(was?.expires_on)
      and saved.review
        == if was?.expires_on == result and was?.review?.verdict is some(:verified) {
          was?.review
        } else {
          none
        }
  }

  // The last decision stands, whatever is declared.
  claim if succeeds {
    db.declaration(user.id, certificate_id)?.last_decision() == was?.last_decision()
  }

  // A booking goes exactly when a new date is declared on or after the course's first day, and
  // covers the hitch that follows.
  claim if succeeds and (old db).booking(user.id, certificate_id) is some(booking) {
    first = booking.starts_on.day_number()
    is_used = was?.expires_on != result
      and first <= days.today(now)
      and db.workers.row(user.id) is some(saved)
      and result is some(date)
      and saved.schedule().hitch_from(first).last <= date.day_number()
    db.booking(user.id, certificate_id) == if is_used { none } else { some(booking) }
  }

  // Nobody loses a course while their date would still run out before they're next back ashore.
  claim if succeeds
      and (old db).booking(user.id, certificate_id) is some(booking)
      and db.booking(user.id, certificate_id) is none {
    db.workers.row(user.id) is some(saved) and result is some(date) and any day: Int {
      booking.starts_on.day_number() <= day <= date.day_number()
        and saved.is_rostered(day)
        and not saved.is_rostered(day + 1)
    }
  }

  // A first or a different date offers the way back, and the same date leaves the offer as it is.
  claim if succeeds {
    offered = db.declaration(user.id, certificate_id)?.undo
    if was?.expires_on == result {
      offered == was?.undo
    } else {
      is_cleared = db.booking(user.id, certificate_id) is none
      offered is some(it)
        and it.back_to == was?.expires_on
        and it.was_sent_back == (was?.review?.verdict is some(:sent_back(_)))
        and it.cleared == if is_cleared { (old db).booking(user.id, certificate_id) } else { none }
    }
  }

  // Their other papers are left alone.
  claim db.declarations.differs_only_at((old db).declarations, (user.id, certificate_id))
  claim db.bookings.differs_only_at((old db).bookings, (user.id, certificate_id))

  worker = access.holder(db, user, certificate_id)
  saved = find(db, user, user.id, certificate_id)
  expires_on = change.over(saved?.expires_on) else fail calls.invalid("Enter the expiry date.")
  var way_back = saved?.undo
  if saved?.expires_on != expires_on {
    cleared = bookings.clear_if_renewed(
      edit db,
      user,
      certificate_id,
      worker.schedule(),
      days.today(now),
      expires_on.day_number(),
    )
    way_back = Undo {
      change_id: tx.new_id(),
      back_to: saved?.expires_on,
      was_sent_back: saved?.is_sent_back() == true,
      cleared,
    }
  }

  stays_verified = saved is some(it) and it.expires_on == expires_on and it.is_verified()
  if not stays_verified {
    waiting = Declaration { expires_on, earlier: saved?.last_decision(), undo: way_back }
    db.declarations.put((user.id, certificate_id), Private(user.id, waiting))
  }

  expires_on
}

// A verified date comes back waiting, since changing a date back never restores its verification.
export mutation undo(user: User, edit db: State, certificate_id: Text, seen: Seen<Offer>) {
  spec was = (old db).declaration(user.id, certificate_id)
  spec booked = (old db).booking(user.id, certificate_id)

  // It takes back only the change that was shown, and leads to the date that was named.
  claim if succeeds {
    was?.undo?.change_id == seen.value.change_id
      and db.declaration(user.id, certificate_id)?.expires_on == seen.value.back_to
  }

  // It can't itself be undone, and gives nobody a verification or a way out of a decision.
  claim if succeeds {
    after = db.declaration(user.id, certificate_id)
    after?.undo is none
      and after?.review?.verdict is not some(:verified)
      and after?.last_decision() == was?.last_decision()
      and (after?.review is not none) == (was?.undo?.was_sent_back == true)
  }

  // It never clears a booking. With none there, the one that the change cleared comes back.
  claim if succeeds {
    db.booking(user.id, certificate_id) == if booked is none { was?.undo?.cleared } else { booked }
  }

  // Every other certificate and every other worker is left alone.
  claim db.declarations.differs_only_at((old db).declarations, (user.id, certificate_id))
  claim db.bookings.differs_only_at((old db).bookings, (user.id, certificate_id))

  _ = access.holder(db, user, certificate_id)
  saved = find(db, user, user.id, certificate_id)
  way_back = saved?.undo else fail calls.not_found("That change can no longer be undone.")
  seen.check_unchanged(offer(way_back))
  if way_back.cleared is some(booking) {
    bookings.bring_back(edit db, user, certificate_id, booking)
  }

  if way_back.back_to is some(expires_on) {
    restored = if way_back.was_sent_back {
      Declaration { expires_on, review: saved?.earlier?.review, undo: none }
    } else {
      Declaration { expires_on, earlier: saved?.earlier, undo: none }
    }

    db.declarations.put((user.id, certificate_id), Private(user.id, restored))
  } else {
    db.declarations.remove((user.id, certificate_id))
  }
}

// Proves that a slip can always be undone straight away, and then has cost its worker nothing but
// a verification. Nothing calls this.
pub fn undo_takes_back(
  edit db: State,
  edit tx: Tx,
  user: User,
  now: Now,
  certificate_id: Text,
  change: Edit<PlanDate?>,
) -> ProofOnly<Bool> fails nothing {
  spec was = (old db).declaration(user.id, certificate_id)
  claim result
  claim {
    after = db.declaration(user.id, certificate_id)
    after?.expires_on == was?.expires_on
      and (after?.review?.verdict is some(:sent_back(_)))
        == (was?.review?.verdict is some(:sent_back(_)))
      and after?.last_decision() == was?.last_decision()
      and db.booking(user.id, certificate_id) == (old db).booking(user.id, certificate_id)
  }

  before = find(db, user, user.id, certificate_id)?.expires_on
  if (change.over(before) catch _ { before }) == before { return proof_only(true) }
  _ = declare(user, edit db, edit tx, now, certificate_id, change) catch _ {
    return proof_only(true)
  }

  way_back = find(db, user, user.id, certificate_id)?.undo else return proof_only(false)
  undo(user, edit db, certificate_id, Seen.of(offer(way_back))) catch _ { return proof_only(false) }
  proof_only(true)
}

export mutation verify(staff: Staff, edit db: State, edit tx: Tx, seen: Seen<Declared>) {
  claim if succeeds { is_decided(old db, db, seen.value, :verified) }

  decide(edit db, tx, User.of_staff(staff), seen, :verified)
}

// This also takes back a verification that was given by mistake.
export mutation send_back(
  staff: Staff,
  edit db: State,
  edit tx: Tx,
  seen: Seen<Declared>,
  reason: Reason,
) {
  claim if succeeds { is_decided(old db, db, seen.value, :sent_back(reason)) }

  decide(edit db, tx, User.of_staff(staff), seen, :sent_back(reason))
}

// Says that the verdict went on the very date that the coordinator was shown, and on no other. That
// date can then no longer be undone.
spec fn is_decided(before: State, after: State, seen: Declared, verdict: Verdict) -> Bool {
  Declared { worker_id, certificate_id, expires_on, .. } = seen
  before.declaration(worker_id, certificate_id)?.expires_on == expires_on
    and after.declaration(worker_id, certificate_id) is some(saved)
    and saved.expires_on == expires_on
    and saved.review?.verdict == verdict
    and saved.undo is none
    and after.declarations.differs_only_at(before.declarations, (worker_id, certificate_id))
}

fn decide(edit db: State, tx: Tx, user: User, seen: Seen<Declared>, verdict: Verdict) {
  Declared { worker_id, certificate_id, .. } = seen.value
  if not access.may_review(tx.user_id, worker_id) {
    fail calls.forbidden("Another coordinator has to check your own papers.")
  }

  saved = find(db, user, worker_id, certificate_id)
    else fail calls.not_found("That declaration is no longer there.")
  seen.check_unchanged(shown(worker_id, certificate_id, saved))
  review = Review { coordinator_id: tx.user_id, at: tx.now, verdict }
  reviewed = Declaration { expires_on: saved.expires_on, review, earlier: none, undo: none }
  db.declarations.put((worker_id, certificate_id), Private(worker_id, reviewed))
}
