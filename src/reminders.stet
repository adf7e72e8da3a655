// A coordinator's reminder to a worker, which goes by email and is noted on the chasing list.
import calls
import server/backend { After, Staff, Tx, User }
import server/private_rows { Private }
import ../share/days { Day }
import ./account
import ./account_mail
import ./papers
import ./readiness
import ./reminder_mail
import ./state { Reminder, Review, State }

// A reminder about an earlier expiry date is left out, since that renewal is done with. So is one
// from before the date was sent back, since the worker has something new to mend.
pub fn current(saved: Reminder?, expiry: Day?, review: Review?) -> Reminder? {
  reminder = try saved
  if review is some(it) and it.verdict is :sent_back(_) and reminder.at < it.at { return none }
  if reminder.expiry == expiry { reminder } else { none }
}

// Checking the mail settings needs a port, so Chaser's `save` is the transaction.
export mutation send(_: Staff, worker_id: Text, certificate_id: Text) -> After<Chaser, ()> {
  account_mail.check_can_send()
  After(Chaser { worker_id, certificate_id })
}

data Chaser { worker_id: Text, certificate_id: Text }

Chaser is backend.Change {
  fn save(self, staff: Staff, edit db: State, edit tx: Tx) {
    today = days.today(tx.now)
    worker = papers.of_member(db, User.of_staff(staff), @worker_id, today)
    paper = worker.papers.first_where(it => it.certificate_id == @certificate_id)
      else fail calls.not_found("They no longer need that certificate.")

    // A page that's out of date may still offer this. The mail would quote a date that's in doubt.
    if readiness.is_held(paper.declared) {
      fail calls.invalid("{worker.name} has a date waiting. Verify it or send it back first.")
    }

    if paper.reminded_on == today {
      fail calls.invalid("{worker.name} has already been reminded of that today.")
    }

    reminder = Reminder { at: tx.now, expiry: paper.expiry, id: tx.new_id() }
    db.reminders.put((@worker_id, @certificate_id), Private(@worker_id, reminder))
    reminder_mail.queue(edit tx, reminder.id, worker, paper, account.name_of(db, staff.id))
  }
}

// Marks the reminder that a mail was for, unless a newer one has taken its place. One that has no
// id is known by when it was queued.
pub fn mark_failed(edit db: State, worker_id: Str, id: Str, queued_at: Moment) {
  for key in db.reminders.all().under(worker_id).keys() {
    stored = db.reminders.get(key) else panic("it's their key")
    reminder = stored.read(private_rows.read_as(worker_id)) else panic("they own their rows")
    if reminder.id == id and (id != "" or reminder.at == queued_at) {
      db.reminders.put(key, Private(worker_id, Reminder { ..reminder, has_failed: true }))
      return
    }
  }
}
