// A coordinator's reminder to a worker, from Remind to "Reminder not sent". In this file's order:
// 1. `send` notes the reminder, and queues its letter in the same change.
// 2. `deliver` tries that letter until it has gone, or has failed for good.
// 3. `mark_failed` then marks the reminder, which src/papers.stet shows as not sent.
part reminders_older

import calls
import logging
import server/backend { After, Staff, Tx, User }
import server/jobs
import server/private_rows { Private }
import server/rules
import server/store
import ../share/days
import ./account
import ./account_mail
import ./mail_settings { Mailer }
import ./papers
import ./readiness
import ./reminder_mail { Letter }
import ./state { Reminder, State, database }

data Letters {}

Letters is jobs.Queue {
  name = "reminders"
  Value = Letter
}

// Checking the mail settings needs a port, so Chaser's `save` is the transaction.
export mutation send(_: Staff, worker_id: Text, certificate_id: Text) -> After<Chaser, ()> {
  account_mail.check_can_send()
  After(Chaser { worker_id, certificate_id })
}

data Chaser { worker_id: Text, certificate_id: Text }

Chaser is backend.Change {
  fn save(self, staff: Staff, edit db: State, edit tx: Tx) {
    today = days.today(tx.now)
    worker = papers.of_member(db, User.of_staff(staff), @worker_id, today)
    paper = worker.papers.first_where(it => it.certificate_id == @certificate_id)
      else fail calls.not_found("They no longer need that certificate.")

    // A page that's out of date may still offer this. The mail would quote a date that's in doubt.
    if readiness.is_held(paper.declared) {
      fail calls.invalid("{worker.name} has a date waiting. Verify it or send it back first.")
    }

    if paper.reminded_on == today {
      fail calls.invalid("{worker.name} has already been reminded of that today.")
    }

    reminder = Reminder { at: tx.now, expiry: paper.expiry, id: tx.new_id() }
    db.reminders.put((@worker_id, @certificate_id), Private(@worker_id, reminder))
    letter = reminder_mail.write(reminder.id, worker, paper, account.name_of(db, staff.id))
    Letters {}.add(edit tx, @worker_id, letter)
  }
}

// Runs until the server stops. `account_mail.send_links` logs any bad settings.
pub fn deliver_all() {
  (mailer, site_url) = (mail_settings.mailer(), mail_settings.site_url()) catch _ { return }
  mark_older_failures() catch e {
    logging.warn("reminders that were given up couldn't be marked: {e}")
  }

  Letters {}.run(database, :one_peer, job => deliver(mailer, site_url, job), record_outcome)
}

type Outcome = sent | failed(Identity)

// If this fails, it's called again later. So it only does while there's another try to come.
fn deliver(mailer: Mailer, site_url: Href, job: jobs.Job<Letter>) -> Outcome {
  verdict = reminder_mail.try_once(mailer, site_url, job)
  jobs.require_sent(verdict) catch e {
    if verdict is not :give_up(_, _) and not job.is_last_try { fail e }
    logging.warn("a reminder wasn't sent: {e}")
    return :failed(Identity(job.value.reminder_id, job.added_at))
  }

  :sent
}

fn record_outcome(edit db: State, edit _tx: Tx, letter: Letter, outcome: Outcome) {
  if outcome is :failed(wanted) { mark_failed(edit db, letter.worker_id, wanted) }
}

// Marks the reminder that a letter was for, unless a newer one has taken its place.
pub fn mark_failed(edit db: State, worker_id: Str, wanted: Identity) {
  for key in db.reminders.all().under(worker_id).keys() {
    stored = db.reminders.get(key) else panic("it's their key")
    reminder = stored.read(private_rows.read_as(worker_id)) else panic("they own their rows")
    if Identity(reminder.id, reminder.at) == wanted {
      db.reminders.put(key, Private(worker_id, Reminder { ..reminder, has_failed: true }))
      return
    }
  }
}
