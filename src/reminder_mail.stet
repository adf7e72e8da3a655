// The email that carries a reminder.
import error
import json { Json }
import logging
import smtp
import server/backend { Tx }
import server/jobs
import server/mail
import server/rules
import server/store
import ../share/wording
import ./bookings { Booked }
import ./mail_settings { Mailer }
import ./papers { Paper, Papers }
import ./reminders
import ./state { State, database }

data Letter { worker_id: Text, text: Text, reminder_id: Text = "" }
Letter is Json { is_saved = true }

data Letters {}

Letters is jobs.Queue {
  name = "reminders"
  Value = Letter
}

// The dates are in the mail itself, since a worker who is offshore may not get to open the link.
pub fn queue(edit tx: Tx, reminder_id: Str, worker: Papers, paper: Paper, sender: Str) {
  name = paper.certificate.name
  text = "{sender} is reminding you about your {name}. As of {wording.day(worker.today)}:\n\n"
    + "{finished_course(paper)}{problem(paper)}\n\n{remedy(paper)}"
  letter = Letter { worker_id: worker.worker_id, text, reminder_id }
  Letters {}.add(edit tx, worker.worker_id, letter)
}

// The app can't know whether they passed, so the rest of the mail is in case they didn't.
fn finished_course(paper: Paper) -> Text {
  some(Booked { course, outlook: :over, .. }) = paper.booked else return ""
  "{wording.ask_for_new_date(course)}\n\nIf you didn't pass:\n\n"
}

fn problem(paper: Paper) -> Text {
  hitch = wording.span(paper.plan.hitch)
  match paper.expiry {
    some(expiry) =>
      "Its expiry date is {wording.day(expiry)}, so it doesn't cover your hitch of {hitch}."
    none => "We need its expiry date from you. Until then it doesn't cover your hitch of {hitch}."
  }
}

fn remedy(paper: Paper) -> Text {
  if paper.booked is some(booked) and booked.outlook is :in_time {
    return "The course that you've booked for {wording.span(booked.course)} is in time."
  }

  suggestion = paper.suggestion else {
    reason = if paper.crowding is some(it) {
      wording.crowding(it)
    } else {
      "No course fits any break"
    }

    return "{reason}, so please get in touch."
  }

  course = "{paper.certificate.course_days}-day course"
  dates = wording.span(suggestion.course)
  caveat = if suggestion.is_unpublished { " This date isn't published yet." } else { "" }
  if paper.plan.renewal is some(renewal) {
    "Your last break to renew it is {wording.span(renewal.leave)}. "
      + "Take the {course} on {dates}.{caveat}"
  } else {
    "No course is left in time, so please get in touch. "
      + "The first {course} that fits is {dates}.{caveat}"
  }
}

// Sends reminders until the server stops. `account_mail.send_links` logs any bad settings.
pub fn send_all() {
  (mailer, site_url) = (mail_settings.mailer(), mail_settings.site_url()) catch _ { return }
  mark_given_up() catch e {
    logging.warn("reminders that were given up couldn't be marked: {e}")
  }

  Letters {}.run(database, :one_peer, job => deliver(mailer, site_url, job), save)
}

// The queue keeps any letter that it gave up without telling `save`, as earlier releases had it do.
fn mark_given_up() {
  stuck = store.read_state(database.jobs(), all => all.stuck(Letters {}, most: Int.max_value()))
  for job in stuck.filter(it => it.is_given_up) {
    database.change(
      rules.no_caller(),
      (db, tx) => save(edit db, edit tx, job.value, :failed(job.added_at)),
    )
  }
}

type Outcome = sent | failed(queued_at: Moment)

// If this fails, it's called again later. So it only does while there's another try to come.
fn deliver(mailer: Mailer, site_url: Href, job: jobs.Job<Letter>) -> Outcome {
  verdict = send(mailer, site_url, job)
  jobs.require_sent(verdict) catch e {
    if verdict is not :give_up(_, _) and not job.is_last_try { fail e }
    logging.warn("a reminder wasn't sent: {e}")
    return :failed(job.added_at)
  }

  :sent
}

fn save(edit db: State, edit _tx: Tx, letter: Letter, outcome: Outcome) {
  if outcome is :failed(queued_at) {
    reminders.mark_failed(edit db, letter.worker_id, letter.reminder_id, queued_at)
  }
}

fn send(mailer: Mailer, site_url: Href, job: jobs.Job<Letter>) -> error.Verdict<Text> {
  member = database.members().get(job.value.worker_id)
    else return :give_up(error.other("the invitation was withdrawn"), none)
  if member.disabled {
    return :give_up(error.other("the account is disabled"), none)
  }

  address = smtp.Address.parse_international(member.name)
    else return :give_up(error.other("the address isn't valid"), none)
  message = smtp.Mail {
    sender: smtp.Mailbox { name: "", address: mailer.sender },
    to: [smtp.Mailbox { name: "", address }],
    subject: "A reminder about your papers",
    text: "{job.value.text}\n\nSee your papers at {site_url}\n",
  }

  mail.try_send_smtp(mailer.relay, job.idempotency_key, message)
}
