// The email that carries a reminder.
import error
import json { Json }
import smtp
import server/backend { Tx }
import server/jobs
import server/mail
import ../share/wording
import ./bookings { Booked }
import ./mail_settings { Mailer }
import ./papers { Paper, Papers }
import ./state { database }

data Letter { worker_id: Text, text: Text }
Letter is Json { is_saved = true }

data Letters {}

Letters is jobs.Queue {
  name = "reminders"
  Value = Letter
}

// The dates are in the mail itself, since a worker who is offshore may not get to open the link.
pub fn queue(edit tx: Tx, worker: Papers, paper: Paper, sender: Str) {
  name = paper.certificate.name
  text = "{sender} is reminding you about your {name}. As of {wording.day(worker.today)}:\n\n"
    + "{finished_course(paper)}{problem(paper)}\n\n{remedy(paper)}"
  letter = Letter { worker_id: worker.worker_id, text }
  Letters {}.add(edit tx, worker.worker_id, letter)
}

// The app can't know whether they passed, so the rest of the mail is in case they didn't.
fn finished_course(paper: Paper) -> Text {
  some(Booked { course, outlook: :over, .. }) = paper.booked else return ""
  "{wording.ask_for_new_date(course)}\n\nIf you didn't pass:\n\n"
}

fn problem(paper: Paper) -> Text {
  hitch = wording.span(paper.plan.hitch)
  match paper.expiry {
    some(expiry) =>
      "Its expiry date is {wording.day(expiry)}, so it doesn't cover your hitch of {hitch}."
    none => "We need its expiry date from you. Until then it doesn't cover your hitch of {hitch}."
  }
}

fn remedy(paper: Paper) -> Text {
  if paper.booked is some(booked) and booked.outlook is :in_time {
    return "The course that you've booked for {wording.span(booked.course)} is in time."
  }

  suggestion = paper.suggestion else {
    reason = if paper.crowding is some(it) {
      wording.crowding(it)
    } else {
      "No course fits any break"
    }

    return "{reason}, so please get in touch."
  }

  course = "{paper.certificate.course_days}-day course"
  dates = wording.span(suggestion.course)
  caveat = if suggestion.is_unpublished { " This date isn't published yet." } else { "" }
  if paper.plan.renewal is some(renewal) {
    "Your last break to renew it is {wording.span(renewal.leave)}. "
      + "Take the {course} on {dates}.{caveat}"
  } else {
    "No course is left in time, so please get in touch. "
      + "The first {course} that fits is {dates}.{caveat}"
  }
}

// Sends reminders until the server stops. `account_mail.send_links` logs any bad settings.
pub fn send_all() {
  (mailer, site_url) = (mail_settings.mailer(), mail_settings.site_url()) catch _ { return }
  Letters {}.run_calls(database, :one_peer, job => send(mailer, site_url, job))
}

// If this fails, it's called again later.
fn send(mailer: Mailer, site_url: Href, job: jobs.Job<Letter>) {
  member = database.members().get(job.value.worker_id) else return
  if member.disabled { return }
  address = smtp.Address.parse_international(member.name)
    else fail jobs.give_up(error.other("the address isn't valid"))
  message = smtp.Mail {
    sender: smtp.Mailbox { name: "", address: mailer.sender },
    to: [smtp.Mailbox { name: "", address }],
    subject: "A reminder about your papers",
    text: "{job.value.text}\n\nSee your papers at {site_url}\n",
  }

  jobs.require_sent(mail.try_send_smtp(mailer.relay, job.idempotency_key, message))
}
