// The email that carries a reminder: its words, and one try at sending it.
import error
import json { Json }
import smtp
import server/jobs
import server/mail
import ../share/booked { Booked }
import ../share/remedy { Remedy }
import ../share/wording
import ./mail_settings { Mailer }
import ./papers { Paper, Papers }
import ./state { database }

pub data Letter {
  worker_id: Text,
  text: Text,
  reminder_id: Text = "",  // empty only in older data (src/reminders_older.stet)
}

pub Letter is Json { is_saved = true }

// The dates are in the mail itself, since a worker who is offshore may not get to open the link.
pub fn write(reminder_id: Str, worker: Papers, paper: Paper, sender: Str) -> Letter {
  name = paper.certificate.name
  text = "{sender} is reminding you about your {name}. As of {wording.day(worker.today)}:\n\n"
    + "{finished_course(paper)}{problem(paper)}\n\n{what_to_do(paper)}"
  Letter { worker_id: worker.worker_id, text, reminder_id }
}

// The app can't know whether they passed, so the rest of the mail is in case they didn't.
fn finished_course(paper: Paper) -> Text {
  some(Booked { course, outlook: :over, .. }) = paper.booked else return ""
  "{wording.ask_for_new_date(course)}\n\nIf you didn't pass:\n\n"
}

fn problem(paper: Paper) -> Text {
  hitch = wording.span(paper.plan.hitch)
  match paper.expiry {
    some(expiry) =>
      "Its expiry date is {wording.day(expiry)}, so it doesn't cover your hitch of {hitch}."
    none => "We need its expiry date from you. Until then it doesn't cover your hitch of {hitch}."
  }
}

fn what_to_do(paper: Paper) -> Text {
  kind = "{paper.certificate.course_days}-day course"
  caveat = if paper.suggestion?.is_unpublished == true {
    " This date isn't published yet."
  } else {
    ""
  }

  match Remedy(paper.plan, paper.suggestion, paper.booked) {
    :booked_in_time(course, _) =>
      "The course that you've booked for {wording.span(course)} is in time."
    :in_last_break(course, last_break) =>
      "Your last break to renew it is {wording.span(last_break)}. "
        + "Take the {kind} on {wording.span(course)}.{caveat}"
    :too_late(course) => "No course is left in time, so please get in touch. "
      + "The first {kind} that fits is {wording.span(course)}.{caveat}"
    :no_course => {
      reason = if paper.crowding is some(it) {
        wording.crowding(it)
      } else {
        "No course fits any break"
      }

      "{reason}, so please get in touch."
    }
  }
}

pub fn try_once(mailer: Mailer, site_url: Href, job: jobs.Job<Letter>) -> error.Verdict<Text> {
  member = database.members().get(job.value.worker_id)
    else return :give_up(error.other("the invitation was withdrawn"), none)
  if member.disabled {
    return :give_up(error.other("the account is disabled"), none)
  }

  address = smtp.Address.parse_international(member.name)
    else return :give_up(error.other("the address isn't valid"), none)
  message = smtp.Mail {
    sender: smtp.Mailbox { name: "", address: mailer.sender },
    to: [smtp.Mailbox { name: "", address }],
    subject: "A reminder about your papers",
    text: "{job.value.text}\n\nSee your papers at {site_url}\n",
  }

  mail.try_send_smtp(mailer.relay, job.idempotency_key, message)
}
