// The course that a worker has booked, and the form for noting one.
import calls
import icons { Icon }
import widgets/dialog
import ../../share/booked { Booked, Outlook }
import ../../share/days { Day, Span }
import ../../share/wording
import ../../src/bookings
import ../../src/papers { Paper }
import ./layout
import ./form_parts

table describe(outlook: Outlook) -> Str {
  :in_time       => "Booked in time"
  :too_late      => "Booked, but too late"
  :clashes       => "Booked on days offshore"
  :double_booked => "Overlaps another course"
  :over          => "Course over, new date needed"
}

table tone(outlook: Outlook) -> Literal {
  :in_time                                => "success"
  :over                                   => "warning"
  :too_late or :clashes or :double_booked => "danger"
}

pub view BookedCourse(booked: Booked) {
  <span class="status {tone(booked.outlook)}">{describe(booked.outlook)}</span>
  <small class="muted">{wording.span(booked.course)}</small>
  if booked.outlook is :in_time | :too_late and booked.expected_by > booked.course.last {
    <small class="muted">"Certificate expected by {wording.day(booked.expected_by)}"</small>
  }
  if booked.in_time_for is some(hitch) {
    <small class="muted">"In time for the hitch of {wording.span(hitch)}"</small>
  }
}

// What's shown for a course that's booked in time, where there's no last break to show.
pub fn progress(course: Span, today: Day) -> Str {
  if today < course.first { return "Course booked" }
  if today <= course.last { "On the course now" } else { "Certificate to come" }
}

pub view CancelBooking(paper: Paper, booked: Booked) {
  live decision = calls.deciding_on(booked.course)

  <button
    class="small ghost"
    aria-label="Remove the booking for {paper.certificate.name}"
    on.click={await Server.bookings.cancel(paper.certificate_id, @decision.seen)}
  >
    "Remove"
  </button>
}

pub view BookButton(paper: Paper) {
  live name = paper.certificate.name
  var is_open = false

  <button class="small" aria-label="I've booked a course for {@name}" on.click={@is_open = true}>
    <Icon name={icons.calendar_check}/>
    "I've booked a course"
  </button>
  if @is_open {
    <dialog.Dialog aria-label="Course booking" on.close={@is_open = false}>
      <h2>"Your {@name} course"</h2>
      <p>
        "It takes {wording.day_count(paper.certificate.course_days)}. "
        if paper.certificate.paperwork_days > 0 {
          "Leave {wording.day_count(paper.certificate.paperwork_days)} after it for the paperwork. "
        }
        if paper.plan.renewal is some(renewal) {
          "Your last break for it is {wording.span(renewal.leave)}, and an earlier one will do too. "
        }
        "This tells your coordinator, and doesn't reserve a place."
      </p>
      <form
        key={paper.certificate_id}
        on.submit={
          await Server.bookings.book(paper.certificate_id, form)
          @is_open = false
        }
      >
        <form_parts.Field
          label="First day of the course"
          name="starts_on"
          type="date"
          required
          autofocus
        />
        <footer>
          <button class="primary">"Save booking"</button>
          <button type="button" on.click={@is_open = false}>"Cancel"</button>
        </footer>
      </form>
    </dialog.Dialog>
  }
}
