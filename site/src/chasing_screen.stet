// The coordinator's first screen: whom to chase, in the order of their last breaks.
import fields
import icons { Icon }
import time
import extra/data_table
import ../../share/booked { is_booked_in_time }
import ../../share/days { Day }
import ../../share/remedy { Remedy }
import ../../share/wording
import ../../src/chasing { Chase, ChasingList, Horizon }
import ../../src/papers { Paper }
import ../../src/reminders
import ./booking { BookedCourse, progress }
import ./layout { Shell }
import ./paper_card { urgency }
import ./review_buttons { LastDecision, ReviewCell }
import ./empty

table label(horizon: Horizon) -> Str {
  :month     => "30 days"
  :quarter   => "90 days"
  :year      => "1 year"
  :unlimited => "All"
}

view ChasingScreen(edit within: Horizon = :quarter) at "/chasing" in Shell {
  live list = await Server.chasing.list(@within)

  <title>"Chasing list"</title>
  <header>
    <hgroup>
      <h1>"Chasing list"</h1>
      <p>"In the order of each last break to renew, as of {wording.day(@list.today)}."</p>
    </hgroup>
    <div class="segmented" role="group" aria-label="How far ahead">
      for horizon in Horizon.all {
        <button aria-pressed={horizon == @within} on.click={@within = horizon}>
          {label(horizon)}
        </button>
      }
    </div>
  </header>
  if @list.crew_size == 0 {
    <empty.Empty title="Two steps to set up">
      <a href="/certificates">"List the certificates"</a>
      " that the crew needs, and "
      <a href="/crew">"enter each worker's rotation"</a>
      ". Workers then declare their own dates."
    </empty.Empty>
  } else {
    <Totals list={@list}/>
    if @list.chases.is_empty() {
      <empty.Empty title="Nobody to chase">"No last break starts in that time."</empty.Empty>
    } else {
      <ChasingTable chases={@list.chases} today={@list.today}/>
    }
  }
}

view Totals(list: ChasingList) {
  live leaves = list.chases
    .filter(chase => not is_booked_in_time(chase.paper.booked))
    .map(chase => chase.paper.plan.renewal?.leave)
  live too_late = @leaves.count(leave => leave is none)
  live under_way = @leaves.count(leave => leave?.first == list.today)

  <dl class="stats">
    <div>
      <dt>"Workers ready for their next hitch"</dt><dd>"{list.ready} of {list.crew_size}"</dd>
    </div>
    <div>
      <dt>"Renewals with no break left"</dt><dd class.danger={@too_late > 0}>"{@too_late}"</dd>
    </div>
    <div>
      <dt>"Last break is now, not booked"</dt><dd class.warning={@under_way > 0}>"{@under_way}"</dd>
    </div>
    <div><dt>"Booked in time"</dt><dd>"{list.chases.size - @leaves.size}"</dd></div>
  </dl>
}

// `place` is the row's position in the server's order. As a number, its column would be set to the
// right.
data Row {
  place: Text,
  worker: Text,
  installation: Text,
  certificate: Text,
  hitch: time.Date,
  chase: Chase,
}

Row is fields.Fields

fn Row.new(place: Int, chase: Chase) -> Row {
  Chase { worker, installation, paper, .. } = chase
  certificate = paper.certificate.name
  Row {
    place: place.zero_pad(6),
    worker,
    installation,
    certificate,
    hitch: days.date_of(paper.plan.hitch.first),
    chase,
  }
}

fn Row.id(self) -> Text { "{@chase.worker_id}/{@chase.paper.certificate_id}" }

view ChasingTable(chases: List<Chase>, today: Day) {
  live rows = List.filled_by(chases.size, i => Row(i, chases[i]))
  live columns = [
    data_table.column("worker", "Worker", cell_class: "wrap", also_shows: ["installation"]),
    data_table.column("certificate", "Certificate", filter: true, cell_class: "wrap"),
    data_table.column("place", "Last break", searchable: false),
    data_table.column("hitch", "Hitch at risk", searchable: false),
    data_table.column("follow_up", "Follow-up", has_data: false),
  ]
  live table = data_table.table(@rows, row => row.id(), @columns, default_sort: "place")

  <data_table.DataTable table={@table} label="Chasing list">
    view cell(row, field) { <Cell chase={row.chase} field={field} today={today}/> }
  </data_table.DataTable>
}

view Cell(chase: Chase, field: Str, today: Day) {
  live paper = chase.paper

  match field {
    "worker" => <div class="two-lines">
      <a class="name" href="/crew/{chase.worker_id}">{chase.worker}</a>
      <small>{chase.installation}</small>
    </div>
    "certificate" => <div class="two-lines certificate">
      <span>{@paper.certificate.name}</span>
      if chase.is_held and @paper.declared is some(declared) and declared.earlier is some(decided) {
        <LastDecision decided={decided}/>
        <small class="warning">"{wording.date(declared.expires_on)} is waiting"</small>
      } else {
        <small>{standing(@paper, today)}</small>
      }
    </div>
    "place" => <LastBreakCell paper={@paper} today={today}/>
    "hitch" => <div class="two-lines at-risk">
      <span>{wording.span(@paper.plan.hitch)}</span>
      <small>{wording.from_today(today, @paper.plan.hitch.first)}</small>
    </div>
    else => <FollowUp chase={chase} today={today}/>
  }
}

view FollowUp(chase: Chase, today: Day) {
  live paper = chase.paper

  <div class="two-lines follow-up">
    if @paper.booked is some(booked) { <BookedCourse booked={booked}/> }
    if chase.is_held and @paper.declared is some(declared) {
      <ReviewCell
        declared={declared}
        subject="{chase.worker}'s {@paper.certificate.name}"
        may_review={chase.may_review}
      />
      return
    }
    if is_booked_in_time(@paper.booked) { return }
    if @paper.reminded_on == today {
      <span class="muted">"Reminded today"</span>
    } else {
      <button
        class="small"
        aria-label="Remind {chase.worker} about {@paper.certificate.name}"
        on.click={await Server.reminders.send(chase.worker_id, @paper.certificate_id)}
      >
        <Icon name={icons.mail}/>
        "Remind"
      </button>
      if @paper.reminded_on is some(day) { <small>"Reminded {wording.day(day)}"</small> }
      if @paper.not_sent_on is some(day) {
        <small class="danger">"Reminder not sent, {wording.day(day)}"</small>
      }
    }
  </div>
}

view LastBreakCell(paper: Paper, today: Day) {
  <div class="two-lines due tone-{urgency(paper, today)}">
    match Remedy(paper.plan, paper.suggestion, paper.booked) {
      :booked_in_time(_, some(last_break)) => <strong>{wording.span(last_break)}</strong>
      :booked_in_time(course, none) => <strong>{progress(course, today)}</strong>
      :in_last_break(course, last_break) => {
        <strong>{wording.span(last_break)}</strong>
        <small>"Course {wording.span(course)}"</small>
      }
      :too_late(course) => {
        <strong>"None left"</strong>
        <small>"First that fits: {wording.span(course)}"</small>
      }
      :no_course => {
        <strong>"None left"</strong>
        if paper.crowding is none { <small>"No course fits any break"</small> }
      }
    }
    if paper.suggestion?.is_unpublished == true { <small>"This date isn't published yet"</small> }
    if paper.crowding is some(crowding) { <small>{wording.crowding(crowding)}</small> }
  </div>
}

fn standing(paper: Paper, today: Day) -> Text {
  declared = paper.declared else return "No date yet"
  verb = if declared.expires_on.day_number() < today { "Expired" } else { "Expires" }
  match declared.status {
    :sent_back => "Date sent back"
    :waiting => "{verb} {wording.date(declared.expires_on)}, not verified"
    :verified => "{verb} {wording.date(declared.expires_on)}"
  }
}
