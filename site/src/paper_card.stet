// One certificate of one worker: its date, the hitch that it lets down, and when to renew it.
import calls
import editing { Draft }
import icons { Icon }
import ../../share/booked { is_booked_in_time }
import ../../share/days { Day }
import ../../share/remedy { Remedy }
import ../../share/wording
import ../../src/declarations { Offer, Status }
import ../../src/papers { Paper, Papers }
import ./booking { BookButton, BookedCourse, CancelBooking, progress }
import ./review_buttons { LastDecision, ReviewButtons }

// A last break is pressing once it's this close, since courses fill up.
const notice_days = 60

pub fn urgency(paper: Paper, today: Day) -> Literal {
  if is_booked_in_time(paper.booked) { return "neutral" }
  renewal = paper.plan.renewal else return "danger"
  if renewal.leave.first - today <= notice_days { "warning" } else { "neutral" }
}

pub view PaperCard(paper: Paper, worker: Papers) {
  live name = paper.certificate.name
  live id: HtmlName = "paper-{paper.certificate_id}"

  // The cards go by their plans, so a new date can send this one anywhere on the page.
  action follow_card() {
    restart if running

    await next_draw()
    Window.scroll_into_view(@id)
    Window.scroll_into_view("{@id}-name")  // in case the card is taller than the screen
  }

  <article id={@id} class="card paper tone-{urgency(paper, worker.today)}" aria-label={@name}>
    <header class="row">
      <h3 id="{@id}-name">{@name}</h3>
      <StatusBadge status={paper.declared?.status}/>
      if worker.may_review and paper.declared is some(declared) {
        if declared.earlier is some(decided) { <LastDecision decided={decided}/> }
        <div class="actions">
          <ReviewButtons declared={declared} subject="{worker.name}'s {@name}"/>
        </div>
      }
    </header>
    if paper.booked is some(booked) and booked.outlook is :over {
      <p class="alert warning">
        if worker.is_own {
          {wording.ask_for_new_date(booked.course)}
        } else {
          "Their course of {wording.span(booked.course)} is over, and they have to enter the new expiry date."
        }
      </p>
    }
    <dl class="facts">
      <div class="expiry">
        <dt>"Valid through"</dt>
        <Expiry paper={paper} today={worker.today} is_own={worker.is_own} on.saved={follow_card()}/>
      </div>
      <div class="uncovered">
        <dt>"First hitch that it won't cover"</dt>
        <dd class="figure">{wording.span(paper.plan.hitch)}</dd>
        <dd>{shortfall(paper)}</dd>
      </div>
      <div class="renewal">
        if paper.booked?.outlook is some(:over) {
          <dt>
            <strong>
              if worker.is_own { "If you didn't pass" } else { "If they didn't pass" }
            </strong>
          </dt>
        }
        <dt>"Last break to renew"</dt>
        <LastBreak paper={paper} today={worker.today}/>
      </div>
    </dl>
    if paper.checked is some(checked) and not checked.reason.is_empty() {
      <p class="alert danger">"{checked.by} sent this date back: {checked.reason}"</p>
    }
    <CardFooter paper={paper} is_own={worker.is_own}/>
  </article>
}

view CardFooter(paper: Paper, is_own: Bool) {
  <div class="row card-footer">
    if paper.booked is some(booked) {
      <BookedCourse booked={booked}/>
      if is_own { <CancelBooking paper={paper} booked={booked}/> }
    } else if is_own {
      <BookButton paper={paper}/>
    }
    if not paper.certificate.advice.is_empty() {
      <small class="muted advice">"Where to renew: {paper.certificate.advice}"</small>
    }
  </div>
}

pub view StatusBadge(status: Status?) {
  match status {
    none => <span class="badge">"No date yet"</span>
    some(:waiting) => <span class="badge warning">"Not verified"</span>
    some(:verified) => <span class="badge success">"Verified"</span>
    some(:sent_back) => <span class="badge danger">"Sent back"</span>
  }
}

fn shortfall(paper: Paper) -> Text {
  declared = paper.declared else return "Without a date, it covers nothing."
  if declared.status is :sent_back { return "A date that's sent back covers nothing." }
  (expiry, hitch) = (declared.expires_on.day_number(), paper.plan.hitch)
  if expiry < hitch.first { return "It runs out before that hitch starts." }
  "It runs out {wording.day_count(hitch.last - expiry)} before the last day."
}

view LastBreak(paper: Paper, today: Day) {
  live kind = "{paper.certificate.course_days}-day course"

  match Remedy(paper.plan, paper.suggestion, paper.booked) {
    :booked_in_time(_, some(last_break)) => <dd class="figure">{wording.span(last_break)}</dd>
    :booked_in_time(course, none) => <dd class="figure">{progress(course, today)}</dd>
    :in_last_break(course, last_break) => {
      <dd class="figure">{wording.span(last_break)}</dd>
      <dd>"Take the {@kind} on {wording.span(course)}."</dd>
    }
    :too_late(course) => {
      <dd class="figure">"None left in time"</dd>
      <dd>
        "The first {@kind} that fits is {wording.span(course)}, "
        if course.first > paper.plan.hitch.last {
          "after that hitch."
        } else {
          "but its paperwork days end too late."
        }
      </dd>
    }
    :no_course => {
      <dd class="figure">"None left in time"</dd>
      if paper.crowding is none { <dd>"No course fits any break."</dd> }
    }
  }
  if paper.suggestion?.is_unpublished == true { <dd>"This date isn't published yet."</dd> }
  if paper.crowding is some(crowding) { <dd>"{wording.crowding(crowding)}."</dd> }
}

view Expiry(paper: Paper, today: Day, is_own: Bool, on.saved) {
  var is_editing = false

  fn finish() {
    @is_editing = false
    on.saved()
  }

  if is_own and (@is_editing or paper.declared is none) {
    <dd><ExpiryForm paper={paper} on.saved={finish()} on.cancel={@is_editing = false}/></dd>
  } else if paper.declared is some(declared) {
    <dd class="row">
      <span class="figure">{wording.date(declared.expires_on)}</span>
      if declared.expires_on.day_number() < today { <span class="badge danger">"Expired"</span> }
      if is_own {
        <button
          class="small"
          aria-label="Change the date of {paper.certificate.name}"
          on.click={@is_editing = true}
        >
          "Change"
        </button>
      }
    </dd>
    if declared.status is :verified and paper.checked is some(checked) {
      <dd>"Verified by {checked.by} on {wording.day(checked.on)}."</dd>
    }
  } else {
    <dd class="figure">"Not declared"</dd>
  }
  if paper.undo is some(offer) {
    <UndoButton paper={paper} offer={offer} on.undo={finish()}/>
  }
}

view UndoButton(paper: Paper, offer: Offer, on.undo) {
  live label = "Undo: back to {offer.back_to.map(it => wording.date(it)) else "no date"}"
  live decision = calls.deciding_on(offer)

  <dd class="undo">
    <button
      class="small"
      aria-label="{@label}, for {paper.certificate.name}"
      on.click={
        await Server.declarations.undo(paper.certificate_id, @decision.seen)
        await on.undo()
      }
    >
      <Icon name={icons.undo_2}/>
      {@label}
    </button>
  </dd>
  if paper.declared?.earlier is some(decided)
      and decided.verdict is :verified
      and decided.expires_on == offer.back_to {
    <dd>"That date will have to be verified again."</dd>
  }
}

view ExpiryForm(paper: Paper, on.saved, on.cancel) {
  live name = paper.certificate.name
  var draft = Draft.of(paper.declared?.expires_on)

  <form
    class="date-form"
    edits={edit @draft}
    key={paper.certificate_id}
    on.submit={
      await Server.declarations.declare(paper.certificate_id, form)
      on.saved()
    }
  >
    <div>
      <input
        type="date"
        aria-label="Expiry date of {@name}"
        value={edit @draft}
        required
        autofocus={paper.declared is not none}
      />
    </div>
    <button class="primary" aria-label="Save the date of {@name}">"Save"</button>
    if paper.declared is not none {
      <button type="button" class="ghost" on.click={on.cancel()}>"Cancel"</button>
    }
    if paper.declared?.status is some(:verified) {
      <small class="muted">"A new date will have to be verified again."</small>
    }
  </form>
}
