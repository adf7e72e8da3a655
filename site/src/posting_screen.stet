// Where a coordinator enters a worker's job and rotation.
import calls
import editing { Draft }
import router
import widgets/dialog
import ../../share/days { starting }
import ../../share/schedule { Rotation, Schedule, Turn, max_turns }
import ../../share/wording
import ../../src/certificates
import ../../src/crew { Hand }
import ./layout { Field, Shell }

const usual_turn = Turn { weeks_offshore: 2, weeks_ashore: 2 }

view PostingScreen(id: Text) at "/crew/{id}/rotation" in Shell {
  live hand = await Server.crew.one(id)
  live listed = await Server.certificates.list()
  live optional = @listed.filter(it => not it.certificate.is_for_everyone)
  var draft = Draft.of(@hand.posting).preset((edit new) => {
    if @hand.posting is none { new.rotation.turns.set([usual_turn]) }
  })

  <title>"{@hand.name}'s rotation"</title>
  <h1>"{@hand.name}'s rotation"</h1>
  <div class="columns">
    <form
      class="card wide"
      edits={edit @draft}
      key={id}
      on.submit={
        await Server.crew.save(id, form)
        router.push("/crew")
      }
    >
      <div class="pair">
        <Field label="Position" placeholder="Crane operator" value={edit @draft.position} required/>
        <Field label="Installation" value={edit @draft.installation} required/>
      </div>
      <RotationFields draft={edit @draft.rotation}/>
      if not @optional.is_empty() {
        <fieldset>
          <legend>"Certificates beyond what everyone needs"</legend>
          for extra in @optional {
            <label>
              <input type="checkbox" value={extra.id} checked={edit @draft.extra_certificates}/>
              {extra.certificate.name}
            </label>
          }
        </fieldset>
      }
      <footer>
        <button class="primary">"Save rotation"</button>
        <button type="button" on.click={router.push("/crew")}>"Cancel"</button>
        if @hand.posting is not none { <RemoveButton hand={@hand}/> }
      </footer>
    </form>
    <Preview rotation={@draft.rotation.value()} saved={@hand.posting?.rotation}/>
  </div>
}

view RotationFields(edit draft: Draft<Rotation>) {
  <Field
    label="First day offshore"
    hint="The start of this hitch if they're offshore now, or else of the next. Earlier days count as shore leave."
    type="date"
    value={edit @draft.starts_on}
    required
  />
  for i, _ in @draft.turns key i {
    which = if i == 0 { "" } else { ", hitch {i + 1}" }
    <div class="pair">
      <Field
        label="Weeks offshore{which}"
        inputmode="numeric"
        value={edit @draft.turns[i].weeks_offshore}
        required
      />
      <Field
        label="Weeks ashore{which}"
        inputmode="numeric"
        value={edit @draft.turns[i].weeks_ashore}
        required
      />
    </div>
  }
  <div class="row">
    if @draft.turns.size < max_turns {
      <button type="button" class="small" on.click={@draft.turns.push(Draft.of(usual_turn))}>
        "Add a different hitch to the cycle"
      </button>
    }
    if @draft.turns.size > 1 {
      <button type="button" class="small ghost" on.click={_ = @draft.turns.pop()}>
        "Remove the last"
      </button>
    }
  </div>
}

// Shows what the form's numbers come to, so that a slip is seen before it's saved.
view Preview(rotation: Rotation?, saved: Rotation?) {
  var today = days.today(Clock.now())

  <aside class="stack">
    <h2>"The first hitches"</h2>
    if rotation is some(entered) {
      year = starting(entered.starts_on.day_number(), 366)
      hitches = Schedule([entered], []).hitches_in(year)
      if saved is some(was)
          and Schedule([was], []).is_offshore(@today)
          and not Schedule([entered], []).is_offshore(@today) {
        <p class="alert warning">
          "Their saved rotation has them offshore today, and this one doesn't. If they're still out, add the rest of this hitch as a one-off change."
        </p>
      }
      <ul class="list preview">
        for hitch in hitches[..min(6, hitches.size)] key hitch.first {
          <li>
            <span>{wording.span(hitch)}</span>
            <small class="end muted">{wording.day_count(hitch.size())}</small>
          </li>
        }
      </ul>
      <small class="muted">"Both the first and the last day count as offshore."</small>
    } else {
      <p class="muted">"Enter a first day and the weeks to see them."</p>
    }
  </aside>
}

view RemoveButton(hand: Hand) {
  live decision = calls.deciding_on(hand)

  <button
    type="button"
    class="ghost danger end"
    on.click={
      detail = "Their rotation and its one-off changes are deleted. The dates that they've declared are kept."
      question = "Take {hand.name} off the crew?"
      if await dialog.confirm(question, detail: detail, accept: "Take off", is_destructive: true) {
        await Server.crew.remove(@decision.seen)
        router.push("/crew")
      }
    }
  >
    "Take off the crew"
  </button>
}
