// Where a coordinator enters a worker's job and rotation.
import calls
import editing { Draft }
import router
import widgets/dialog
import ../../share/revision { Revision }
import ../../share/schedule { Rotation, Turn, max_turns }
import ../../share/wording
import ../../src/certificates
import ../../src/crew { Hand }
import ./layout { Shell }
import ./rotation_preview { Preview }
import ./form_parts

const usual_turn = Turn { weeks_offshore: 2, weeks_ashore: 2 }

view PostingScreen(id: Text) at "/crew/{id}/rotation" in Shell {
  live hand = await Server.crew.one(id)
  live listed = await Server.certificates.list()
  live optional = @listed.filter(it => not it.certificate.is_for_everyone)
  var draft = Draft.of(@hand.posting).preset((edit new) => {
    if @hand.posting is none { new.rotation.turns.set([usual_turn]) }
  })

  live entered = @draft.rotation.value()
  var revision: Revision? = none

  <title>"{@hand.name}'s rotation"</title>
  <h1>"{@hand.name}'s rotation"</h1>
  if @hand.posting is some(saved) and saved.earlier_rotations.last() is some(previous) {
    <Withdrawal hand={@hand} latest={saved.rotation} previous={previous}/>
  }
  <form
    class="card posting"
    edits={edit @draft}
    key={id}
    on.submit={
      await Server.crew.save(id, form)
      router.push("/crew")
    }
  >
    <div class="stack">
      <div class="pair">
        <form_parts.Field
          label="Position"
          placeholder="Crane operator"
          value={edit @draft.position}
          required
        />
        <form_parts.Field label="Installation" value={edit @draft.installation} required/>
      </div>
      <RotationFields draft={edit @draft.rotation} is_first={@hand.posting is none}/>
      if @hand.posting is some(saved) and @entered != saved.rotation {
        <RevisionChoice revision={edit @revision} latest={saved.rotation}/>
      }
      if not @optional.is_empty() {
        <fieldset>
          <legend>"Certificates beyond what everyone needs"</legend>
          for extra in @optional {
            <label>
              <input type="checkbox" value={extra.id} checked={edit @draft.extra_certificates}/>
              {extra.certificate.name}
            </label>
          }
        </fieldset>
      }
    </div>
    <Preview hand={@hand} entered={@entered} revision={@revision}/>
    <footer>
      <button class="primary">"Save rotation"</button>
      <button type="button" on.click={router.push("/crew")}>"Cancel"</button>
      if @hand.posting is not none { <RemoveButton hand={@hand}/> }
    </footer>
  </form>
}

view RotationFields(edit draft: Draft<Rotation>, is_first: Bool) {
  <form_parts.Field
    label="First day offshore"
    hint={
      if is_first {
        "The start of this hitch if they're offshore now, or else of the next. Earlier days count as shore leave."
      } else {
        "This is their latest rotation. Change it to enter the next one, or to correct it."
      }
    }
    type="date"
    value={edit @draft.starts_on}
    required
  />
  for i, _ in @draft.turns key i {
    which = if i == 0 { "" } else { ", hitch {i + 1}" }
    <div class="pair">
      <form_parts.Field
        label="Weeks offshore{which}"
        inputmode="numeric"
        value={edit @draft.turns[i].weeks_offshore}
        required
      />
      <form_parts.Field
        label="Weeks ashore{which}"
        inputmode="numeric"
        value={edit @draft.turns[i].weeks_ashore}
        required
      />
    </div>
  }
  <div class="row">
    if @draft.turns.size < max_turns {
      <button type="button" class="small" on.click={@draft.turns.push(Draft.of(usual_turn))}>
        "Add a different hitch to the cycle"
      </button>
    }
    if @draft.turns.size > 1 {
      <form_parts.RemoveRowButton class="small ghost" on.remove={_ = @draft.turns.pop()}>
        "Remove the last"
      </form_parts.RemoveRowButton>
    }
  </div>
}

view RevisionChoice(edit revision: Revision?, latest: Rotation) {
  <fieldset name="revision">
    <legend>"Is this a new rotation, or a correction?"</legend>
    for choice in Revision.all {
      <label>
        <input
          type="radio"
          name="revision"
          value={choice.name}
          checked={@revision == choice}
          on.change={@revision = choice}
        />
        {label(choice)}
      </label>
    }
    <small class="hint">
      "A new rotation takes over on its first day, and earlier days stay as they are. "
      "A correction replaces {wording.dated_rotation(latest)}."
    </small>
  </fieldset>
}

table label(revision: Revision) -> Str {
  :new_rotation => "A new rotation"
  :correction   => "A correction"
}

view Withdrawal(hand: Hand, latest: Rotation, previous: Rotation) {
  live decision = calls.deciding_on(hand)

  <div class="row">
    <span class="muted">
      "The latest is {wording.dated_rotation(latest)}. It follows {wording.dated_rotation(previous)}."
    </span>
    <button
      class="small"
      on.click={
        question = "Withdraw {wording.dated_rotation(latest)}?"
        detail = "The rotation before it then runs on: {wording.dated_rotation(previous)}."
        if await dialog.confirm(
          question,
          detail: detail,
          accept: "Withdraw it",
          is_destructive: true,
        ) {
          await Server.crew.withdraw_rotation(@decision.seen)
          router.push("/crew")
        }
      }
    >
      "Withdraw the latest rotation"
    </button>
  </div>
}

view RemoveButton(hand: Hand) {
  live decision = calls.deciding_on(hand)

  <button
    type="button"
    class="ghost danger end"
    on.click={
      detail =
        "Their rotations and one-off changes are deleted. The dates that they've declared are kept."
      question = "Take {hand.name} off the crew?"
      if await dialog.confirm(question, detail: detail, accept: "Take off", is_destructive: true) {
        await Server.crew.remove(@decision.seen)
        router.push("/crew")
      }
    }
  >
    "Take off the crew"
  </button>
}
