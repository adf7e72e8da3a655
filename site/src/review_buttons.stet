// A coordinator's buttons for a declared date. They pass on the date as it was shown, so one that
// has changed since is never verified unseen.
import calls
import icons { Icon }
import widgets/dialog
import widgets/toasts
import ../../share/wording
import ../../src/declarations { Decided, Declared }
import ./layout
import ./form_parts

pub view LastDecision(decided: Decided) {
  live date = wording.date(decided.expires_on)

  match decided.verdict {
    :verified => <small class="decided">"{@date} was verified"</small>
    :sent_back(reason) => <small class="decided danger">"{@date} was sent back: {reason}"</small>
  }
}

pub view ReviewCell(declared: Declared, subject: Str, may_review: Bool) {
  if may_review {
    <div class="actions"><ReviewButtons declared={declared} subject={subject}/></div>
  } else {
    <span class="muted">"For another coordinator"</span>
  }
}

// `subject` says whose certificate it is, and which.
pub view ReviewButtons(declared: Declared, subject: Str) {
  live decision = calls.deciding_on(declared)
  var is_sending_back = false

  if declared.status is not :verified {
    <button
      class="small"
      aria-label="Verify {subject}"
      on.click={
        done = "Verified {subject}, through {wording.date(declared.expires_on)}."
        await Server.declarations.verify(@decision.seen)
        toasts.show(done, kind: :success)
      }
    >
      <Icon name={icons.check}/>
      "Verify"
    </button>
  }
  if declared.status is not :sent_back {
    <button class="small ghost" aria-label="Send back {subject}" on.click={@is_sending_back = true}>
      "Send back"
    </button>
  }
  if @is_sending_back {
    <dialog.Dialog aria-label="Send this date back" on.close={@is_sending_back = false}>
      <h2>"Send this date back"</h2>
      <p>
        "{subject} is declared as valid through {wording.date(declared.expires_on)}. "
        "It will cover nothing until they've saved a date again."
      </p>
      <form
        key={subject}
        on.submit={
          await Server.declarations.send_back(@decision.seen, form)
          @is_sending_back = false
        }
      >
        <form_parts.Field
          label="What's wrong with it?"
          name="reason"
          required
          autofocus
          autocomplete="off"
        />
        <footer>
          <button class="primary">"Send it back"</button>
          <button type="button" on.click={@is_sending_back = false}>"Cancel"</button>
        </footer>
      </form>
    </dialog.Dialog>
  }
}
