// A worker's one-off changes, which a coordinator can add to.
import icons { Icon }
import widgets/dialog
import ../../share/schedule { Change }
import ../../share/wording
import ../../src/changes
import ../../src/papers { Papers }
import ./layout
import ./form_parts

pub view ChangeList(papers: Papers, may_edit: Bool) {
  var is_adding = false

  <section>
    <header class="row">
      <h2>"One-off changes to the rotation"</h2>
      if may_edit {
        <button class="end" on.click={@is_adding = true}>
          <Icon name={icons.plus}/>"Add a change"
        </button>
      }
    </header>
    if papers.changes.is_empty() {
      <p class="muted">
        "None. Add one for a relief trip, days held over or a vacation, and the plans follow."
      </p>
    }
    <ul class="list changes">
      for change in papers.changes key change.span().first {
        <ChangeRow worker_id={papers.worker_id} change={change} may_edit={may_edit}/>
      }
    </ul>
  </section>
  if @is_adding {
    <NewChange worker_id={papers.worker_id} on.close={@is_adding = false}/>
  }
}

view ChangeRow(worker_id: Text, change: Change, may_edit: Bool) {
  live when = wording.span(change.span())

  <li>
    <div>
      <strong>{@when}</strong>
      <small>"{wording.day_count(change.span().size())} {change.place.name}"</small>
    </div>
    if may_edit {
      <button
        class="small ghost"
        aria-label="Remove the change for {@when}"
        on.click={
          if await dialog.confirm("Remove the change for {@when}?", accept: "Remove it") {
            await Server.changes.remove(worker_id, change)
          }
        }
      >
        "Remove"
      </button>
    }
  </li>
}

view NewChange(worker_id: Text, on.close) {
  <dialog.Dialog aria-label="One-off change" on.close={on.close()}>
    <h2>"One-off change"</h2>
    <form
      on.submit={
        await Server.changes.add(worker_id, form)
        await on.close()
      }
    >
      <label>
        "On these days they'll be"
        <select name="place">
          <option value="offshore">"Offshore, for a relief trip or days held over"</option>
          <option value="ashore">"Ashore, for a vacation or a hitch that's called off"</option>
        </select>
      </label>
      <div class="pair">
        <form_parts.Field label="First day" name="first" type="date" required/>
        <form_parts.Field label="Last day" name="last" type="date" required/>
      </div>
      <footer>
        <button class="primary">"Add it"</button>
        <button type="button" on.click={on.close()}>"Cancel"</button>
      </footer>
    </form>
  </dialog.Dialog>
}
