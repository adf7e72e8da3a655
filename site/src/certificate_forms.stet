// The dialogs that add a certificate and edit one.
import editing { Draft }
import icons { Icon }
import widgets/dialog
import ../../share/timetable { Weekday, max_published }
import ../../src/certificates { Certificate, Listed }
import ./layout
import ./form_parts

pub view NewCertificate(on.close) {
  var draft = Draft<Certificate>.blank()

  <dialog.Dialog aria-label="New certificate" on.close={on.close()}>
    <h2>"New certificate"</h2>
    <form
      edits={edit @draft}
      key={1}
      on.submit={
        _ = await Server.certificates.add(form)
        await on.close()
      }
    >
      <CertificateFields draft={edit @draft} on.cancel={on.close()}/>
    </form>
  </dialog.Dialog>
}

pub view CertificateEditor(listed: Listed, on.close) {
  var draft = Draft.of(listed.certificate)

  <dialog.Dialog aria-label="Edit certificate" on.close={on.close()}>
    <h2>"Edit certificate"</h2>
    <p class="muted">
      "Its dates and verifications stay, even if you rename it. For a different certificate, add that one separately."
    </p>
    <form
      edits={edit @draft}
      key={listed.id}
      on.submit={
        await Server.certificates.update(listed.id, form)
        await on.close()
      }
    >
      <CertificateFields draft={edit @draft} on.cancel={on.close()}/>
    </form>
  </dialog.Dialog>
}

view CertificateFields(edit draft: Draft<Certificate>, on.cancel) {
  <form_parts.Field label="Name" value={edit @draft.name} required autofocus/>
  <form_parts.Field
    label="Course length in days"
    hint="The course's own days, in a row."
    inputmode="numeric"
    value={edit @draft.course_days}
    required
  />
  <StartDays draft={edit @draft}/>
  <form_parts.Field
    label="Paperwork days"
    hint="Days after the course until the certificate comes. They may be spent offshore."
    inputmode="numeric"
    value={edit @draft.paperwork_days}
    required
  />
  <form_parts.Field
    label="Where to renew it"
    hint="Optional. Workers see this beside their renewal dates."
    value={edit @draft.advice}
  />
  <label><input type="checkbox" checked={edit @draft.is_for_everyone}/> "Everyone needs it"</label>
  if @draft.is_for_everyone.value() == false {
    <small class="muted">
      "Tick it for each worker who needs it, where you enter their rotation."
    </small>
  }
  <footer>
    <button class="primary">"Save"</button>
    <button type="button" on.click={on.cancel()}>"Cancel"</button>
  </footer>
}

view StartDays(edit draft: Draft<Certificate>) {
  <fieldset class="weekdays">
    <legend>"The course starts on"</legend>
    for weekday in Weekday.all {
      <label>
        <input type="checkbox" value={weekday.name} checked={edit @draft.weekdays}/>
        {weekday.label}
      </label>
    }
  </fieldset>
  <fieldset class="published-days">
    <legend>"Published first days"</legend>
    <small class="muted">
      "Optional. Through the last of them, the course starts only on these, whatever the weekday."
    </small>
    for i, _ in @draft.published key i {
      <div class="row">
        <input
          type="date"
          aria-label="Published day {i + 1}"
          value={edit @draft.published[i]}
          required
        />
        <form_parts.RemoveRowButton
          class="ghost icon"
          aria-label="Remove published day {i + 1}"
          on.remove={_ = @draft.published.remove(i)}
        >
          <Icon name={icons.x}/>
        </form_parts.RemoveRowButton>
      </div>
    }
    if @draft.published.size < max_published {
      <div>
        <button type="button" class="small" on.click={_ = @draft.published.add()}>
          "Add a published day"
        </button>
      </div>
    }
  </fieldset>
}
