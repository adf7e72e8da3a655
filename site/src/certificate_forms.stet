// The dialogs that add a certificate and edit one.
import editing { Draft }
import widgets/dialog
import ../../src/certificates { Certificate, Listed }
import ./layout { Field }

pub view NewCertificate(on.close) {
  var draft = Draft<Certificate>.blank()

  <dialog.Dialog aria-label="New certificate" on.close={on.close()}>
    <h2>"New certificate"</h2>
    <form
      edits={edit @draft}
      key={1}
      on.submit={
        _ = await Server.certificates.add(form)
        await on.close()
      }
    >
      <CertificateFields draft={edit @draft} on.cancel={on.close()}/>
    </form>
  </dialog.Dialog>
}

pub view CertificateEditor(listed: Listed, on.close) {
  var draft = Draft.of(listed.certificate)

  <dialog.Dialog aria-label="Edit certificate" on.close={on.close()}>
    <h2>"Edit certificate"</h2>
    <p class="muted">
      "Its dates and verifications stay, even if you rename it. For a different certificate, add that one separately."
    </p>
    <form
      edits={edit @draft}
      key={listed.id}
      on.submit={
        await Server.certificates.update(listed.id, form)
        await on.close()
      }
    >
      <CertificateFields draft={edit @draft} on.cancel={on.close()}/>
    </form>
  </dialog.Dialog>
}

view CertificateFields(edit draft: Draft<Certificate>, on.cancel) {
  <Field label="Name" value={edit @draft.name} required autofocus/>
  <Field
    label="Course length in days"
    hint="Days in a row, including any that are needed for travel."
    inputmode="numeric"
    value={edit @draft.course_days}
    required
  />
  <Field
    label="Where to renew it"
    hint="Optional. Workers see this beside their renewal dates."
    value={edit @draft.advice}
  />
  <label><input type="checkbox" checked={edit @draft.is_for_everyone}/> "Everyone needs it"</label>
  if @draft.is_for_everyone.value() == false {
    <small class="muted">
      "Tick it for each worker who needs it, where you enter their rotation."
    </small>
  }
  <footer>
    <button class="primary">"Save"</button>
    <button type="button" on.click={on.cancel()}>"Cancel"</button>
  </footer>
}
