// The list of required certificates, which coordinators keep.
import editing { Draft }
import fields
import icons { Icon }
import extra/data_table
import widgets/dialog
import ../../src/certificates { Certificate, Listed }
import ./layout { Empty, Field, Shell }

view CertificatesScreen() at "/certificates" in Shell {
  live listed = await Server.certificates.list()
  var is_adding = false

  <title>"Certificates"</title>
  <header>
    <hgroup>
      <h1>"Certificates"</h1>
      <p>"What the crew has to hold, and how long each takes to renew."</p>
    </hgroup>
    <button class="primary" on.click={@is_adding = true}>
      <Icon name={icons.plus}/>
      "Add a certificate"
    </button>
  </header>
  if @listed.is_empty() {
    <Empty title="No certificates yet">
      "Start with the ones that everyone needs, such as T-BOSIET and the offshore medical."
    </Empty>
  } else {
    <CertificateTable listed={@listed}/>
  }
  if @is_adding { <NewCertificate on.close={@is_adding = false}/> }
}

data Row { name: Text, course_days: Int, needed_by: Text, listed: Listed }
Row is fields.Fields

fn Row.new(listed: Listed) -> Row {
  Certificate { name, course_days, is_for_everyone, .. } = listed.certificate
  needed_by = if is_for_everyone { "Everyone" } else { "Chosen workers" }
  Row { name, course_days, needed_by, listed }
}

view CertificateTable(listed: List<Listed>) {
  live columns = [
    data_table.column("name", "Certificate", cell_class: "wrap"),
    data_table.column("needed_by", "Needed by"),
    data_table.column("course_days", "Course"),
  ]
  live table =
    data_table.table(listed.map(it => Row(it)), row => row.listed.id, @columns, is_paged: false)

  <data_table.Table table={@table} label="Certificates">
    view cell(row, field) {
      match field {
        "name" => <div class="two-lines">
          <strong>{row.name}</strong>
          <small>{row.listed.certificate.advice}</small>
        </div>
        "course_days" => <span class="course">{row.course_days.with_noun("day", "days")}</span>
        else => "{row.needed_by}"
      }
    }
  </data_table.Table>
}

view NewCertificate(on.close) {
  var draft = Draft<Certificate>.blank()

  <dialog.Dialog aria-label="New certificate" on.close={on.close()}>
    <h2>"New certificate"</h2>
    <form
      edits={edit @draft}
      key={1}
      on.submit={
        _ = await Server.certificates.add(form)
        await on.close()
      }
    >
      <CertificateFields draft={edit @draft} on.cancel={on.close()}/>
    </form>
  </dialog.Dialog>
}

view CertificateFields(edit draft: Draft<Certificate>, on.cancel) {
  <Field label="Name" value={edit @draft.name} required autofocus/>
  <Field
    label="Course length in days"
    hint="Days in a row, including any that are needed for travel."
    inputmode="numeric"
    value={edit @draft.course_days}
    required
  />
  <Field
    label="Where to renew it"
    hint="Optional. Workers see this beside their renewal dates."
    value={edit @draft.advice}
  />
  <label><input type="checkbox" checked={edit @draft.is_for_everyone}/> "Everyone needs it"</label>
  <footer>
    <button class="primary">"Save"</button>
    <button type="button" on.click={on.cancel()}>"Cancel"</button>
  </footer>
}
