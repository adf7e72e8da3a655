// The list of required certificates, which coordinators keep.
import calls
import fields
import icons { Icon }
import extra/data_table
import widgets/dialog
import ../../share/timetable { Weekday }
import ../../share/wording
import ../../src/certificates { Certificate, Listed }
import ./certificate_forms { CertificateEditor, NewCertificate }
import ./layout { Shell }
import ./empty

view CertificatesScreen() at "/certificates" in Shell {
  live listed = await Server.certificates.list()
  var is_adding = false

  <title>"Certificates"</title>
  <header>
    <hgroup>
      <h1>"Certificates"</h1>
      <p>"What the crew has to hold, and how long each takes to renew."</p>
    </hgroup>
    <button class="primary" on.click={@is_adding = true}>
      <Icon name={icons.plus}/>
      "Add a certificate"
    </button>
  </header>
  if @listed.is_empty() {
    <empty.Empty title="No certificates yet">
      "Start with the ones that everyone needs, such as T-BOSIET and the offshore medical."
    </empty.Empty>
  } else {
    <CertificateTable listed={@listed}/>
  }
  if @is_adding { <NewCertificate on.close={@is_adding = false}/> }
}

data Row { name: Text, course_days: Int, paperwork_days: Int, needed_by: Text, listed: Listed }
Row is fields.Fields

fn Row.new(listed: Listed) -> Row {
  Certificate { name, course_days, paperwork_days, is_for_everyone, .. } = listed.certificate
  needed_by = if is_for_everyone { "Everyone" } else { "Chosen workers" }
  Row { name, course_days, paperwork_days, needed_by, listed }
}

view CertificateTable(listed: List<Listed>) {
  live columns = [
    data_table.column("name", "Certificate", cell_class: "wrap"),
    data_table.column("needed_by", "Needed by"),
    data_table.column("starts", "Starts", cell_class: "wrap", has_data: false),
    data_table.column("course_days", "Course"),
    data_table.column("paperwork_days", "Paperwork"),
    data_table.actions_column("Actions", width: 104),
  ]
  live table =
    data_table.table(listed.map(it => Row(it)), row => row.listed.id, @columns, is_paged: false)

  <data_table.Table table={@table} label="Certificates">
    view cell(row, field) {
      match field {
        "name" => <div class="two-lines">
          <strong>{row.name}</strong>
          <small>{row.listed.certificate.advice}</small>
        </div>
        "course_days" => <span class="course">{row.course_days.with_noun("day", "days")}</span>
        "starts" => <Starts certificate={row.listed.certificate}/>
        "paperwork_days" => <span class="paperwork">{wording.day_count(row.paperwork_days)}</span>
        "needed_by" => "{row.needed_by}"
        else => <Actions listed={row.listed}/>
      }
    }
  </data_table.Table>
}

// A longer list of published days begins folded away.
const published_shown = 6

view Starts(certificate: Certificate) {
  <div class="two-lines starts">
    <span>
      if Weekday.all.all(it => certificate.weekdays.has(it)) {
        "Any day"
      } else if certificate.weekdays == [:monday, :tuesday, :wednesday, :thursday, :friday] {
        "Monday to Friday"
      } else {
        {certificate.weekdays.map(it => "{it.label}s").join(", ")}
      }
    </span>
    if not certificate.published.is_empty() {
      count = certificate.published.size
      <details open={count <= published_shown}>
        <summary>{count.with_noun("published day", "published days")}</summary>
        <small>{certificate.published.map(it => wording.date(it)).join(", ")}</small>
      </details>
    }
  </div>
}

view Actions(listed: Listed) {
  live name = listed.certificate.name
  live decision = calls.deciding_on(listed)
  var is_editing = false

  <div class="actions">
    <button
      class="ghost icon"
      aria-label="Edit {@name}"
      data-tip="Edit"
      on.click={@is_editing = true}
    >
      <Icon name={icons.pencil}/>
    </button>
    <button
      class="ghost icon"
      aria-label="Remove {@name}"
      data-tip="Remove"
      on.click={
        detail = "Every date and booking for it is deleted too, and that can't be undone."
        if await dialog.confirm(
          "Remove {@name}?",
          detail: detail,
          accept: "Remove it",
          is_destructive: true,
        ) {
          await Server.certificates.remove(@decision.seen)
        }
      }
    >
      <Icon name={icons.trash_2}/>
    </button>
  </div>
  if @is_editing {
    <CertificateEditor listed={listed} on.close={@is_editing = false}/>
  }
}
