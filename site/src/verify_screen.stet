// The dates that are waiting for a coordinator to check them.
import fields
import time
import extra/data_table
import ../../share/days
import ../../share/wording
import ../../src/overview { Waiting }
import ./layout { Shell }
import ./review_buttons { LastDecision, ReviewCell }
import ./empty

view VerifyScreen() at "/verify" in Shell {
  live waiting = await Server.overview.to_verify()

  <title>"To verify"</title>
  <hgroup>
    <h1>"To verify"</h1>
    <p>"Check each date against the certificate itself. Those who go out soonest come first."</p>
  </hgroup>
  if @waiting.is_empty() {
    <empty.Empty title="Nothing to verify">
      "Dates appear here as workers declare or change them."
    </empty.Empty>
  } else {
    <WaitingTable waiting={@waiting}/>
  }
}

data Row {
  worker: Text,
  certificate: Text,
  expiry: time.Date,
  next_hitch: time.Date,
  waiting: Waiting,
}

Row is fields.Fields

fn Row.new(waiting: Waiting) -> Row {
  Waiting { worker, certificate, declared, next_hitch, .. } = waiting
  expiry = declared.expires_on
  Row { worker, certificate, expiry, next_hitch: days.date_of(next_hitch.first), waiting }
}

fn Row.id(self) -> Text {
  "{@waiting.declared.worker_id}/{@waiting.declared.certificate_id}"
}

view WaitingTable(waiting: List<Waiting>) {
  live columns = [
    data_table.column("worker", "Worker", cell_class: "wrap"),
    data_table.column("certificate", "Certificate", filter: true, cell_class: "wrap"),
    data_table.column("expiry", "Valid through", cell_class: "wrap", searchable: false),
    data_table.column("next_hitch", "Next hitch", searchable: false),
    data_table.column("review", "Decision", has_data: false),
  ]
  live table = data_table.table(waiting.map(it => Row(it)), row => row.id(), @columns)

  <data_table.DataTable table={@table} label="Dates to verify">
    view cell(row, field) { <Cell waiting={row.waiting} field={field}/> }
  </data_table.DataTable>
}

view Cell(waiting: Waiting, field: Str) {
  match field {
    "worker" => <a class="name" href="/crew/{waiting.declared.worker_id}">{waiting.worker}</a>
    "certificate" => "{waiting.certificate}"
    "expiry" => <div class="two-lines">
      <strong>{wording.date(waiting.declared.expires_on)}</strong>
      if waiting.declared.earlier is some(decided) { <LastDecision decided={decided}/> }
    </div>
    "next_hitch" => <div class="two-lines next">
      <span>{wording.span(waiting.next_hitch)}</span>
      if not waiting.covers_next_hitch {
        <small class="danger">"This date doesn't cover it"</small>
      }
    </div>
    else => <ReviewCell
      declared={waiting.declared}
      subject="{waiting.worker}'s {waiting.certificate}"
      may_review={waiting.may_review}
    />
  }
}
