// The crew list, with where each worker is and whether they're ready.
import fields
import time
import extra/data_table
import ../../share/days { Day, starting }
import ../../share/wording
import ../../src/overview { Member }
import ../../src/people { Person }
import ../../src/readiness { Readiness }
import ./invite { InviteButton }
import ./layout { Shell }
import ./timeline { HitchLane }
import ./verdict
import ./empty

view CrewScreen() at "/crew" in Shell {
  live crew = await Server.overview.crew()
  live everyone = await Server.people.list()
  live newcomers = @everyone.filter(person => {
    person.role is :worker
      and not person.is_disabled
      and not @crew.members.any(it => it.id == person.id)
  })

  <title>"Crew"</title>
  <header>
    <hgroup><h1>"Crew"</h1><p>"Where everyone is, and whether they're ready to go out."</p></hgroup>
    <InviteButton label="Invite a worker" offers_roles={false}/>
  </header>
  if not @newcomers.is_empty() { <Newcomers people={@newcomers}/> }
  if @crew.members.is_empty() {
    <empty.Empty title="Nobody is on the crew list yet">
      "Invite a worker, or have them create an account here. Then enter their rotation."
    </empty.Empty>
  } else {
    <CrewTable members={@crew.members} today={@crew.today}/>
  }
}

view Newcomers(people: List<Person>) {
  <div class="card newcomers">
    <h2>"Waiting for a rotation"</h2>
    <ul class="list">
      for person in people {
        <li>
          <div><strong>{person.name}</strong><small>{person.email}</small></div>
          <a
            class="button small"
            href="/crew/{person.id}/rotation"
            aria-label="Enter a rotation for {person.name}"
          >
            "Enter rotation"
          </a>
        </li>
      }
    </ul>
  </div>
}

table label(readiness: Readiness) -> Str {
  :ready            => "Ready"
  :unverified       => "To verify"
  :not_ready        => "Not ready"
  :nothing_required => "None required"
}

data Row {
  name: Text,
  position: Text,
  installation: Text,
  next_hitch: time.Date,
  papers: Text,
  member: Member,
}

Row is fields.Fields

fn Row.new(member: Member) -> Row {
  Member { name, position, installation, next_hitch, readiness, .. } = member
  Row {
    name,
    position,
    installation,
    next_hitch: days.date_of(next_hitch.first),
    papers: label(readiness),
    member,
  }
}

view CrewTable(members: List<Member>, today: Day) {
  live columns = [
    data_table.column("name", "Worker", cell_class: "wrap", also_shows: ["position"]),
    data_table.column("installation", "Installation", filter: true, cell_class: "wrap"),
    data_table.column("weeks", "Next 12 weeks", cell_class: "wide-only", has_data: false),
    data_table.column("next_hitch", "Next hitch", searchable: false),
    data_table.column("papers", "Papers", filter: true),
  ]
  live table = data_table.table(
    members.map(it => Row(it)),
    row => row.member.id,
    @columns,
    default_sort: "next_hitch",
  )

  <data_table.DataTable table={@table} label="Crew">
    view cell(row, field) {
      <Cell member={row.member} field={field} today={today}/>
    }
  </data_table.DataTable>
}

view Cell(member: Member, field: Str, today: Day) {
  match field {
    "name" => <div class="two-lines">
      <a class="name" href="/crew/{member.id}">{member.name}</a>
      <small>{member.position}</small>
    </div>
    "installation" => <div class="two-lines">
      <span>{member.installation}</span>
      <small class="place">
        if member.hitches.any(hitch => hitch.has(today)) { "Offshore now" } else { "Ashore now" }
      </small>
    </div>
    "weeks" => <div class="strip">
      <HitchLane hitches={member.hitches} window={starting(today, 84)} takes_focus={false}/>
    </div>
    "next_hitch" => <div class="two-lines next">
      <span>{wording.span(member.next_hitch)}</span>
      <small>{wording.from_today(today, member.next_hitch.first)}</small>
    </div>
    else => <span class="badge {verdict.tone(member.readiness)}">{label(member.readiness)}</span>
  }
}
