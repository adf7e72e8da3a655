// The coordinators' list of accounts.
import fields
import icons { Icon }
import extra/data_table
import widgets/dialog
import widgets/menus
import ../../src/account
import ../../src/people { Person }
import ../../src/roles { Role }
import ./invite { InviteButton }
import ./layout { Shell }

data Row { name: Text, email: Text, role: Text, status: Text, person: Person }
Row is fields.Fields

fn Row.new(person: Person) -> Row {
  status = if person.is_disabled {
    "Disabled"
  } else if person.is_invited {
    "Invited"
  } else {
    "Active"
  }

  Row { name: person.name, email: person.email, role: person.role.name, status, person }
}

view PeopleScreen() at "/people" in Shell {
  live everyone = await Server.people.list()
  live me = await Server.account.me()
  live columns = [
    data_table.column("name", "Name", cell_class: "wrap"),
    data_table.column("email", "Email", cell_class: "wrap"),
    data_table.column("role", "Role", filter: true),
    data_table.column("status", "Account", filter: true),
    data_table.actions_column("Actions"),
  ]
  live table = data_table.table(
    @everyone.map(it => Row(it)),
    row => row.person.id,
    @columns,
    default_sort: "name",
  )

  <title>"People"</title>
  <header>
    <hgroup><h1>"People"</h1><p>"Everyone who has an account, and what they may do."</p></hgroup>
    <InviteButton label="Invite someone" offers_roles={@me.is_admin}/>
  </header>
  <data_table.DataTable table={@table} label="People">
    view cell(row, field) {
      match field {
        "actions" => <PersonMenu person={row.person} is_admin={@me.is_admin}/>
        else => "{@table.cell_text(row, field)}"
      }
    }
  </data_table.DataTable>
}

view PersonMenu(person: Person, is_admin: Bool) {
  <menus.Menu class="ghost icon" aria-label="Actions for {person.email}">
    view label() { <Icon name={icons.ellipsis}/> }
    if not person.is_disabled {
      <menus.MenuLink href="/crew/{person.id}/rotation">"Set rotation"</menus.MenuLink>
    }
    if person.may_change {
      for role in Role.all.filter(it => is_admin and it != person.role) key role {
        <menus.MenuItem on.click={await Server.people.set_role(person.id, role)}>
          "Make {role.name}"
        </menus.MenuItem>
      }
      if person.is_disabled {
        <menus.MenuItem on.click={await Server.people.set_disabled(person.id, false)}>
          "Enable"
        </menus.MenuItem>
      } else {
        <menus.MenuItem on.click={await disable(person)}>"Disable"</menus.MenuItem>
      }
      if person.is_invited {
        <menus.MenuItem on.click={await Server.people.withdraw(person.id)}>
          "Withdraw invitation"
        </menus.MenuItem>
      }
    }
  </menus.Menu>
}

fn disable(person: Person) {
  detail =
    "They'll be signed out and taken off the crew list. The dates that they've declared are kept."
  if await dialog.confirm(
    "Disable {person.name}?",
    detail: detail,
    accept: "Disable account",
    is_destructive: true,
  ) {
    await Server.people.set_disabled(person.id, true)
  }
}
