// The managers' list of accounts, where they say who lives where.
import avatar { Avatar }
import fields
import icons { Icon }
import extra/data_table { DataTable }
import widgets/menus
import ../../src/account
import ../../src/homes
import ../../src/people { Person }
import ../../src/roles { Role }
import ./people_forms { InviteDialog, SetHomeDialog }
import ./shell { Shell }

view PeopleScreen() at "/people" in Shell {
  live everyone = await Server.people.list()
  live all_homes = await Server.homes.list()
  live me = await Server.account.me()
  live waiting = @everyone.filter(person => person.asked_for is not none and not person.is_disabled)
  var is_inviting = false
  var open_id: Text? = none  // the person whose home is being set

  <title>"People"</title>
  <header>
    <hgroup>
      <h1>"People"</h1><p>"Nobody sees a calendar until you've given them a home."</p>
    </hgroup>
    <button class="primary" on.click={@is_inviting = true}>
      <Icon name={icons.mail}/>"Invite someone"
    </button>
  </header>
  for person in @waiting {
    <div class="alert warning row">
      <p>"{person.name} ({person.email}) says that they live in {person.asked_for else ""}."</p>
      <button class="small end" aria-label="Review {person.email}" on.click={@open_id = person.id}>
        "Review"
      </button>
    </div>
  }
  <PeopleTable everyone={@everyone} is_admin={@me.is_admin} on.set_home={@open_id = value}/>
  if @is_inviting {
    <InviteDialog all={@all_homes} is_admin={@me.is_admin} on.close={@is_inviting = false}/>
  }
  if @everyone.first_where(person => person.id == @open_id) is some(person) {
    <SetHomeDialog key={person.id} person={person} all={@all_homes} on.close={@open_id = none}/>
  }
}

// The table searches a row's fields, so any words that a cell adds have to be one of those.
data Row { person: Person, badges: List<Badge> }
type Badge = invited | disabled

Row is fields.Fields

fn Row.new(person: Person) -> Row {
  var badges = List<Badge>()
  if person.is_invited { badges.push(:invited) }
  if person.is_disabled { badges.push(:disabled) }
  Row { person, badges }
}

view PeopleTable(everyone: List<Person>, is_admin: Bool, on.set_home: Text) {
  live columns = [
    data_table.column("person.name", "Name", also_shows: ["badges"]),
    data_table.column("person.email", "Email"),
    data_table.column("person.home", "Home"),
    data_table.column("person.role", "Role", filter: true),
    data_table.actions_column("Actions"),
  ]
  live rows = everyone.map(person => Row(person))
  live table = data_table.table(@rows, row => row.person.id, @columns, default_sort: "person.home")

  <DataTable table={@table} label="People">
    view cell(row, field) {
      person = row.person
      match field {
        "person.name" => {
          <span class="row">
            <Avatar name={person.name}/>
            {person.name}
            for badge in row.badges key badge {
              <span class="badge" class.danger={badge is :disabled}>{badge.name}</span>
            }
          </span>
        }
        "actions" => <PersonMenu
          person={person}
          is_admin={is_admin}
          on.set_home={on.set_home(person.id)}
        />
        else => "{@table.cell_text(row, field)}"
      }
    }
  </DataTable>
}

view PersonMenu(person: Person, is_admin: Bool, on.set_home) {
  <menus.Menu class="ghost icon small" aria-label="Change {person.email}">
    view label() { <Icon name={icons.ellipsis}/> }
    <menus.MenuItem on.click={on.set_home()}>"Set their home"</menus.MenuItem>
    if person.may_change {
      for role in Role.all.filter(it => is_admin and it != person.role) key role {
        <menus.MenuItem on.click={await Server.people.set_role(person.id, role)}>
          "Make {role.name}"
        </menus.MenuItem>
      }
      <menus.MenuItem
        on.click={await Server.people.set_disabled(person.id, not person.is_disabled)}
      >
        if person.is_disabled { "Enable" } else { "Disable" }
      </menus.MenuItem>
      if person.is_invited {
        <menus.MenuItem on.click={await Server.people.withdraw(person.id)}>
          "Withdraw the invitation"
        </menus.MenuItem>
      }
    }
  </menus.Menu>
}
