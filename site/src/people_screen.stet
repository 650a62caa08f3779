// The managers' list of accounts, where they say who lives where.
import avatar { Avatar }
import icons { Icon }
import extra/data_table { DataTable }
import widgets/menus
import ../../src/account
import ../../src/homes
import ../../src/people { Person }
import ../../src/roles { Role }
import ./people_forms { InviteDialog, MoveDialog }
import ./shell { Shell }

view PeopleScreen() at "/people" in Shell {
  live everyone = await Server.people.list()
  live all_homes = await Server.homes.list()
  live me = await Server.account.me()
  live waiting = @everyone.filter(person => person.asked_for is not none and not person.is_disabled)
  var is_inviting = false
  var moving_id: Text? = none

  <title>"People"</title>
  <header>
    <hgroup>
      <h1>"People"</h1><p>"Nobody sees a calendar until you've given them a home."</p>
    </hgroup>
    <button class="primary" on.click={@is_inviting = true}>
      <Icon name={icons.mail}/>"Invite someone"
    </button>
  </header>
  for person in @waiting {
    <div class="alert warning row">
      <p>"{person.name} ({person.email}) says that they live in {person.asked_for else ""}."</p>
      <button
        class="small end"
        aria-label="Review {person.email}"
        on.click={@moving_id = person.id}
      >
        "Review"
      </button>
    </div>
  }
  <PeopleTable everyone={@everyone} is_admin={@me.is_admin} on.move={@moving_id = value}/>
  if @is_inviting {
    <InviteDialog all={@all_homes} is_admin={@me.is_admin} on.close={@is_inviting = false}/>
  }
  if @everyone.first_where(person => person.id == @moving_id) is some(person) {
    <MoveDialog key={person.id} person={person} all={@all_homes} on.close={@moving_id = none}/>
  }
}

view PeopleTable(everyone: List<Person>, is_admin: Bool, on.move: Text) {
  live columns = [
    data_table.column("name", "Name"),
    data_table.column("email", "Email"),
    data_table.column("home", "Home"),
    data_table.column("role", "Role", filter: true),
    data_table.actions_column("Actions"),
  ]
  live table = data_table.table(everyone, person => person.id, @columns, default_sort: "home")

  <DataTable table={@table} label="People">
    view cell(person, field) {
      match field {
        "name" => {
          <span class="row">
            <Avatar name={person.name}/>
            {person.name}
            if person.is_invited { <span class="badge">"invited"</span> }
            if person.is_disabled { <span class="badge danger">"disabled"</span> }
          </span>
        }
        "actions" => <PersonMenu person={person} is_admin={is_admin} on.move={on.move(person.id)}/>
        else => "{@table.cell_text(person, field)}"
      }
    }
  </DataTable>
}

view PersonMenu(person: Person, is_admin: Bool, on.move) {
  <menus.Menu class="ghost icon small" aria-label="Change {person.email}">
    view label() { <Icon name={icons.ellipsis}/> }
    <menus.MenuItem on.click={on.move()}>"Set their home"</menus.MenuItem>
    if person.may_change {
      for role in Role.all.filter(it => is_admin and it != person.role) key role {
        <menus.MenuItem on.click={await Server.people.set_role(person.id, role)}>
          "Make {role.name}"
        </menus.MenuItem>
      }
      <menus.MenuItem
        on.click={await Server.people.set_disabled(person.id, not person.is_disabled)}
      >
        if person.is_disabled { "Enable" } else { "Disable" }
      </menus.MenuItem>
      if person.is_invited {
        <menus.MenuItem on.click={await Server.people.withdraw(person.id)}>
          "Withdraw the invitation"
        </menus.MenuItem>
      }
    }
  </menus.Menu>
}
