// What managers and admins do to other people's accounts. Each can change those of a lower rank,
// and admins can also demote or disable each other. Nobody can change their own, so an admin is
// always left. Where someone lives isn't part of that: any manager sets anyone's, even their own.
//
// Nothing here sets a password or an address, since whoever can do that can sign in as anyone, and
// read what's private to them. People choose their own passwords, by a link that's mailed to them.
import calls { Edit }
import fields
import server/backend { After, Staff, Tx }
import server/members
import server/password_reset
import ./account
import ./account { UserName }
import ./account_mail
import ./homes
import ./roles
import ./roles { Role }
import ./rows { HomeName }
import ./state { database, State }

// If the role went to whoever joined first, a stranger could take over a new server. If no admin
// can sign in, a new ADMIN_EMAIL adds another, who can then disable the old ones.
pub fn add_first_admin() {
  members.add_admin_from_env_with(
    "ADMIN_EMAIL",
    "ADMIN_PASSWORD",
    database,
    Role.admin.rank(),
    (draft, admin) => { draft.state.names.insert(admin.id, "Admin") },
  )
}

pub data Person {
  key id: Text,
  name: Text,
  email: Text,
  role: Role,
  home_id: Text?,
  home: Text,
  asked_for: HomeName?,
  asked_home_id: Text?,  // It's none if no home has that name.
  is_invited: Bool,
  is_disabled: Bool,
  may_change: Bool,
}

pub Person is fields.Fields

export query list(staff: Staff) -> List<Person> {
  db = database.state()
  database.members().list().items.map(member => Person {
    id: member.id,
    name: account.name_of(db, member.id),
    email: member.name,
    role: roles.with_rank(member.role),
    home_id: db.residents.get(member.id),
    home: db.home_name(db.residents.get(member.id) else ""),
    asked_for: db.requests.get(member.id),
    asked_home_id: if db.requests.get(member.id) is some(name) {
      db.home_called(name)
    } else {
      none
    },
    is_invited: member.invited,
    is_disabled: member.disabled,
    may_change: member.role < staff.role
      or (member.role == staff.role and staff.role >= Role.admin.rank() and member.id != staff.id),
  })
}

// Adds a member, and mails them a link. Until they've used it, inviting them again sends a new one.
// Checking the mail settings needs a port, which a transaction can't use. So this returns `After`,
// and Invitation's `save` is the transaction.
export mutation invite(
  _: Staff,
  name: UserName,
  email: Text,
  role: Role,
  home_id: Text? = none,
) -> After<Invitation, ()> {
  account_mail.check_can_send()
  After(Invitation { name, email, role, home_id })
}

data Invitation { name: UserName, email: Text, role: Role, home_id: Text? }

Invitation is backend.Change {
  fn save(self, staff: Staff, edit db: State, edit tx: Tx) {
    if @role is not :resident { roles.check_at_least(staff.role, :admin) }
    member = password_reset.invite(edit tx, @email, members.as_staff(staff), database)
    members.set_role(edit tx, member.id, @role.rank(), members.as_staff(staff), database)
    db.names.put(member.id, @name)
    if @home_id is not none { save_home(edit db, member.id, @home_id) }
  }
}

// Gives someone a home, or takes theirs away. Either one answers their request, if they've made
// one.
export mutation set_home(
  _: Staff,
  edit db: State,
  edit tx: Tx,
  id: Text,
  home: Edit<Text?>,
) -> Text? {
  if tx.members.get(id) is none { fail calls.not_found("That account has been removed.") }
  home_id = home.over(db.residents.get(id))
  save_home(edit db, id, home_id)
  home_id
}

fn save_home(edit db: State, user_id: Str, to: Text?) {
  db.requests.remove(user_id)
  if to is some(home_id) {
    _ = homes.find(db, home_id)
    db.residents.put(user_id, home_id)
  } else {
    db.residents.remove(user_id)
  }
}

// Removes someone who hasn't accepted, which ends their link and frees their address.
export mutation withdraw(staff: Staff, edit db: State, edit tx: Tx, id: Text) {
  members.withdraw_invitation(edit tx, id, members.as_staff(staff), database)
  db.names.remove(id)
  save_home(edit db, id, none)
}

export mutation set_role(staff: Staff, edit _db: State, edit tx: Tx, id: Text, role: Role) {
  roles.check_at_least(staff.role, :admin)
  members.set_role(edit tx, id, role.rank(), members.as_staff(staff), database)
}

// For someone who has left. They're signed out and can't sign in, and their rows stay.
export mutation set_disabled(
  staff: Staff,
  edit db: State,
  edit tx: Tx,
  id: Text,
  is_disabled: Bool,
) {
  if is_disabled {
    members.disable(edit tx, id, members.as_staff(staff), database)
    db.requests.remove(id)
  } else {
    members.enable(edit tx, id, members.as_staff(staff), database)
  }
}
