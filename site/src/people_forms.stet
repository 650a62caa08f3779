// The dialogs in which a manager invites someone, or says where they live.
import editing { Draft }
import widgets/dialog
import ../../src/homes { ListedHome }
import ../../src/people { Person }
import ../../src/roles { Role }
import ./layout { Field }

pub view InviteDialog(all: List<ListedHome>, is_admin: Bool, on.close) {
  <dialog.Dialog aria-label="Invitation" on.close={on.close()}>
    <form
      on.submit={
        await Server.people.invite(form)
        on.close()
      }
    >
      <h2>"Invite someone"</h2>
      <Field label="Their name" name="name" required autocomplete="off"/>
      <Field label="Their email" name="email" type="email" required autocomplete="off"/>
      <div class="field-row">
        <label>"Their home" <select name="home_id"><HomeOptions all={all}/></select></label>
        <label>
          "Their role"
          <select name="role">
            for role in Role.all.filter(it => is_admin or it is :resident) key role {
              <option value={role}>{role.name}</option>
            }
          </select>
        </label>
      </div>
      if is_admin {
        <small class="hint">"An admin can demote or disable any other admin, including you."</small>
      }
      <footer>
        <button type="button" on.click={on.close()}>"Close"</button>
        <button class="primary">"Invite"</button>
      </footer>
    </form>
  </dialog.Dialog>
}

// If the person has named a home, the form starts with that one.
pub view SetHomeDialog(person: Person, all: List<ListedHome>, on.close) {
  // This doesn't follow their request, or they could swap the home just before Save is pressed.
  var named_id = person.asked_home_id
  var draft = Draft.of(person.home_id).preset((edit new) => {
    if person.asked_for is not none and @named_id is some(id) { new.set(id) }
  })

  <dialog.Dialog aria-label="Someone's home" on.close={on.close()}>
    <form
      edits={edit @draft}
      key={person.id}
      on.submit={
        await Server.people.set_home(person.id, form)
        on.close()
      }
    >
      <h2>"Where does {person.name} live?"</h2>
      <p class="muted">
        "{person.email} will see that home's calendar, and can book and cancel its days."
      </p>
      if person.asked_for is some(name) {
        <p role="status">"They say that they live in {name}."</p>
      }
      <label>"Their home" <select value={edit @draft}><HomeOptions all={all}/></select></label>
      <footer>
        <button type="button" on.click={on.close()}>"Close"</button>
        <button class="primary">"Save"</button>
      </footer>
    </form>
  </dialog.Dialog>
}

view HomeOptions(all: List<ListedHome>) {
  <option value="">"None"</option>
  for home in all { <option value={home.id}>{home.details.name}</option> }
}
