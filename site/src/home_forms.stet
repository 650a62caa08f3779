// The forms in which a manager lays out the building, and adds or edits one home.
import calls
import editing { Draft }
import text_search
import unicode
import widgets/combobox
import widgets/dialog
import ../../src/homes { Details, ListedHome }
import ./layout { Field }

pub view LayOutForm() {
  action lay_out(floors: homes.FloorCount, per_floor: homes.HomesPerFloor) {
    skip if running

    question = "Add {(floors * per_floor).with_noun("home", "homes")}?"
    detail = "Afterward, homes are added and removed one at a time."
    if await dialog.confirm(question, detail: detail, accept: "Add them") {
      await Server.homes.lay_out(floors, per_floor)
    }
  }

  <form class="card short-form" on.submit={lay_out(form)}>
    <h2>"Lay out your building"</h2>
    <p class="muted">
      "Start with a plain block, in which each home adjoins those beside, above and below it. You can then rename homes, and add or remove homes and walls."
    </p>
    <div class="field-row">
      <Field label="Floors" name="floors" type="number" value="4" required/>
      <Field label="Homes on each floor" name="per_floor" type="number" value="3" required/>
    </div>
    <footer><button class="primary">"Lay out"</button></footer>
  </form>
}

pub view NewHomeDialog(all: List<ListedHome>, on.close) {
  var draft = Draft<Details>.blank()

  <dialog.Dialog aria-label="New home" on.close={on.close()}>
    <form
      edits={edit @draft}
      key={1}
      on.submit={
        _ = await Server.homes.add(form)
        on.close()
      }
    >
      <h2>"New home"</h2>
      <HomeFields home={edit @draft} others={all}/>
      <footer>
        <button type="button" on.click={on.close()}>"Close"</button>
        <button class="primary">"Add"</button>
      </footer>
    </form>
  </dialog.Dialog>
}

pub view HomeDialog(home: ListedHome, all: List<ListedHome>, on.close) {
  live decision = calls.deciding_on(home)
  var draft = Draft.of(home.details)

  action remove() {
    skip if running

    if await dialog.confirm("Remove {home.details.name}?", accept: "Remove", is_destructive: true) {
      await Server.homes.remove(@decision.seen)
    }
  }

  <dialog.Dialog aria-label="Edit a home" on.close={on.close()}>
    <form
      edits={edit @draft}
      key={home.id}
      on.submit={
        await Server.homes.change(home.id, form)
        on.close()
      }
    >
      <div class="row">
        <h2>"Home {home.details.name}"</h2>
        <a class="end" href="/homes/{home.id}">"Open its calendar"</a>
      </div>
      <HomeFields home={edit @draft} others={all.filter(other => other.id != home.id)}/>
      <footer>
        <button type="button" class="ghost danger" on.click={remove()}>"Remove home"</button>
        <button type="button" class="end" on.click={on.close()}>"Close"</button>
        <button class="primary">"Save"</button>
      </footer>
    </form>
  </dialog.Dialog>
}

view HomeFields(edit home: Draft<Details>, others: List<ListedHome>) {
  var search = ""
  live options = others.map(other => combobox.Option { value: other.id, label: other.details.name })
  live chosen_ids = @home.neighbors.value() else []

  // Another manager may remove a home that's chosen here. It needs a chip, to be taken off.
  live removed = @chosen_ids
    .filter(id => not others.any(other => other.id == id))
    .map(id => combobox.Option { value: id, label: "Removed home" })

  // Only the homes that were picked are saved, so text that's left in the box stops the form.
  live wall_problem: Text? = if unicode.trim(@search).is_empty() {
    none
  } else {
    "Pick a home from the list, or clear this text."
  }

  <div class="field-row">
    <Field label="Name" value={edit @home.name} required/>
    <Field label="Floor" type="number" value={edit @home.floor} required/>
  </div>
  <div class="labeled">
    <label for="neighbors">"Shares a wall or a floor with"</label>
    <combobox.MultiSelect
      id="neighbors"
      chosen={@options.filter(option => @chosen_ids.has(option.value)) + @removed}
      options={@options.filter(option => text_search.contains(option.label, @search))}
      form-part={edit @home.neighbors}
      form-problem={@wall_problem}
      on.search={@search = value}
      on.change={@home.neighbors.set(value.map(option => option.value))}
    />
  </div>
  <Field
    label="Its own weekly limit"
    hint="For a home that needs more quiet, as with a newborn or a night shift. Leave it blank to use the building's."
    type="number"
    value={edit @home.own_limit}
  />
}
