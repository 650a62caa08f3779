// Where a manager sets the weekly limit and the rest of the house rules.
import editing { Draft }
import widgets/toasts
import ../../share/days { Weekday }
import ../../src/building
import ./layout { Field }
import ./shell { Shell }

view SettingsScreen() at "/settings" in Shell {
  live saved = await Server.building.settings()
  live zones = await Server.building.time_zones()
  var draft = Draft.of(@saved)

  <title>"House rules"</title>
  <hgroup><h1>"House rules"</h1><p>"These apply to every booking from now on."</p></hgroup>
  <form
    class="card short-form"
    edits={edit @draft}
    key={1}
    on.submit={
      await Server.building.change_settings(form)
      toasts.show("The house rules have been saved.", kind: :success)
    }
  >
    <Field label="Building's name" value={edit @draft.name} required/>
    <Field
      label="Most noisy days in a week"
      hint="For each home, from Monday to Sunday. If you lower it, days that are already booked stand, and you'll be shown any home that's over."
      type="number"
      value={edit @draft.weekly_limit}
      required
    />
    <fieldset class="choices">
      <legend>"Quiet days, when nobody can book"</legend>
      for day in Weekday.all key day {
        <label>
          <input type="checkbox" value={day} checked={edit @draft.quiet_days}/>{day.title}
        </label>
      }
    </fieldset>
    <div>
      <label>
        "Time zone"
        <select value={edit @draft.time_zone}>
          for zone in @zones { <option value={zone}>{zone}</option> }
        </select>
      </label>
      <small class="hint">
        "The calendars never go back a day. If it's still yesterday in the new zone, they wait for it."
      </small>
    </div>
    <footer><button class="primary">"Save"</button></footer>
  </form>
}
