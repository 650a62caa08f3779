// The fields that describe a day's work, for booking it and for editing it.
import editing { Draft }
import ../../share/work { Hours, Kind, Work }
import ./layout { Field }

pub view WorkFields(edit draft: Draft<Work>) {
  <div class="field-row">
    <label>
      "Work"
      <select value={edit @draft.kind}>
        for kind in Kind.all { <option value={kind.name}>{kind.title}</option> }
      </select>
    </label>
    <label>
      "Hours"
      <select value={edit @draft.hours}>
        for hours in Hours.all { <option value={hours.name}>{hours.title}</option> }
      </select>
    </label>
  </div>
  <Field label="Note for your neighbors" placeholder="Optional" value={edit @draft.note}/>
}
