// The managers' list of all the work that's coming, where they can cancel a day or start a move.
import calls
import fields
import router
import extra/data_table { DataTable }
import widgets/dialog
import ../../share/days
import ../../src/bookings { Pick }
import ../../src/cancellations
import ../../src/overview { ListedBooking }
import ./layout { Field }
import ./overloads { Overloads }
import ./picks { Picked }
import ./shell { Shell }

fn id_of(row: ListedBooking) -> Text { "{row.booked.home_id} {row.booked.day}" }

view AllBookingsScreen() at "/bookings" in Shell {
  live upcoming = await Server.overview.upcoming()
  live over = await Server.overview.overloads()
  var canceling_id: Text? = none
  live canceling = @upcoming.first_where(row => id_of(row) == @canceling_id)

  // If that day is booked again, the new booking has the same id.
  task forget_canceled {
    run while @canceling_id is not none and @canceling is none

    @canceling_id = none
  }

  <title>"Bookings"</title>
  <hgroup><h1>"Bookings"</h1><p>"All the work in the building, from today on."</p></hgroup>
  <Overloads loads={@over}>
    <p>
      "A home only gets a day back once every job that it hears then is canceled, before that day begins."
    </p>
  </Overloads>
  <BookingTable upcoming={@upcoming} on.cancel={@canceling_id = value}/>
  if @canceling is some(row) {
    <CancelDialog row={row} on.close={@canceling_id = none}/>
  }
}

// The table searches a row's fields, so any words that a cell adds have to be one of those.
data Row { listed: ListedBooking, day: Text, kind: Text, details: Text, warning: Text }

Row is fields.Fields

fn Row.new(listed: ListedBooking) -> Row {
  Row {
    listed,
    day: days.label(listed.booked.day),
    kind: listed.booked.work.kind.title,
    details: listed.booked.work.details(),
    warning: if listed.too_much_for.is_empty() {
      ""
    } else {
      "Over the limit: {listed.too_much_for}"
    },
  }
}

view BookingTable(upcoming: List<ListedBooking>, on.cancel: Text) {
  live columns = [
    data_table.column("listed.date", "Day", also_shows: ["day"]),
    data_table.column("listed.home", "Home", filter: true),
    data_table.column("listed.booked.work.kind", "Work", cell_class: "wrap", also_shows: [
      "kind", "details",
    ]),
    data_table.column("listed.booker", "Booked by"),
    data_table.column("listed.heard_by", "Heard by", cell_class: "wrap", also_shows: ["warning"]),
    data_table.actions_column("Actions", width: 160),
  ]
  live rows = upcoming.map(listed => Row(listed))
  live table =
    data_table.table(@rows, row => id_of(row.listed), @columns, default_sort: "listed.date")

  <DataTable table={@table} label="Bookings" empty="No work is booked.">
    view cell(row, field) {
      listed = row.listed
      match field {
        "listed.date" => "{row.day}"
        "listed.home" => <a href="/homes/{listed.booked.home_id}">{listed.home}</a>
        "listed.booked.work.kind" => <div>
          {row.kind}<small class="detail">{row.details}</small>
        </div>
        "listed.heard_by" => {
          <div>
            {listed.heard_by}
            if not row.warning.is_empty() { <small class="detail danger">{row.warning}</small> }
          </div>
        }
        "actions" => {
          pick = Pick { day: listed.booked.day, revision: listed.revision }
          <div class="row row-actions">
            if not listed.is_today {
              <button
                class="small"
                aria-label="Move {listed.home} on {row.day}"
                on.click={router.push(picks.move_screen(listed.booked.home_id, Picked([pick])))}
              >
                "Move"
              </button>
            }
            <button
              class="small"
              aria-label="Cancel {listed.home} on {row.day}"
              on.click={on.cancel(id_of(listed))}
            >
              "Cancel"
            </button>
          </div>
        }
        else => "{@table.cell_text(row, field)}"
      }
    }
  </DataTable>
}

view CancelDialog(row: ListedBooking, on.close) {
  live decision = calls.deciding_on(row.booked)

  <dialog.Dialog aria-label="Cancel a day" on.close={on.close()}>
    <form
      on.submit={
        await Server.cancellations.overrule(@decision.seen, form)
        await on.close()
      }
    >
      <h2>"Cancel {row.home}'s work on {days.label(row.booked.day)}?"</h2>
      if row.is_today {
        <p class="alert warning">
          "This stops the work, but today will stay counted as a noisy day for the adjoining homes, even if it was booked by mistake."
        </p>
      }
      <Field
        label="Reason"
        hint="Everyone who lives in {row.home} will be told."
        name="reason"
        required
        autofocus
      />
      <footer>
        <button type="button" on.click={on.close()}>"Keep it"</button>
        <button class="danger">"Cancel the day"</button>
      </footer>
    </form>
  </dialog.Dialog>
}
