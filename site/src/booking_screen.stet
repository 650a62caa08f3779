// Where a resident chooses days, and sees what each would mean for the neighbors.
import ../../share/days { Day, WeekOffset }
import ../../src/bookings
import ../../src/planning
import ./booking_form { BookingForm }
import ./choosing
import ./day_chooser { DayChooser }
import ./shell { Shell }

// The chosen days are in the address, so that they outlast a reload or a look at another screen.
view BookingScreen(
  home_id: Text,
  edit week: WeekOffset = 0,
  edit chosen: List<Day> = [],
) at "/homes/{home_id}/book" in Shell {
  live plan = await Server.planning.for_home(home_id)
  live saving = Server.bookings.book.pending_for(home_id)
  live choice = choosing.day_choice(@plan, @chosen, @saving is not none, on.change: @chosen = value)

  // The controls are disabled during a save, but the link to "Book days" changes the address too.
  task keep_days_being_saved {
    restart on @chosen

    if @saving is some(sent) { @chosen = sent.chosen }
  }

  <title>"Book days for {@plan.home}"</title>
  <hgroup>
    <h1>"Book noisy days for {@plan.home}"</h1>
    <p>"A day that a neighbor hears work on anyway takes nothing more from their week."</p>
  </hgroup>
  <div class="planner">
    <DayChooser choice={@choice} week={edit @week}/>
    <BookingForm home_id={home_id} choice={@choice}/>
  </div>
}
