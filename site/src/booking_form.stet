// The card beside the planner, which sums up the chosen days and books them.
import editing { Draft }
import router
import widgets/toasts
import ../../share/days { Day }
import ../../share/planner { Planner }
import ../../share/work { Work }
import ../../src/bookings
import ./choice_summary { ChoiceSummary }
import ./work_fields { WorkFields }

pub view BookingForm(home_id: Text, plan: Planner, is_saving: Bool, edit chosen: List<Day>) {
  var draft = Draft<Work>.blank()

  // They come from the address, which can list them in any order, and more than once.
  live in_order = days.in_order(@chosen)
  live count = @in_order.size.with_noun("day", "days")

  <form
    class="card"
    edits={edit @draft}
    key={home_id}
    on.submit={
      done = "You've booked {@count}."
      await Server.bookings.book(home_id, @in_order, form)
      @chosen = []
      toasts.show(done, kind: :success)
      router.push("/homes/{home_id}")
    }
  >
    <h2>"Your booking"</h2>
    <ChoiceSummary plan={plan} is_saving={is_saving} chosen={edit @chosen}/>
    <WorkFields draft={edit @draft}/>
    if @chosen.has(plan.today) {
      <small class="hint">
        "Today has begun, so once it's booked only a manager can cancel it."
      </small>
    }
    <button class="primary" disabled={@chosen.is_empty() or not plan.are_open(@chosen)}>
      if @chosen.is_empty() { "Book" } else { "Book {@count}" }
    </button>
  </form>
}
