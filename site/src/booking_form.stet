// The card beside the planner, which sums up the chosen days and books them.
import editing { Draft }
import router
import widgets/toasts
import ../../share/work { Work }
import ../../src/bookings
import ./choice_summary { ChoiceSummary }
import ./choosing { day_choice }
import ./work_fields { WorkFields }

pub view BookingForm(home_id: Text, choice: day_choice) {
  var draft = Draft<Work>.blank()
  live count = choice.chosen.size.with_noun("day", "days")

  <form
    class="card"
    edits={edit @draft}
    key={home_id}
    on.submit={
      done = "You've booked {@count}."
      await Server.bookings.book(home_id, choice.chosen, form)
      choice.set([])
      toasts.show(done, kind: :success)
      router.push("/homes/{home_id}")
    }
  >
    <h2>"Your booking"</h2>
    <ChoiceSummary choice={choice}/>
    <WorkFields draft={edit @draft}/>
    if choice.chosen.has(choice.plan.today) {
      <small class="hint">
        "Today has begun, so once it's booked only a manager can cancel it."
      </small>
    }
    <button
      class="primary"
      disabled={choice.chosen.is_empty() or not choice.plan.are_open(choice.chosen)}
    >
      if choice.chosen.is_empty() { "Book" } else { "Book {@count}" }
    </button>
  </form>
}
