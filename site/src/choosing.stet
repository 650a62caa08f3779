// The days that someone is choosing, for a booking or a move. A screen keeps them in its address,
// and makes one of these for its calendar and its form to share.
import ../../share/days { Day }
import ../../share/planner { Planner }

pub helper day_choice(figures: Planner, listed: List<Day>, is_saving: Bool, on.change: List<Day>) {
  pub live plan = figures

  // An address can list them in any order, and more than once.
  pub live chosen = days.in_order(listed)

  // What's shown has to be what's saved, so a control that would change it is disabled meanwhile.
  pub live is_locked = is_saving

  pub fn toggle(day: Day) {
    on.change(if listed.has(day) { listed.filter(it => it != day) } else { listed + [day] })
  }

  pub fn drop(day: Day) { on.change(listed.filter(it => it != day)) }

  pub fn set(chosen_days: List<Day>) { on.change(chosen_days) }
}
