// Warns a manager of the homes that are over their limits.
import ../../share/days
import ../../src/overview { Load }

const most_listed = 5

pub view Overloads(loads: List<Load>, children: view()) {
  if loads.is_empty() { return }
  <div class="alert danger stack overloads">
    <b>"Some days were booked before a limit or a wall was changed."</b>
    <ul>
      for load in loads[..min(loads.size, most_listed)] key "{load.home_id} {load.monday}" {
        <li>
          "{load.home} has {load.noisy_days} noisy days in the week of {days.month_and_day(load.monday)}, and its limit is {load.limit}."
        </li>
      }
      if loads.size > most_listed { <li>"And {loads.size - most_listed} more."</li> }
    </ul>
    children()
  </div>
}
