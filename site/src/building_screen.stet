// The managers' picture of the building.
import icons { Icon }
import ../../share/days { WeekOffset }
import ../../src/homes
import ../../src/overview { Load }
import ./elevation { Elevation }
import ./home_forms { HomeDialog, LayOutForm, NewHomeDialog }
import ./overloads { Overloads }
import ./shell { Shell }
import ./weeks { Meter, WeekPager }
import ../../src/building

view BuildingScreen(edit week: WeekOffset = 0) at "/building" in Shell {
  live all = await Server.homes.list()
  live shown = await Server.overview.week(@week)
  live rules = await Server.building.settings()
  live over = await Server.overview.overloads()
  live loads = Map.of(@shown.loads, load => (load.home_id, load))
  var is_adding = false
  var open_id: Text? = none

  <title>"Building"</title>
  <header>
    <hgroup>
      <h1>"The building"</h1>
      <p>
        "Each home shows the noisy days that it hears in the week. Lines are shared walls and floors. Choose a home to change it."
      </p>
    </hgroup>
    <button on.click={@is_adding = true}><Icon name={icons.plus}/>"Add a home"</button>
  </header>
  <div class="alert row">
    <span>
      "The limit is {@rules.weekly_limit.with_noun("noisy day", "noisy days")} a week, and the time zone is {@rules.time_zone}."
    </span>
    <a class="end" href="/settings">"Change the house rules"</a>
  </div>
  if @all.is_empty() {
    <LayOutForm/>
  } else {
    <Overloads loads={@over}><a href="/bookings">"Choose what to cancel"</a></Overloads>
    <WeekPager mondays={[@shown.monday]} offset={edit @week}/>
    <Elevation homes={@all}>
      view tile(home) {
        load = @loads.get(home.id) else return
        <Tile load={load} on.open={@open_id = home.id}/>
      }
    </Elevation>
  }
  if @is_adding {
    <NewHomeDialog all={@all} on.close={@is_adding = false}/>
  }
  if @all.first_where(home => home.id == @open_id) is some(home) {
    <HomeDialog home={home} all={@all} on.close={@open_id = none}/>
  }
}

view Tile(load: Load, on.open) {
  <button
    class="plain tile"
    class.noisy={load.noisy_days > 0}
    class.over={load.noisy_days > load.limit}
    class.working={load.work_days > 0}
    aria-label="Edit {load.home}"
    aria-describedby="load-{load.home_id}"
    on.click={on.open()}
  >
    <span class="row">
      <strong>{load.home}</strong>
      if load.work_days > 0 {
        <span class="badge" title="Its own work">
          <Icon name={icons.hammer}/>{load.work_days.with_noun("day", "days")}
        </span>
      }
    </span>
    <span id="load-{load.home_id}"><Meter noisy_days={load.noisy_days} limit={load.limit}/></span>
  </button>
}
