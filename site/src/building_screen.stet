// The managers' picture of the building.
import icons { Icon }
import ../../src/homes
import ./elevation { Elevation }
import ./home_forms { HomeDialog, LayOutForm, NewHomeDialog }
import ./shell { Shell }

view BuildingScreen() at "/building" in Shell {
  live all = await Server.homes.list()
  var is_adding = false
  var open_id: Text? = none

  <title>"Building"</title>
  <header>
    <hgroup>
      <h1>"The building"</h1>
      <p>"A line joins homes that share a wall or a floor. Choose a home to change it."</p>
    </hgroup>
    <button on.click={@is_adding = true}><Icon name={icons.plus}/>"Add a home"</button>
  </header>
  if @all.is_empty() {
    <LayOutForm/>
  } else {
    <Elevation homes={@all}>
      view tile(home) {
        <button
          class="plain tile"
          aria-label="Edit {home.details.name}"
          on.click={@open_id = home.id}
        >
          <strong>{home.details.name}</strong>
        </button>
      }
    </Elevation>
  }
  if @is_adding {
    <NewHomeDialog all={@all} on.close={@is_adding = false}/>
  }
  if @all.first_where(home => home.id == @open_id) is some(home) {
    <HomeDialog home={home} all={@all} on.close={@open_id = none}/>
  }
}
