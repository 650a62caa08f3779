// The managers' picture of the building.
import ./shell { Shell }
import ../../src/homes

view BuildingScreen() at "/building" in Shell {
  live homes = await Server.homes.list()

  <title>"Building"</title>
  <h1>"Building"</h1>
  <ul class="list">
    for home in @homes { <li>{home.details.name}</li> }
  </ul>
}
