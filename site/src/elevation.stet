// The building as seen from the street, with a line between each two homes that adjoin.
import ../../src/homes { ListedHome }

// These are in pixels.
const tile_width = 124
const tile_height = 76
const gap = 28

// Where the middle of a home's tile is.
data Spot { home: ListedHome, x: Int, y: Int }

// Puts the top floor first, and each floor's homes in the order that they're given.
fn arrange(homes: [ListedHome]) -> List<Spot> {
  var floors = Map<Int, List<ListedHome>>()
  for home in homes.sorted_by(it => -it.details.floor) {
    floors.get_or_insert(home.details.floor, []).push(home)
  }

  var spots = List<Spot>()
  for row, floor in floors.values() {
    for column, home in floor {
      x = column * (tile_width + gap) + gap + tile_width / 2
      y = row * (tile_height + gap) + gap + tile_height / 2
      spots.push(Spot { home, x, y })
    }
  }

  spots
}

// Gives each two homes that adjoin once, with the higher or the leftmost first.
fn pairs(spots: [Spot]) -> List<(Spot, Spot)> {
  var places = Map<Text, Int>()
  for i, spot in spots { places[spot.home.id] = i }

  var found = List<(Spot, Spot)>()
  for i, spot in spots {
    for id in spot.home.details.neighbors {
      if places.get(id) is some(j) and i < j { found.push((spot, spots[j])) }
    }
  }

  found
}

// A line to a home that's further off goes round by the gaps, so that no tile hides it.
fn line_between(from: Spot, to: Spot) -> Text {
  (across, down) = ((to.x - from.x).abs(), to.y - from.y)
  if across <= tile_width + gap and down <= tile_height + gap {
    return "M {from.x} {from.y} L {to.x} {to.y}"
  }

  (beside, below, inset) = ((tile_width + gap) / 2, (tile_height + gap) / 2, tile_width / 4)
  last_gap = if down == 0 { to.y + below } else { to.y - below }
  "M {from.x + inset} {from.y} v {below} H {from.x + beside} V {last_gap} H {to.x - inset} V {to.y}"
}

pub view Elevation(homes: List<ListedHome>, tile: view(ListedHome)) {
  live spots = arrange(homes)
  live walls = pairs(@spots)
  live width = (@spots.map(spot => spot.x).max() else 0) + tile_width / 2 + gap
  live height = (@spots.map(spot => spot.y).max() else 0) + tile_height / 2 + gap
  var pointed_id = ""

  <div class="street">
    <div class="elevation" style.width="{@width}px" style.height="{@height}px">
      <svg width={@width} height={@height} role="group" aria-label="Shared walls and floors">
        for (from, to) in @walls key "{from.home.id} {to.home.id}" {
          <path
            d={line_between(from, to)}
            role="img"
            aria-label="{from.home.details.name} adjoins {to.home.details.name}"
            class.lit={@pointed_id == from.home.id or @pointed_id == to.home.id}
          />
        }
      </svg>
      for spot in @spots key spot.home.id {
        <div
          class="spot"
          style.left="{spot.x}px"
          style.top="{spot.y}px"
          style.width="{tile_width}px"
          style.height="{tile_height}px"
          on.pointerenter={@pointed_id = spot.home.id}
          on.pointerleave={@pointed_id = ""}
        >
          tile(spot.home)
        </div>
      }
    </div>
  </div>
}
