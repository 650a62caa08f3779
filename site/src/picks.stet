// The jobs that are picked for a move. They're kept in the address, each with the revision that was
// picked, so that a reload can't pass off someone else's change as seen.
import ../../share/days { Day }
import ../../src/bookings { Pick }

pub fn move_screen(home_id: Str, picked: [Pick]) -> Href {
  "/homes/{home_id}/move?picked={write(picked)}"
}

pub fn write(picked: [Pick]) -> Text { picked.map(pick => "{pick.day}-{pick.revision}").join("_") }

// Gives each day once, from the earliest.
pub fn read(text: Str) -> List<Pick> {
  found = text.split('_').list().filter_map(part => {
    (day, revision) = part.cut('-')
    some(Pick { day: try Day.of(try day.to_int()), revision: try revision })
  })

  Map.of(found, pick => (pick.day, pick)).values().sorted_by(pick => pick.day)
}

pub fn without(picked: [Pick], day: Day) -> List<Pick> { picked.filter(pick => pick.day != day) }

pub fn toggled(picked: [Pick], pick: Pick) -> List<Pick> {
  if picked.any(it => it.day == pick.day) { without(picked, pick.day) } else { picked + [pick] }
}

test "an address keeps a job that was saved with no revision, and skips what isn't a pick" {
  picked: List<Pick> = [Pick { day: 8, revision: "" }, Pick { day: 9, revision: "0a" }]
  expect read(write(picked)) == picked and read("9-0a_x-1_99999-1_7_8-_9-0a") == picked
}
