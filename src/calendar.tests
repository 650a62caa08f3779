import server/scenarios { anonymous }
import ./account { joined }
import ./bookings { book_march }
import ./homes { laid_out }
import ./main { play }
import ./people { Resident, resident }

with scenarios

// Returns Bo, who lives in the middle of the block and hears three of his neighbors.
fn surrounded() -> Resident {
  manager = laid_out()
  book_march(resident(manager, "ann", "2A"), [1, 3], Work { note: "New shelves" })
  book_march(resident(manager, "cy", "3B"), [3, 9], Work { kind: :sanding, hours: :morning })
  book_march(resident(manager, "di", "1B"), [37], Work { kind: :sawing })
  book_march(resident(manager, "ed", "1C"), [2], Work { kind: :demolition })
  bo = resident(manager, "bo", "2B")
  book_march(bo, [3, 10], Work { kind: :hammering })
  bo
}

test "a calendar has the work of its home and of those that adjoin it, and no other" {
  play(() => {
    bo = surrounded()
    asking = Server.calendar.of_home(bo.home, 0)
    shown = bo.client.send(asking)
    expect shown.jobs.map(job => "{job.home} {job.side.name}")
      == ["2A beside", "2B own", "3B above", "2A beside", "3B above", "2B own"]
    expect shown.weeks.map(week => week.noisy_days) == [2, 1, 0, 0, 0]
    expect joined("mal").send(asking) fails e and e.kind is :forbidden
    expect anonymous().send(asking) fails e and e.kind is :signed_out
  })
}
