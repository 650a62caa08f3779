// The jobs that are picked for a move. They're kept in the address, each with the revision that was
// picked, so that a reload can't pass off someone else's change as seen.
import ../../share/days { Day }
import ../../src/bookings { Pick }

// It has each day once, from the earliest.
pub type Picked { pub readonly jobs: List<Pick> = [] }

pub fn Picked.new(jobs: [Pick] = []) -> Picked {
  Picked { jobs: Map.of(jobs, job => (job.day, job)).values().sorted_by(job => job.day) }
}

pub fn Picked.days(self) -> List<Day> { @jobs.map(job => job.day) }

pub fn Picked.has(self, day: Day) -> Bool { @jobs.any(job => job.day == day) }

// Puts `job` in the place of that day's, or with none leaves the day out.
pub fn Picked.replacing(self, day: Day, job: Pick?) -> Picked {
  others = @jobs.filter(it => it.day != day)
  Picked(if job is some(new) { others + [new] } else { others })
}

pub fn Picked.toggled(self, job: Pick) -> Picked {
  @replacing(job.day, if @has(job.day) { none } else { some(job) })
}

// ## In the address

pub fn move_screen(home_id: Str, picked: Picked) -> Href { "/homes/{home_id}/move?picked={picked}" }

pub Picked is Shown, FromText {
  fn text(self) -> Text { @jobs.map(job => "{job.day}-{job.revision}").join("_") }

  fn read(text: Str) -> Picked? {
    Picked(text.split('_').list().filter_map(part => {
      (day, revision) = part.cut('-')
      some(Pick { day: try Day.of(try day.to_int()), revision: try revision })
    }))
  }
}

test "an address keeps a job that was saved with no revision, and skips what isn't a pick" {
  jobs: List<Pick> = [Pick { day: 8, revision: "" }, Pick { day: 9, revision: "0a" }]
  expect Picked.read("{Picked(jobs)}")?.jobs == jobs
  expect Picked.read("9-0a_x-1_99999-1_7_8-_9-0a")?.jobs == jobs
}
