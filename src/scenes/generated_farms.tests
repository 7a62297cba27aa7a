// The pieces from which scenes on several topics generate their farms.
import server/scenarios { Peers }
import ../attempts { Status }
import ../fake_farm { Delivery, Entry, FakeFarm }

with Peers = FakeFarm {}

// Which run an attempt is at. There are few, so that retries are common.
pub type Slot = a | b | c

// The server doesn't have the model `unknown`.
pub table Design | points: Str {
  core           | "x@v1 y@v1"
  revised        | "x@v2 y@v1"
  extra          | "z@v1"
  unknown        | ""
}

pub fn Design.has(self, point: Str) -> Bool { @points.words().has(point) }

// Returns the members of a JSON object, with a value for each of the design's points.
pub fn Design.members(self, value: fn(Str) -> Text) -> Text {
  @points.words().map(word => "\"{word[..1]}\": {value(word[2..])}").join(", ")
}

pub fn define_designs() {
  for design in [Design.core, :revised, :extra] {
    Peers.define(design.name, design.members(definition => "\"{definition}\""))
  }
}

pub type TestName = t | u
pub data Row { name: TestName, design: Design, has_seed: Bool }

// A job reaches all of its design's points, or none. The scheduler may list it a `second` time.
pub data Job { row: Row, second: Row?, trouble: (Status, Delivery)?, is_idle: Bool }

pub fn Job.condition(self) -> (Status, Delivery) { @trouble else (:passed, :complete) }

pub fn Job.rows(self) -> List<Row> {
  if @second is some(second) { [@row, second] } else { [@row] }
}

pub fn Job.is_accepted(self) -> Bool {
  @condition() is (:passed, :complete)
    and @row.design is not :unknown
    and @rows().all(row => row == @row)
}

pub fn Job.is_missing(self) -> Bool { not @is_accepted() and @condition().0 is not :failed }

pub fn Job.could_reach(self, point: Str) -> Bool { @is_accepted() and @row.design.has(point) }
pub fn Job.reaches(self, point: Str) -> Bool { @could_reach(point) and not @is_idle }

pub fn add_jobs(day: Int, jobs: [Job]) {
  for at, job in jobs {
    (status, delivery) = job.condition()
    for position, row in job.rows() {
      Peers.add([
        Entry {
          day,
          run: "{day}.{at}",
          name: row.name.name,
          seed: if row.has_seed { 0 } else { none },
          model: row.design.name,
          status,
          delivery: if position == 0 { delivery } else { :late },  // There's only one upload.
          counts: row.design.members(_ => if job.is_idle { "0" } else { "1" }),
        },
      ])
    }
  }
}

// Any job at all is possible, but most are sound, so that plenty of losses are chance.
pub type Draw = hit(TestName) | miss(TestName) | odd(Job)
pub type Draws = List<Draw> where it.size <= 4

// A sound job has a seed on the later night alone, so there it passes with another seed.
pub fn jobs_of(draws: [Draw], has_seed: Bool) -> List<Job> {
  draws.map(draw => match draw {
    :hit(name) | :miss(name) => Job {
      row: Row { name, design: :core, has_seed },
      second: none,
      trouble: none,
      is_idle: draw is :miss(_),
    }
    :odd(job) => job
  })
}
