// The models and runs that scenes on several topics share.
import server/scenarios { Peers }
import ../fake_farm { Entry, FakeFarm }

with Peers = FakeFarm {}

// `points` is the members of a JSON object.
pub data SampleModel { id: Text, points: Text }

// ## Two nights with most kinds of finding

pub const cpu_model = SampleModel {
  id: "cpu",
  points: `"alu/add": "v1", "alu/carry": "v1", "fpu/nan": "v1"`,
}

pub fn add_two_nights() {
  Peers.define("cpu2", `"alu/add": "v1", "alu/carry": "v1", "fpu/nan": "v2", "fpu/inf": "v1"`)
  Peers.define("dma", `"dma/burst": "v1", "dma/abort": "v1", "dma/idle": "v1"`)
  Peers.define("usb", `"usb/reset": "v1"`)
  Peers.add([
    Entry { day: 27, run: "r1", counts: `"alu/add": 4, "fpu/nan": 1` },
    Entry { day: 27, run: "r2", name: "alu_random", seed: 7, counts: `"alu/carry": 2` },
    Entry { day: 27, run: "r3", name: "dma_mix", seed: 8, model: "dma", counts: `"dma/abort": 1` },
    Entry { day: 27, run: "r4", name: "dma_stop", model: "dma", counts: `"dma/abort": 9` },
    Entry { day: 27, run: "r5", name: "usb_smoke", model: "usb", counts: `"usb/reset": 1` },
    Entry { run: "r6", model: "cpu2", counts: `"alu/add": 5` },
    Entry { run: "r7", name: "alu_random", seed: 9, model: "cpu2", status: :failed },
    Entry { run: "r8", name: "dma_mix", seed: 3, model: "dma", counts: `"dma/burst": 6` },
    Entry { run: "r9", name: "dma_stop", model: "dma", delivery: :late, counts: `"dma/abort": 9` },
  ])
}

pub const report_of_two_nights = """
  Night of 2027-02-28: 4 runs, 2 accepted, 1 failed, 1 late
  Compared with 2027-02-27: 5 runs, 5 accepted
  Score 27.78%, was 83.33%.
  Some results are missing, so this may change.

  New holes that lost their only test (1)
    alu/carry  v1  alu_random failed

  Other new holes (2)
    fpu/inf  v1  it's a new point
    fpu/nan  v2  its definition is new

  Reached before, and in no model now (1)
    usb/reset  v1  usb_smoke had no run scheduled

  Unconfirmed while results are missing (1)
    dma/abort  v1  dma_mix passed with other seeds, so it may be chance; dma_stop couldn't be counted (late)

  Scores
    group   score  reached  holes  exempt
    (all)  27.78%        2      5       0
    alu    50.00%        1      1       0
    dma    33.33%        1      2       0
    fpu     0.00%        0      2       0

  Runs missing from 2027-02-28 (1)
    r9  dma_stop  late

  Short set that reaches every point reached (2)
    smoke    no seed  model cpu2  run r6
    dma_mix  seed 3   model dma   run r8

  """

// ## One test that reaches both of two points, on the 27th and 28th of February

pub const alu_model = SampleModel { id: "cpu", points: `"alu/add": "v1", "alu/carry": "v1"` }

pub const earlier_run = Entry {
  day: 27,
  run: "old",
  name: "t",
  seed: 1,
  counts: `"alu/add": 1, "alu/carry": 1`,
}

pub const later_run = Entry { ..earlier_run, day: 28, run: "new" }

// ## A test that reaches p and another that reaches q, up to the 7th of January

pub const seventh = "--night 2027-01-07"
pub const pq_model = SampleModel { id: "m", points: `"p": "v1", "q": "v1"` }

pub const a_run = Entry { month: 1, day: 7, run: "a7", name: "a", model: "m", counts: `"p": 1` }
pub const b_run = Entry { ..a_run, run: "b7", name: "b", counts: `"q": 1` }

pub fn usual_runs(day: Int) -> List<Entry> {
  [a_run, b_run].map(entry => Entry { ..entry, day, run: "{entry.name}{day}" })
}

// Every kind of call, for the 6th and the 7th.
pub table Call | prefix: Str {
  old_attempts | "/nights/2027-01-06/attempts"
  new_attempts | "/nights/2027-01-07/attempts"
  old_uploads  | "/nights/2027-01-06/uploads"
  new_uploads  | "/nights/2027-01-07/uploads"
  model        | "/models/m"
  old_counts   | "/runs/b6"
  new_counts   | "/runs/b7"
}

pub const html = "<!DOCTYPE html><html><body>Down for maintenance</body></html>"
