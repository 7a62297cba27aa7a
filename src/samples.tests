// Builds small nights for the tests of several modules.
import time
import ./attempts { Attempt, Name, Status }
import ./catalog { Catalog, Hit, Model, Point }
import ./nights { Download, Night, Outcome, Run }

// `reaches` has a word for each point, which the run reaches once.
pub data SampleRun {
  name: Text,
  reaches: Text = "",
  outcome: Outcome = :accepted,
  seed: u64? = none,
}

pub fn ran(
  name: Str,
  reaches: Str = "",
  outcome: Outcome = :accepted,
  seed: u64? = none,
) -> SampleRun {
  SampleRun { name, reaches, outcome, seed }
}

pub fn january(day: Int) -> time.Date { time.Date.of(2027, 1, day) else panic("no such day") }

// Reads "alu/add@v2", or "alu/add" for the definition v1.
pub fn sample_point(word: Str) -> Point {
  (name, definition) = word.cut('@')
  Point { name, definition: definition else "v1" }
}

pub fn sample_night(day: Int, points: Str, samples: [SampleRun]) -> Night {
  var known = Catalog.new(), runs = List<Run>()
  for word in points.words() {
    point = sample_point(word)
    _ = known.add_model(Model { points: Map.of_pairs([(point.name, point.definition)]) })
  }

  for index, sample in samples {
    status: Status = match sample.outcome {
      :failed => :failed
      :unfinished => :running
      else => :passed
    }

    attempt = Attempt {
      run: Name("r{index}"),
      number: 1,
      test_name: Name(sample.name),
      seed: sample.seed,
      model: "m",
      status,
    }

    runs.push(Run.new(attempt, [], sample_download(sample, known)))
  }

  var models = Map<Text, List<Size>>()
  models["m"] = List.filled_by(known.points.size, number => number)
  nights.merge(january(day), known, models, [], runs)
}

fn sample_download(sample: SampleRun, known: Catalog) -> Download {
  match sample.outcome {
    :accepted | :failed | :unfinished => :complete(Frozen.of(sample.reaches.words().map(word => {
      Hit { point: known.number_of(sample_point(word)) else panic("no such point"), count: 1 }
    })))
    :late => :absent
    :partial => :partial
    :damaged => :damaged("it's torn")
    :no_model => :no_model
  }
}
