// Builds small nights for the tests of several modules.
import time
import ./attempts { Attempt, Name, Status }
import ./catalog { Catalog, Hit, Model, Point }
import ./nights { Download, MissingModel, Night, Outcome, Run }

// `reaches` has a word for each point, which the run reaches once.
pub data SampleRun {
  name: Text,
  reaches: Text = "",
  outcome: Outcome = :accepted,
  seed: u64? = none,
  model: Text = "m",
}

pub fn ran(
  name: Str,
  reaches: Str = "",
  outcome: Outcome = :accepted,
  seed: u64? = none,
) -> SampleRun {
  SampleRun { name, reaches, outcome, seed }
}

pub fn january(day: Int) -> time.Date { time.Date.of(2027, 1, day) else panic("no such day") }

// Reads "alu/add@v2", or "alu/add" for the definition v1.
pub fn sample_point(word: Str) -> Point {
  (name, definition) = word.cut('@')
  Point { name, definition: definition else "v1" }
}

// Its one model is m, which has these points.
pub fn sample_night(day: Int, points: Str, samples: [SampleRun]) -> Night {
  night_of_models(day, Map.of_pairs([("m", Text(points))]), samples)
}

// `points` has the points of each model. Any other model that a run names is missing.
pub fn night_of_models(day: Int, points: Map<Text, Text>, samples: [SampleRun]) -> Night {
  var known = Catalog.new(), models = Map<Text, List<Size>>(), runs = List<Run>()
  for id, words in points {
    models[id] = words.words().list().flat_map(word => {
      point = sample_point(word)
      model = Model { points: Map.of_pairs([(point.name, point.definition)]) }
      known.add_model(model).numbers.values()
    })
  }

  for index, sample in samples {
    status: Status = match sample.outcome {
      :failed => :failed
      :unfinished => :running
      else => :passed
    }

    attempt = Attempt {
      run: Name("r{index}"),
      number: 1,
      test_name: Name(sample.name),
      seed: sample.seed,
      model: Name(sample.model),
      status,
    }

    runs.push(Run.new(attempt, [], sample_download(sample, known)))
  }

  named = Set.of(samples.map(sample => sample.model))
  missing = named.filter(id => not models.has(id)).map(id => MissingModel { model: id, reason: "" })
  nights.merge(january(day), known, models, missing, runs)
}

fn sample_download(sample: SampleRun, known: Catalog) -> Download {
  match sample.outcome {
    :accepted | :failed | :unfinished => :complete(Frozen.of(sample.reaches.words().map(word => {
      Hit { point: known.number_of(sample_point(word)) else panic("no such point"), count: 1 }
    })))
    :late => :absent
    :partial => :partial
    :damaged => :damaged("it's torn")
    :no_model => :no_model
  }
}
