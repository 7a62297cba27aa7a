// Explains a lost point by what has become of the runs that used to reach it.
import ./attempts { Attempt }
import ./nights { Night, Outcome, Run }
import ./traces { Traces }

pub type Fate =
  | not_scheduled
  | ran_on_other_models
  | left_out(Outcome)
  | passed_again  // With the same seed, or none, so the test or the design has changed.
  | passed_with_other_seeds

pub data Cause { fate: Fate, first_test: Text, test_count: Size }

// `causes` has the one that accounts for most tests first.
pub data Explanation { only_test: Text?, causes: List<Cause> }

// Returns an explanation for each traced point, by the past night whose age it has in `ages`. It
// has no causes if that night didn't reach the point.
pub fn explain(traces: Traces, ages: [Size], past: [Night], now: Night) -> List<Explanation> {
  var explanations = List.filled(ages.size, Explanation { only_test: none, causes: [] })
  for age, of_night in List.filled_by(ages.size, at => at).group_by(at => ages[at]) {
    reached_by = traces.reached_by[age]
    matches = Matches.of(past[age], now)

    // A run has the same fate for all the points that are in the same models.
    for models, group in of_night.group_by(at => traces.defined_by[at]) {
      var positions = Set<Size>()
      for at in group { positions.extend(reached_by[at]) }
      fates = matches.fates(positions.keys(), mark_models(models, now))
      for at in group {
        explanations[at] = summarize(reached_by[at], past[age].runs, fates)
      }
    }
  }

  explanations
}

fn summarize(positions: [Size], runs: [Run], fates: Map<Size, Fate>) -> Explanation {
  var all_tests = Set<Text>(), causes = List<Cause>()
  for fate, group in positions.group_by(position => fates[position]) {
    var tests = Set<Text>()
    for position in group { tests.add(runs[position].attempt.test_name) }
    causes.push(Cause { fate, first_test: tests.key_at(0), test_count: tests.size })
    all_tests.add_all(tests)
  }

  causes.sort_by(cause => -cause.test_count)
  Explanation { only_test: if all_tests.size == 1 { all_tests.key_at(0) } else { none }, causes }
}

// ## Matching an earlier run with later ones

// What each earlier run is matched with. Only step 2 of the rule for causes in NOTES.md depends on
// the point, so the others are worked out once, and not once for each lost point.
type Matches { earlier: List<EarlierRun>, on_new_models: Map<Text, RerunsByModel> }

// Each fate is none if that step finds no run.
data EarlierRun {
  test_name: Text,
  seed: u64?,
  on_same_model: Fate?,
  on_missing_models: Fate?,
  is_test_scheduled: Bool,
}

// Returns the fates of the earlier runs at these positions, for a point that's in the models that
// `has_point` marks. This is the rule, step by step.
fn Matches.fates(self, positions: [Size], has_point: [Bool]) -> Map<Size, Fate> {
  var fates = Map<Size, Fate>(), usual_by_test = Map<Text, Outcome?>()
  for at in positions {
    run = @earlier[at]
    fates[at] = run.on_same_model
      else @on_new_models_with_point(run, has_point, edit usual_by_test)
      else run.on_missing_models
      else if run.is_test_scheduled { :ran_on_other_models } else { :not_scheduled }
  }

  fates
}

// Takes the commonest outcome of the matched runs that have the earlier one's seed, and that of all
// the matched runs.
table fate_from(of_same_seed: Outcome?, of_any_seed: Outcome?) -> Fate? {
  some(:accepted) | _               => :passed_again
  some(outcome)   | _               => :left_out(outcome)
  none            | some(:accepted) => :passed_with_other_seeds
  none            | some(outcome)   => :left_out(outcome)
  none            | none            => none
}

fn Matches.of(before: Night, now: Night) -> Matches {
  ran_before: Set<(Text, Text)> =
    Set.of(before.runs.map(run => (run.attempt.test_name, run.attempt.model)))
  var on_same_model = Map<(Text, Text), Reruns>()
  var on_new_models = Map<Text, RerunsByModel>(), on_missing_models = Map<Text, Reruns>()
  for run in now.runs {
    Attempt { test_name, model, .. } = run.attempt
    if ran_before.has((test_name, model)) {
      on_same_model.get_or_insert((test_name, model), Reruns {}).add(run)
    } else if now.models.position(model) is some(position) {
      on_new_models.get_or_insert(test_name, RerunsByModel {}).add(run, position)
    } else {
      on_missing_models.get_or_insert(test_name, Reruns {}).add(run)
    }
  }

  later_tests: Set<Text> = Set.of(now.runs.map(run => run.attempt.test_name))
  earlier = before.runs.map(run => {
    Attempt { test_name, seed, model, .. } = run.attempt
    EarlierRun {
      test_name,
      seed,
      on_same_model: on_same_model.get((test_name, model))?.fate(seed),
      on_missing_models: on_missing_models.get(test_name)?.fate(seed),
      is_test_scheduled: later_tests.has(test_name),
    }
  })

  Matches { earlier, on_new_models }
}

// Many blocks can have a test of one name, so a run on a new model only counts if that may be the
// earlier one, rebuilt. `usual_by_test` remembers what's the same for all of a test's seeds.
fn Matches.on_new_models_with_point(
  self,
  run: EarlierRun,
  has_point: [Bool],
  edit usual_by_test: Map<Text, Outcome?>,
) -> Fate? {
  reruns = try @on_new_models.get(run.test_name)
  of_same_seed = if reruns.by_seed.get(run.seed) is some(counts) {
    commonest_on(counts, has_point)
  } else {
    none
  }

  of_any_seed =
    usual_by_test.get_or_insert_by(run.test_name, () => commonest_on(reruns.of_any_seed, has_point))
  fate_from(of_same_seed, of_any_seed)
}

// Returns whether each of the night's `models` is among these, by its position.
fn mark_models(ids: [Text], night: Night) -> List<Bool> {
  var marks = List.filled(night.models.size, false)
  for id in ids {
    marks[night.models.position(id) else panic("the night has read it")] = true
  }

  marks
}

// ## Counting a test's later runs

// How many runs had each outcome.
type OutcomeCounts = [Int; Outcome.all.size]

const no_runs: OutcomeCounts = [0; Outcome.all.size]

// Any other outcome wins a tie with `accepted`, since it's the one that somebody can act on.
fn commonest(counts: OutcomeCounts) -> Outcome? {
  usual = try Outcome.all.max_by(outcome => (counts[Int(outcome)], outcome is not :accepted))
  if counts[Int(usual)] > 0 { usual } else { none }
}

// Some of one test's later runs.
data Reruns { of_any_seed: OutcomeCounts = no_runs, by_seed: Map<u64?, OutcomeCounts> = Map() }

fn Reruns.add(edit self, run: Run) {
  @of_any_seed[Int(run.outcome)] += 1
  @by_seed.get_or_insert(run.attempt.seed, no_runs)[Int(run.outcome)] += 1
}

fn Reruns.fate(self, seed: u64?) -> Fate? {
  fate_from(commonest(@by_seed.get(seed) else no_runs), commonest(@of_any_seed))
}

// How many runs had each outcome, by their model's position in the later night's `models`.
type CountsByModel = Map<(Size, Outcome), Int>

// Like Reruns, for runs of which a point matches only those on some models.
data RerunsByModel { of_any_seed: CountsByModel = Map(), by_seed: Map<u64?, CountsByModel> = Map() }

fn RerunsByModel.add(edit self, run: Run, model: Size) {
  @of_any_seed.increment((model, run.outcome))
  @by_seed.get_or_insert(run.attempt.seed, Map()).increment((model, run.outcome))
}

fn commonest_on(by_model: CountsByModel, has_point: [Bool]) -> Outcome? {
  var counts = no_runs
  for (model, outcome), count in by_model {
    if has_point[model] { counts[Int(outcome)] += count }
  }

  commonest(counts)
}
