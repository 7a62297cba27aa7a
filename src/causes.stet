// Explains a lost point by what has become of the runs that used to reach it.
import ./attempts { Attempt }
import ./nights { Night, Outcome, Run }
import ./traces { Traces }

pub type Fate =
  | not_scheduled
  | ran_on_other_models
  | left_out(Outcome)
  | passed_again  // With the same seed, or none, so the test or the design has changed.
  | passed_with_other_seeds

pub data Cause { fate: Fate, first_test: Text, test_count: Size }

// `causes` has the one that accounts for most tests first.
pub data Explanation { only_test: Text?, causes: List<Cause> }

// Returns an explanation for each traced point, by the past night whose age it has in `ages`. It
// has no causes if that night didn't reach the point.
pub fn explain(traces: Traces, ages: [Size], past: [Night], now: Night) -> List<Explanation> {
  var explanations = List.filled(ages.size, Explanation { only_test: none, causes: [] })
  for age, of_night in List.filled_by(ages.size, at => at).group_by(at => ages[at]) {
    reached_by = traces.reached_by[age]
    schedules = Schedules.of(past[age], now)

    // A run has the same fate for all the points that are in the same models.
    for models, group in of_night.group_by(at => traces.defined_by[at]) {
      var positions = Set<Size>()
      for at in group { positions.extend(reached_by[at]) }
      fates = schedules.fates(positions.keys(), models)
      for at in group {
        explanations[at] = summarize(reached_by[at], past[age].runs, fates)
      }
    }
  }

  explanations
}

fn summarize(positions: [Size], runs: [Run], fates: Map<Size, Fate>) -> Explanation {
  var all_tests = Set<Text>(), causes = List<Cause>()
  for fate, group in positions.group_by(position => fates[position]) {
    var tests = Set<Text>()
    for position in group { tests.add(runs[position].attempt.test_name) }
    causes.push(Cause { fate, first_test: tests.key_at(0), test_count: tests.size })
    all_tests.add_all(tests)
  }

  causes.sort_by(cause => -cause.test_count)
  Explanation { only_test: if all_tests.size == 1 { all_tests.key_at(0) } else { none }, causes }
}

// How many runs had each outcome, by the number of their model.
type Tally = Map<(Size, Outcome), Int>

// Some of one test's later runs. They're counted once, since every lost point may ask about them.
data Reruns { of_any_seed: Tally = Map(), by_seed: Map<u64?, Tally> = Map() }

fn Reruns.add(edit self, run: Run, model: Size) {
  @of_any_seed.increment((model, run.outcome))
  @by_seed.get_or_insert(run.attempt.seed, Map()).increment((model, run.outcome))
}

// A run is matched with the reruns that have its seed, or failing that, with all of them.
fn Reruns.fate(self, seed: u64?, of_any_seed: Outcome, is_matched: fn(Size) -> Bool) -> Fate {
  same_seed = if @by_seed.get(seed) is some(tally) {
    usual_outcome(tally, is_matched)
  } else {
    none
  }

  match same_seed else of_any_seed {
    :accepted => if same_seed is none { :passed_with_other_seeds } else { :passed_again }
    outcome => :left_out(outcome)
  }
}

// What was run on the two nights. A later model's number is its position in `models`.
type Schedules {
  earlier: List<Attempt>,
  fixed_fates: List<Fate?>,          // For each earlier run, unless its fate depends on the point.
  on_new_models: Map<Text, Reruns>,  // For each test, its runs on models that it hadn't run on.
  models: Map<Text, Size>,
  is_missing: List<Bool>,  // By model.
}

fn Schedules.of(before: Night, now: Night) -> Schedules {
  earlier = before.runs.map(run => run.attempt)
  ran_before: Set<(Text, Text)> = Set.of(earlier.map(attempt => (attempt.test_name, attempt.model)))
  var on_same_model = Map<(Text, Text), Reruns>(), on_new_models = Map<Text, Reruns>()
  var models = Map<Text, Size>()
  for run in now.runs {
    model = models.get_or_insert(run.attempt.model, models.size)
    key: (Text, Text) = (run.attempt.test_name, run.attempt.model)
    if ran_before.has(key) {
      on_same_model.get_or_insert(key, Reruns {}).add(run, model)
    } else {
      on_new_models.get_or_insert(run.attempt.test_name, Reruns {}).add(run, model)
    }
  }

  later_tests: Set<Text> = Set.of(now.runs.map(run => run.attempt.test_name))
  fixed_fates = earlier.map(attempt => {
    if on_same_model.get((attempt.test_name, attempt.model)) is some(reruns) {
      of_any_seed = usual_outcome(reruns.of_any_seed, _ => true) else panic("it has a run")
      return reruns.fate(attempt.seed, of_any_seed, _ => true)
    }

    if on_new_models.has(attempt.test_name) { return none }
    if later_tests.has(attempt.test_name) { :ran_on_other_models } else { :not_scheduled }
  })

  missing = Set.of(now.missing_models.map(entry => entry.model))
  is_missing = models.map((id, _) => missing.has(id))
  Schedules { earlier, fixed_fates, on_new_models, models, is_missing }
}

// Returns the fates of the earlier runs at these positions, for a point that's now in `with_point`.
fn Schedules.fates(self, positions: [Size], with_point: [Text]) -> Map<Size, Fate> {
  var fates = Map<Size, Fate>(), moved = List<Size>()
  for at in positions {
    if @fixed_fates[at] is some(fate) { fates[at] = fate } else { moved.push(at) }
  }

  if moved.is_empty() { return fates }
  var has_point = List.filled(@models.size, false)
  for id in with_point { has_point[@models[id]] = true }

  // Many blocks can have a test of one name, so a run on another model only counts if that may be
  // the earlier one, rebuilt.
  for test_name, group in moved.group_by(at => @earlier[at].test_name[..]) {
    reruns = @on_new_models[test_name]
    has_any = reruns.of_any_seed.any(((model, _), _) => has_point[model])
    is_rebuilt = if has_any { has_point[..] } else { @is_missing[..] }
    usual = usual_outcome(reruns.of_any_seed, model => is_rebuilt[model])
    for at in group {
      fates[at] = match usual {
        some(outcome) => reruns.fate(@earlier[at].seed, outcome, model => is_rebuilt[model])
        none => :ran_on_other_models
      }
    }
  }

  fates
}

// Returns the commonest outcome on the matched models, or none if they had no run. Any other
// outcome wins a tie with `accepted`, since it's the one that somebody can act on.
fn usual_outcome(tally: Tally, is_matched: fn(Size) -> Bool) -> Outcome? {
  var counts = [0; Outcome.all.size]
  for (model, outcome), count in tally {
    if is_matched(model) { counts[Int(outcome)] += count }
  }

  usual = try Outcome.all.max_by(outcome => (counts[Int(outcome)], outcome is not :accepted))
  if counts[Int(usual)] > 0 { usual } else { none }
}
