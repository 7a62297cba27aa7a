// Explains a lost point by what has become of the runs that used to reach it.
import ./attempts { Attempt }
import ./nights { Night, Outcome, Run }
import ./traces { Traces }

pub type Fate =
  | not_scheduled
  | ran_on_other_models
  | left_out(Outcome)
  | passed_again  // With the same seed, or none, so the test or the design has changed.
  | passed_with_other_seeds

pub data Cause { fate: Fate, first_test: Text, test_count: Size }

// `causes` has the one that accounts for most tests first.
pub data Explanation { only_test: Text?, causes: List<Cause> }

// Returns an explanation for each traced point, by the past night whose age it has in `ages`. It
// has no causes if that night didn't reach the point.
pub fn explain(traces: Traces, ages: [Size], past: [Night], now: Night) -> List<Explanation> {
  var explanations = List.filled(ages.size, Explanation { only_test: none, causes: [] })
  for age, of_night in List.filled_by(ages.size, at => at).group_by(at => ages[at]) {
    reached_by = traces.reached_by[age]
    schedules = Schedules.of(past[age], now)

    // A run has the same fate for all the points that are in the same models.
    for models, group in of_night.group_by(at => traces.defined_by[at]) {
      var positions = Set<Size>()
      for at in group { positions.extend(reached_by[at]) }
      fates = schedules.fates(positions.keys(), Set.of(models))
      for at in group {
        explanations[at] = summarize(reached_by[at], past[age].runs, fates)
      }
    }
  }

  explanations
}

fn summarize(positions: [Size], runs: [Run], fates: Map<Size, Fate>) -> Explanation {
  var all_tests = Set<Text>(), causes = List<Cause>()
  for fate, group in positions.group_by(position => fates[position]) {
    var tests = Set<Text>()
    for position in group { tests.add(runs[position].attempt.test_name) }
    causes.push(Cause { fate, first_test: tests.key_at(0), test_count: tests.size })
    all_tests.add_all(tests)
  }

  causes.sort_by(cause => -cause.test_count)
  Explanation { only_test: if all_tests.size == 1 { all_tests.key_at(0) } else { none }, causes }
}

data LaterRun { seed: u64?, outcome: Outcome }

// What was run on the two nights.
type Schedules {
  earlier: List<Attempt>,
  later: Map<(Text, Text), List<LaterRun>>,  // By test and model.
  new_models: Map<Text, List<Text>>,  // For each later test, the models that it hadn't run on.
  missing_models: Set<Text>,
}

fn Schedules.of(before: Night, now: Night) -> Schedules {
  var later = Map<(Text, Text), List<LaterRun>>(), new_models = Map<Text, List<Text>>()
  for run in now.runs {
    edit runs = later.get_or_insert((run.attempt.test_name, run.attempt.model), [])
    runs.push(LaterRun { seed: run.attempt.seed, outcome: run.outcome })
  }

  earlier = before.runs.map(run => run.attempt)
  ran_before: Set<(Text, Text)> = Set.of(earlier.map(attempt => (attempt.test_name, attempt.model)))
  for (test_name, model), _ in later {
    edit models = new_models.get_or_insert(test_name, [])
    if not ran_before.has((test_name, model)) { models.push(model) }
  }

  missing_models = Set.of(now.missing_models.map(missing => missing.model))
  Schedules { earlier, later, new_models, missing_models }
}

// Returns the fates of the earlier runs at these positions, for a point that's now in `models`.
// A run is matched with its successors that have its seed, or failing that, with all of them.
fn Schedules.fates(self, positions: [Size], models: Set<Text>) -> Map<Size, Fate> {
  var fates = Map<Size, Fate>()
  groups = positions.group_by(at => (@earlier[at].test_name, @earlier[at].model))
  for (test_name, model), group in groups {
    successors = @successors(test_name, model, models)
    if successors.is_empty() {
      fate: Fate = if @new_models.has(test_name) { :ran_on_other_models } else { :not_scheduled }
      for at in group { fates[at] = fate }
      continue
    }

    by_seed = Map.of_pairs(successors
      .group_by(run => run.seed)
      .map((seed, runs) => { (seed, usual_outcome(runs)) }))
    of_any_seed = usual_outcome(successors)
    for at in group {
      fates[at] = fate_of(by_seed.get(@earlier[at].seed), of_any_seed)
    }
  }

  fates
}

// Returns the later runs that took the place of this test on this model. Many blocks can have a
// test of one name, so a run on another model only counts if that may be this one, rebuilt.
fn Schedules.successors(self, test_name: Str, model: Str, with_point: Set<Text>) -> List<LaterRun> {
  if @later.get((test_name, model)) is some(runs) { return runs }

  candidates = @new_models.get(test_name) else return []
  var rebuilt = candidates.filter(candidate => with_point.has(candidate))
  if rebuilt.is_empty() {
    rebuilt = candidates.filter(candidate => @missing_models.has(candidate))
  }

  rebuilt.flat_map(candidate => @later[(test_name, candidate)])
}

fn fate_of(same_seed: Outcome?, any_seed: Outcome) -> Fate {
  match same_seed else any_seed {
    :accepted => if same_seed is none { :passed_with_other_seeds } else { :passed_again }
    outcome => :left_out(outcome)
  }
}

// Returns the commonest outcome. Any other outcome wins a tie with `accepted`, since it's the one
// that somebody can act on.
fn usual_outcome(runs: [LaterRun]) -> Outcome {
  Outcome.all.max_by(outcome => {
    (runs.count(run => run.outcome == outcome), outcome is not :accepted)
  }) else panic("Outcome has cases")
}
