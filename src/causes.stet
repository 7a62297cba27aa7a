// Explains a lost point by what has become of the runs that used to reach it.
import ./catalog { Point }
import ./nights { Night, Outcome, Run }

pub type Fate =
  | not_scheduled
  | left_out(Outcome)
  | passed_again  // With the same seed, or none, so the test or the design has changed.
  | passed_with_other_seeds

pub data Cause { fate: Fate, first_test: Text, test_count: Size }

// `causes` has the one that accounts for most tests first.
pub data Explanation { only_test: Text?, causes: List<Cause> }

// Returns an explanation for each point. It has no causes if nothing reached the point before.
pub fn explain(points: [Point], before: Night, now: Night) -> List<Explanation> {
  var reached_by = Map<Size, List<Size>>()
  for point in points {
    if before.catalog.number_of(point) is some(number) { reached_by[number] = [] }
  }

  for position, run in before.runs {
    for hit in run.hits {
      if edit reached_by.get(hit.point) is some(positions) { positions.push(position) }
    }
  }

  fates = fates_of(before.runs, now.runs)
  points.map(point => match before.catalog.number_of(point) {
    some(number) => summarize(reached_by[number], before.runs, fates)
    none => Explanation { only_test: none, causes: [] }
  })
}

fn summarize(positions: [Size], runs: [Run], fates: [Fate]) -> Explanation {
  var all_tests = Set<Text>(), causes = List<Cause>()
  for fate, group in positions.group_by(position => fates[position]) {
    var tests = Set<Text>()
    for position in group { tests.add(runs[position].attempt.test_name) }
    causes.push(Cause { fate, first_test: tests.key_at(0), test_count: tests.size })
    all_tests.add_all(tests)
  }

  causes.sort_by(cause => -cause.test_count)
  Explanation { only_test: if all_tests.size == 1 { all_tests.key_at(0) } else { none }, causes }
}

// A run is matched with the later runs of its test and seed, or failing that, of its test.
fn fates_of(earlier: [Run], later: [Run]) -> List<Fate> {
  by_seed = usual_outcomes(later, run => (run.attempt.test_name, run.attempt.seed))
  by_test = usual_outcomes(later, run => run.attempt.test_name)
  earlier.map(run => {
    attempt = run.attempt
    fate_of(by_seed.get((attempt.test_name, attempt.seed)), by_test.get(attempt.test_name))
  })
}

fn fate_of(same_seed: Outcome?, any_seed: Outcome?) -> Fate {
  match same_seed else any_seed {
    none => :not_scheduled
    some(:accepted) => if same_seed is none { :passed_with_other_seeds } else { :passed_again }
    some(outcome) => :left_out(outcome)
  }
}

// Returns the commonest outcome of the runs with each key. Any other outcome wins a tie with
// `accepted`, since it's the one that somebody can act on.
fn usual_outcomes<K: Key + Copy + Owned>(runs: [Run], key: fn(Run) -> K) -> Map<K, Outcome> {
  var groups = Map<K, List<Outcome>>(), usual = Map<K, Outcome>()
  for run in runs { groups.get_or_insert(key(run), []).push(run.outcome) }
  for group, outcomes in groups {
    usual[group] = Outcome.all.max_by(outcome => {
      (outcomes.count(other => other == outcome), outcome is not :accepted)
    }) else panic("Outcome has cases")
  }

  usual
}
