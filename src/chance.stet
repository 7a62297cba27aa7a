// Guesses which lost points were only ever reached by luck. README.md gives the rule's limits.
import ./catalog { Point }
import ./causes { Explanation }
import ./changes { Change, Kind }
import ./nights { Night, Run, is_reached }
import ./traces {
  Traces, are_models_that_define, are_runs_that_reached, count_reaching, model_has,
  models_that_define, run_reaches,
}

// A point is rare if fewer runs than this reach it, on average, on a night when any does.
const common_run_count = 10

spec fn is_rare(point: Point, past: [Night]) -> Bool {
  past.sum(night => count_reaching(night.runs, point, night))
    < 10 * past.count(night => is_reached(night, point))
}

spec fn test_reached(night: Night, test_name: Str, point: Point) -> Bool {
  any run in night.runs {
    run.attempt.test_name == test_name and run_reaches(night, run, point)
  }
}

spec fn test_missed(night: Night, test_name: Str, point: Point) -> Bool {
  any run in night.runs {
    run.attempt.test_name == test_name
      and run.outcome is :accepted
      and model_has(night, run.attempt.model, point)
      and not run_reaches(night, run, point)
  }
}

spec fn is_last_reach(age: Int, test_name: Str, point: Point, past: [Night]) -> Bool {
  0 <= age < past.size
    and test_reached(past[age], test_name, point)
    and every newer in 0..age { not test_reached(past[newer], test_name, point) }
}

// A miss after a test's last reach doesn't count, since that may be the loss itself.
spec fn is_missed_by_its_tests(point: Point, past: [Night]) -> Bool {
  every test_name: Text {
    every last in 0..past.size {
      if is_last_reach(last, test_name, point, past) {
        any age in last..past.size { test_missed(past[age], test_name, point) }
      }
    }
  }
}

pub spec fn is_chance(point: Point, kind: Kind, explanation: Explanation, past: [Night]) -> Bool {
  opaque

  kind is :lost
    and is_rare(point, past)
    and is_missed_by_its_tests(point, past)
    and every cause in explanation.causes { cause.fate is :passed_with_other_seeds }
}

// Returns whether each change is chance.
pub fn guess(
  found: [Change],
  explanations: [Explanation],
  traces: Traces,
  past: [Night],
) -> List<Bool> {
  proved require found.all_distinct(change => change.point) and explanations.size == found.size
  proved require traces.has_runs_of(found.map(change => change.point), past)

  claim result.size == found.size
  claim every at, change in found {
    result[at] == is_chance(change.point, change.kind, explanations[at], past)
  }

  points = found.map(change => change.point)
  is_suspect = List.filled_by(found.size, at => {
    found[at].kind is :lost
      and explanations[at].causes.all(cause => cause.fate is :passed_with_other_seeds)
      and has_few_runs(points, at, traces, past)
  })

  steady = steady_tests(points, is_suspect, traces, past)
  List.filled_by(found.size, at => is_suspect[at] and steady[at].is_empty())
}

fn has_few_runs(points: [Point], at: Size, traces: Traces, past: [Night]) -> Bool {
  proved require at < points.size and traces.has_runs_of(points, past)

  claim result == is_rare(points[at], past)

  var run_count = 0
  for age, of_night in traces.reached_by {
    invariant run_count == past[..age].sum(night => count_reaching(night.runs, points[at], night))

    run_count += of_night[at].size
  }

  run_count < common_run_count * past.count(night => night.reaches(points[at]))
}

// Returns, for each suspect point, the tests that reached it and hadn't missed it by then. Each has
// the age of its last reach.
fn steady_tests(
  points: [Point],
  is_suspect: [Bool],
  traces: Traces,
  past: [Night],
) -> List<Map<Text, Size>> {
  proved require points.all_distinct(point => point) and is_suspect.size == points.size
  proved require traces.has_runs_of(points, past)

  claim result.size == points.size and every at, point in points {
    if is_suspect[at] { result[at].is_empty() == is_missed_by_its_tests(point, past) }
  }

  var steady = List.filled_by(points.size, at => {
    if is_suspect[at] { last_reaches(points, at, traces, past) } else { Map<Text, Size>() }
  })

  spec reached = steady
  for age, night in past {
    invariant steady.size == points.size and every at, point in points {
      every test_name: Text {
        steady[at].get(test_name)
          == if reached[at].get(test_name) is some(last)
              and not any done in last..age { test_missed(past[done], test_name, point) } {
                last
              } else {
                none
              }
      }
    }

    drop_tests_that_missed(edit steady, points, traces.reached_by[age], night, age)
  }

  steady
}

// Maps each test that reached the point at `at` to the age of the last night when it did.
fn last_reaches(points: [Point], at: Size, traces: Traces, past: [Night]) -> Map<Text, Size> {
  proved require at < points.size and traces.has_runs_of(points, past)

  claim every test_name, age in result { is_last_reach(age, test_name, points[at], past) }
  claim every test_name: Text {
    result.has(test_name) or every night in past { not test_reached(night, test_name, points[at]) }
  }

  var ages = Map<Text, Size>()
  for age, night in past {
    invariant every test_name, last in ages { is_last_reach(last, test_name, points[at], past) }

    for position in traces.reached_by[age][at] {
      test_name = night.runs[position].attempt.test_name
      if not ages.has(test_name) { ages[test_name] = age }
    }
  }

  ages
}

// A test is kept if this night is after its last reach.
fn drop_tests_that_missed(
  edit steady: List<Map<Text, Size>>,
  points: [Point],
  reached_by: [List<Size>],
  night: Night,
  age: Size,
) {
  proved require points.all_distinct(point => point)
  proved require steady.size == points.size and reached_by.size == points.size
  proved require every at, point in points { are_runs_that_reached(reached_by[at], point, night) }

  claim steady.size == points.size and every at, point in points {
    every test_name: Text {
      steady[at].get(test_name)
        == if (old steady)[at].get(test_name) is some(last)
            and (age < last or not test_missed(night, test_name, point)) {
              last
            } else {
              none
            }
    }
  }

  accepted = accepted_runs(night)
  defined_by = models_that_define(points, night)
  for at, edit tests in steady {
    tests.retain((test_name, last) => {
      age < last or not has_miss(test_name, accepted, defined_by[at], reached_by[at])
    })
  }
}

// The positions of a night's accepted runs, by test and model.
type RunsByTest = Map<(Text, Text), List<Size>>

spec fn are_accepted_runs(accepted: RunsByTest, runs: [Run]) -> Bool {
  every key: (Text, Text) {
    every at: Size {
      (accepted.get(key) is some(positions) and positions.has(at))
        == (runs.get(at) is some(run)
          and run.outcome is :accepted
          and run.attempt.test_name == key.0
          and run.attempt.model == key.1)
    }
  }
}

fn accepted_runs(night: Night) -> RunsByTest {
  claim are_accepted_runs(result, night.runs)

  var accepted: RunsByTest = Map()
  for at, run in night.runs {
    invariant are_accepted_runs(accepted, night.runs[..at])

    if run.outcome is :accepted {
      accepted.get_or_insert((run.attempt.test_name, run.attempt.model), []).push(at)
    }
  }

  accepted
}

fn has_miss(test_name: Str, accepted: RunsByTest, defined_by: [Text], reached_by: [Size]) -> Bool {
  claim every night: Night {
    every point: Point {
      if are_accepted_runs(accepted, night.runs)
          and are_models_that_define(defined_by, point, night)
          and are_runs_that_reached(reached_by, point, night) {
        result == test_missed(night, test_name, point)
      }
    }
  }

  defined_by.any(model => {
    accepted.get((test_name, model)) is some(runs) and runs.any(run => not reached_by.has(run))
  })
}
