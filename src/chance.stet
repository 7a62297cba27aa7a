// Guesses which lost points were only ever reached by luck. README.md gives the rule's limits.
import ./catalog { Point }
import ./causes { Explanation }
import ./changes { Change, Kind }
import ./nights { Night, is_reached }
import ./traces {
  Traces, are_models_that_define, are_runs_that_reached, are_traces_of, model_has,
  models_that_define, run_reaches,
}

// A point is rare if fewer runs than this reach it, on average, on a night when any does.
const common_run_count = 10

spec fn is_rare(point: Point, past: [Night]) -> Bool {
  past.sum(night => night.runs.count(run => run_reaches(night, run, point)))
    < 10 * past.count(night => is_reached(night, point))
}

spec fn test_reached(night: Night, test_name: Str, point: Point) -> Bool {
  any run in night.runs {
    run.attempt.test_name == test_name and run_reaches(night, run, point)
  }
}

spec fn test_missed(night: Night, test_name: Str, point: Point) -> Bool {
  any run in night.runs {
    run.attempt.test_name == test_name
      and run.outcome is :accepted
      and model_has(night, run.attempt.model, point)
      and not run_reaches(night, run, point)
  }
}

spec fn is_last_reach(age: Int, test_name: Str, point: Point, past: [Night]) -> Bool {
  0 <= age < past.size
    and test_reached(past[age], test_name, point)
    and every newer in 0..age { not test_reached(past[newer], test_name, point) }
}

// A miss after a test's last reach doesn't count, since that may be the loss itself.
spec fn is_missed_by_its_tests(point: Point, past: [Night]) -> Bool {
  every test_name: Text {
    every last in 0..past.size {
      if is_last_reach(last, test_name, point, past) {
        any age in last..past.size { test_missed(past[age], test_name, point) }
      }
    }
  }
}

pub spec fn is_chance(point: Point, kind: Kind, explanation: Explanation, past: [Night]) -> Bool {
  opaque

  kind is :lost
    and is_rare(point, past)
    and is_missed_by_its_tests(point, past)
    and every cause in explanation.causes { cause.fate is :passed_with_other_seeds }
}

// Returns whether each change is chance.
pub fn guess(
  found: [Change],
  explanations: [Explanation],
  traces: Traces,
  past: [Night],
) -> List<Bool> {
  proved require found.all_distinct(change => change.point) and explanations.size == found.size
  proved require traces.has_runs_of(found.map(change => change.point), past)

  claim result.size == found.size
  claim every at, change in found {
    result[at] == is_chance(change.point, change.kind, explanations[at], past)
  }

  points = found.map(change => change.point)
  may_be_chance = List.filled_by(found.size, at => {
    found[at].kind is :lost
      and explanations[at].causes.all(cause => cause.fate is :passed_with_other_seeds)
      and has_few_runs(points[at], at, traces, past)
  })

  // For each point, the tests that haven't been seen to miss it, with the age of their last reach.
  var steady = List.filled_by(found.size, at => {
    if may_be_chance[at] { last_reaches(at, traces, past) } else { Map<Text, Size>() }
  })

  for age, night in past {
    accepted = AcceptedRuns.of(night)
    defined_by = models_that_define(points, night)
    for at, edit tests in steady {
      tests.retain((test_name, last) => {
        age < last or not accepted.has_miss(test_name, defined_by[at], traces.reached_by[age][at])
      })
    }
  }

  List.filled_by(found.size, at => may_be_chance[at] and steady[at].is_empty())
}

fn has_few_runs(point: Point, at: Size, traces: Traces, past: [Night]) -> Bool {
  run_count = traces.reached_by.sum(of_night => of_night[at].size)
  run_count < common_run_count * past.count(night => night.reaches(point))
}

// Maps each test that reached the traced point at `at` to the age of the last night when it did.
fn last_reaches(at: Size, traces: Traces, past: [Night]) -> Map<Text, Size> {
  var ages = Map<Text, Size>()
  for age, night in reverse past {
    for position in traces.reached_by[age][at] {
      ages[night.runs[position].attempt.test_name] = age
    }
  }

  ages
}

// The positions of a night's accepted runs, by test and model.
type AcceptedRuns { positions: Map<(Text, Text), List<Size>> }

fn AcceptedRuns.of(night: Night) -> AcceptedRuns {
  var positions = Map<(Text, Text), List<Size>>()
  for position, run in night.runs {
    if run.outcome is :accepted {
      positions.get_or_insert((run.attempt.test_name, run.attempt.model), []).push(position)
    }
  }

  AcceptedRuns { positions }
}

fn AcceptedRuns.has_miss(self, test_name: Str, defined_by: [Text], reached_by: [Size]) -> Bool {
  defined_by.any(model => {
    @positions.get((test_name, model)) is some(runs) and runs.any(run => not reached_by.has(run))
  })
}
