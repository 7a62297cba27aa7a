// Decides whether a result that's missing could explain a finding, which is then unconfirmed.
import ./attempts { Attempt }
import ./catalog { Point }
import ./changes { Change, Kind }
import ./nights { Night }
import ./traces {
  Traces, are_models_that_define, are_runs_that_reached, are_traces_of, model_has, run_reaches,
}

spec fn has_missing_run(night: Night, test_name: Str, model: Str) -> Bool {
  any run in night.runs {
    run.outcome.is_missing and any row: Attempt {
      run.has_row(row) and row.test_name == test_name and row.model == model
    }
  }
}

// Whether a test that reached the point has a missing run now, on a model that may have the point.
// A model that wasn't read may have any point.
spec fn may_yet_be_reached(before: Night, now: Night, point: Point) -> Bool {
  opaque

  any past in before.runs {
    run_reaches(before, past, point) and any model: Text {
      has_missing_run(now, past.attempt.test_name, model)
        and (model_has(now, model, point) or not now.models.has(model))
    }
  }
}

spec fn has_run_without_model(night: Night) -> Bool {
  any run in night.runs {
    run.outcome.is_missing and not night.models.has(run.attempt.model)
  }
}

// `past` begins with the earlier night.
pub spec fn is_unconfirmed(point: Point, kind: Kind, past: [Night], now: Night) -> Bool {
  opaque

  may_be_reached = any night in past { may_yet_be_reached(night, now, point) }
  match kind {
    :lost => may_be_reached
    :dropped => may_be_reached or has_run_without_model(now)
    :redefined | :added => past.size > 0 and not past[0].missing_models.is_empty()
    :exemption_expired => false
  }
}

// Returns whether each change is confirmed.
pub fn confirm(found: [Change], traces: Traces, past: [Night], now: Night) -> List<Bool> {
  proved require past.size > 0
  proved require are_traces_of(traces, found.map(change => change.point), past, now)

  claim result.size == found.size
  claim every at, change in found {
    result[at] == not is_unconfirmed(change.point, change.kind, past, now)
  }

  gaps = Gaps.of(now)
  lacks_model = now.runs.any(run => {
    run.outcome.is_missing and not now.models.has(run.attempt.model)
  })

  // Even with no model missing, a dropped point may be in one that only a run's rival names.
  List.filled_by(found.size, at => match found[at].kind {
    :dropped if lacks_model => false
    :lost | :dropped => not gaps.could_reach_any(traces, at, past)
    :redefined | :added => past[0].missing_models.is_empty()
    :exemption_expired => true
  })
}

// A night's missing runs, by test.
type Gaps { models_by_test: Map<Text, Set<Text>>, tests_without_model: Set<Text> }

spec fn Gaps.has(self, test_name: Str, model: Str) -> Bool {
  @models_by_test.get(test_name) is some(models) and models.has(model)
}

spec fn Gaps.are_those_of(self, night: Night) -> Bool {
  every test_name: Text {
    has_models = every model: Text {
      @has(test_name, model) == has_missing_run(night, test_name, model)
    }

    has_models
      and @tests_without_model.has(test_name)
        == any model: Text { @has(test_name, model) and not night.models.has(model) }
  }
}

fn Gaps.of(night: Night) -> Gaps {
  claim result.are_those_of(night)

  var gaps = Gaps { models_by_test: Map(), tests_without_model: Set() }
  rows = missing_rows(night)
  for at, row in rows {
    invariant every test_name: Text {
      every model: Text {
        gaps.has(test_name, model)
          == any done in rows[..at] { done.test_name == test_name and done.model == model }
      }
    }

    invariant every test_name: Text {
      gaps.tests_without_model.has(test_name) == any done in rows[..at] {
        done.test_name == test_name and not night.models.has(done.model)
      }
    }

    gaps.models_by_test.get_or_insert(row.test_name, Set()).add(row.model)
    if not night.models.has(row.model) { gaps.tests_without_model.add(row.test_name) }
  }

  gaps
}

fn missing_rows(night: Night) -> List<Attempt> {
  claim every row: Attempt {
    result.has(row) == any run in night.runs { run.outcome.is_missing and run.has_row(row) }
  }

  var rows = List<Attempt>()
  for run in night.runs {
    if not run.outcome.is_missing { continue }
    rows.push(run.attempt)
    rows.extend(run.rivals)
  }

  rows
}

// Whether a missing run could reach the traced point at `at`, going by its tests on every night.
fn Gaps.could_reach_any(self, traces: Traces, at: Size, past: [Night]) -> Bool {
  proved require traces.reached_by.size == past.size and at < traces.defined_by.size
  proved require every of_night in traces.reached_by { at < of_night.size }

  claim every now: Night {
    every point: Point {
      if @are_those_of(now)
          and are_models_that_define(traces.defined_by[at], point, now)
          and every age, night in past {
            are_runs_that_reached(traces.reached_by[age][at], point, night)
          } {
        result == any night in past { may_yet_be_reached(night, now, point) }
      }
    }
  }

  with_point = Set.of(traces.defined_by[at])
  for age, night in past {
    if @could_reach(traces.reached_by[age][at], with_point, night) { return true }
  }

  false
}

fn Gaps.could_reach(self, reached_by: [Size], with_point: Set<Text>, before: Night) -> Bool {
  claim every now: Night {
    every point: Point {
      if @are_those_of(now)
          and are_runs_that_reached(reached_by, point, before)
          and every model: Text { with_point.has(model) == model_has(now, model, point) } {
        result == may_yet_be_reached(before, now, point)
      }
    }
  }

  reached_by.any(position => {
    test_name = before.runs[position].attempt.test_name
    models = @models_by_test.get(test_name) else return false
    @tests_without_model.has(test_name) or models.has_any(with_point)
  })
}
