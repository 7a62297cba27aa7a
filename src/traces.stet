// Finds the runs that used to reach some points, and the models that have those points now.
import ./catalog { Point }
import ./nights { Night, Run }

// `reached_by[age][at]` holds positions in the runs of the past night of that age, and
// `defined_by[at]` holds models of the later night. Both are for the point at `at`.
pub data Traces { reached_by: List<List<List<Size>>>, defined_by: List<List<Text>> }

pub spec fn run_reaches(night: Night, run: Run, point: Point) -> Bool {
  any hit in run.hits { night.catalog.number_of(point) == hit.point }
}

pub spec fn model_has(night: Night, model: Str, point: Point) -> Bool {
  night.models.get(model) is some(numbers)
    and any number in numbers { night.catalog.number_of(point) == number }
}

pub spec fn count_reaching(runs: [Run], point: Point, night: Night) -> Int {
  runs.count(run => run_reaches(night, run, point))
}

pub spec fn are_runs_that_reached(positions: [Size], point: Point, night: Night) -> Bool {
  are_right = every position in positions {
    position < night.runs.size and run_reaches(night, night.runs[position], point)
  }

  are_right and every position, run in night.runs {
    if run_reaches(night, run, point) { positions.has(position) }
  }
}

pub spec fn are_models_that_define(models: [Text], point: Point, night: Night) -> Bool {
  every model: Text { models.has(model) == model_has(night, model, point) }
}

pub spec fn Traces.has_runs_of(self, points: [Point], past: [Night]) -> Bool {
  @reached_by.size == past.size and every age, night in past {
    @reached_by[age].size == points.size and every at, point in points {
      are_runs_that_reached(@reached_by[age][at], point, night)
        and @reached_by[age][at].size == count_reaching(night.runs, point, night)
    }
  }
}

pub spec fn are_traces_of(traces: Traces, points: [Point], past: [Night], now: Night) -> Bool {
  traces.has_runs_of(points, past)
    and traces.defined_by.size == points.size
    and every at, point in points { are_models_that_define(traces.defined_by[at], point, now) }
}

pub fn Traces.of(points: [Point], past: [Night], now: Night) -> Traces {
  proved require points.all_distinct(point => point)

  claim are_traces_of(result, points, past, now)

  Traces {
    reached_by: past.map(night => runs_that_reached(points, night)),
    defined_by: models_that_define(points, now),
  }
}

fn runs_that_reached(points: [Point], night: Night) -> List<List<Size>> {
  proved require points.all_distinct(point => point)

  claim result.size == points.size
  claim every at, point in points { are_runs_that_reached(result[at], point, night) }
  claim every at, point in points { result[at].size == count_reaching(night.runs, point, night) }

  places = places_by_number(points, night)
  var found = List.filled(points.size, List<Size>())
  for position, run in night.runs {
    invariant found.size == points.size and every at, point in points {
      found[at].size == count_reaching(night.runs[..position], point, night) and every done: Size {
        found[at].has(done) == (done < position and run_reaches(night, night.runs[done], point))
      }
    }

    spec earlier = found
    for done, hit in run.hits {
      invariant found.size == points.size and every at, point in points {
        is_seen = any seen in run.hits[..done] { night.catalog.number_of(point) == seen.point }
        found[at] == if is_seen { earlier[at] + [position] } else { earlier[at] }
      }

      if places.get(hit.point) is some(at) and found[at].last() != position {
        found[at].push(position)
      }
    }
  }

  found
}

pub fn models_that_define(points: [Point], night: Night) -> List<List<Text>> {
  proved require points.all_distinct(point => point)

  claim result.size == points.size
  claim every at, point in points { are_models_that_define(result[at], point, night) }

  places = places_by_number(points, night)
  var found = List.filled(points.size, List<Text>())
  for model, numbers in night.models {
    invariant found.size == points.size and every at, point in points {
      every id: Text {
        found[at].has(id) == (model_has(night, id, point) and not _rest.has(id))
      }
    }

    spec earlier = found
    for done, number in numbers {
      invariant found.size == points.size and every at, point in points {
        is_seen = any seen in numbers[..done] { night.catalog.number_of(point) == seen }
        every id: Text {
          found[at].has(id) == (earlier[at].has(id) or (id == model and is_seen))
        }
      }

      if places.get(number) is some(at) { found[at].push(model) }
    }
  }

  found
}

// Maps the night's number for each of the points to its position in `points`.
fn places_by_number(points: [Point], night: Night) -> Map<Size, Size> {
  proved require points.all_distinct(point => point)

  claim every number, at in result {
    at < points.size and night.catalog.number_of(points[at]) == number
  }

  claim every at, point in points {
    if night.catalog.number_of(point) is some(number) { result.get(number) == at }
  }

  var places = Map<Size, Size>()
  for at, point in points {
    if night.catalog.number_of(point) is some(number) { places[number] = at }
  }

  places
}
