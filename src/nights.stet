// One night's runs, and the counts that they add up to.
import time
import ./attempts { Attempt, has_each_run_once }
import ./catalog { Catalog, Hit, Point, count_in }

// A run `is_missing` if it has, or may yet have, counts that the night lacks.
pub table Outcome | label: Str        | is_missing: Bool {
  accepted        | "accepted"        | false
  failed          | "failed"          | false
  unfinished      | "unfinished"      | true
  late            | "late"            | true
  partial         | "partial"         | true
  damaged         | "damaged"         | true
  no_model        | "without a model" | true
}

// What came from the results server for one attempt. Hits take most of a night's memory, so a run
// shares them with the download that's kept for the next poll.
pub type Download =
  | complete(Frozen<List<Hit>>)
  | absent
  | partial
  | damaged(reason: Text)
  | no_model

pub type Run {
  pub readonly attempt: Attempt,
  pub readonly rivals: List<Attempt>,  // Rows that give it another test, seed or model.
  pub readonly outcome: Outcome,
  pub readonly hits: Frozen<List<Hit>> = Frozen.of([]),
  pub readonly damage: Text? = none,
}
  // Only a run that passed has anything to add.
  claim if @outcome is :accepted { @attempt.status is :passed } else { @hits.is_empty() }
  // No other trouble passes for a failure, which would keep it from being reported as missing.
  claim (@outcome is :failed) == (@attempt.status is :failed)

pub fn Run.new(take attempt: Attempt, take rivals: List<Attempt>, take download: Download) -> Run {
  claim result.attempt == old attempt and result.rivals == old rivals
  claim (result.outcome is :accepted)
    == (old attempt.status is :passed and old download is :complete(_))
  claim if result.outcome is :accepted { old download is :complete(hits) and result.hits == hits }
  claim if old attempt.status is :passed and old download is :damaged(_) {
    result.outcome is :damaged
  }

  match attempt.status {
    :queued | :running => Run { attempt, rivals, outcome: :unfinished }
    :failed => Run { attempt, rivals, outcome: :failed }
    :passed => match take download {
      :complete(hits) => Run { attempt, rivals, outcome: :accepted, hits }
      :absent => Run { attempt, rivals, outcome: :late }
      :partial => Run { attempt, rivals, outcome: :partial }
      :damaged(reason) => Run { attempt, rivals, outcome: :damaged, damage: reason }
      :no_model => Run { attempt, rivals, outcome: :no_model }
    }
  }
}

// A run is shown by its `attempt`, but may really have been any of its rows.
pub spec fn Run.has_row(self, row: Attempt) -> Bool { row == @attempt or @rivals.has(row) }

pub data MissingModel { model: Text, reason: Text }

pub type Night {
  pub readonly date: time.Date,
  pub readonly catalog: Catalog,
  pub readonly models: Map<Text, List<Size>>,  // The point numbers of each model that was read.
  pub readonly missing_models: List<MissingModel>,
  pub readonly runs: List<Run>,
  pub readonly totals: List<i128>,  // By point number. One run's count can fill a u64.
}
  claim has_each_run_once(@runs.map(run => run.attempt))
  claim @totals.size == @catalog.points.size
  // A point's total is exactly what the runs that passed counted for that point.
  claim every point, total in @totals { total == passed_total(@runs, point) }

spec fn passed_total(runs: [Run], point: Int) -> Int {
  runs.sum(run => if run.attempt.status is :passed { count_in(run.hits, point) } else { 0 })
}

pub fn merge(
  date: time.Date,
  take catalog: Catalog,
  take models: Map<Text, List<Size>>,
  take missing_models: List<MissingModel>,
  take runs: List<Run>,
) -> Night {
  proved require has_each_run_once(runs.map(run => run.attempt))

  claim result.date == date and identical(result.catalog, old catalog)
  claim result.missing_models == old missing_models and result.runs == old runs
  claim identical(result.models, old models)

  var totals = List.filled(catalog.points.size, i128(0))
  for run in runs {
    for hit in run.hits { totals[hit.point] += hit.count }
  }

  Night { date, catalog, models, missing_models, runs, totals }
}

// Returns none if no model of this night has the point.
pub fn Night.total(self, point: Point) -> i128? {
  claim (result is none) == not @catalog.points.has(point)
  claim every number, known in @catalog.points {
    if known == point { result == @totals[number] }
  }

  @totals[try @catalog.number_of(point)]
}

pub spec fn is_reached(night: Night, point: Point) -> Bool {
  night.total(point) is some(total) and total > 0
}

pub fn Night.reaches(self, point: Point) -> Bool {
  claim result == is_reached(self, point)

  @total(point) is some(total) and total > 0
}

pub spec fn reaches_all(night: Night, other: Night) -> Bool {
  every point: Point { not is_reached(other, point) or is_reached(night, point) }
}

pub fn Night.reaches_all_of(self, other: Night) -> Bool {
  claim result == reaches_all(self, other)

  other.catalog.points.all(point => not other.reaches(point) or @reaches(point))
}

// Whether `kept` is just like `whole`, but without its hits on the points that `later` reached.
pub spec fn is_trimmed(kept: Night, whole: Night, later: Night) -> Bool {
  has_runs = kept.runs.size == whole.runs.size and every at, run in whole.runs {
    hits = run.hits.filter(hit => not is_reached_by_number(whole.catalog, hit.point, later))
    kept.runs[at].hits == hits
      and kept.runs[at].attempt == run.attempt
      and kept.runs[at].rivals == run.rivals
      and kept.runs[at].outcome == run.outcome
      and kept.runs[at].damage == run.damage
  }

  has_runs
    and kept.date == whole.date
    and identical(kept.catalog, whole.catalog)
    and identical(kept.models, whole.models)
    and kept.missing_models == whole.missing_models
}

spec fn is_reached_by_number(catalog: Catalog, number: Int, later: Night) -> Bool {
  catalog.points.get(number) is some(point) and is_reached(later, point)
}

pub fn trim(take night: Night, later: Night) -> Night {
  claim is_trimmed(result, old night, later)

  is_still_reached = night.catalog.points.map(point => later.reaches(point))
  runs = night.runs.map(run => {
    Run { ..run, hits: Frozen.of(run.hits.filter(hit => not is_still_reached[hit.point])) }
  })

  merge(night.date, night.catalog, night.models, night.missing_models, runs)
}

// Whether every run has either failed or been counted, and every model was read.
pub spec fn lacks_nothing(night: Night) -> Bool {
  night.missing_models.is_empty() and every run in night.runs { run.outcome is :accepted | :failed }
}

pub fn Night.is_complete(self) -> Bool {
  claim result == lacks_nothing(self)

  @missing_models.is_empty() and not @runs.any(run => run.outcome.is_missing)
}
