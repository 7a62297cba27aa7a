import ./samples { january, ran, sample_night, sample_point }

test "counts are added for each definition apart" {
  night = sample_night(7, "a b b@v2 c", [ran("x", "a b"), ran("y", "a b@v2"), ran("z", "a b@v2")])
  expect night.totals == [3, 1, 2, 0]
  expect night.total(sample_point("b@v2")) == 2
  expect night.total(sample_point("a@v2")) is none
}

test "only an accepted run adds anything, and a failure leaves the night complete" {
  outcome = each(Outcome.all)
  night = sample_night(7, "a", [ran("x", "a", outcome)])
  expect night.runs[0].outcome == outcome
  expect night.totals[0] == if outcome is :accepted { 1 } else { 0 }
  expect night.is_complete() == (outcome is :accepted | :failed)
}

test "the largest counts add up exactly" {
  small = sample_night(7, "a", [ran("x"), ran("y")])
  largest: List<Hit> = [Hit { point: 0, count: u64.max_value() }]
  runs = small.runs.map(run => Run.new(run.attempt, [], :complete(Frozen.of(largest))))
  expect "{merge(january(7), small.catalog, small.models, [], runs).totals[0]}"
    == "36893488147419103230"
}

test "a trimmed night only counts the points that the later one didn't reach" {
  whole = sample_night(5, "a b c", [ran("x", "a b c"), ran("y", "a c"), ran("z", "b", :late)])
  trimmed = trim(whole, sample_night(7, "b a", [ran("x", "a")]))
  expect trimmed.totals == [0, 1, 2]
  expect trimmed.runs.map(run => run.outcome) == [:accepted, :accepted, :late]
}
