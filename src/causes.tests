import ./samples { SampleRun, night_of_models, ran, sample_night, sample_point }

fn explained(before: [SampleRun], now: [SampleRun]) -> Explanation {
  earlier = sample_night(6, "b a", before)
  later = sample_night(7, "a b", now)
  explain(Traces.of([sample_point("a")], [earlier], later), [0], [earlier], later)[0]
}

fn fate_after(now: [SampleRun]) -> Fate { explained([ran("x", "a", seed: 1)], now).causes[0].fate }

test "a test's fate says whether it ran, and with which seed" {
  expect fate_after([ran("y")]) == :not_scheduled
  expect fate_after([ran("x", seed: 1)]) == :passed_again
  expect fate_after([ran("x", seed: 2)]) == :passed_with_other_seeds

  outcome: Outcome = each(:failed, :unfinished, :late, :partial, :damaged, :no_model)
  expect fate_after([ran("x", "", outcome, seed: each(1, 2))]) == :left_out(outcome)
}

test "the same seed decides, and otherwise most of the test's runs do" {
  failed = ran("x", "", :failed, seed: 2)
  passed = ran("x", seed: 3)
  expect fate_after([failed, failed, ran("x", seed: 1)]) == :passed_again
  expect fate_after([failed, passed, passed]) == :passed_with_other_seeds
  expect fate_after([passed, failed]) == :left_out(:failed)
}

test "several seeds of one test are still the only test, and a run that failed was never one" {
  before = [ran("x", "a", seed: 1), ran("x", "a", seed: 2), ran("y", "a", :failed), ran("z", "b")]
  expect explained(before, []) == Explanation {
    only_test: "x",
    causes: [Cause { fate: :not_scheduled, first_test: "x", test_count: 1 }],
  }
}

test "the cause that accounts for most tests comes first" {
  expect explained([ran("x", "a"), ran("y", "a"), ran("z", "a")], [ran("x")]) == Explanation {
    only_test: none,
    causes: [
      Cause { fate: :not_scheduled, first_test: "y", test_count: 2 },
      Cause { fate: :passed_again, first_test: "x", test_count: 1 },
    ],
  }
}

expect explained([ran("x", "b")], []) == Explanation { only_test: none, causes: [] }

// ## A plain model of the causes

// The server doesn't have the model `unknown`.
table Build | points: Str {
  first     | "a b"
  second    | "a b"
  narrow    | "a"
  other     | "b c"
  unknown   | ""
}

type TestName = x | y
type Seed = u64 where it <= 1
type Trouble = failed | late | partial

// A job reaches all of its build's points, or none.
data Job { name: TestName, build: Build, seed: Seed?, trouble: Trouble?, is_idle: Bool }
type Jobs = List<Job> where it.size <= 12

fn Job.outcome(self) -> Outcome {
  match @trouble {
    none => if @build is :unknown { :no_model } else { :accepted }
    some(trouble) => Outcome.from_name(trouble.name) else panic("it's an outcome")
  }
}

fn Job.sample(self) -> SampleRun {
  SampleRun {
    name: @name.name,
    reaches: if @is_idle { "" } else { @build.points },
    outcome: @outcome(),
    seed: @seed,
    model: @build.name,
  }
}

fn night_of(jobs: [Job]) -> Night {
  builds = jobs.map(job => job.build).filter(build => build is not :unknown)
  points = Map.of(builds, build => (Text(build.name), Text(build.points)))
  night_of_models(7, points, jobs.map(job => job.sample()))
}

// This follows the rule in NOTES.md.
fn fate_in_model(job: Job, point: Str, before: [Job], now: [Job]) -> Fate {
  of_test = now.filter(later => later.name == job.name)
  if of_test.is_empty() { return :not_scheduled }

  on_new_models = of_test.filter(later => {
    not before.any(earlier => earlier.name == job.name and earlier.build == later.build)
  })

  choices = [
    of_test.filter(later => later.build == job.build),
    on_new_models.filter(later => later.build.points.contains(point)),
    on_new_models.filter(later => later.build is :unknown),
  ]

  matched = choices.first_where(jobs => not jobs.is_empty()) else return :ran_on_other_models
  same_seed = matched.filter(later => later.seed == job.seed)
  deciding = if same_seed.is_empty() { matched } else { same_seed }
  var commonest = Outcome.accepted
  for outcome in Outcome.all {
    lead = deciding.count(later => later.outcome() == outcome)
      - deciding.count(later => later.outcome() == commonest)
    if lead > 0 or (lead == 0 and commonest is :accepted) { commonest = outcome }
  }

  if commonest is not :accepted { return :left_out(commonest) }
  if same_seed.is_empty() { :passed_with_other_seeds } else { :passed_again }
}

test "each point's causes match a plain model, however its tests' models changed" (
  before: Jobs,
  now: Jobs,
) {
  names = ["a", "b", "c"]
  (earlier, later) = (night_of(before), night_of(now))
  traces = Traces.of(names.map(name => sample_point(name)), [earlier], later)
  for at, explanation in explain(traces, [0, 0, 0], [earlier], later) {
    var expected = Map<Fate, Set<TestName>>()
    for job in before {
      if job.outcome() is :accepted and not job.is_idle and job.build.points.contains(names[at]) {
        expected.get_or_insert(fate_in_model(job, names[at], before, now), Set()).add(job.name)
      }
    }

    expect Set.of(explanation.causes) == Set.of(expected.map((fate, tests) => {
      Cause { fate, first_test: tests.key_at(0).name, test_count: tests.size }
    }))
  }
}
