import ./samples { SampleRun, ran, sample_night, sample_point }

fn explained(before: [SampleRun], now: [SampleRun]) -> Explanation {
  earlier = sample_night(6, "b a", before)
  later = sample_night(7, "a b", now)
  explain(Traces.of([sample_point("a")], [earlier], later), [0], [earlier], later)[0]
}

fn fate_after(now: [SampleRun]) -> Fate { explained([ran("x", "a", seed: 1)], now).causes[0].fate }

test "a test's fate says whether it ran, and with which seed" {
  expect fate_after([ran("y")]) == :not_scheduled
  expect fate_after([ran("x", seed: 1)]) == :passed_again
  expect fate_after([ran("x", seed: 2)]) == :passed_with_other_seeds

  outcome: Outcome = each(:failed, :unfinished, :late, :partial, :damaged, :no_model)
  expect fate_after([ran("x", "", outcome, seed: each(1, 2))]) == :left_out(outcome)
}

test "the same seed decides, and otherwise most of the test's runs do" {
  failed = ran("x", "", :failed, seed: 2)
  passed = ran("x", seed: 3)
  expect fate_after([failed, failed, ran("x", seed: 1)]) == :passed_again
  expect fate_after([failed, passed, passed]) == :passed_with_other_seeds
  expect fate_after([passed, failed]) == :left_out(:failed)
}

test "several seeds of one test are still the only test, and a run that failed was never one" {
  before = [ran("x", "a", seed: 1), ran("x", "a", seed: 2), ran("y", "a", :failed), ran("z", "b")]
  expect explained(before, []) == Explanation {
    only_test: "x",
    causes: [Cause { fate: :not_scheduled, first_test: "x", test_count: 1 }],
  }
}

test "the cause that accounts for most tests comes first" {
  expect explained([ran("x", "a"), ran("y", "a"), ran("z", "a")], [ran("x")]) == Explanation {
    only_test: none,
    causes: [
      Cause { fate: :not_scheduled, first_test: "y", test_count: 2 },
      Cause { fate: :passed_again, first_test: "x", test_count: 1 },
    ],
  }
}

expect explained([ran("x", "b")], []) == Explanation { only_test: none, causes: [] }
