fn attempt(run: Name, number: u32, status: Status) -> Attempt {
  Attempt { run, number, test_name: "smoke", model: "cpu", status }
}

test "the last attempt speaks for a run, wherever it's listed" {
  first = attempt("a", 1, each(Status.all))
  second = attempt("a", 2, each(Status.all))
  other = attempt("b", 1, :passed)
  expect last_attempts([first, other, second]) == [second, other]
  expect last_attempts([second, other, first]) == [second, other]
}

test "an attempt that's listed twice keeps its result, and a failure beats a pass" {
  running = attempt("a", 1, :running)
  passed = attempt("a", 1, :passed)
  failed = attempt("a", 1, :failed)
  expect last_attempts([running, passed, running, passed]) == [passed]
  expect last_attempts([passed, failed, passed]) == [failed]
}

expect last_attempts([]).is_empty()
