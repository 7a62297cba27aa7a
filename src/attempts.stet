// The scheduler lists every attempt at a run. This module picks the one that speaks for the run.
import json { Json }

pub type Name = Text where not it.is_empty(), "can't be empty"

// A list that changes while it's read can show one attempt twice. The higher precedence then wins,
// so a result beats no result, and a failure beats a pass.
pub table Status | precedence: Int {
  queued         | 0
  running        | 1
  passed         | 2
  failed         | 3
}

pub data Attempt {
  run: Name,
  number: u32,
  test_name: Name,
  seed: u64? = none,
  model: Name,  // The coverage model that the test was built with.
  status: Status,
}

pub Attempt is Json {
  number as "attempt"
  test_name as "test"
}

fn Attempt.supersedes(self, other: Attempt) -> Bool {
  @number > other.number
    or (@number == other.number and @status.precedence > other.status.precedence)
}

pub spec fn has_each_run_once(attempts: [Attempt]) -> Bool {
  every i in 0..attempts.size {
    every j in 0..i { attempts[i].run != attempts[j].run }
  }
}

// Returns each run's last attempt, in the order in which the runs were first listed.
pub fn last_attempts(listed: [Attempt]) -> List<Attempt> {
  // A retried run appears once, and no attempt is made up.
  claim has_each_run_once(result)
  claim every kept in result { listed.has(kept) }

  // No run is lost, and none is represented by an attempt that was retried.
  claim every attempt in listed {
    any kept in result { kept.run == attempt.run and kept.number >= attempt.number }
  }

  // An attempt that was ever listed as failed isn't taken for anything else.
  claim every attempt in listed {
    every kept in result {
      if kept.run == attempt.run and kept.number == attempt.number and attempt.status is :failed {
        kept.status is :failed
      }
    }
  }

  var by_run = Map<Text, Attempt>()
  for attempt in listed {
    if by_run.get(attempt.run) is some(kept) and not attempt.supersedes(kept) { continue }
    by_run[attempt.run] = attempt
  }

  by_run.values()
}
