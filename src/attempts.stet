// The scheduler lists every attempt at a run. This module picks the one that speaks for the run.
import json { Json }

pub type Name = Text where not it.is_empty(), "can't be empty"

// A list that changes while it's read can show one attempt twice. The higher precedence then wins,
// so a result beats no result, and a failure beats a pass.
pub table Status | precedence: Int {
  queued         | 0
  running        | 1
  passed         | 2
  failed         | 3
}

pub data Attempt {
  run: Name,
  number: u32,
  test_name: Name,
  seed: u64? = none,
  model: Name,  // The coverage model that the test was built with.
  status: Status,
}

pub Attempt is Json {
  number as "attempt"
  test_name as "test"
}

fn Attempt.supersedes(self, other: Attempt) -> Bool {
  @number > other.number
    or (@number == other.number and @status.precedence > other.status.precedence)
}

pub spec fn has_each_run_once(attempts: [Attempt]) -> Bool {
  every i in 0..attempts.size {
    every j in 0..i { attempts[i].run != attempts[j].run }
  }
}

// No run is lost, and none is represented by an attempt that was retried.
spec fn has_every_run(kept: [Attempt], listed: [Attempt]) -> Bool {
  every attempt in listed {
    any chosen in kept {
      chosen.run == attempt.run and chosen.number >= attempt.number
    }
  }
}

// An attempt that was ever listed as failed isn't taken for anything else, and one that was listed
// as passed isn't taken for unfinished.
spec fn keeps_results(kept: [Attempt], listed: [Attempt]) -> Bool {
  every attempt in listed {
    every chosen in kept {
      if chosen.run == attempt.run and chosen.number == attempt.number {
        match attempt.status {
          :failed => chosen.status is :failed
          :passed => chosen.status is :passed | :failed
          :queued | :running => true
        }
      }
    }
  }
}

pub spec fn are_last_attempts(kept: [Attempt], listed: [Attempt]) -> Bool {
  none_is_made_up = every chosen in kept { listed.has(chosen) }
  none_is_made_up and has_every_run(kept, listed) and keeps_results(kept, listed)
}

// Returns each run's last attempt, in the order in which the runs were first listed.
pub fn last_attempts(listed: [Attempt]) -> List<Attempt> {
  claim has_each_run_once(result)
  claim are_last_attempts(result, listed)

  var by_run = Map<Text, Attempt>()
  for at, attempt in listed {
    invariant every run, kept in by_run { kept.run == run and listed.has(kept) }
    invariant every seen in listed[..at] {
      by_run.get(seen.run) is some(kept) and not seen.supersedes(kept)
    }

    if by_run.get(attempt.run) is some(kept) and not attempt.supersedes(kept) { continue }
    by_run[attempt.run] = attempt
  }

  by_run.values()
}

// An attempt's rivals are the rows that list it with the same status, but another test, seed or
// model. Nothing says which of them is right.
pub spec fn are_rivals(rivals: [Attempt], attempt: Attempt, listed: [Attempt]) -> Bool {
  every row: Attempt {
    is_same_attempt = row.run == attempt.run and row.number == attempt.number
    rivals.has(row)
      == (listed.has(row) and is_same_attempt and row.status == attempt.status and row != attempt)
  }
}

// The scheduler's rows by run. `listed` is the list that they came from.
pub type Rows { by_run: Map<Text, List<Attempt>>, pub readonly listed: ProofOnly<List<Attempt>> }
  claim every run: Text {
    every row: Attempt {
      (@by_run.get(run) is some(rows) and rows.has(row)) == (@listed.has(row) and row.run == run)
    }
  }

pub fn Rows.of(listed: [Attempt]) -> Rows {
  claim result.listed == listed

  var by_run = Map<Text, List<Attempt>>()
  for row in listed { by_run.get_or_insert(row.run, []).push(row) }
  Rows { by_run, listed: proof_only(listed) }
}

pub fn Rows.rivals_of(self, attempt: Attempt) -> List<Attempt> {
  claim are_rivals(result, attempt, @listed)

  rows = @by_run.get(attempt.run) else return []
  rows.filter(row => {
    row.number == attempt.number and row.status == attempt.status and row != attempt
  })
}
