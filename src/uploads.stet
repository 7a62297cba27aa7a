// The results server lists its uploads. This module works out what that list says of each attempt.
import ./attempts { Attempt }
import ./farm { Checksum, Upload }

pub type State = absent | partial | complete(Checksum) | conflicting

// The states by run and attempt number. `listed` is the list that they came from.
pub type Uploads { states: Map<(Text, u32), State>, pub readonly listed: ProofOnly<List<Upload>> }
  claim all_described(@states, @listed)

spec fn is_listed(listed: [Upload], run: Str, number: u32) -> Bool {
  any upload in listed { upload.run == run and upload.attempt == number }
}

spec fn is_listed_with(listed: [Upload], run: Str, number: u32, checksum: Checksum) -> Bool {
  any upload in listed {
    upload.run == run and upload.attempt == number and upload.sha256 == checksum
  }
}

pub spec fn has_only_checksum(listed: [Upload], run: Str, number: u32, only: Checksum) -> Bool {
  is_listed_with(listed, run, number, only) and every other: Checksum {
    other == only or not is_listed_with(listed, run, number, other)
  }
}

// A list that changes while it's read can show one upload twice. Nothing here depends on the order.
spec fn describes(state: State, listed: [Upload], run: Str, number: u32) -> Bool {
  is_finished = any checksum: Checksum { is_listed_with(listed, run, number, checksum) }
  match state {
    :absent => not is_listed(listed, run, number)
    :partial => is_listed(listed, run, number) and not is_finished
    :complete(only) => has_only_checksum(listed, run, number, only)
    :conflicting => is_finished
      and every checksum: Checksum { not has_only_checksum(listed, run, number, checksum) }
  }
}

spec fn all_described(states: Map<(Text, u32), State>, listed: [Upload]) -> Bool {
  every run: Text {
    every number: u32 {
      describes(states.get((run, number)) else :absent, listed, run, number)
    }
  }
}

pub fn Uploads.of(listed: [Upload]) -> Uploads {
  claim result.listed == listed

  var states = Map<(Text, u32), State>()
  for at, upload in listed {
    invariant all_described(states, listed[..at])

    key = (upload.run, upload.attempt)
    states[key] = updated(states.get(key) else :absent, upload.sha256)
  }

  Uploads { states, listed: proof_only(listed) }
}

fn updated(state: State, sha256: Checksum?) -> State {
  checksum = sha256 else return if state is :absent { :partial } else { state }
  match state {
    :absent | :partial => :complete(checksum)
    :complete(known) if known == checksum => state
    :complete(_) | :conflicting => :conflicting
  }
}

pub fn Uploads.state_of(self, attempt: Attempt) -> State {
  claim describes(result, @listed, attempt.run, attempt.number)

  @states.get((attempt.run, attempt.number)) else :absent
}
