// Decides when --wait asks again, and when it gives up.
import system
import tasks
import ./farm { Unavailable }

const poll_interval: Duration = 30s

// It `is_spent` once the last round of asking has begun. A round that began before the deadline
// isn't the last, however long it takes.
pub type Patience { deadline: MonotonicTime, pub readonly is_spent: Bool }

pub fn Patience.new(wait: Duration) -> Patience {
  Patience { deadline: Clock.monotonic() + wait, is_spent: wait <= 0s }
}

pub fn Patience.wait_to_ask_again(edit self) {
  require not @is_spent

  left = max(@deadline - Clock.monotonic(), 0s)
  @is_spent = tasks.sleep(min(left, poll_interval)) is not :woke or left <= poll_interval
}

// Waits until it's time to ask again, or fails with the outage if that's no use.
pub fn Patience.wait_out(edit self, outage: Unavailable) {
  if not outage.is_temporary or @is_spent or Clock.monotonic() >= @deadline { fail outage }
  Log.line("coverage: {system.unquoted_line(outage.message)}; will ask again")
  @wait_to_ask_again()
}
