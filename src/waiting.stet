// Reads the nights of one report, and does all of the waiting that --wait allows. Two loops wait,
// and both draw on one Patience:
// - `later_night` reads the later night again and again, until nothing of it is outstanding.
// - `next_past_night` never waits for a past night's results, but does sit out an outage. A run may
//   have been retried meanwhile, so it then calls `later_night` before it tries again.
// So after any wait, the report follows the later night's lists as they were last read.
import time
import ./arrivals { Arrivals }
import ./collect { Collector, were_all_read, were_all_served }
import ./farm { Unavailable }
import ./history { Draft, History }
import ./listings { Listing }
import ./nights { Night, is_trimmed, reaches_all }
import ./patience { Patience }
import ./plans { Plan }

pub data NoRuns {}

pub spec fn was_collected(night: Night) -> Bool {
  any Collector.night returned collected { identical(collected, night) }
}

// It may have been trimmed for an earlier reading of the later night, if that reached no more.
pub spec fn was_trimmed(night: Night, now: Night) -> Bool {
  any Collector.night returned collected {
    any Collector.night returned later {
      is_trimmed(night, collected, later) and reaches_all(now, later)
    }
  }
}

pub spec fn is_latest(now: Night) -> Bool {
  last Watch.later_night returned latest and identical(latest, now)
}

pub spec fn is_fresh(listing: Listing) -> Bool {
  last Collector.listing returned latest and identical(latest, listing)
}

spec fn is_later_night(now: Night, date: time.Date) -> Bool {
  now.date == date and not now.runs.is_empty() and was_collected(now) and is_latest(now)
}

spec fn are_first_of(nights: [Night], dates: [time.Date], now: Night) -> Bool {
  nights.size <= dates.size and every age, night in nights {
    night.date == dates[age]
      and if age == 0 { was_collected(night) } else { was_trimmed(night, now) }
  }
}

// Returns the history of the `past_dates`, and the later night.
pub fn collect_nights(
  take collector: Collector,
  take patience: Patience,
  date: time.Date,
  past_dates: [time.Date],
  plan: Plan,
  was_asked_for: Bool,
) -> (History, Night) {
  proved require not past_dates.is_empty()

  claim if succeeds {
    (history, now) = result
    is_later_night(now, date)
      and history.was_asked_for == was_asked_for
      and history.nights.size == past_dates.size
      and are_first_of(history.nights, past_dates, now)
  }

  // A night follows the lists that were just read.
  claim before Collector.night(_, listing, _) { is_fresh(listing) }

  // A model that a night takes from an earlier round is one that the server gave under that id.
  claim before Collector.night(_, _, arrivals) { were_all_served(arrivals.models) }

  claim before Draft.add(_, _, _, used) { identical(used, plan) }

  var watch = Watch { collector, patience, date, arrivals: Arrivals.new() }
  var now = watch.later_night(), past = Draft.new()
  while past.nights.size < past_dates.size {
    invariant were_all_served(watch.arrivals.models) and watch.date == date
    invariant is_later_night(now, date) and are_first_of(past.nights, past_dates, now)

    spec was = now
    night = watch.next_past_night(past_dates, edit past, edit now)

    // The older nights that are left were trimmed for a reading that reached no more than this one.
    prove every age in 1..past.nights.size { was_trimmed(past.nights[age], now) } by {
      prove was_trimmed(past.nights[age], was) and reaches_all(now, was)
      prove every other: Night { not reaches_all(was, other) or reaches_all(now, other) }
    }

    prove is_later_night(now, date) and are_first_of(past.nights, past_dates, now)
    past.add(night, now, plan)
  }

  (History.new(past, was_asked_for), now)
}

// `date` and `arrivals` are the later night's.
type Watch { collector: Collector, patience: Patience, date: time.Date, arrivals: Arrivals }

fn Watch.later_night(edit self) -> Night {
  // The night is that of the last round, and so follows the lists that were read last.
  claim if succeeds {
    result.date == @date
      and not result.runs.is_empty()
      and last Collector.night(_, listing, _) returned latest
      and is_fresh(listing)
      and identical(latest, result)
  }

  // The models that it keeps for the next round are as the server gave them.
  claim were_all_read(@arrivals.models, (old @arrivals).models) and @date == old @date
  claim before Collector.night(_, _, kept) { were_all_read(kept.models, (old @arrivals).models) }

  loop {
    invariant were_all_read(@arrivals.models, (old @arrivals).models) and @date == old @date

    finished = @ask_once() catch Unavailable(outage) {
      @patience.wait_out(outage)
      continue
    }

    night = finished else {
      @patience.wait_to_ask_again()
      continue
    }

    if night.runs.is_empty() { fail NoRuns {} }

    // There'll be no other round, and the night's models can take a lot of memory.
    if @patience.is_spent { @arrivals = Arrivals.new() }
    return night
  }
}

// One round for the later night. Returns none if something is outstanding and there's time left.
fn Watch.ask_once(edit self) -> Night? {
  claim if succeeds and result is some(night) {
    night.date == @date
      and last Collector.night(_, listing, _) returned latest
      and is_fresh(listing)
      and identical(latest, night)
  }

  claim were_all_read(@arrivals.models, (old @arrivals).models) and @date == old @date
  claim before Collector.night(_, _, kept) { identical(kept.models, (old @arrivals).models) }

  can_wait = not @patience.is_spent
  listing = @collector.listing(@date)
  if can_wait and listing.has_outstanding() { return none }

  // An upload can be listed before its counts can be fetched.
  night = @collector.night(listing, edit @arrivals)
  if can_wait and night.runs.any(run => run.outcome is :late) { none } else { night }
}

// Whether `now` is the last reading of the later night, or is as it `was` if there's been none.
spec fn is_up_to_date(now: Night, was: Night, date: time.Date) -> Bool {
  is_later_night(now, date) or (Watch.later_night never called and identical(now, was))
}

// Whether `past` is what's left of a draft that was trimmed for an earlier reading of `now`.
spec fn still_suits(past: Draft, now: Night, old_past: Draft, old_now: Night) -> Bool {
  past.nights.size <= old_past.nights.size
    and (past.nights.size <= 1 or reaches_all(now, old_now))
    and every age, night in past.nights { identical(night, old_past.nights[age]) }
}

// Returns the first night that `past` lacks. An outage brings `now` up to date, and that can take
// nights out of `past`.
fn Watch.next_past_night(
  edit self,
  dates: [time.Date],
  edit past: Draft,
  edit now: Night,
) -> Night {
  require past.nights.size < dates.size

  claim if succeeds {
    dates.get(past.nights.size) == result.date and was_collected(result)
  }

  claim if succeeds {
    is_up_to_date(now, old now, @date) and still_suits(past, now, old past, old now)
  }

  claim were_all_read(@arrivals.models, (old @arrivals).models) and @date == old @date
  claim before Collector.night(_, _, kept) { were_all_read(kept.models, (old @arrivals).models) }

  var arrivals = Arrivals.new()
  loop {
    invariant were_all_served(arrivals.models)
    invariant were_all_read(@arrivals.models, (old @arrivals).models) and @date == old @date
    invariant is_up_to_date(now, old now, @date) and still_suits(past, now, old past, old now)

    date = dates[past.nights.size]
    return @collector.night(@collector.listing(date), edit arrivals) catch Unavailable(outage) {
      @patience.wait_out(outage)
      again = @later_night()

      // The older nights have no counts of the points that `now` reached.
      if not again.reaches_all_of(now) { past.forget_older() }
      now = again
      continue
    }
  }
}
