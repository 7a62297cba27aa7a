// The nights that the later one is compared with.
import time
import ./catalog { Point }
import ./changes { Change, Kind, happened, is_worse }
import ./nights { Night, is_reached, is_trimmed, trim }
import ./plans { Plan }
import ./scores { Percent }

// The earlier night is first, and each night's position is its age. Without --history, that night
// is the only one, and `was_asked_for` is false. The older nights only count the points that the
// later night didn't reach.
pub type History {
  pub readonly nights: List<Night>,
  pub readonly scores: List<Percent?>,
  pub readonly was_asked_for: Bool,
}
  claim @nights.size >= 1 and @scores.size == @nights.size

pub fn History.new(take draft: Draft, was_asked_for: Bool) -> History {
  proved require not draft.nights.is_empty()

  claim identical(result.nights, (old draft).nights) and result.was_asked_for == was_asked_for

  History { nights: draft.nights, scores: draft.scores, was_asked_for }
}

pub fn History.earlier(self) -> read Night { @nights[0] }

// The nights of a history that have been read so far.
pub type Draft { pub readonly nights: List<Night>, scores: List<Percent?> }
  claim @scores.size == @nights.size

pub fn Draft.new() -> Draft { Draft { nights: [], scores: [] } }

// Hits take most of a night's memory, and an older night's hits on a point that's reached `now`
// can't bear on any finding. So they're dropped, once the night has been scored.
pub fn Draft.add(edit self, take night: Night, now: Night, plan: Plan) {
  claim @nights.size == (old @nights).size + 1
  claim every age, kept in old @nights { identical(@nights[age], kept) }
  claim if @nights.size == 1 {
    identical(@nights[0], old night)
  } else {
    is_trimmed(@nights[@nights.size - 1], old night, now)
  }

  @scores.push(scores.roll_up(night, plan)[0].score)
  @nights.push(if @nights.is_empty() { night } else { trim(night, now) })
}

// Leaves at most the earlier night, which has all of its hits.
pub fn Draft.forget_older(edit self) {
  @nights.truncate(1)
  @scores.truncate(1)
}

// The last night that reached a point, that night's age, and how many nights reached it.
pub data Reach { last_night: time.Date, age: Size, night_count: Size }

pub spec fn was_last_reached(nights: [Night], point: Point, age: Int) -> Bool {
  0 <= age < nights.size
    and is_reached(nights[age], point)
    and every newer in 0..age { not is_reached(nights[newer], point) }
}

pub spec fn is_reach_of(reach: Reach, point: Point, nights: [Night]) -> Bool {
  was_last_reached(nights, point, reach.age)
    and reach.last_night == nights[reach.age].date
    and reach.night_count == nights.count(night => is_reached(night, point))
}

pub fn Reach.of(point: Point, nights: [Night]) -> Reach? {
  claim (result is none) == every night in nights { not is_reached(night, point) }
  claim if result is some(reach) { is_reach_of(reach, point, nights) }

  age = try nights.find_where(night => night.reaches(point))
  night_count = nights.count(night => night.reaches(point))
  Reach { last_night: nights[age].date, age, night_count }
}

// Whether the point was last reached before the earlier night, and is worse off than it was then.
pub spec fn is_older_loss(point: Point, past: [Night], now: Night, plan: Plan) -> Bool {
  any age in 1..past.size {
    was_last_reached(past, point, age) and is_worse(past[age], now, plan, point)
  }
}

// Whether it has the kind that it would have if --since had named the last night that reached it.
pub spec fn has_older_kind(
  point: Point,
  kind: Kind,
  past: [Night],
  now: Night,
  plan: Plan,
) -> Bool {
  kind.is_loss() and any age in 1..past.size {
    was_last_reached(past, point, age) and happened(past[age], now, plan, point, kind)
  }
}

pub fn older_losses(past: [Night], now: Night, plan: Plan) -> List<Change> {
  claim every point: Point {
    is_older_loss(point, past, now, plan) == any change in result { change.point == point }
  }

  claim every change in result { has_older_kind(change.point, change.kind, past, now, plan) }
  claim result.all_distinct(change => change.point)

  var found = List<Change>()
  for age in 1..past.size {
    found.append(changes.compare(past[age], now, plan).filter(change => {
      change.kind.is_loss() and not past[..age].any(newer => newer.reaches(change.point))
    }))
  }

  found
}
