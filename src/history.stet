// The nights that the later one is compared with.
import ./nights { Night }
import ./plans { Plan }
import ./scores { Percent }

// The earlier night is first, and each night's position is its age. Without --history, that night
// is the only one, and `was_asked_for` is false.
pub type History {
  pub readonly nights: List<Night>,
  pub readonly scores: List<Percent?>,
  pub readonly was_asked_for: Bool,
}
  claim @nights.size >= 1 and @scores.size == @nights.size

pub fn History.new(take earlier: Night, plan: Plan, was_asked_for: Bool) -> History {
  claim result.nights.size == 1 and identical(result.nights[0], old earlier)
  claim result.was_asked_for == was_asked_for

  score = scores.roll_up(earlier, plan)[0].score
  History { nights: [earlier], scores: [score], was_asked_for }
}

pub fn History.add_older(edit self, take night: Night, plan: Plan) {
  @scores.push(scores.roll_up(night, plan)[0].score)
  @nights.push(night)
}

pub fn History.earlier(self) -> read Night { @nights[0] }
