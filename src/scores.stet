// Rolls scores up the hierarchy. A point scores all or nothing, and a group scores the weighted
// mean of the points and groups directly inside it.
import ./nights { Night }
import ./plans { Plan, Weight, is_excused }

const full = 1_000_000_000

// In billionths, so that rounding at each level stays far below what's shown.
type Score = Int where 0 <= it <= full

pub type Percent = Decimal(2)
pub type State = reached | hole | exempt

// The root's path is empty. `score` is none if nothing inside the group has any weight.
pub data Group { path: Text, score: Percent?, reached: Int, holes: Int, exempt: Int }

pub fn Group.depth(self) -> Int {
  if @path.is_empty() { 0 } else { @path.count("/") + 1 }
}

// An exemption only excuses a hole. A point that was reached anyway counts as reached.
pub fn state_of(night: Night, plan: Plan, point: Size) -> State {
  claim (result is :reached) == (night.totals[point] > 0)
  claim if result is not :reached {
    (result is :exempt) == is_excused(plan, night.catalog.points[point].name, night.date)
  }

  if night.totals[point] > 0 { return :reached }
  if plan.is_exempt(night.catalog.points[point].name, night.date) { :exempt } else { :hole }
}

type Mean { weighted_sum: i128 = 0, total_weight: i128 = 0 }
  claim 0 <= @weighted_sum <= @total_weight * full

fn Mean.add(edit self, score: Score, weight: Weight) {
  @weighted_sum += i128(score) * weight
  @total_weight += weight
}

fn Mean.score(self) -> Score? {
  if @total_weight == 0 { none } else { Score(@weighted_sum / @total_weight) }
}

// Rounds to the nearest hundredth of a percent, except that a hole never rounds away.
fn to_percent(score: Score) -> Percent {
  claim (result.units == 10_000) == (score == full)

  nearest = (score + 50_000) / 100_000
  Percent.units(if score < full { min(nearest, 9_999) } else { nearest })
}

type Tally { mean: Mean = Mean {}, reached: Int = 0, holes: Int = 0, exempt: Int = 0 }

fn Tally.add_point(edit self, state: State, weight: Weight) {
  match state {
    :reached => {
      @reached += 1
      @mean.add(full, weight)
    }
    :hole => {
      @holes += 1
      @mean.add(0, weight)
    }
    :exempt => @exempt += 1
  }
}

fn Tally.add_group(edit self, inner: Tally, weight: Weight) {
  @reached += inner.reached
  @holes += inner.holes
  @exempt += inner.exempt
  if inner.mean.score() is some(score) { @mean.add(score, weight) }
}

fn parent_of(path: Str) -> Str {
  (parent, name) = path.cut_last('/')
  if name is none { "" } else { parent }
}

// Returns the root and then every group, sorted by name, with each before the groups inside it.
pub fn roll_up(night: Night, plan: Plan) -> List<Group> {
  var tallies = Map<Text, Tally>()
  tallies[""] = Tally {}
  for number, point in night.catalog.points {
    add_groups_above(edit tallies, point.name)
    tallies[parent_of(point.name)].add_point(state_of(night, plan, number), plan.weight(point.name))
  }

  paths = tallies.keys().sorted_by(path => if path.is_empty() { "" } else { path + "/" })
  for path in reverse paths[1..] {
    inner = tallies[path]
    tallies[parent_of(path)].add_group(inner, plan.weight(path))
  }

  paths.map(path => {
    Tally { mean, reached, holes, exempt } = tallies[path]
    Group { path, score: mean.score().map(to_percent), reached, holes, exempt }
  })
}

fn add_groups_above(edit tallies: Map<Text, Tally>, name: Str) {
  var path = parent_of(name)
  while not tallies.has(path) {
    tallies[path] = Tally {}
    path = parent_of(path)
  }
}
