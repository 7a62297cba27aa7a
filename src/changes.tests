import ./plans { Exemption, PlanFile }
import ./samples { january, ran, sample_night }

fn night(day: Int, points: Str, reached: Str) -> Night {
  sample_night(day, points, [ran("all", reached)])
}

fn listed(before: Night, now: Night, plan: Plan = Plan()) -> List<Text> {
  compare(before, now, plan).map(change => {
    "{change.point.name}@{change.point.definition} {change.kind.name}"
  })
}

test "an old hole isn't new, but a lost point and an unreached new one are" {
  expect listed(night(6, "kept old lost", "kept lost"), night(7, "lost new old kept", "kept"))
    == ["lost@v1 lost", "new@v1 added"]
}

test "a point that was reached is reported when its model goes away" {
  expect listed(night(6, "a b c", "a b"), night(7, "a", "a")) == ["b@v1 dropped"]
  expect listed(night(6, "a a@v2", "a a@v2"), night(7, "a", "a")) == ["a@v2 dropped"]
}

test "a redefined point is judged by its new definition" {
  before = night(6, "a", "a")
  expect listed(before, night(7, "a@v2", "a@v2")).is_empty()
  expect listed(before, night(7, "a@v2", "")) == ["a@v2 redefined"]
  expect listed(before, night(7, "a a@v2", "a@v2")) == ["a@v1 lost"]
}

// What each of some builds does with its own definition of one name.
type Course = stays | stops | starts | is_redefined | joins_shared
data Build { course: Course, was_reached: Bool }
type Builds = List<Build> where it.size <= 5

test "reached definitions that go are reported just when their name is left with fewer" (
  builds: Builds,
) {
  var earlier = Set<Text>(), reached = Set<Text>(), later = Set<Text>()
  for at, build in builds {
    if build.course is not :starts {
      earlier.add("a@{at}")
      if build.was_reached { reached.add("a@{at}") }
    }

    match build.course {
      :stays | :starts => later.add("a@{at}")
      :is_redefined => later.add("a@new{at}")
      :joins_shared => later.add("a@shared")
      :stops => continue
    }
  }

  // A new definition of another name makes up for nothing.
  points_now = later.keys().join(" ") + " b"
  before = night(6, earlier.keys().join(" "), reached.keys().join(" "))
  found = listed(before, night(7, points_now, points_now))
  gone = reached.difference(later).map(point => "{point} dropped")
  expect found == if later.size < earlier.size { gone } else { [] }
}

test "a hole is new on the first night after its exemption" {
  plan =
    Plan(PlanFile { exemptions: [Exemption { path: "a", until: january(6), reason: "later" }] })
  expect listed(night(5, "a a/x", "a a/x"), night(6, "a", ""), plan).is_empty()
  expect listed(night(6, "a", ""), night(7, "a", ""), plan) == ["a@v1 exemption_expired"]
  expect listed(night(7, "a", ""), night(8, "a", ""), plan).is_empty()
}
