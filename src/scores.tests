import json
import ./plans { PlanFile }
import ./samples { ran, sample_night }

// Each group as its path, its score, and its numbers of reached points, holes and exempt points.
fn groups(points: Str, reached: Str, plan: Str = `{}`) -> List<Text> {
  night = sample_night(7, points, [ran("all", reached)])
  roll_up(night, Plan(json.decode<PlanFile>(plan))).map(group => {
    score = group.score.map(percent => "{percent}") else "-"
    "/{group.path} {score} {group.reached} {group.holes} {group.exempt}"
  })
}

test "groups weigh the same by default, however many points they have" {
  expect groups("c/d/z c-x/a c/y c/d/x c/d/y", "c/y c/d/x")
    == ["/ 33.33 2 3 0", "/c-x 0.00 0 1 0", "/c 66.67 2 2 0", "/c/d 33.33 1 2 0"]
}

test "a weight applies among its own siblings" {
  expect groups("a/x a/y b/x", "a/x", `{"weights": {"a": 4, "a/x": 3}}`)
    == ["/ 60.00 1 2 0", "/a 75.00 1 1 0", "/b 0.00 0 1 0"]
}

test "a weight of 0 leaves a group out of the score above it, and its holes are still holes" {
  expect groups("a/x b/x", "a/x", `{"weights": {"b": 0}}`)
    == ["/ 100.00 1 1 0", "/a 100.00 1 0 0", "/b 0.00 0 1 0"]
}

test "exempt holes are left out of the score until the exemption expires" {
  plan = `{"exemptions": [{"path": "b", "until": "2027-01-07", "reason": "r"}]}`
  expect groups("a b/x", "a", plan) == ["/ 100.00 1 0 1", "/b - 0 0 1"]
  expect groups("a b/x", "b/x", plan) == ["/ 50.00 1 1 0", "/b 100.00 1 0 0"]
  expect groups("a b/x", "a", plan.replace("01-07", "01-06")) == ["/ 50.00 1 1 0", "/b 0.00 0 1 0"]
}

test "a third and two thirds make a half, even with the largest weights" {
  plan = `{"weights": {"a": 4294967295, "b": 4294967295}}`
  expect groups("a/x a/y a/z b/x b/y b/z", "a/x b/x b/y", plan)[0] == "/ 50.00 3 3 0"
}

test "the smallest hole keeps a score below 100" {
  expect groups("a b", "a", `{"weights": {"a": 4294967295}}`) == ["/ 99.99 1 1 0"]
}

test "a name can be a point and a group, and each definition is scored" {
  expect groups("a a/x a/x@v2", "a a/x") == ["/ 75.00 2 1 0", "/a 50.00 1 1 0"]
}

expect groups("", "") == ["/ - 0 0 0"]
