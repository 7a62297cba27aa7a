// The team's own file, which says how much each part of the hierarchy weighs, what's exempt, and
// which tests are slow.
import json { Json }
import time
import ./catalog { Point, PointPath }
import ./nights { Run }

pub type Weight = u32

// Excuses the holes at or below `path`, up to and including the night `until`.
pub data Exemption { path: PointPath, until: time.Date, reason: Text }

pub data PlanFile {
  weights: Map<Text, Weight> = Map(),
  exemptions: List<Exemption> = [],
  slow_tests: List<Text> = [],
}

pub PlanFile is Json

// A plan can have a line for each of thousands of points, so exemptions are looked up by path.
pub type Plan {
  pub readonly weights: Map<Text, Weight>,
  pub readonly exemptions: List<Exemption>,
  pub readonly slow_tests: Set<Text>,
  last_nights: Map<Text, time.Date>,
}
  claim are_last_nights(@last_nights, @exemptions)

// Whether each exempt path has the latest of its exemptions' dates.
spec fn are_last_nights(last_nights: Map<Text, time.Date>, exemptions: [Exemption]) -> Bool {
  has_all = every exemption in exemptions {
    last_nights.get(exemption.path) is some(until) and exemption.until <= until
  }

  has_all and every path, until in last_nights {
    any exemption in exemptions { exemption.path == path and exemption.until == until }
  }
}

pub fn Plan.new(file: PlanFile = PlanFile {}) -> Plan {
  claim identical(result.weights, file.weights) and result.exemptions == file.exemptions
  claim every name: Text { result.slow_tests.has(name) == file.slow_tests.has(name) }

  var last_nights = Map<Text, time.Date>()
  for at, exemption in file.exemptions {
    invariant are_last_nights(last_nights, file.exemptions[..at])

    if last_nights.get(exemption.path) is some(until) and exemption.until <= until { continue }
    last_nights[exemption.path] = exemption.until
  }

  slow_tests = Set.of(file.slow_tests)
  Plan { weights: file.weights, exemptions: file.exemptions, slow_tests, last_nights }
}

pub spec fn differ_only_in_slow_tests(plan: Plan, other: Plan) -> Bool {
  identical(other, Plan { ..plan, slow_tests: other.slow_tests })
}

pub fn Plan.weight(self, path: Str) -> Weight { @weights.get(path) else 1 }

// The path's names are the first of the point's, so cpu/alu2 isn't below cpu/alu.
spec fn is_at_or_below(name: [u8], path: [u8]) -> Bool {
  path.parts('/').is_prefix_of(name.parts('/'))
}

pub spec fn is_excused(plan: Plan, name: Str, night: time.Date) -> Bool {
  any exemption in plan.exemptions {
    night <= exemption.until and is_at_or_below(name, exemption.path)
  }
}

// Returns the groups above a point, and then the point's own name.
fn paths_to(name: Str) -> List<Str> {
  claim every path in result { is_at_or_below(name, path) } by {
    slash_after_path_is_below(name, path)
  }

  claim every path: Text {
    if is_at_or_below(name, path) {
      any found in result { found == path }
    }
  } by {
    below_has_slash_after_path(name, path)
  }

  var paths = List<Str>()
  for end, byte in name.bytes {
    invariant every at in 0..end {
      name[at] != '/' or any found in paths { found.bytes == name.bytes[..at] }
    }

    if byte == '/' { paths.push(name[..end]) }
  }

  paths.push(name)
  paths
}

pub fn Exemption.has_expired(self, night: time.Date) -> Bool { night > @until }

pub fn Plan.is_exempt(self, name: Str, night: time.Date) -> Bool {
  claim result == is_excused(self, name, night)

  // Once all of the dates have passed, nothing at all is hidden.
  claim if every exemption in @exemptions { exemption.until < night } { not result }

  paths_to(name).any(path => @last_nights.get(path) is some(until) and night <= until)
}

// Returns the paths that have no effect, which are likely to be misspelled or out of date.
pub fn Plan.unmatched_paths(self, points: [Point]) -> List<Text> {
  paths = Set.of(@weights.keys() + @last_nights.keys())
  var matched = Set<Text>()
  for point in points {
    for path in paths_to(point.name) {
      if paths.has(path) { matched.add(path) }
    }
  }

  paths.difference(matched).keys()
}

spec fn has_run(runs: [Run], name: Str) -> Bool {
  any run in runs {
    run.attempt.test_name == name or any row in run.rivals { row.test_name == name }
  }
}

// Returns the slow tests that none of the runs could be of, which are likely to be misspelled.
pub fn Plan.unmatched_slow_tests(self, runs: [Run]) -> List<Text> {
  claim every name: Text {
    result.has(name) == (@slow_tests.has(name) and not has_run(runs, name))
  }

  var matched = Set<Text>()
  for at, run in runs {
    invariant every name: Text { matched.has(name) == has_run(runs[..at], name) }

    matched.add(run.attempt.test_name)
    matched.extend(run.rivals.map(row => Text(row.test_name)))
  }

  @slow_tests.keys().filter(name => not matched.has(name))
}

proof fn slash_after_path_is_below(name: [u8], path: [u8]) {
  claim if path.is_prefix_of(name) and (name.size == path.size or name[path.size] == '/') {
    is_at_or_below(name, path)
  }
}

// This follows from taking the first name off both.
proof fn below_has_slash_after_path(name: [u8], path: [u8]) {
  decreases path.size
  claim if is_at_or_below(name, path) {
    path.is_prefix_of(name) and (name.size == path.size or name[path.size] == '/')
  }

  if path.cut('/').1 is some(path_rest) and name.cut('/').1 is some(name_rest) {
    below_has_slash_after_path(name_rest, path_rest)
  }
}
