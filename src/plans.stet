// The team's own file, which says how much each part of the hierarchy weighs and what's exempt.
import json { Json }
import time
import ./catalog { Point, PointPath }

pub type Weight = u32

// Excuses the holes at or below `path`, up to and including the night `until`.
pub data Exemption { path: PointPath, until: time.Date, reason: Text }

pub data Plan { weights: Map<Text, Weight> = Map(), exemptions: List<Exemption> = [] }

pub Plan is Json

pub fn Plan.weight(self, path: Str) -> Weight { @weights.get(path) else 1 }

// The path's names are the first of the point's, so cpu/alu2 isn't below cpu/alu.
spec fn is_at_or_below(name: [u8], path: [u8]) -> Bool {
  path.parts('/').is_prefix_of(name.parts('/'))
}

pub spec fn is_excused(plan: Plan, name: Str, night: time.Date) -> Bool {
  any exemption in plan.exemptions {
    night <= exemption.until and is_at_or_below(name, exemption.path)
  }
}

fn is_within(name: Str, path: Str) -> Bool {
  claim result == is_at_or_below(name, path) by {
    slash_after_path_is_below(name, path)
    below_has_slash_after_path(name, path)
  }

  name.starts_with(path) and (name.size == path.size or name[path.size] == '/')
}

pub fn Exemption.has_expired(self, night: time.Date) -> Bool { night > @until }

pub fn Plan.is_exempt(self, name: Str, night: time.Date) -> Bool {
  claim result == is_excused(self, name, night)

  // Once all of the dates have passed, nothing at all is hidden.
  claim if every exemption in @exemptions { exemption.until < night } { not result }

  @exemptions.any(exemption => is_within(name, exemption.path) and not exemption.has_expired(night))
}

// Returns the paths that have no effect, which are likely to be misspelled or out of date.
pub fn Plan.unmatched_paths(self, points: [Point]) -> List<Text> {
  var paths = Set.of(@weights.keys())
  for exemption in @exemptions { paths.add(exemption.path) }
  paths.keys().filter(path => not points.any(point => is_within(point.name, path)))
}

proof fn slash_after_path_is_below(name: [u8], path: [u8]) {
  claim if path.is_prefix_of(name) and (name.size == path.size or name[path.size] == '/') {
    is_at_or_below(name, path)
  }
}

// This follows from taking the first name off both.
proof fn below_has_slash_after_path(name: [u8], path: [u8]) {
  decreases path.size
  claim if is_at_or_below(name, path) {
    path.is_prefix_of(name) and (name.size == path.size or name[path.size] == '/')
  }

  if path.cut('/').1 is some(path_rest) and name.cut('/').1 is some(name_rest) {
    below_has_slash_after_path(name_rest, path_rest)
  }
}
