// The team's own file, which says how much each part of the hierarchy weighs and what's exempt.
import json { Json }
import time
import ./catalog { Point, PointPath }

pub type Weight = u32

// Excuses the holes at or below `path`, up to and including the night `until`.
pub data Exemption { path: PointPath, until: time.Date, reason: Text }

pub data Plan { weights: Map<Text, Weight> = Map(), exemptions: List<Exemption> = [] }

pub Plan is Json

pub fn Plan.weight(self, path: Str) -> Weight { @weights.get(path) else 1 }

// Compares whole names, so cpu/alu2 isn't within cpu/alu.
fn is_within(name: Str, path: Str) -> Bool {
  name.starts_with(path) and (name.size == path.size or name[path.size] == '/')
}

pub fn Exemption.has_expired(self, night: time.Date) -> Bool { night > @until }

pub fn Plan.is_exempt(self, name: Str, night: time.Date) -> Bool {
  claim result
    == any exemption in @exemptions { night <= exemption.until and is_within(name, exemption.path) }

  // Once all of the dates have passed, nothing at all is hidden.
  claim if every exemption in @exemptions { exemption.until < night } { not result }

  @exemptions.any(exemption => is_within(name, exemption.path) and not exemption.has_expired(night))
}

// Returns the paths that have no effect, which are likely to be misspelled or out of date.
pub fn Plan.unmatched_paths(self, points: [Point]) -> List<Text> {
  var paths = Set.of(@weights.keys())
  for exemption in @exemptions { paths.add(exemption.path) }
  paths.keys().filter(path => not points.any(point => is_within(point.name, path)))
}
