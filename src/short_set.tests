import ./samples { SampleRun, ran, sample_night }

fn chosen_names(samples: [SampleRun], slow_tests: [Text] = []) -> List<Text> {
  night = sample_night(7, "a b c d e f g h", samples)
  positions = choose(night.runs, night.catalog.points.size, Set.of(slow_tests))
  positions.map(position => samples[position].name)
}

test "the run that adds most comes first, and the earlier one wins a tie" {
  runs = [ran("small", "d"), ran("overlap", "a b"), ran("large", "a b c"), ran("twin", "d")]
  expect chosen_names(runs) == ["large", "small"]
}

test "the first pick is dropped if the later ones reach all of its points" {
  runs = [ran("wide", "a b c d"), ran("left", "a b e"), ran("right", "c d f")]
  expect chosen_names(runs) == ["left", "right"]
}

test "nothing is chosen if nothing was reached" {
  expect chosen_names([]).is_empty()
  expect chosen_names([ran("idle"), ran("broken", "a b", :failed)]).is_empty()
}

test "other runs take a slow one's place, even if that takes more of them" {
  runs = [ran("soak", "a b c"), ran("first", "a"), ran("rest", "b c")]
  expect chosen_names(runs, ["soak"]) == ["rest", "first"]
}

test "a slow run stays for a point that only slow tests reached, and makes others needless" {
  runs = [ran("soak", "a b c"), ran("covered", "a b"), ran("other", "d"), ran("bad", "c", :failed)]
  expect chosen_names(runs, ["soak"]) == ["other", "soak"]
}

test "slow runs are ranked by just the points that need them" {
  runs = [
    ran("wide", "a b c d g"),
    ran("boot", "e f h"),
    ran("narrow", "g h"),
    ran("quick", "a b c d e f"),
  ]
  expect chosen_names(runs, ["wide", "boot", "narrow"]) == ["quick", "narrow"]
}

fn union(masks: [u8]) -> u8 {
  var all: u8 = 0
  for mask in masks { all |= mask }
  all
}

// Each bit of a mask is a point.
fn ran_mask(name: Str, mask: u8) -> SampleRun {
  var reached = ""
  for bit, point in "a b c d e f g h".words().list() {
    if ((mask >> bit) & 1) == 1 { reached.add("{point} ") }
  }

  ran(name, reached)
}

test "the set reaches everything, and needs each of its runs" (masks: List<u8>) {
  samples = masks.map(mask => ran_mask("random", mask))
  chosen = choose(sample_night(7, "a b c d e f g h", samples).runs, 8, Set()).map(run => masks[run])
  expect union(chosen) == union(masks)
  for left_out in 0..chosen.size {
    expect (union(chosen[..left_out]) | union(chosen[left_out + 1..])) != union(masks)
  }
}

// A run reaches the points that both of its masks have, so that some points are rare.
data Drawn { is_slow: Bool, masks: (u8, u8) }

fn Drawn.mask(self) -> u8 { @masks.0 & @masks.1 }

test "no run is needless, and no quick runs could take a slow one's place" (runs: List<Drawn>) {
  samples = runs.map(run => ran_mask(if run.is_slow { "slow" } else { "quick" }, run.mask()))
  night = sample_night(7, "a b c d e f g h", samples)
  chosen = choose(night.runs, 8, Set.of<Text>(["slow"])).map(position => runs[position])
  masks = chosen.map(run => run.mask())
  all = union(runs.map(run => run.mask()))
  quick = union(runs.filter(run => not run.is_slow).map(run => run.mask()))

  expect union(masks) == all
  for left_out, run in chosen {
    others = union(masks[..left_out]) | union(masks[left_out + 1..])
    expect others != all
    if run.is_slow { expect (others | quick) != all }
  }
}
