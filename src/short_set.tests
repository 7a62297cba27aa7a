import ./samples { SampleRun, ran, sample_night }

fn chosen_names(samples: [SampleRun], slow_tests: [Text] = []) -> List<Text> {
  night = sample_night(7, "a b c d e f g h", samples)
  positions = choose(night.runs, night.catalog.points.size, Set.of(slow_tests))
  positions.map(position => samples[position].name)
}

test "the run that adds most comes first, and the earlier one wins a tie" {
  runs = [ran("small", "d"), ran("overlap", "a b"), ran("large", "a b c"), ran("twin", "d")]
  expect chosen_names(runs) == ["large", "small"]
}

test "the first pick is dropped if the later ones reach all of its points" {
  runs = [ran("wide", "a b c d"), ran("left", "a b e"), ran("right", "c d f")]
  expect chosen_names(runs) == ["left", "right"]
}

test "nothing is chosen if nothing was reached" {
  expect chosen_names([]).is_empty()
  expect chosen_names([ran("idle"), ran("broken", "a b", :failed)]).is_empty()
}

test "other runs take a slow one's place, even if that takes more of them" {
  runs = [ran("soak", "a b c"), ran("first", "a"), ran("rest", "b c")]
  expect chosen_names(runs, ["soak"]) == ["rest", "first"]
}

test "a slow run stays for a point that only slow tests reached, and makes others needless" {
  runs = [ran("soak", "a b c"), ran("covered", "a b"), ran("other", "d"), ran("bad", "c", :failed)]
  expect chosen_names(runs, ["soak"]) == ["other", "soak"]
}

test "slow runs are ranked by just the points that need them" {
  runs = [
    ran("wide", "a b c d g"),
    ran("boot", "e f h"),
    ran("narrow", "g h"),
    ran("quick", "a b c d e f"),
  ]
  expect chosen_names(runs, ["wide", "boot", "narrow"]) == ["quick", "narrow"]
}

fn union(masks: [u8]) -> u8 {
  var all: u8 = 0
  for mask in masks { all |= mask }
  all
}

// Each bit of a mask is a point.
test "the set reaches everything, and needs each of its runs" (masks: List<u8>) {
  samples = masks.map(mask => {
    var reached = ""
    for bit, name in "a b c d e f g h".words().list() {
      if ((mask >> bit) & 1) == 1 { reached.add("{name} ") }
    }

    ran("random", reached)
  })

  chosen = choose(sample_night(7, "a b c d e f g h", samples).runs, 8, Set()).map(run => masks[run])
  expect union(chosen) == union(masks)
  for left_out in 0..chosen.size {
    expect (union(chosen[..left_out]) | union(chosen[left_out + 1..])) != union(masks)
  }
}
