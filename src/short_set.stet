// Chooses a few runs that reach every point that a night reached. Finding the very fewest is
// NP-hard, so this picks greedily, and then drops the picks that later ones made needless.
//
// Runs of slow tests are picked last, so they're left with the points that no other test reached.
import ./catalog { Hit }
import ./nights { Run }

// `gain` is at least the number of points that the run would add, since that only ever falls.
data Candidate { run: Size, is_slow: Bool, gain: Int }

// `fresh` has the run's points that no earlier pick reaches.
data Pick { run: Size, fresh: List<Hit> }

pub spec fn reaches(hits: [Hit], point: Int) -> Bool {
  any hit in hits { hit.point == point }
}

spec fn is_covered(runs: [Run], chosen: [Size], point: Int) -> Bool {
  any position in chosen { position < runs.size and reaches(runs[position].hits, point) }
}

spec fn is_picked(picks: [Pick], point: Int) -> Bool {
  any pick in picks { reaches(pick.fresh, point) }
}

spec fn is_waiting(candidates: [Candidate], run: Int) -> Bool {
  any candidate in candidates { candidate.run == run }
}

spec fn are_marked(is_reached: [Bool], hits: [Hit]) -> Bool {
  every hit in hits { hit.point < is_reached.size and is_reached[hit.point] }
}

spec fn is_slow(run: Run, slow_tests: Set<Text>) -> Bool { slow_tests.has(run.attempt.test_name) }

spec fn is_slow_only(runs: [Run], slow_tests: Set<Text>, point: Int) -> Bool {
  every run in runs { is_slow(run, slow_tests) or not reaches(run.hits, point) }
}

// Whether the run reaches a point that no other chosen run does. If it's slow, then neither does
// any run that isn't.
spec fn is_needed(runs: [Run], slow_tests: Set<Text>, chosen: [Size], position: Size) -> Bool {
  position < runs.size and any hit in runs[position].hits {
    is_alone = every other in chosen {
      other == position or (other < runs.size and not reaches(runs[other].hits, hit.point))
    }

    is_alone
      and (not is_slow(runs[position], slow_tests) or is_slow_only(runs, slow_tests, hit.point))
  }
}

// Whether each pick's fresh points are beyond the earlier picks, and a slow one's are beyond every
// run that isn't slow.
spec fn are_fresh(runs: [Run], slow_tests: Set<Text>, picks: [Pick]) -> Bool {
  every at, pick in picks {
    pick.run < runs.size and every hit in pick.fresh {
      is_new = every earlier in 0..at {
        picks[earlier].run < runs.size and not reaches(runs[picks[earlier].run].hits, hit.point)
      }

      is_new
        and (not is_slow(runs[pick.run], slow_tests) or is_slow_only(runs, slow_tests, hit.point))
    }
  }
}

// Returns positions in `runs`, with the run that adds most first, and any slow ones last.
pub fn choose(runs: [Run], point_count: Size, slow_tests: Set<Text>) -> List<Size> {
  // Whatever any run reached, one of the chosen runs reaches.
  claim every run in runs {
    every hit in run.hits { is_covered(runs, result, hit.point) }
  }

  // Nobody is told to rely on a run that failed, or whose counts were never seen.
  claim every chosen in result { chosen < runs.size and runs[chosen].outcome is :accepted }

  // No run is needless, and nobody waits for a slow one that other tests could stand in for.
  claim every chosen in result { is_needed(runs, slow_tests, result, chosen) }

  drop_needless(runs, point_count, pick_greedily(runs, point_count, slow_tests))
}

fn is_better(a: Candidate, b: Candidate) -> Bool {
  if a.is_slow != b.is_slow { return b.is_slow }
  a.gain > b.gain or (a.gain == b.gain and a.run < b.run)
}

fn pick_greedily(runs: [Run], point_count: Size, slow_tests: Set<Text>) -> List<Pick> {
  claim every pick in result {
    pick.run < runs.size and every hit in pick.fresh { runs[pick.run].hits.has(hit) }
  }

  claim every run in runs {
    every hit in run.hits { is_picked(result, hit.point) }
  }

  claim are_fresh(runs, slow_tests, result)

  candidates = List.filled_by(runs.size, run => Candidate {
    run,
    is_slow: slow_tests.has(runs[run].attempt.test_name),
    gain: runs[run].hits.size,
  })

  var waiting = Heap.of(candidates, is_better)
  var is_reached = List.filled(point_count, false), picks = List<Pick>()
  while waiting.pop(is_better) is some(best) {
    invariant every point, is_marked in is_reached {
      if is_marked { is_picked(picks, point) }
    }

    invariant every position, run in runs {
      is_waiting(waiting.items(), position) or are_marked(is_reached, run.hits)
    }

    invariant is_heap(waiting.items(), is_better)
    invariant every candidate in waiting.items() {
      candidate.run < runs.size and candidate.is_slow == is_slow(runs[candidate.run], slow_tests)
    }

    invariant every pick in picks {
      pick.run < runs.size and are_marked(is_reached, runs[pick.run].hits)
    }

    invariant are_fresh(runs, slow_tests, picks)

    fresh = runs[best.run].hits.filter(hit => not is_reached[hit.point])
    if fresh.is_empty() { continue }
    if fresh.size < best.gain {
      waiting.push(Candidate { ..best, gain: fresh.size }, is_better)
    } else {
      mark_reached(edit is_reached, fresh)
      picks.push(Pick { run: best.run, fresh })
    }
  }

  picks
}

fn drop_needless(runs: [Run], point_count: Size, picks: [Pick]) -> List<Size> {
  proved require every pick in picks {
    pick.run < runs.size and every hit in pick.fresh { runs[pick.run].hits.has(hit) }
  }

  claim every chosen in result { chosen < runs.size and not runs[chosen].hits.is_empty() }
  claim every pick in picks {
    every hit in pick.fresh { is_covered(runs, result, hit.point) }
  }

  claim every slow_tests: Set<Text> {
    if are_fresh(runs, slow_tests, picks) {
      every chosen in result { is_needed(runs, slow_tests, result, chosen) }
    }
  }

  var is_reached = List.filled(point_count, false), kept = List<Size>()
  for at, pick in reverse picks {
    invariant every point, is_marked in is_reached {
      if is_marked { is_covered(runs, kept, point) }
    }

    invariant every chosen in kept {
      chosen < runs.size and are_marked(is_reached, runs[chosen].hits)
    }

    invariant every slow_tests: Set<Text> {
      if are_fresh(runs, slow_tests, picks) {
        every chosen in kept {
          is_needed(runs, slow_tests, picks[..at].map(earlier => earlier.run) + kept, chosen)
        }
      }
    }

    if pick.fresh.all(hit => is_reached[hit.point]) { continue }
    mark_reached(edit is_reached, runs[pick.run].hits)
    kept.push(pick.run)
  }

  kept.reversed()
}

fn mark_reached(edit is_reached: [Bool], hits: [Hit]) {
  claim every point, is_marked in is_reached {
    is_marked == ((old is_reached)[point] or reaches(hits, point))
  }

  claim every hit in hits { hit.point < is_reached.size }

  for hit in hits { is_reached[hit.point] = true }
}
