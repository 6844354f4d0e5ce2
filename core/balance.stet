// Counts the combinations on a finished sheet. That the layout is balanced follows from algebra
// that isn't proved here, so no sheet is returned until it has passed this check.

import ./combinations { is_combination }
import ./factors { Applied }
import ./sheet { Run }

pub spec fn gives_each(runs: [Run], factors: [Applied], stated: Int) -> Bool {
  every values: List<Text> {
    if is_combination(values, factors) { runs.count(run => run.values == values) == stated }
  }
}

// Each of the chosen combinations gets the stated number of runs, and no other gets any.
pub spec fn gives_just(runs: [Run], chosen: [List<Text>], stated: Int) -> Bool {
  every values: List<Text> {
    runs.count(run => run.values == values) == if chosen.has(values) { stated } else { 0 }
  }
}

pub fn is_balanced(runs: [Run], chosen: [List<Text>], stated: Int) -> Bool {
  claim if result { gives_just(runs, chosen, stated) }

  var left = tally(runs)
  for at, combination in chosen {
    invariant every values: List<Text> {
      runs.count(run => run.values == values)
        == if chosen[..at].has(values) { stated } else { left.get(values) else 0 }
    }

    if left.swap_remove(combination) != stated { return false }
  }

  left.is_empty()
}

fn tally(runs: [Run]) -> Map<List<Text>, Int> {
  claim every values: List<Text> {
    (result.get(values) else 0) == runs.count(run => run.values == values)
  }

  var counts = Map<List<Text>, Int>()
  for run in runs { counts.increment(run.values) }
  counts
}
