// Counts the combinations on a finished sheet. That the layout is balanced follows from algebra
// that isn't proved here, so no sheet is returned until it has passed this check.

import ./factors { Applied }
import ./sheet { Run }

// Whether a list has one of each factor's values.
pub spec fn is_combination(values: [Text], factors: [Applied]) -> Bool {
  values.size == factors.size and every at, factor in factors { factor.values.has(values[at]) }
}

pub spec fn gives_each(runs: [Run], factors: [Applied], stated: Int) -> Bool {
  every values: List<Text> {
    if is_combination(values, factors) { runs.count(run => run.values == values) == stated }
  }
}

pub fn is_balanced(runs: [Run], factors: [Applied], stated: Int) -> Bool {
  claim if result { gives_each(runs, factors, stated) }

  counts = tally(runs)
  combinations(factors).all(values => (counts.get(values) else 0) == stated)
}

fn tally(runs: [Run]) -> Map<List<Text>, Int> {
  claim every values: List<Text> {
    (result.get(values) else 0) == runs.count(run => run.values == values)
  }

  var counts = Map<List<Text>, Int>()
  for run in runs { counts.increment(run.values) }
  counts
}

fn combinations(factors: [Applied]) -> List<List<Text>> {
  claim every values: List<Text> {
    if is_combination(values, factors) { result.has(values) }
  }

  var found: List<List<Text>> = [[]]
  for factor in factors { found = extended(found, factor.values) }

  found
}

fn extended(starts: [List<Text>], endings: [Text]) -> List<List<Text>> {
  claim every values: List<Text> {
    if values.size > 0
        and starts.has(values[..values.size - 1])
        and endings.has(values[values.size - 1]) {
      result.has(values)
    }
  }

  starts.flat_map(start => endings.map(ending => start + [ending]))
}
