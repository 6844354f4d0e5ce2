// Lists the combinations of the factors' values that a plan runs.

import ./factors { Applied }
import ./layout { Layout }
import ./structure { Structure }

// Whether a list has one of each factor's values.
pub spec fn is_combination(values: [Text], factors: [Applied]) -> Bool {
  values.size == factors.size and every at, factor in factors { factor.values.has(values[at]) }
}

pub spec fn are_first_values(values: [Text], factors: [Applied]) -> Bool {
  values.size == factors.size
    and every at, factor in factors { factor.values.first() == values[at] }
}

// Lists the combinations that a layout has before it's shuffled, in the order of their values.
pub fn combinations_in(
  structure: Structure,
  factors: [Applied],
  layout: Layout,
) -> List<List<Text>> {
  claim any values in result { are_first_values(values, factors) }

  all_levels = List.filled_by(structure.levels.size, level => level)
  var found = Set<List<Int>>()
  for run in 0..structure.run_count {
    invariant run == 0 or found.has(List.filled(factors.size, 0))

    positions = structure.positions_of(all_levels, run)
    found.put(List.filled_by(factors.size, at => layout.value_at(at, positions)))
  }

  found.into_list().sorted().map(indexes => {
    List.filled_by(factors.size, at => factors[at].values[indexes[at]])
  })
}

pub fn all_combinations(factors: [Applied]) -> List<List<Text>> {
  claim every values: List<Text> {
    if is_combination(values, factors) { result.has(values) }
  }

  var found: List<List<Text>> = [[]]
  for factor in factors { found = extended(found, factor.values) }

  found
}

fn extended(starts: [List<Text>], endings: [Text]) -> List<List<Text>> {
  claim every values: List<Text> {
    if values.size > 0
        and starts.has(values[..values.size - 1])
        and endings.has(values[values.size - 1]) {
      result.has(values)
    }
  }

  starts.flat_map(start => endings.map(ending => start + [ending]))
}
