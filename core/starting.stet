// Starts a sheet with a combination that the user chooses, and leaves the rest to chance.

import ./combinations { are_first_values }
import ./factors { Applied }
import ./layout { Layout, are_values_at }
import ./shuffle { Shuffle }
import ./structure { Structure }

// Why a start is refused. It's apart from `Problem`, so that a caller who never gives a start
// doesn't have to match these cases.
pub type StartProblem =
  | wrong_value_count(given: Int, needed: Int)
  | unknown_value(factor: Text, value: Text)
  | not_in_fraction(start: List<Text>)

StartProblem is Shown {
  fn text(self) -> Text {
    match self {
      :wrong_value_count(given, needed) => "the start needs {needed.with_noun("value", "values")}, one for each factor, and not {given}"
      :unknown_value(factor, value) => "the start has \"{value}\", which isn't a value of {factor}"
      :not_in_fraction(start) =>
        "the plan's fraction doesn't run the combination {start.join(", ")}"
    }
  }
}

// Whether this is the start's first value that its factor doesn't have, and that factor's name.
pub spec fn is_first_unknown(factors: [Applied], start: [Text], name: Str, value: Str) -> Bool {
  start.size == factors.size and any at, factor in factors {
    factor.name == name
      and start[at] == value
      and not factor.values.has(start[at])
      and every earlier in 0..at { factors[earlier].values.has(start[earlier]) }
  }
}

pub fn shuffle_starting_with(
  structure: Structure,
  factors: [Applied],
  layout: Layout,
  seed: Int,
  start: [Text],
) -> Shuffle {
  claim if succeeds { are_values_at(start, factors, layout, result.first_source()) }
  claim if are_first_values(start, factors) { succeeds }

  wanted = value_indexes(factors, start)
  var shuffle = Shuffle.new(structure, seed)
  if layout.has_values(wanted, shuffle.first_source()) { return shuffle }

  // Any place that has the start gives each sheet the same chance, because the layout is regular.
  // Shifting every position's digits by the difference between two such places moves whole units,
  // takes one place to the other, and changes no value. An irregular layout would need a draw here.
  place =
    find_place(structure, factors, layout, wanted) else fail StartProblem.not_in_fraction(start)
  shuffle.put_first(place)
  shuffle
}

// Returns the positions of the first place in the unshuffled layout that has these values.
fn find_place(
  structure: Structure,
  factors: [Applied],
  layout: Layout,
  indexes: [Int],
) -> List<Int>? {
  claim if result is some(place) {
    every at in 0..factors.size { layout.value_at(at, place) == indexes.get(at) }
  }

  claim if every index in indexes { index == 0 } { result is not none }

  // A value is slow to work out, and a sheet only does so once for each of a factor's units. So
  // this remembers the units that have the wrong one, and passes over the rest of their runs.
  var is_wrong = factors.map(factor => List.filled(structure.unit_count(factor.levels), false))
  all_levels = List.filled_by(structure.levels.size, level => level)
  for run in 0..structure.run_count {
    invariant if every index in indexes { index == 0 } {
      run == 0 and every units in is_wrong { not units.has(true) }
    }

    positions = structure.positions_of(all_levels, run)
    var matched = 0
    for at, factor in factors {
      unit = structure.unit_at(factor.levels, positions)
      if is_wrong[at][unit] or layout.value_at(at, positions) != indexes[at] {
        is_wrong[at][unit] = true
        break
      }

      matched += 1
    }

    if matched == factors.size { return positions }
  }

  none
}

// Returns the index of each of the start's values among those of its factor.
fn value_indexes(factors: [Applied], start: [Text]) -> List<Int> {
  claim if succeeds {
    result.size == factors.size
      and start.size == factors.size
      and every at, factor in factors { factor.values.get(result[at]) == start[at] }
  }

  claim if are_first_values(start, factors) {
    succeeds and every index in result { index == 0 }
  }

  if start.size != factors.size {
    fail StartProblem.wrong_value_count(start.size, factors.size)
  }

  var indexes = List<Int>()
  for at, factor in factors {
    index =
      factor.values.find(start[at]) else fail StartProblem.unknown_value(factor.name, start[at])
    indexes.push(index)
  }

  indexes
}
