// Starts a sheet with a combination that the user chooses, and leaves the rest to chance.

import random
import ./factors { Applied }
import ./layout { Layout }
import ./shuffle { Shuffle }
import ./structure { Structure }

// Why a start is refused. It's apart from `Problem`, so that a caller who never gives a start
// doesn't have to match these cases.
pub type StartProblem =
  | wrong_value_count(given: Int, needed: Int)
  | unknown_value(factor: Text, value: Text)
  | not_in_fraction(start: List<Text>)

StartProblem is Shown {
  fn text(self) -> Text {
    match self {
      :wrong_value_count(given, needed) => "the start needs {needed.with_noun("value", "values")}, one for each factor, and not {given}"
      :unknown_value(factor, value) => "the start has \"{value}\", which isn't a value of {factor}"
      :not_in_fraction(start) =>
        "the plan's fraction doesn't run the combination {start.join(", ")}"
    }
  }
}

pub fn shuffle_starting_with(
  structure: Structure,
  factors: [Applied],
  layout: Layout,
  seed: Int,
  start: [Text],
) -> Shuffle {
  wanted = value_indexes(factors, start)
  var rng = random.new(seed)
  var shuffle = Shuffle.draw(structure, edit rng)
  if layout.has_values(wanted, shuffle.first_source()) { return shuffle }

  // Each place that has the start needs the same chance. Taking the one that comes earliest on the
  // usual sheet would favor some sheets over others.
  all_levels = List.filled_by(structure.levels.size, level => level)
  var matching = List<Int>()
  for run in 0..structure.run_count {
    if layout.has_values(wanted, structure.positions_of(all_levels, run)) { matching.push(run) }
  }

  if matching.is_empty() { fail StartProblem.not_in_fraction(start) }

  chosen = matching[rng.below(matching.size)]
  shuffle.put_first(structure.positions_of(all_levels, chosen))
  shuffle
}

// Returns the index of each of the start's values among those of its factor.
fn value_indexes(factors: [Applied], start: [Text]) -> List<Int> {
  if start.size != factors.size {
    fail StartProblem.wrong_value_count(start.size, factors.size)
  }

  var indexes = List<Int>()
  for at, factor in factors {
    index =
      factor.values.find(start[at]) else fail StartProblem.unknown_value(factor.name, start[at])
    indexes.push(index)
  }

  indexes
}
