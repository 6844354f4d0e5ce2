// The effects that matter, which a layout has to keep.

import ./design { Design }
import ./factors { Applied }
import ./refusals/problem { Problem }
import ./structure { LevelSet, union }

// The indexes of the factors in a main effect or an interaction, in ascending order.
pub type FactorSet = List<Int>

// What a design with a list asks for. Each entry has its factors in the order that was written.
pub data Goal { entries: List<List<Int>>, fraction: Int }

// Returns none if the design has no list.
pub fn goal_of(request: Design) -> Goal? {
  claim never (fails :search_gave_up(_))

  fraction = request.fraction
  if fraction < 1 { fail Problem.fraction_below_one(fraction) }
  if fraction > 1 and request.interactions is none { fail Problem.fraction_without_list(fraction) }

  listed = try request.interactions
  Goal { entries: listed.map(entry => read_entry(request, entry)), fraction }
}

fn read_entry(request: Design, entry: [Text]) -> List<Int> {
  claim never (fails :search_gave_up(_))

  if entry.size < 2 { fail Problem.too_few_factors(entry) }

  var indexes = List<Int>()
  for name in entry {
    at = request.factors.find_where(factor => factor.name == name)
      else fail Problem.unknown_factor(entry, name)

    if indexes.has(at) { fail Problem.repeated_factor(entry, name) }
    indexes.push(at)
  }

  indexes
}

// Returns the goal of a list that stops after this many entries.
pub fn Goal.cut_to(self, count: Int) -> Goal { Goal { ..self, entries: @entries[..count] } }

// Returns the main effects and the entries.
pub fn Goal.listed(self, factors: [Applied]) -> List<List<Int>> {
  List.filled_by(factors.size, at => List.filled(1, at)) + @entries
}

// Lists the two-factor interactions that don't matter, in the design's order.
pub fn unlisted_pairs(factor_count: Int, effects: Set<FactorSet>) -> List<FactorSet> {
  var pairs = List<FactorSet>()
  for first in 0..factor_count {
    for second in first + 1..factor_count { pairs.push([first, second]) }
  }

  pairs.filter(pair => not effects.has(pair))
}

pub fn effect_df(factors: [Applied], effect: [Int]) -> Size {
  var df = 1
  for at in effect { df *= factors[at].values.size - 1 }
  df
}

// Returns the set that identifies the units that an effect calls for.
pub fn own_levels(factors: [Applied], effect: [Int]) -> LevelSet {
  union([], effect.flat_map(at => factors[at].levels))
}
