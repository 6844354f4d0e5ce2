// Ties each factor to its units, and refuses one that can't be spread evenly over them.

import ./counting {
  divisor_of_a_count, has_no_repeats, product, product_counts_units, same_counts_same_units,
}
import ./design { Factor, Level }
import ./meaning { identifies, levels_named, units_named, varies }
import ./refusals/names { check_values }
import ./refusals/problem { Problem }
import ./structure { LevelSet, Structure, find_level }

// A factor, with the set of levels that identifies the units that receive it.
pub data Applied { name: Text, values: List<Text>, levels: LevelSet, is_hard_to_change: Bool }

// No factor or value is lost or changed, and each factor has the units that its author gave it.
pub spec fn are_applied(levels: [Level], factors: [Factor], applied: [Applied]) -> Bool {
  applied.size == factors.size
    and every at, factor in factors { is_applied(levels, factor, applied[at]) }
}

pub spec fn is_applied(levels: [Level], factor: Factor, applied: Applied) -> Bool {
  applied.name == factor.name
    and applied.values == factor.values
    and every level: Int {
      applied.levels.has(level)
        == (varies(levels, level) and identifies(levels, level, factor.applied_to))
    }
    and has_no_repeats(applied.levels)
    and applied.values.size >= 2
    and product(levels, applied.levels) % applied.values.size == 0
}

pub proof fn has_named_units(levels: [Level], factor: Factor, applied: Applied) {
  require is_applied(levels, factor, applied), every level in levels { level.count >= 1 }
  require levels.size <= Int.max_value()  // `is_applied` only speaks of indexes that fit in an Int.
  claim product(levels, applied.levels) == units_named(levels, factor.applied_to)

  product_counts_units(levels, applied.levels)
  same_counts_same_units(levels, applied.levels, levels, levels_named(levels, factor.applied_to))
}

pub fn apply_factors(structure: Structure, factors: [Factor]) -> List<Applied> {
  claim if succeeds { are_applied(structure.levels, factors, result) }
  claim never (fails :search_gave_up(_))

  factors.map(factor => apply(structure, factor))
}

fn apply(structure: Structure, factor: Factor) -> Applied {
  claim if succeeds { is_applied(structure.levels, factor, result) }
  claim never (fails :search_gave_up(_))

  if factor.values.size < 2 { fail Problem.too_few_values(factor.name) }
  if factor.applied_to.is_empty() { fail Problem.not_applied(factor.name) }

  check_values(factor)

  levels = structure.crossing(factor.applied_to.map(name => {
    find_level(structure.levels, name) else fail Problem.unknown_level(factor.name, name)
  }))

  // Without levels, the whole experiment is one unit, which can't take two values.
  if levels.is_empty() {
    fail Problem.uneven_values(factor.name, factor.values.size, factor.applied_to[0], 1)
  }

  // Each larger unit has to get each value equally often, or the factor would be mixed up with the
  // differences among those units.
  innermost = structure.innermost(levels)
  for at in innermost {
    level = structure.levels[at]
    if level.count % factor.values.size != 0 {
      fail Problem.uneven_values(factor.name, factor.values.size, level.name, level.count)
    }
  }

  proof divisor_of_a_count(structure.levels, levels, innermost[0], factor.values.size)
  Applied {
    name: factor.name,
    values: factor.values,
    levels,
    is_hard_to_change: factor.is_hard_to_change,
  }
}

pub fn combination_count(factors: [Applied]) -> Int {
  var combinations = 1
  for factor in factors { combinations *= factor.values.size }
  combinations
}
