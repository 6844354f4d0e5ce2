// Lemmas about products of the levels' counts.

import ./design { Level }
import ./meaning { observations, units_in }

// The product that the code works out, which follows the set's order and would count a repeat.
pub spec fn product(levels: [Level], set: [Int]) -> Int {
  last = set.last() else return 1
  product(levels, set[..set.size - 1]) * (levels.get(last)?.count else 1)
}

pub spec fn has_no_repeats(set: [Int]) -> Bool { set.all_distinct(level => level) }

pub proof fn product_counts_units(levels: [Level], set: [Int]) {
  require has_no_repeats(set)
  claim product(levels, set) == units_in(levels, set)

  if set.last() is some(last) {
    product_counts_units(levels, set[..set.size - 1])
    one_more_level(levels, set[..set.size - 1], last)
    prove set[..set.size - 1] + [last] == set
  }
}

proof fn one_more_level(levels: [Level], set: [Int], added: Int) {
  require not set.has(added)
  claim units_in(levels, set + [added]) == units_in(levels, set) * (levels.get(added)?.count else 1)

  if levels.size > 0 { one_more_level(levels[..levels.size - 1], set, added) }
}

// Levels whose count is 1 make no difference, and nor do those of other sets.
pub proof fn same_counts_same_units(a: [Level], a_set: [Int], b: [Level], b_set: [Int]) {
  require a.size == b.size
  require every at in 0..a.size {
    (if a_set.has(at) { a[at].count } else { 1 }) == (if b_set.has(at) { b[at].count } else { 1 })
  }

  claim units_in(a, a_set) == units_in(b, b_set)

  if a.size > 0 {
    same_counts_same_units(a[..a.size - 1], a_set, b[..b.size - 1], b_set)
  }
}

pub proof fn divisor_of_a_count(levels: [Level], set: [Int], at: Int, divisor: Int) {
  require set.has(at), 0 <= at < levels.size, divisor >= 1, levels[at].count % divisor == 0
  require every level in levels { level.count >= 1 }
  claim product(levels, set) % divisor == 0

  rest = set[..set.size - 1]
  if rest.has(at) { divisor_of_a_count(levels, rest, at, divisor) }
}

pub proof fn all_levels_give_observations(levels: [Level], set: [Int]) {
  require every level in 0..levels.size { set.has(level) }
  claim units_in(levels, set) == observations(levels)

  if levels.size > 0 { all_levels_give_observations(levels[..levels.size - 1], set) }
}
