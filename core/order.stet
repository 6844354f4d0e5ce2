// The order in which the runs are done.

import ./counting { has_no_repeats }
import ./factors { Applied }
import ./structure { Structure }

pub spec fn have_known_levels(structure: Structure, factors: [Applied]) -> Bool {
  every factor in factors {
    every level in factor.levels { 0 <= level < structure.levels.size }
  }
}

// Lists the levels, from the one that changes slowest down the sheet to the fastest. That's the
// design's order, except that the levels of hard-to-change factors come first. Among those, the
// factor with the fewest units leads, so a nest of them all get their way.
pub fn run_order(structure: Structure, factors: [Applied]) -> List<Int> {
  proved require have_known_levels(structure, factors)
  claim has_no_repeats(result)
  claim every level: Int { result.has(level) == (0 <= level < structure.levels.size) }

  hard = factors.filter(factor => factor.is_hard_to_change)
  var order = List<Int>()
  for factor in hard.sorted_by(factor => structure.unit_count(factor.levels)) {
    for level in factor.levels { order.push_unique(level) }
  }

  for level in 0..structure.levels.size { order.push_unique(level) }
  order
}

// Counts the times that the sheet moves to another of a factor's units, including the first.
pub fn setup_count(structure: Structure, order: [Int], factor: Applied) -> Int {
  fastest =
    order.find_last_where(level => factor.levels.has(level)) else panic("a factor has a level")

  structure.unit_count(order[..fastest + 1])
}
