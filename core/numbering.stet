// Units are numbered by reading their positions as digits. These lemmas show that each unit has its
// own number, and that no number is left over.

import ./counting { has_no_repeats, product }
import ./design { Level }

pub spec fn unit_number(levels: [Level], set: [Int], positions: [Int]) -> Int {
  last = set.last() else return 0
  unit_number(levels, set[..set.size - 1], positions) * (levels.get(last)?.count else 0)
    + (positions.get(last) else 0)
}

// A unit's number depends on nothing but the positions in its set.
pub proof fn same_unit_same_number(levels: [Level], set: [Int], a: [Int], b: [Int]) {
  claim if every level in set { a.get(level) == b.get(level) } {
    unit_number(levels, set, a) == unit_number(levels, set, b)
  }

  if set.size > 0 { same_unit_same_number(levels, set[..set.size - 1], a, b) }
}

// The position at one level of the unit that has this number.
pub spec fn position_at(levels: [Level], set: [Int], unit: Int, level: Int) -> Int {
  last = set.last() else return 0
  count = max(levels.get(last)?.count else 1, 1)
  if last == level {
    unit % count
  } else {
    position_at(levels, set[..set.size - 1], unit / count, level)
  }
}

pub spec fn is_set_of(levels: [Level], set: [Int]) -> Bool {
  has_no_repeats(set)
    and every level in set { 0 <= level < levels.size and levels[level].count >= 1 }
}

pub spec fn are_in_range(levels: [Level], set: [Int], positions: [Int]) -> Bool {
  every level in set {
    0 <= level < levels.size
      and level < positions.size
      and 0 <= positions[level] < levels[level].count
  }
}

pub spec fn are_positions_of(levels: [Level], set: [Int], unit: Int, positions: [Int]) -> Bool {
  every level in set {
    positions.get(level) == position_at(levels, set, unit, level)
  }
}

pub proof fn number_gives_positions(levels: [Level], set: [Int], unit: Int, positions: [Int]) {
  require is_set_of(levels, set), 0 <= unit < product(levels, set)
  require are_positions_of(levels, set, unit, positions)
  claim are_in_range(levels, set, positions) and unit_number(levels, set, positions) == unit

  if set.last() is some(last) {
    rest = set[..set.size - 1]
    number_gives_positions(levels, rest, unit / levels[last].count, positions)
  }
}

pub proof fn positions_give_number(levels: [Level], set: [Int], positions: [Int]) {
  require is_set_of(levels, set), are_in_range(levels, set, positions)
  claim 0 <= unit_number(levels, set, positions) < product(levels, set)
  claim are_positions_of(levels, set, unit_number(levels, set, positions), positions)

  if set.last() is some(last) {
    rest = set[..set.size - 1]
    positions_give_number(levels, rest, positions)
    index_splits(unit_number(levels, rest, positions), positions[last], levels[last].count)
  }
}
