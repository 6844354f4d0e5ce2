// What the degrees of freedom have to add up to, among the units of each kind.

import ./design { Level }
import ./meaning { identifies, levels_named, lies_in }

pub spec fn is_inside(part: [Int], whole: [Int]) -> Bool {
  every level in part { whole.has(level) }
}

// The degrees of freedom of one kind of unit, and of all the larger kinds that it's in.
pub spec fn freedom_inside(entries: [MapEntry<List<Int>, Int>], whole: [Int]) -> Int {
  entries.sum(entry => if is_inside(entry.key, whole) { entry.value } else { 0 })
}

// With any level, a kind of unit has all those that enclose it.
pub spec fn is_kind_of_unit(levels: [Level], set: [Int]) -> Bool {
  every inner in set {
    every outer in 0..levels.size {
      if lies_in(levels, inner, outer) { set.has(outer) }
    }
  }
}

pub proof fn names_give_a_kind_of_unit(levels: [Level], names: [Text]) {
  claim is_kind_of_unit(levels, levels_named(levels, names))

  prove every inner in levels_named(levels, names) {
    every outer in 0..levels.size {
      if lies_in(levels, inner, outer) { identifies(levels, outer, names) }
    }
  } by {
    nesting_is_transitive(levels, levels.size, inner, outer)
  }
}

proof fn nesting_is_transitive(levels: [Level], end: Int, middle: Int, outer: Int) {
  require lies_in(levels, middle, outer)
  claim every inner in 0..end {
    if lies_in(levels, inner, middle) { lies_in(levels, inner, outer) }
  }

  if end > 0 { nesting_is_transitive(levels, end - 1, middle, outer) }
}
