// What a design says, and what its sheet has to do, in its author's terms. The claims are stated
// with these, so they mustn't call any of the package's code.

import ./design { Design, Level }
import ./sheet { Run }

// Every unit is on the sheet exactly once, and nothing else is.
pub spec fn lists_each_once(runs: [Run], levels: [Level]) -> Bool {
  (every run in runs { is_observation(levels, run.units) }) and every units: List<Int> {
    if is_observation(levels, units) { runs.count(run => run.units == units) == 1 }
  }
}

// One oven, one temperature: two runs have the same value of a factor if they have the same
// position at the levels that it's applied to, and at all that those are within.
pub spec fn keeps_units_whole(runs: [Run], request: Design) -> Bool {
  every a in runs {
    every b in runs {
      every at, factor in request.factors {
        if every level in 0..request.levels.size {
          if identifies(request.levels, level, factor.applied_to) {
            a.units.get(level) == b.units.get(level)
          }
        } {
          a.values.get(at) is some(value) and b.values.get(at) == value
        }
      }
    }
  }
}

// Whether each unit of the level `inner` lies in one unit of the level `outer`.
pub spec fn lies_in(levels: [Level], inner: Int, outer: Int) -> Bool {
  claim if result { 0 <= outer <= inner < levels.size }
  decreases inner

  level = levels.get(inner) else return false
  inner == outer or any parent in 0..inner {
    level.within.has(levels[parent].name) and lies_in(levels, parent, outer)
  }
}

// Whether it takes a position at this level to pick out a unit of the levels that are named. For a
// tray, it takes the tray's own position and its oven's.
pub spec fn identifies(levels: [Level], level: Int, names: [Text]) -> Bool {
  any named in 0..levels.size {
    names.has(levels[named].name) and lies_in(levels, named, level)
  }
}

// Whether a level has more than one unit in each that encloses it.
pub spec fn varies(levels: [Level], level: Int) -> Bool {
  0 <= level < levels.size and levels[level].count > 1
}

pub spec fn have_own_names(levels: [Level]) -> Bool {
  every b in 0..levels.size {
    every a in 0..b { levels[a].name != levels[b].name }
  }
}

// How many units the crossing of the named levels has, in the whole experiment.
pub spec fn units_named(levels: [Level], names: [Text]) -> Int {
  units_in(levels, levels_named(levels, names))
}

pub spec fn levels_named(levels: [Level], names: [Text]) -> [Int] {
  claim every level in 0..levels.size { result.has(level) == identifies(levels, level, names) }

  range_list(0, levels.size).filter(level => identifies(levels, level, names))
}

// The product of the counts of the levels that are in a set.
pub spec fn units_in(levels: [Level], set: [Int]) -> Int {
  last = levels.last() else return 1
  units_in(levels[..levels.size - 1], set) * (if set.has(levels.size - 1) { last.count } else { 1 })
}

pub spec fn observations(levels: [Level]) -> Int {
  last = levels.last() else return 1
  observations(levels[..levels.size - 1]) * last.count
}

// Whether these positions, counting from 1, pick out one of the smallest units.
pub spec fn is_observation(levels: [Level], positions: [Int]) -> Bool {
  positions.size == levels.size and every at, level in levels { 1 <= positions[at] <= level.count }
}
