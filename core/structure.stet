// How units nest and cross, and how many independent comparisons there are at each level.
//
// An observation has one position at each level, such as oven 2 and tray 1. A unit is all the
// observations that agree at some set of levels.

import ./counting { has_no_repeats, product }
import ./design { Level }
import ./freedom { freedom_inside, is_inside, is_kind_of_unit }
import ./meaning { have_own_names, lies_in, observations, units_in, varies }
import ./numbering { are_positions_of, is_set_of, position_at, unit_number }
import ./refusals/problem { Problem }

// The indexes of the levels whose positions identify a kind of unit, in ascending order. With any
// level, it has those that enclose it. It leaves out a level whose count is 1, since such a unit is
// the same thing as the one that encloses it.
pub type LevelSet = List<Int>

pub type Structure {
  pub readonly levels: List<Level>,
  // For each level, the set that identifies one of its units.
  paths: List<LevelSet>,
  pub readonly run_count: Size,
}
  claim @run_count == observations(@levels)
  claim @run_count >= 1
  claim every level in @levels { level.count >= 1 }
  claim have_own_names(@levels)
  claim @paths.size == @levels.size
  claim every at, path in @paths { is_path(@levels, at, path) }

spec fn is_path(levels: [Level], at: Int, path: [Int]) -> Bool {
  every other: Int {
    path.has(other) == (varies(levels, other) and lies_in(levels, at, other))
  }
}

pub fn Structure.new(levels: [Level], max_runs: Int) -> Structure {
  proved require have_own_names(levels)
  claim if succeeds { result.levels == levels and result.run_count <= max_runs }

  if levels.is_empty() { fail Problem.no_levels }

  var paths = List<LevelSet>(), run_count = 1
  for at, level in levels {
    invariant paths.size == at and every done, path in paths { is_path(levels, done, path) }

    if level.count < 1 { fail Problem.no_units(level.name) }
    if level.count > max_runs / run_count { fail Problem.over_max_runs(max_runs) }
    if level.count > Size.max_items() / run_count { fail Problem.too_many_runs }
    run_count *= level.count

    var path: LevelSet = if level.count > 1 { [at] } else { [] }
    for index, name in level.within {
      invariant every other: Int {
        path.has(other)
          == (varies(levels, other)
            and (other == at or any parent in 0..at {
              level.within[..index].has(levels[parent].name) and lies_in(levels, parent, other)
            }))
      }

      parent = find_level(levels[..at], name) else fail Problem.unknown_parent(level.name, name)
      path = union(path, paths[parent])
    }

    paths.push(path)
  }

  Structure { levels, paths, run_count }
}

pub fn find_level(levels: [Level], name: Str) -> Int? {
  levels.find_where(level => level.name == name)
}

// Merges two sets of indexes.
pub fn union(a: [Int], b: [Int]) -> List<Int> {
  claim every item: Int { result.has(item) == (a.has(item) or b.has(item)) }
  claim has_no_repeats(result)

  var both = a + b
  both.sort()
  both.dedup()
  both
}

// Returns the set that identifies the crossing of these levels.
pub fn Structure.crossing(self, levels: [Int]) -> LevelSet {
  claim every other: Int {
    result.has(other)
      == (varies(@levels, other) and any level in levels { lies_in(@levels, level, other) })
  }

  claim has_no_repeats(result)

  var set: LevelSet = []
  for level in levels { set = union(set, @paths[level]) }
  set
}

// Returns the set that identifies the unit around one of this level's.
pub fn Structure.enclosing(self, level: Int) -> LevelSet {
  @paths[level].filter(other => other != level)
}

// Returns the levels of a set that enclose none of its others.
pub fn Structure.innermost(self, set: [Int]) -> List<Int> {
  claim every level in result { set.has(level) }
  claim set.is_empty() or not result.is_empty()

  proof if set.max() is some(last) {
    prove every other in set {
      other == last or not (@paths.get(other) is some(path) and path.has(last))
    }
  }

  set.filter(level => set.all(other => other == level or not @paths[other].has(level)))
}

// Names a kind of unit, as in "tray" or "row × column".
pub fn Structure.name_of(self, set: [Int]) -> Text {
  @innermost(set).map(level => @levels[level].name).join(" × ")
}

pub fn Structure.unit_count(self, set: [Int]) -> Int {
  claim result == product(@levels, set)

  var units = 1
  for level in set { units *= @levels[level].count }
  units
}

// Returns the number, among its kind, of the unit that has these positions.
pub fn Structure.unit_at(self, set: [Int], positions: [Int]) -> Int {
  claim result == unit_number(@levels, set, positions)
  claim if every position in positions { position == 0 } { result == 0 }

  var unit = 0
  for level in set { unit = unit * @levels[level].count + positions[level] }

  unit
}

// Returns the positions of a unit, given its number among its kind. The last level of the set
// varies fastest, and the positions at other levels are 0.
pub fn Structure.positions_of(self, set: [Int], unit: Int) -> List<Int> {
  claim result.size == @levels.size
  claim if unit == 0 {
    every position in result { position == 0 }
  }

  claim if is_set_of(@levels, set) { are_positions_of(@levels, set, unit, result) }

  var positions = List.filled(@levels.size, 0), rest = unit
  for at, level in reverse set {
    invariant if unit == 0 {
      rest == 0 and every position in positions { position == 0 }
    }

    invariant if is_set_of(@levels, set) {
      every left in 0..at {
        position_at(@levels, set[..at], rest, set[left])
          == position_at(@levels, set, unit, set[left])
      }
    }

    positions[level] = rest % @levels[level].count
    rest /= @levels[level].count
  }

  positions
}

// Returns the degrees of freedom for each kind of unit. They count the comparisons among those
// units that aren't comparisons among any larger ones.
pub fn Structure.degrees_of_freedom(self) -> Map<LevelSet, Int> {
  claim result.values().sum() == @run_count - 1
  claim every _, df in result { df >= 0 }
  claim every whole: List<Int> {
    if is_kind_of_unit(@levels, whole) {
      freedom_inside(result.entry_list(), whole) == units_in(@levels, whole) - 1
    }
  }

  var freedom = Map<LevelSet, Int>()
  for at, level in @levels {
    invariant freedom.values().sum() == observations(@levels[..at]) - 1
    invariant every whole: List<Int> {
      if is_kind_of_unit(@levels, whole) {
        freedom_inside(freedom.entry_list(), whole) == units_in(@levels[..at], whole) - 1
      }
    }

    prove every whole: List<Int> {
      if is_kind_of_unit(@levels, whole) and level.count > 1 {
        is_inside(@paths[at], whole) == whole.has(at)
      }
    } by {
      prove level.count == 1 or @paths[at].has(at)
    }

    if level.count > 1 { add_level(edit freedom, @paths[at], level.count - 1) }
  }

  freedom
}

// A level brings its own comparisons, and the product of each of those with each earlier one. A
// product belongs to the units that both of its parts are needed to identify.
fn add_level(edit freedom: Map<LevelSet, Int>, path: LevelSet, comparisons: Int) {
  claim freedom.values().sum() + 1 == ((old freedom).values().sum() + 1) * (comparisons + 1)
  claim if comparisons >= 0 and every _, df in old freedom { df >= 0 } {
    every _, df in freedom { df >= 0 }
  }

  claim every whole: List<Int> {
    freedom_inside(freedom.entry_list(), whole) + 1
      == (freedom_inside((old freedom).entry_list(), whole) + 1)
        * (if is_inside(path, whole) { comparisons + 1 } else { 1 })
  }

  earlier = freedom.entry_list()
  add_df(edit freedom, path, comparisons)
  for at, entry in earlier {
    invariant freedom.values().sum()
      == (old freedom).values().sum() + (earlier[..at].sum(done => done.value) + 1) * comparisons
    invariant every whole: List<Int> {
      freedom_inside(freedom.entry_list(), whole)
        == freedom_inside(earlier, whole)
          + if is_inside(path, whole) {
            (freedom_inside(earlier[..at], whole) + 1) * comparisons
          } else {
            0
          }
    }

    both = union(entry.key, path)
    prove every whole: List<Int> {
      is_inside(both, whole) == (is_inside(entry.key, whole) and is_inside(path, whole))
    }

    prove every whole: List<Int> {
      freedom_inside(earlier[..at + 1], whole)
        == freedom_inside(earlier[..at], whole)
          + if is_inside(entry.key, whole) { entry.value } else { 0 }
    }

    add_df(edit freedom, both, entry.value * comparisons)
  }
}

fn add_df(edit freedom: Map<LevelSet, Int>, set: LevelSet, df: Int) {
  claim every whole: List<Int> {
    freedom_inside(freedom.entry_list(), whole)
      == freedom_inside((old freedom).entry_list(), whole)
        + if is_inside(set, whole) { df } else { 0 }
  }

  freedom.get_or_insert(set, 0) += df
}
