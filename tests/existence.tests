// On eight observations, a design is refused exactly if trying every assignment finds no layout.

import nestrand { Design, Factor, Level, Plan, Run }
import ./helpers { design, factor, level }
import ./model { count_units, has, is_inside, kinds_of_unit, levels_of, members, unit_of }

// A factor with two values. It has a bit for each observation.
type Column = Int

// Lists the columns that are constant in the factor's units, and even in all larger ones.
fn fair_columns(request: Design, runs: [Run], applied: Factor) -> List<Column> {
  own = levels_of(request, applied)
  larger = kinds_of_unit(request).filter(kind => {
    is_inside(kind, own) and count_units(runs, kind) < count_units(runs, own)
  })

  own_units = unit_masks(runs, own)
  larger_units = larger.flat_map(kind => unit_masks(runs, kind))
  List.filled_by(256, column => column).filter(column => {
    own_units.all(unit => (column & unit) == 0 or (column & unit) == unit)
      and larger_units.all(unit => halves(column, unit))
  })
}

fn unit_masks(runs: [Run], levels: model.Subset) -> List<Int> {
  var masks = Map<List<Int>, Int>()
  for at, run in runs { masks.get_or_insert(unit_of(run, levels), 0) += 1 << at }
  masks.values()
}

fn halves(column: Column, group: Int) -> Bool {
  2 * u8(column & group).count_ones() == u8(group).count_ones()
}

// Whether a column for each factor can go on halving these groups of observations.
fn can_split(groups: [Int], choices: [List<Column>]) -> Bool {
  columns = choices.first() else return true
  columns.any(column => {
    groups.all(group => halves(column, group))
      and can_split(groups.flat_map(group => [group & column, group & ~column]), choices[1..])
  })
}

fn expect_refused_only_if_impossible(levels: [Level]) {
  bare = design(levels, [], 8)
  runs = Plan.new(bare).randomize(0).runs
  places = List.filled_by((1 << levels.size) - 1, at => {
    members(at + 1, levels.size).map(member => levels[member].name).join(" ")
  })

  columns = places.map(place => fair_columns(bare, runs, factor("x", 2, place)))
  for a in 0..places.size {
    for b in 0..places.size {
      for c in 0..places.size {
        factors = [factor("x", 2, places[a]), factor("y", 2, places[b]), factor("z", 2, places[c])]
        expect is_accepted(design(levels, factors, 1))
          == can_split([255], [columns[a], columns[b], columns[c]])
      }
    }
  }
}

fn is_accepted(request: Design) -> Bool {
  _ = Plan.new(request) catch _ { return false }
  true
}

test "three levels of two" {
  set_time_limit(120s)
  expect_refused_only_if_impossible([
    level("a", 2),
    level("b", 2, each("", "a")),
    level("c", 2, each("", "a", "b", "a b")),
  ])
}

test "a level of two and one of four" {
  count = each(2, 4)
  expect_refused_only_if_impossible([level("a", count), level("b", 8 / count, each("", "a"))])
}
