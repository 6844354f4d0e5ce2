// On a few observations, a design is refused exactly if trying every assignment finds no layout.

import nestrand { Design, Factor, Level, Plan, Run }
import ./helpers { design, factor, is_accepted, level }
import ./model { count_units, kinds_of_unit, larger_kinds, levels_of, members, unit_of }

// The number of the group that each observation is in. Groups are numbered from 0.
type Grouping = List<Int>

// A factor has to be constant in each of its units, and even in each of the larger ones.
data Task { values: Int, units: List<List<Int>>, larger: List<Grouping> }

fn task_of(request: Design, runs: [Run], applied: Factor) -> Task {
  own = levels_of(request, applied)
  Task {
    values: applied.values.size,
    units: List.filled_by(runs.size, at => at).group_by(at => unit_of(runs[at], own)).values(),
    larger: larger_kinds(request, runs, own).map(kind => {
      var numbers = Map<List<Int>, Int>()
      runs.map(run => {
        next = numbers.size
        numbers.get_or_insert(unit_of(run, kind), next)
      })
    }),
  }
}

// Whether each factor in turn can split every treatment so far evenly.
fn can_assign(tasks: [Task], treatments: Grouping) -> Bool {
  task = tasks.first() else return true
  var column = List.filled(treatments.size, -1)
  can_fill(tasks, treatments, edit column, 0)
}

// Tries each value in this unit of the first factor, and goes on to the next. Unfilled places are
// -1. Values are only labels, so just one of those that aren't in use yet is tried.
fn can_fill(tasks: [Task], treatments: Grouping, edit column: List<Int>, unit: Int) -> Bool {
  task = tasks[0]
  observations = task.units.get(unit) else return can_assign(
    tasks[1..],
    List.filled_by(column.size, at => treatments[at] * task.values + column[at]),
  )

  for value in 0..min(task.values, (column.max() else -1) + 2) {
    for at in observations { column[at] = value }
    fits = observations.all(at => {
      is_within_share(column, at, treatments, task.values)
        and task.larger.all(grouping => is_within_share(column, at, grouping, task.values))
    })

    if fits and can_fill(tasks, treatments, edit column, unit + 1) { return true }
  }

  for at in observations { column[at] = -1 }
  false
}

// Whether this observation's value has no more than an equal share of its group.
fn is_within_share(column: [Int], at: Int, grouping: Grouping, values: Int) -> Bool {
  var size = 0, same = 0
  for other, group in grouping {
    if group != grouping[at] { continue }
    size += 1
    if column[other] == column[at] { same += 1 }
  }

  size % values == 0 and same * values <= size
}

fn has_layout(tasks: [Task], runs: Size) -> Bool {
  var combinations = 1
  for task in tasks { combinations *= task.values }
  if runs % combinations != 0 { return false }

  // The order doesn't change the answer, and this one meets dead ends soonest.
  can_assign(tasks.sorted_by(task => (task.units.size, -task.larger.size)), List.filled(runs, 0))
}

// Tries factors with these numbers of values on every level and crossing.
fn expect_refused_only_if_impossible(levels: [Level], sizes: [Int]) {
  var observations = 1, combinations = 1
  for each_level in levels { observations *= each_level.count }
  for size in sizes { combinations *= size }

  bare = design(levels, [], observations)
  runs = Plan.new(bare).randomize(0).runs
  places = List.filled_by((1 << levels.size) - 1, at => {
    members(at + 1, levels.size).map(member => levels[member].name).join(" ")
  })

  var choices: List<List<(Factor, Task)>> = [[]]
  for at, size in sizes {
    factors = places.map(place => factor("f{at}", size, place))
    options = factors.map(it => (it, task_of(bare, runs, it)))
    choices = choices.flat_map(chosen => options.map(option => chosen + [option]))
  }

  for chosen in choices {
    expect is_accepted(design(levels, chosen.map(it => it.0), observations / combinations))
      == has_layout(chosen.map(it => it.1), observations)
  }
}

fn each_two_levels(a: Int, b: Int) -> List<Level> { [level("a", a), level("b", b, each("", "a"))] }

fn each_three_levels(a: Int, b: Int, c: Int) -> List<Level> {
  each_two_levels(a, b) + [level("c", c, each("", "a", "b", "a b"))]
}

test "only impossible designs are refused on three levels of two" {
  set_time_limit(120s)
  expect_refused_only_if_impossible(each_three_levels(2, 2, 2), [2, 2, 2])
}

test "only impossible designs are refused on a level of two and one of four" {
  count = each(2, 4)
  expect_refused_only_if_impossible(each_two_levels(count, 8 / count), [2, 2, 2])
}

test "only impossible pairs of factors are refused on two levels of up to 18 runs" {
  set_time_limit(120s)
  runs = each(8, 9, 10, 12, 16, 18)
  count = each(2..=9)
  if runs % count != 0 or count == runs { return }

  levels = each_two_levels(count, runs / count)
  for first in 2..=9 {
    for second in 2..=9 { expect_refused_only_if_impossible(levels, [first, second]) }
  }
}

test "only impossible factors of mixed sizes are refused on three levels of 12 or 16 runs" {
  set_time_limit(120s)
  (a, b, c) = each((2, 2, 3), (2, 3, 2), (3, 2, 2), (4, 2, 2), (2, 4, 2), (2, 2, 4))
  levels = each_three_levels(a, b, c)
  cases: List<List<Int>> = if a * b * c == 12 {
    [[6, 2], [3, 4], [2, 3, 2]]
  } else {
    [[4, 4], [2, 8], [2, 4, 2]]
  }

  for sizes in cases { expect_refused_only_if_impossible(levels, sizes) }
}

test "only impossible designs of three three-value factors are refused on 27 runs" {
  set_time_limit(120s)
  count = each(3, 9)
  expect_refused_only_if_impossible(each_two_levels(count, 27 / count), [3, 3, 3])
}

// The search only knows regular layouts, and this design has only irregular ones.
test "two factors of two values are refused on a square of size 6, though a layout exists" {
  levels = [level("row", 6), level("column", 6)]
  request = design(levels, [factor("a", 2, "row column"), factor("b", 2, "row column")], 9)
  runs = Plan.new(design(levels, [], 36)).randomize(0).runs
  expect has_layout(request.factors.map(it => task_of(request, runs, it)), 36)
  expect Plan.new(request) fails :no_layout(["a", "b"])
}
