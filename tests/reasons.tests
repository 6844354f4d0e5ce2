// Random designs are refused only for a reason that's true, and accepted if there's none.

import nestrand { Design, Factor, Plan, Run }
import random
import ./designs { random_units, with_random_factor }
import ./formulas { has_regular_layout }
import ./helpers { design, level, problem_of }
import ./model { count_units, kinds_of_unit, larger_kinds, levels_of }

// Whether every larger unit holds a multiple of the factor's number of values.
fn can_be_even(request: Design, runs: [Run], applied: Factor) -> Bool {
  own = levels_of(request, applied)
  (larger_kinds(request, runs, own) + [0]).all(kind => {
    count_units(runs, own) / count_units(runs, kind) % applied.values.size == 0
  })
}

// Lists each kind of unit that the factors which are constant in it can't share evenly, as those
// factors' names and the number of units.
fn crowded_units(request: Design, runs: [Run]) -> List<(List<Text>, Int)> {
  kinds_of_unit(request).filter_map(kind => {
    units = count_units(runs, kind)
    constant =
      request.factors.filter(it => count_units(runs, kind | levels_of(request, it)) == units)
    var combinations = 1
    for each_factor in constant { combinations *= each_factor.values.size }
    if units % combinations == 0 { none } else { (constant.map(it => it.name), units) }
  })
}

// Judges the package's answer, and returns whether it accepted the design.
fn expect_true_answer(request: Design, runs: [Run]) -> Bool {
  uneven = request.factors.filter(it => not can_be_even(request, runs, it))
  crowded = crowded_units(request, runs)
  problem = problem_of(request)
  if not uneven.is_empty() {
    expect problem is some(:uneven_values(name, values, level_name, count))
      and uneven.any(it => it.name == name and it.values.size == values)
      and request.levels.any(it => it.name == level_name and it.count == count)
      and count % values != 0
  } else if not crowded.is_empty() {
    expect problem is some(:uneven_combinations(names, _, units)) and crowded.has((names, units))
  } else if [2, 3, 5, 7, 11].first_where(it => not has_regular_layout(request, runs, it))
      is some(prime) {
    expect problem
      == :no_layout(request.factors.filter(it => it.values.size % prime == 0).map(it => it.name))
  } else {
    expect problem is none
  }

  problem is none
}

// Offers random factors one at a time, and keeps those that fit, up to `max_factors`.
fn expect_true_answers(bare: Design, max_factors: Int, edit rng: random.Rng) {
  runs = Plan.new(bare).randomize(0).runs
  var request = bare
  for _ in 0..24 {
    larger = with_random_factor(request, edit rng)
    if expect_true_answer(larger, runs) and larger.factors.size <= max_factors { request = larger }
  }
}

test "a design is refused only for a reason that's true" (seed: Int) {
  set_time_limit(120s)
  var rng = random.new(seed)
  bare = random_units(edit rng)
  expect_true_answers(bare, 4, edit rng)
}

// Random units seldom lead the search to a dead end, and these often do.
test "a crossing that's filled with factors is refused only for a reason that's true" {
  set_time_limit(120s)
  (a, b, c) =
    each((1, 4, 4), (1, 2, 8), (1, 3, 9), (1, 6, 6), (2, 2, 2), (2, 2, 4), (2, 4, 4), (3, 3, 3))
  levels = [level("a", a), level("b", b, each("", "a")), level("c", c, each("", "a"))]
  var rng = random.new(a * b * c)
  for _ in 0..20 {
    expect_true_answers(design(levels, [], a * b * c), 5, edit rng)
  }
}
