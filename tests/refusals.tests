// Designs that can't be balanced, and what their authors are told.

import nestrand { Design, Factor, Plan }
import ./helpers { baking, design, factor, level, listing, refusal_of }

fn with_factors(factors: [Factor]) -> Design { Design { ..baking(6), factors } }

test "a factor needs two values and a level" {
  expect refusal_of(with_factors([factor("heat", each(0, 1), "oven")]))
    == "heat needs at least two values"
  expect refusal_of(with_factors([factor("heat", 2, "")])) == "heat isn't applied to any level"
  expect refusal_of(with_factors([factor("heat", 2, "kiln")]))
    == "heat is applied to kiln, which isn't a level"
}

test "every enclosing unit has to be able to take each value equally often" {
  expect refusal_of(baking(5))
    == "heat has 2 values, so the count of oven has to be a multiple of 2, and not 5"
  expect Plan.new(baking(6, 2)) fails :uneven_values("recipe", 3, "tray", 2)
  expect Plan.new(baking(1)) fails :uneven_values("heat", 2, "oven", 1)

  grid = [level("row", 4), level("column", 3)]
  expect Plan.new(design(grid, [factor("seed", 4, "row column")], 3)) fails :uneven_values(
    "seed",
    4,
    "column",
    3,
  )
}

test "factors on the same units have to fit there together" {
  request = design(
    [level("oven", 6), level("tray", 2, "oven")],
    [factor("heat", 2, "oven"), factor("steam", 2, "oven")],
    3,
  )

  expect refusal_of(request)
    == "the combinations of heat × steam can't be shared evenly among 6 units of oven"
}

test "a refusal for uneven combinations names the largest units that are too few" {
  request = design(
    [level("day", 3), level("oven", 2, "day"), level("tray", 3, "oven")],
    [factor("heat", 2, "oven"), factor("steam", 2, "oven")],
    4,
  )

  expect Plan.new(request) fails :uneven_combinations(["heat", "steam"], "oven", 6)
}

test "more combinations than an Int can count are refused" {
  factors = List.filled_by(70, i => factor("f{i}", 2, "pot"))
  expect Plan.new(design([level("pot", 64)], factors, 1)) fails :uneven_combinations(_, "pot", 64)
}

test "the stated number of runs has to be what the units give" {
  expect refusal_of(baking(6)) == "accepted"

  stated = each(Int.min_value(), 0, 2, 4, Int.max_value())
  expect refusal_of(Design { ..baking(6), runs_per_combination: stated })
    == "the units give each combination 3 runs, and not {stated}"
}

test "a design with several faults is refused for one at a time, in a fixed order" {
  feed = Factor { name: "feed", values: ["a", "a"], applied_to: ["pot"] }
  var request = listing(design([level("pot", 5)], [feed], 1), "feed", fraction: 0)
  expect refusal_of(request) == "feed has the value a twice"

  request.factors[0].values = ["a", "b"]
  expect refusal_of(request)
    == "feed has 2 values, so the count of pot has to be a multiple of 2, and not 5"

  request.levels[0].count = 4
  expect refusal_of(request) == "the fraction has to be at least 1, and not 0"

  request.fraction = 1
  expect refusal_of(request) == `the interaction "feed" needs at least two factors`

  request = listing(request, "")
  expect refusal_of(request) == "the units give each combination 2 runs, and not 1"

  request.runs_per_combination = 2
  expect refusal_of(request) == "accepted"
}
