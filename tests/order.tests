import nestrand { Design, Factor, Plan }
import ./helpers { baking, design, factor, level }

fn hard(easy: Factor) -> Factor { Factor { ..easy, is_hard_to_change: true } }

fn order(request: Design) -> Text {
  Plan.new(request).randomize(1).runs.map(run => run.units.map(at => "{at}").join("")).join(" ")
}

fn setups(request: Design) -> List<Int> { Plan.new(request).setups().values() }

test "in a nest, every factor is set once for each of its units" {
  expect Plan.new(baking(6)).setups() == Map.of_pairs([("heat", 6), ("recipe", 18)])
}

test "a hard factor's units are kept together, even if their level is listed later" {
  levels = [level("cook", 3), level("oven", 2)]
  heat = factor("heat", 2, "oven")
  expect order(design(levels, [heat], 3)) == "11 12 21 22 31 32"
  expect setups(design(levels, [heat], 3)) == [6]
  expect order(design(levels, [hard(heat)], 3)) == "11 21 31 12 22 32"
  expect setups(design(levels, [hard(heat)], 3)) == [2]
}

test "hard factors whose units nest are all set once for each unit" {
  request = design(
    [level("cook", 2), level("row", 2), level("column", 2)],
    [hard(factor("seed", 2, "row column")), hard(factor("water", 2, "column"))],
    2,
  )

  expect setups(request) == [4, 2]
}

test "where hard factors cross, the one with fewer units is kept together" {
  request = design(
    [level("row", 3), level("column", 2)],
    [hard(factor("plow", 3, "row")), hard(factor("water", 2, "column"))],
    1,
  )

  expect order(request) == "11 21 31 12 22 32"
  expect setups(request) == [6, 2]
}

test "of crossed hard factors with as many units, the first listed is kept together" {
  levels = [level("row", 2), level("column", 2)]
  plow = hard(factor("plow", 2, "row"))
  water = hard(factor("water", 2, "column"))
  expect order(design(levels, [plow, water], 1)) == "11 12 21 22"
  expect order(design(levels, [water, plow], 1)) == "11 21 12 22"
}

test "of three hard factors, one may be split up for another that's split up anyway" {
  levels = [level("day", 2), level("cook", 3), level("oven", 4, "day")]
  flour = hard(factor("flour", 2, "day"))
  method = factor("method", 3, "cook")
  heat = hard(factor("heat", 4, "oven"))
  expect setups(design(levels, [flour, hard(method), heat], 1)) == [2, 6, 24]
  expect setups(design(levels, [flour, method, heat], 1)) == [2, 24, 8]
}
