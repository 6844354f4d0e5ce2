import nestrand { Design, Plan }
import ./helpers { baking, design, factor, level }

fn lines(request: Design, seed: Int) -> List<Text> {
  Plan.new(request).randomize(seed).runs.map(run => "{run.units} {run.values.join(" ")}")
}

// Expects that the seeds reach exactly this many sheets, about equally often.
fn expect_uniform(request: Design, arrangements: Int) {
  plan = Plan.new(request)
  var tally = Map<List<List<Text>>, Int>()
  for seed in 0..arrangements * 100 {
    tally.increment(plan.randomize(seed).runs.map(run => run.values))
  }

  expect tally.size == arrangements

  // Pearson's statistic should be within four standard deviations of its mean.
  statistic = F64(tally.values().sum(count => (count - 100) * (count - 100))) / 100.0
  df = F64(arrangements - 1)
  expect statistic < df + 4.0 * (2.0 * df).sqrt()
}

test "a seed gives the same sheet in every release" {
  expect lines(baking(4), 2027) == [
    "[1, 1] heat2 recipe1",
    "[1, 2] heat2 recipe2",
    "[1, 3] heat2 recipe3",
    "[2, 1] heat2 recipe1",
    "[2, 2] heat2 recipe2",
    "[2, 3] heat2 recipe3",
    "[3, 1] heat1 recipe3",
    "[3, 2] heat1 recipe1",
    "[3, 3] heat1 recipe2",
    "[4, 1] heat1 recipe2",
    "[4, 2] heat1 recipe1",
    "[4, 3] heat1 recipe3",
  ]
}

test "ovens are shuffled whole, and each one's trays separately" {
  // Two of the four ovens are hot, in 6 ways, and each oven has 2 orders of its trays.
  expect_uniform(
    design(
      [level("oven", 4), level("tray", 2, "oven")],
      [factor("heat", 2, "oven"), factor("recipe", 2, "tray")],
      2,
    ),
    6 * 2 * 2 * 2 * 2,
  )
}

test "strips are shuffled whole, and separately in each block" {
  expect_uniform(
    design(
      [level("block", 2), level("row", 2, "block"), level("column", 2, "block")],
      [factor("plow", 2, "row"), factor("water", 2, "column")],
      2,
    ),
    4 * 4,
  )
}

test "a level that crosses another has the same order all along it" {
  expect_uniform(design([level("day", 4), level("oven", 3)], [factor("heat", 3, "oven")], 4), 6)
}

test "every Latin square of size 3 is equally likely" {
  expect_uniform(
    design([level("row", 3), level("column", 3)], [factor("feed", 3, "row column")], 3),
    12,
  )
}

test "a level in a crossing is shuffled separately in each cell" {
  expect_uniform(
    design(
      [level("row", 2), level("column", 2), level("plant", 2, "row column")],
      [factor("spray", 2, "plant")],
      4,
    ),
    16,
  )
}

test "the half of the combinations that a block gets is random too" {
  expect_uniform(
    design(
      [level("block", 2), level("plot", 2, "block")],
      [factor("a", 2, "plot"), factor("b", 2, "plot")],
      1,
    ),
    2 * 2 * 2,
  )
}
