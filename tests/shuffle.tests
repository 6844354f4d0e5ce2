import nestrand { Design, Factor, Level, Plan, RunSheet, StartProblem }
import ./helpers { design, factor, factors_named, level, listing }
import ./model { levels_of, members, unit_of, with_parents }

// The values of each run on a sheet.
type Arrangement = List<List<Text>>

// Expects that the seeds reach exactly this many sheets, about equally often, and returns them.
fn reached_evenly(
  arrangements: Int,
  sheet_for: fn(Int) -> RunSheet fails StartProblem,
) -> List<Arrangement> {
  var tally = Map<Arrangement, Int>()
  for seed in 0..arrangements * 100 { tally.increment(sheet_for(seed).runs.map(run => run.values)) }

  expect tally.size == arrangements

  // Pearson's statistic should be within four standard deviations of its mean.
  statistic = F64(tally.values().sum(count => (count - 100) * (count - 100))) / 100.0
  df = F64(arrangements - 1)
  if arrangements > 1 { expect statistic < df + 4.0 * (2.0 * df).sqrt() }
  tally.keys().sorted()
}

// Expects this many equally likely sheets. Each start has to give just those of them that have it
// first, about equally often too.
fn expect_uniform(request: Design, arrangements: Int) {
  plan = Plan.new(request)
  usual = reached_evenly(arrangements, seed => plan.randomize(seed))
  for start in plan.combinations() {
    allowed = usual.filter(runs => runs[0] == start)
    expect reached_evenly(allowed.size, seed => plan.randomize_starting_with(seed, start))
      == allowed
  }
}

test "ovens are shuffled whole, and each one's trays separately" {
  // Two of the four ovens are hot, in 6 ways, and each oven has 2 orders of its trays.
  expect_uniform(
    design(
      [level("oven", 4), level("tray", 2, "oven")],
      [factor("heat", 2, "oven"), factor("recipe", 2, "tray")],
      2,
    ),
    6 * 2 * 2 * 2 * 2,
  )
}

test "strips are shuffled whole, and separately in each block" {
  expect_uniform(
    design(
      [level("block", 2), level("row", 2, "block"), level("column", 2, "block")],
      [factor("plow", 2, "row"), factor("water", 2, "column")],
      2,
    ),
    4 * 4,
  )
}

test "a level that crosses another has the same order all along it" {
  expect_uniform(design([level("day", 4), level("oven", 3)], [factor("heat", 3, "oven")], 4), 6)
}

test "every Latin square of size 3 is equally likely" {
  expect_uniform(
    design([level("row", 3), level("column", 3)], [factor("feed", 3, "row column")], 3),
    12,
  )
}

test "a level in a crossing is shuffled separately in each cell" {
  expect_uniform(
    design(
      [level("row", 2), level("column", 2), level("plant", 2, "row column")],
      [factor("spray", 2, "plant")],
      4,
    ),
    16,
  )
}

test "the half of the combinations that a block gets is random too" {
  expect_uniform(
    design(
      [level("block", 2), level("plot", 2, "block")],
      [factor("a", 2, "plot"), factor("b", 2, "plot")],
      1,
    ),
    2 * 2 * 2,
  )
}

test "subplots are shuffled separately in every plot of every block" {
  // Each of 2 blocks has 2 orders of its plots, and each of 4 plots has 2 orders of its subplots.
  expect_uniform(
    design(
      [level("block", 2), level("plot", 2, "block"), level("subplot", 2, "plot")],
      [factor("variety", 2, "plot"), factor("nitrogen", 2, "subplot")],
      2,
    ),
    4 * 16,
  )
}

test "a fraction's repeats are shuffled too" {
  levels = [level("block", 2), level("pot", 4, "block")]
  request = design(levels, factors_named("A B C", "pot"), 2)
  expect_uniform(listing(request, "", fraction: 2), 24 * 24)
}

test "no sheet is favored when many places have the start" {
  set_time_limit(120s)
  expect_uniform(design([level("pot", 6)], [factor("feed", 3, "pot")], 2), 90)

  // Half of the rows and half of the columns are flipped. The other halves give the same sheet.
  grid = [level("row", 6), level("column", 4)]
  expect_uniform(design(grid, [factor("feed", 2, "row column")], 12), 20 * 6 / 2)
}

// Lists the equally likely sheets of a design with one factor, which is applied to its smallest
// units.
fn sheets_starting(
  levels: [Level],
  values: [Text],
  runs: Int,
  start: Text,
  sheets: Int,
) -> List<Text> {
  only = Factor { name: "treatment", values, applied_to: levels.map(it => it.name) }
  plan = Plan.new(design(levels, [only], runs))
  reached = reached_evenly(sheets, seed => plan.randomize_starting_with(seed, [start]))
  reached.map(arrangement => arrangement.flatten().join(" "))
}

test "four pots that start with plain have three sheets" {
  expect sheets_starting([level("pot", 4)], ["plain", "fed"], runs: 2, start: "plain", sheets: 3)
    == ["plain fed fed plain", "plain fed plain fed", "plain plain fed fed"]
}

test "a start leaves the second block all of its orders" {
  levels = [level("block", 2), level("plot", 3, "block")]
  orders = ["a b c", "a c b", "b a c", "b c a", "c a b", "c b a"]
  expect sheets_starting(levels, ["a", "b", "c"], runs: 2, start: "c", sheets: 12)
    == ["c a b", "c b a"].flat_map(first => orders.map(second => "{first} {second}"))
}

test "four Latin squares of size 3 have b in their corner" {
  levels = [level("row", 3), level("column", 3)]
  expect sheets_starting(levels, ["a", "b", "c"], runs: 3, start: "b", sheets: 4)
    == ["b a c a c b c b a", "b a c c b a a c b", "b c a a b c c a b", "b c a c a b a b c"]
}

// Gives each level a factor with a value for each of its positions, so that a sheet shows where
// every unit went. A level with a count of 1 has nothing to show.
fn labeled(levels: [Level]) -> Design {
  varying = levels.filter(it => it.count > 1)
  design(levels, varying.map(it => factor("{it.name} label", it.count, it.name)), 1)
}

fn enclosing(request: Design, at: Int) -> model.Subset {
  with_parents(request, 1 << at) - (1 << at)
}

test "however three levels nest or cross, every arrangement is equally likely" {
  set_time_limit(120s)
  request =
    labeled([level("a", 2), level("b", 2, each("", "a")), level("c", 2, each("", "a", "b", "a b"))])

  // A level has 2 orders in each of the units that enclose it.
  var arrangements = 1
  for at in 0..3 {
    arrangements <<= 1 << members(enclosing(request, at), 3).size
  }

  expect_uniform(request, arrangements)
}

// Four levels have too many arrangements to count, so this compares runs in pairs.
test "two runs get the same label from every seed only if they're in the same unit" {
  set_time_limit(120s)
  request = labeled([
    level("a", 2),
    level("b", each(1, 3), each("", "a")),
    level("c", 2, each("", "a", "b", "a b")),
    level("d", 2, each("", "a", "b", "c", "a b", "a c", "b c", "a b c")),
  ])

  plan = Plan.new(request)
  sheets = List.filled_by(32, seed => plan.randomize(seed).runs)
  for at, each_factor in request.factors {
    units = sheets[0].map(run => unit_of(run, levels_of(request, each_factor)))
    histories = List.filled_by(units.size, run => sheets.map(sheet => sheet[run].values[at]))
    for a in 0..units.size {
      for b in 0..a {
        expect (histories[a] == histories[b]) == (units[a] == units[b])
      }
    }
  }
}

test "every unit of a large level is moved" {
  plan = Plan.new(design([level("pot", 1_000)], [factor("feed", 2, "pot")], 500))
  sheets = List.filled_by(32, seed => plan.randomize(seed).runs)

  // A pot that stayed put, or moved with another, would show it in the values that it gets.
  histories = List.filled_by(1_000, pot => sheets.map(runs => runs[pot].values[0]))
  expect Set.of(histories).size == 1_000
  expect histories.all(values => values.has("feed1") and values.has("feed2"))
}
