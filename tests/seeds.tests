// Users keep a seed to reproduce a sheet. If one of these tests fails, their sheets have changed,
// so mend the code and not the expected answer.

import codec
import nestrand { Design, Factor, Level, Plan }
import random
import sha256 { Sha256 }
import ./designs { crowded_design, improvable }
import ./helpers {
  baking, design, factor, fraction_in_blocks, is_accepted, level, listing, problem_of,
}

fn lines(request: Design, seed: Int) -> List<Text> {
  Plan.new(request).randomize(seed).runs.map(run => "{run.units} {run.values.join(" ")}")
}

test "a seed gives the same sheet in every release" {
  expect lines(baking(4), 2027) == [
    "[1, 1] heat2 recipe1",
    "[1, 2] heat2 recipe2",
    "[1, 3] heat2 recipe3",
    "[2, 1] heat2 recipe1",
    "[2, 2] heat2 recipe2",
    "[2, 3] heat2 recipe3",
    "[3, 1] heat1 recipe3",
    "[3, 2] heat1 recipe1",
    "[3, 3] heat1 recipe2",
    "[4, 1] heat1 recipe2",
    "[4, 2] heat1 recipe1",
    "[4, 3] heat1 recipe3",
  ]
}

// Writes each run as its values, as in a2b1.
fn picture(levels: [Level], factors: [Factor], runs: Int, seed: Int = 2027) -> Text {
  sheet = Plan.new(design(levels, factors, runs)).randomize(seed)
  sheet.runs.map(run => run.values.join("")).join(" ")
}

test "a factor whose number of values has several primes keeps its pinned sheet" {
  expect picture([level("pot", 6)], [factor("a", 6, "pot")], 1) == "a2 a5 a3 a6 a1 a4"
  expect picture([level("pot", 12)], [factor("a", 12, "pot")], 1)
    == "a8 a10 a11 a5 a6 a3 a2 a9 a12 a7 a1 a4"
}

test "a deep nest keeps its pinned sheet" {
  levels = [level("block", 2), level("plot", 3, "block"), level("subplot", 2, "plot")]
  expect picture(levels, [factor("a", 3, "plot"), factor("b", 2, "subplot")], 2)
    == "a3b1 a3b2 a2b1 a2b2 a1b2 a1b1 a1b2 a1b1 a2b1 a2b2 a3b2 a3b1"
}

test "a Graeco-Latin square keeps its pinned sheet" {
  factors = [factor("a", 4, "row column"), factor("b", 4, "row column")]
  expect picture([level("row", 4), level("column", 4)], factors, 1)
    == "a4b3 a1b2 a2b1 a3b4 a3b2 a2b3 a1b4 a4b1 a1b1 a4b4 a3b3 a2b2 a2b4 a3b1 a4b2 a1b3"
}

test "a confounded factorial keeps its pinned sheet" {
  factors = [factor("a", 2, "plot"), factor("b", 2, "plot"), factor("c", 2, "plot")]
  expect picture([level("block", 2), level("plot", 4, "block")], factors, 1)
    == "a2b2c1 a2b1c2 a1b2c2 a1b1c1 a1b1c2 a2b1c1 a2b2c2 a1b2c1"
}

test "a design whose search drops its first three choices keeps its pinned sheet" {
  levels = [level("x", 4), level("y", 4), level("z", 4)]
  factors = [
    factor("a", 2, "y"),
    factor("b", 2, "x y z"),
    factor("c", 2, "x y z"),
    factor("d", 4, "x y z"),
    factor("e", 2, "x"),
  ]
  expect picture(levels, factors, 1).words().list()[..6].join(" ")
    == "a1b1c2d1e1 a1b2c2d3e1 a1b2c1d4e1 a1b1c1d2e1 a2b2c2d3e1 a2b1c2d1e1"

  // Measured five times, it's too large for a better layout to be looked for.
  runs = picture(levels + [level("w", 5)], factors, 5).words().list()
  expect List.filled_by(6, at => runs[at * 5]).join(" ")
    == "a1b2c2d4e2 a1b2c1d2e2 a1b1c1d3e2 a1b1c2d1e2 a2b1c2d2e2 a2b1c1d4e2"
}

test "a seed at either end of its range keeps its pinned sheet" {
  pots = [level("pot", 7)]
  expect picture(pots, [factor("a", 7, "pot")], 1, Int.min_value()) == "a1 a7 a5 a4 a2 a3 a6"
  expect picture(pots, [factor("a", 7, "pot")], 1, Int.max_value()) == "a5 a2 a4 a6 a3 a7 a1"
}

// The digests below depend on these designs, so they aren't shared with other tests. They're drawn
// with `below` and `sample` alone, whose results stay the same in later releases of Stet.
fn pinned_design(number: Int, depth: Int) -> Design {
  var rng = random.new(number), levels = List<Level>(), runs = 1
  for at in 0..depth {
    counts = [1, 2, 3, 4, 4, 5, 6, 8, 9, 10, 12].filter(count => count * runs <= 400)
    count = counts[rng.below(counts.size)]
    within = levels.filter(_ => rng.below(2) == 0).map(it => it.name)
    levels.push(Level { name: "level{at}", count, within })
    runs *= count
  }

  var request = design(levels, [], runs)
  for at in 0..20 {
    applied_to = rng.sample(levels, 1 + rng.below(2))
    values = 2 + rng.below(max(applied_to[0].count - 1, 1))
    added = factor("f{at}", values, applied_to.map(it => it.name).join(" "))
    larger = design(
      levels,
      request.factors + [Factor { ..added, is_hard_to_change: rng.below(3) == 0 }],
      request.runs_per_combination / values,
    )

    if is_accepted(larger) { request = larger }
  }

  request
}

fn digest_of(requests: [Design]) -> Text {
  var hash = Sha256.new()
  for number, request in requests {
    for line in lines(request, number) { hash.add("{line}\n") }
  }

  codec.hex(hash.digest()[..8])
}

// Sums up the sheets of 100 designs that have this many levels.
fn digest_of_sheets(depth: Int) -> Text {
  digest_of(List.filled_by(100, number => pinned_design(number, depth)))
}

test "400 designs of every kind keep their pinned sheets" {
  set_time_limit(120s)
  expect digest_of_sheets(1) == "9e5031c5887b4f20"
  expect digest_of_sheets(2) == "c9014fe0f8b60e57"
  expect digest_of_sheets(3) == "cc55ee2354b33a3d"
  expect digest_of_sheets(4) == "70142072ab0bb498"
}

test "crowded designs whose first layout is as good as any keep their pinned sheets" {
  set_time_limit(120s)
  numbers = List.filled_by(300, number => number).filter(number => not improvable.has(number))
  expect digest_of(numbers.map(number => crowded_design(number))) == "54b9b60aa2c3d068"

  factors = [factor("D", 4, "plot")] + ["A", "B", "C"].map(name => factor(name, 2, "plot"))
  request = design([level("block", 4), level("plot", 8, "block")], factors, 1)
  expect digest_of(List.filled(20, request)) == "2b6f98a95fe6785a"
}

test "crowded designs that get a better layout keep their pinned sheets" {
  set_time_limit(120s)
  expect digest_of(improvable.map(number => crowded_design(number))) == "4bfd11fcdedefa42"
}

test "designs of just over 64 combinations or 256 runs keep their pinned sheets" {
  pairs = List.filled_by(7, at => factor("f{at}", 2, "plot"))
  expect digest_of([
    design([level("block", 4), level("plot", 32, "block")], pairs, 1),
    design([level("block", 20), level("plot", 16, "block")], pairs[..6], 5),
  ]) == "426eeeded9b71f91"
}

// Of these, the designs that get a plan.
fn digest_of_accepted(requests: [Design]) -> Text {
  digest_of(requests.filter(request => problem_of(request, max_dead_ends: 100) is none))
}

test "designs with a list keep their pinned sheets" {
  set_time_limit(120s)
  requests = List.filled_by(200, number => {
    request = crowded_design(number)
    names = request.factors.map(it => it.name)
    listing(request, names.last_items(2).join("*"))
  })

  expect digest_of_accepted(requests) == "ed049a6a94adda1d"
}

test "fractions on both sides of their limits keep their pinned sheets" {
  set_time_limit(120s)
  var requests = List<Design>()
  for (values, blocks, plots) in [
    (2, 1, 16),
    (2, 4, 8),
    (2, 8, 8),
    (2, 2, 64),
    (3, 3, 9),
    (4, 4, 16),
  ] {
    for count in [4, 5, 7, 9, 12, 20] {
      levels = [level("block", blocks), level("plot", plots, "block")]
      factors = List.filled_by(count, at => factor("f{at}", values, "plot"))
      fraction = values.pow(count) / (blocks * plots)
      requests.push(listing(design(levels, factors, 1), "f0*f1", fraction))
    }
  }

  expect digest_of_accepted(requests) == "6a70f4164bc586fd"
}

test "fractions of large factors in blocks keep their pinned sheets" {
  set_time_limit(120s)
  expect digest_of([
    fraction_in_blocks(5, 3_125, [125, 25, 5, 25], ""),
    fraction_in_blocks(3, 2_187, [9, 27, 81], ""),
    fraction_in_blocks(8, 2_048, [64, 64, 32], ""),
  ]) == "9d9999bad633f3d9"
}

test "a seed with a start keeps its pinned sheet" {
  sheet = Plan.new(baking(4)).randomize_starting_with(2027, ["heat1", "recipe3"])
  expect sheet.runs.chunks(3).map(oven => oven.flat_map(run => run.values).join(" ")) == [
    "heat1 recipe3 heat1 recipe2 heat1 recipe1",
    "heat2 recipe1 heat2 recipe2 heat2 recipe3",
    "heat2 recipe3 heat2 recipe1 heat2 recipe2",
    "heat1 recipe2 heat1 recipe1 heat1 recipe3",
  ]
}

test "200 designs with a start keep their pinned sheets" {
  set_time_limit(120s)
  var hash = Sha256.new()
  for number in 0..200 {
    request = pinned_design(number, 1 + number % 4)
    start = request.factors.map(it => it.values[number % it.values.size])
    hash.add(Plan.new(request).randomize_starting_with(number, start).csv())
  }

  expect codec.hex(hash.digest()[..8]) == "d10c7684675a541b"
}
