// The search settles a crossed design with few dead ends, and gives up only past the limit.

import nestrand { Design, Factor, Level, Plan }
import random
import ./helpers { design, factor, level, numbered_factors, problem_of, refusal_of }

// Gives a factor of two values to each of these places.
fn pairs_at(places: [Str]) -> List<Factor> {
  List.filled_by(places.size, at => factor("f{at}", 2, places[at]))
}

test "early factors leave room for later ones" {
  levels = [level("a", 2), level("b", 8), level("c", 16), level("d", 4), level("e", 2, "d")]
  (x, y) = ("a b c", "a c e")
  request = design(levels, pairs_at([x, y, y, x, y, y, x, x, y, y, y]), 1)
  expect Plan.new(request).randomize(1).runs.size == 2_048
}

test "a design that has no layout is told so" {
  // Opposite corners of a balanced 2 × 2 square match, so no combination can have just one run.
  levels = [level("a", 16), level("b", 16), level("row", 2, "a b"), level("column", 2, "b")]
  request = design(levels, List.filled_by(10, at => factor("f{at}", 2, "row column")), 1)
  expect Plan.new(request) fails :no_layout(_)
}

test "a Graeco-Latin square doesn't meet its dead end again for each block" {
  levels = [level("block", 16), level("row", 8, "block"), level("column", 8, "block")]
  factors = [
    factor("site", 16, "block"),
    factor("a", 8, "row column"),
    factor("b", 8, "row column"),
  ]
  expect Plan.new(design(levels, factors, 1), max_dead_ends: 1).run_count == 1_024
}

test "the default limits are enough for a Graeco-Latin square of size 128" {
  set_time_limit(120s)
  factors = [factor("a", 128, "row column"), factor("b", 128, "row column")]
  expect Plan.new(design([level("row", 128), level("column", 128)], factors, 1)).run_count == 16_384
}

// Up to five levels whose counts are powers of a prime, and the name of each digit's level.
fn random_levels(prime: Int, edit rng: random.Rng) -> (List<Level>, List<Text>) {
  var levels = List<Level>(), digits = List<Text>()
  for at in 0..rng.between(2, 5) {
    width = rng.between(1, 3)
    if prime.pow(digits.size + width) > 256 { continue }
    within = levels.filter(_ => rng.chance(0.25)).map(it => it.name)
    levels.push(Level { name: "level{at}", count: prime.pow(width), within })
    digits.grow_by(width, "level{at}")
  }

  (levels, digits)
}

// Builds a design from a layout that has one run for each combination. Each factor is a sum of
// digits of a run's position, and is applied to those digits' levels. It starts as a digit of its
// own, and adding one factor to another keeps them independent.
fn design_with_layout(prime: Int, edit rng: random.Rng) -> Design {
  (levels, digits) = random_levels(prime, edit rng)
  size = digits.size
  var sums = List.filled_by(size, own => List.filled_by(size, at => if at == own { 1 } else { 0 }))
  for _ in 0..3 * size {
    [to, from] = rng.sample(List.filled_by(size, at => at), 2) else panic("there are two digits")
    sums[to] = List.filled_by(size, at => (sums[to][at] + sums[from][at]) % prime)
  }

  factors = List.filled_by(size, at => {
    used = List.filled_by(size, digit => digit).filter(digit => sums[at][digit] != 0)
    factor("f{at}", prime, used.map(digit => digits[digit]).join(" "))
  })

  design(levels, factors, 1)
}

test "with prime numbers of values, a layout is found without a dead end" {
  set_time_limit(120s)
  prime = each(2, 3)
  var rng = random.new(prime)
  for _ in 0..500 {
    expect Plan.new(design_with_layout(prime, edit rng), max_dead_ends: 0) succeeds
  }
}

test "with factors of two values, a design with no layout is refused without a dead end" (
  seed: Int,
) {
  set_time_limit(120s)
  var rng = random.new(seed)
  (levels, digits) = random_levels(2, edit rng)
  places = List.filled_by(2, _ => rng.sample(levels, 3).map(it => it.name).join(" "))
  factors = pairs_at(digits.map(_ => places[rng.below(2)][..]))
  _ = Plan.new(design(levels, factors, 1), max_dead_ends: 0) catch problem {
    expect problem is :no_layout(_) | :uneven_combinations(_, _, _)
  }
}

test "a square that's repeated in blocks meets no more dead ends than it does alone" {
  set_time_limit(120s)
  sizes: List<Int> = each([8, 8], [2, 4, 8], [4, 2, 8], [2, 2, 2, 8], [8, 4, 2], [4, 4, 4])
  cells = List.filled_by(sizes.size, at => factor("f{at}", sizes[at], "row column"))
  alone = design([level("row", 8), level("column", 8)], cells, 1)
  var needed = 0
  while problem_of(alone, needed) is some(:search_gave_up(_)) { needed += 1 }
  expect Plan.new(alone, needed) succeeds

  blocks = each(2, 4, 8)
  levels = [level("block", blocks), level("row", 8, each("", "block")), level("column", 8, "block")]
  expect Plan.new(design(levels, [factor("site", blocks, "block")] + cells, 1), needed) succeeds
}

test "the search may meet as many dead ends as the caller allows" {
  request = design(
    [level("row", 32), level("column", 32)],
    [factor("a", 32, "row column"), factor("b", 32, "row column")],
    1,
  )

  expect Plan.new(request, max_dead_ends: 0) fails :search_gave_up(0)
  expect Plan.new(request, max_dead_ends: 3) fails :search_gave_up(3)
  expect Plan.new(request, max_dead_ends: 4) succeeds
  expect refusal_of(request) == "accepted"
}

test "by default, the search gives up after 10,000 dead ends" {
  set_time_limit(120s)

  // No regular fraction of 128 runs keeps every pair of 12 factors, but counting can't show that.
  var pairs = List<List<Text>>()
  for second in 0..12 {
    for first in 0..second { pairs.push(["f{first}", "f{second}"]) }
  }

  request = design([level("pot", 128)], numbered_factors(12, "pot"), 1)
  expect Plan.new(Design { ..request, interactions: pairs, fraction: 32 }) fails :search_gave_up(
    10_000
  )
}

test "a square of size 2 has no room for a second factor" {
  request = design(
    [level("row", 2), level("column", 2)],
    [factor("a", 2, "row column"), factor("b", 2, "row column")],
    1,
  )

  expect Plan.new(request, max_dead_ends: 0) fails :no_layout(["a", "b"])
  expect refusal_of(request) == "no regular layout balances a × b over these crossed units"
}

test "an overfilled square is refused before the factors on larger units are arranged" {
  // The first six factors use up the cells in many ways, and none leaves room for the last two.
  cells = "a b"
  levels = [level("a", 8), level("b", 8), level("row", 2, cells), level("column", 2, cells)]
  factors = List.filled_by(8, at => factor("f{at}", 2, if at < 6 { cells } else { "row column" }))
  expect Plan.new(design(levels, factors, 1), max_dead_ends: 0) fails :no_layout(_)
}
