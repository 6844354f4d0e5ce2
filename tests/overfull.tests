// Two effects that matter can't have more combinations between them than a fraction runs.

import nestrand { Design, Factor, Plan, Problem }
import random
import ./helpers { design, factor, fraction_in_blocks, level, problem_of }

test "a pair that's too large to keep is refused in blocks, without a search for it" {
  set_time_limit(120s)
  (request, entry) = each(
    (fraction_in_blocks(5, 3_125, [125, 25, 5, 25], "A*D"), "A × D"),
    (fraction_in_blocks(3, 2_187, [9, 27, 81], "A*B"), "A × B"),
    (fraction_in_blocks(8, 2_048, [64, 64, 32], "B*C"), "B × C"),
  )

  expect Plan.new(request, max_dead_ends: 0) fails :cannot_keep(names)
    and names.join(" × ") == entry
}

test "two factors that are too large together have no fraction, with blocks or without" {
  (blocks, plots) = each((1, 128), (8, 16))
  expect Plan.new(fraction_in_blocks(blocks, plots, [16, 16], "")) fails :no_fraction(2)
}

fn combinations_of(request: Design, names: [Text]) -> Int {
  var combinations = 1
  for each_factor in request.factors {
    if names.has(each_factor.name) { combinations *= each_factor.values.size }
  }

  combinations
}

fn is_overfull(request: Design) -> Bool {
  run = combinations_of(request, request.factors.map(it => it.name)) / request.fraction
  effects = request.factors.map(it => List.filled(1, it.name)) + (request.interactions else [])
  effects.any(a => effects.any(b => combinations_of(request, a + b) > run))
}

// A fraction of up to 2,048 runs whose numbers fit, with large factors on nested or crossed units.
fn random_overfull(edit rng: random.Rng) -> Design {
  loop {
    counts = rng.choice([
      [2, 4, 8, 16, 64],
      [3, 9, 9, 27, 81],
      [5, 5, 25, 25, 125],
      [4, 6, 12, 18, 36],
    ]) else panic("there are counts")

    (outer, inner) = (counts[rng.below(4)], counts[rng.between(2, 4)])
    levels = [
      level("block", outer),
      level("plot", inner, if rng.chance(0.8) { "block" } else { "" }),
    ]
    factors = List.filled_by(rng.between(2, 5), at => {
      (place, count) = if rng.chance(0.8) { ("plot", inner) } else { ("block", outer) }
      sizes = (counts[..] + [2, 3]).filter(size => count % size == 0)
      factor("f{at}", sizes[rng.below(sizes.size)], place)
    })

    names = factors.map(it => it.name)
    repeats = if rng.chance(0.2) { counts[0] } else { 1 }
    full = design(levels, factors, repeats)
    runs = outer * inner
    if runs > 2_048 or runs % repeats != 0 or combinations_of(full, names) % (runs / repeats) != 0 {
      continue
    }

    request = Design {
      ..full,
      interactions: List.filled_by(rng.below(4), _ => rng.sample(names, rng.between(2, 3))),
      fraction: combinations_of(full, names) / (runs / repeats),
    }

    if is_overfull(request) { return request }
  }
}

// Only the entries before the one that overfills the fraction may take any searching.
fn expect_prompt_refusal(request: Design) {
  entries = request.interactions else panic("it has a list")
  for count in 0..=entries.size {
    start = Design { ..request, interactions: copy entries[..count] }
    if not is_overfull(start) {
      problem = problem_of(start, max_dead_ends: 0)
      if problem is none { continue }
      if problem is some(:search_gave_up(_)) { return }
    }

    expect problem_of(request, max_dead_ends: 0)
      == if count == 0 {
        Problem.no_fraction(request.fraction)
      } else {
        Problem.cannot_keep(entries[count - 1])
      }

    return
  }
}

test "an overfull fraction is refused for its first entry at fault, with no dead end" (seed: Int) {
  set_time_limit(120s)
  var rng = random.new(seed)
  for _ in 0..10 { expect_prompt_refusal(random_overfull(edit rng)) }
}

test "two effects may have just as many combinations as are run, and share a factor" {
  expect Plan.new(fraction_in_blocks(4, 16, [8, 8, 2], "")) succeeds
  expect Plan.new(fraction_in_blocks(1, 64, [8, 2, 4, 2], "A*B A*C")) succeeds
}
