// A small design gives up no more than it has to.

import nestrand { Design, Factor, Plan, Problem }
import random
import ./designs { crowded_design, random_fraction, with_random_list }
import ./helpers { design, factor, in_blocks, level, numbered_factors }
import ./model
import ./regular { Loss, least_loss, least_score }

// A, B and C have two values, and D has four.
fn listed(names: Str, applied_to: Str) -> List<Factor> {
  names.words().map(name => factor(name, if name == "D" { 4 } else { 2 }, applied_to))
}

fn blocks_of_eight(names: Str) -> Design { in_blocks(4, 8, listed(names, "plot")) }

fn confounded(request: Design) -> List<Text> {
  Plan.new(request).strata.flat_map(stratum => {
    lost = stratum.effects.filter(it => it.is_confounded)
    lost.map(effect => "{stratum.name}: {effect.name()} {effect.df}")
  })
}

test "four blocks of eight keep every two-factor interaction" {
  expect confounded(blocks_of_eight("A B C D"))
    == ["block: A × B × D 1", "block: A × C × D 1", "block: B × C × D 1"]
  expect confounded(blocks_of_eight("D A B C"))
    == ["block: D × A × B 1", "block: D × A × C 1", "block: D × B × C 1"]
}

test "a split plot of 64 runs keeps every two-factor interaction" {
  levels = [level("oven", 8), level("tray", 8, "oven")]
  request = design(levels, [factor("heat", 2, "oven")] + listed("A B C D", "tray"), 1)
  expect loss_of(request) == [0, 0, 0, 3, 3, 0]
}

test "eight rows and eight columns keep every two-factor interaction" {
  request = design([level("row", 8), level("column", 8)], listed("A B C D", "row column"), 2)
  expect loss_of(request) == [0, 0, 0, 6, 0]
}

test "six factors in four blocks of 16 keep every three-factor interaction" {
  plan = Plan.new(in_blocks(4, 16, numbered_factors(6, "plot")))
  expect plan.strata[0].effects.map(it => (it.factors.size, it.df)) == [(4, 1), (4, 1), (4, 1)]
  expect plan.strata[1].effects.all(it => not it.is_confounded)
}

test "what's given up goes to ovens, and not to days, if it can" {
  levels = [level("day", 2), level("oven", 4, "day"), level("tray", 8, "oven")]
  expect confounded(design(levels, listed("A B C D", "tray"), 2))
    == ["oven: A × B × D 1", "oven: A × C × D 1", "oven: B × C × D 1"]
}

test "looking for a better layout uses up no dead ends" {
  expect Plan.new(blocks_of_eight("A B C D"), max_dead_ends: 0).strata
    == Plan.new(blocks_of_eight("A B C D")).strata
}

fn expect_least_loss(request: Design, seed: Int) {
  least = least_loss(request)
  expect loss_of(request) == least

  var rng = random.new(seed), relisted = copy request
  rng.shuffle(edit relisted.factors)
  expect loss_of(relisted) == least
}

test "no regular layout gives up less than the plan, however its factors are listed" (seed: Int) {
  set_time_limit(120s)
  expect_least_loss(crowded_design(seed, max_runs: 64), seed)
}

// A few designs of this size take the plain search a minute, so they aren't drawn afresh.
test "no regular layout gives up less than the plan, with up to 256 runs" {
  set_time_limit(120s)
  for number in 0..300 { expect_least_loss(crowded_design(number), number) }
}

test "no regular layout gives up less than the plan, with 64 combinations and 256 runs" {
  set_time_limit(120s)
  expect_least_loss(in_blocks(16, 16, numbered_factors(6, "plot"), runs: 4), 0)
}

// The plan is the best that keeps the list, or else the refusal blames the right entry.
fn expect_best_answer(request: Design) {
  if least_score(request) is some(least) {
    expect model.score(request, Plan.new(request).randomize(0).runs) == least
    return
  }

  if least_score(Design { ..request, interactions: [] }) is none {
    expect Plan.new(request) fails Problem.no_fraction(request.fraction)
    return
  }

  entries = request.interactions else panic("it has a list")
  for at, entry in entries {
    if least_score(Design { ..request, interactions: copy entries[..at + 1] }) is none {
      expect Plan.new(request) fails Problem.cannot_keep(entry)
      return
    }
  }
}

test "no regular layout that keeps a list gives up less than the plan" (seed: Int) {
  set_time_limit(120s)
  var rng = random.new(seed)
  expect_best_answer(with_random_list(crowded_design(seed, max_runs: 64), edit rng))
}

test "no regular fraction of up to 18 runs is better than the plan" (seed: Int) {
  set_time_limit(120s)
  expect_best_answer(random_fraction(seed, max_runs: 18, max_combinations: 108))
}

// A few designs of this size take the plain search minutes, so they aren't drawn afresh.
test "no regular fraction of up to 36 runs is better than the plan" {
  set_time_limit(120s)
  for number in 0..60 {
    expect_best_answer(random_fraction(number, max_runs: 36, max_combinations: 128))
  }
}

test "a list changes the sheets only if their layout loses something on it" (seed: Int) {
  set_time_limit(120s)
  var rng = random.new(seed)
  plain = crowded_design(seed)
  request = with_random_list(plain, edit rng)
  usual = Plan.new(plain)
  is_kept = usual.strata.flat_map(stratum => stratum.effects).all(effect => {
    not effect.is_confounded
      or not model.matters(request, model.factors_in(request, effect.factors))
  })

  if is_kept {
    expect Plan.new(request).randomize(seed) == usual.randomize(seed)
  }
}

fn loss_of(request: Design) -> Loss {
  var loss = List.filled(request.factors.size + 1, 0)
  for effect in Plan.new(request).strata.flat_map(stratum => stratum.effects) {
    if effect.is_confounded { loss[effect.factors.size] += effect.df }
  }

  loss
}
