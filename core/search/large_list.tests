import random
import ./small_design { keys_for_small_design }
import ../contrasts { Contrasts }
import ../design as description { Design }
import ../factors { apply_factors }
import ../goal { goal_of }
import ../primes { primes_of }
import ../refusals/capacity { effects_if_few_enough }
import ../../tests/designs { crowded_design, random_fraction, with_random_list }

// Users only reach this search with large designs, where nothing else can say what's right.
fn expect_same_verdict(request: Design) {
  structure = Structure.new(request.levels, Int.max_value())
  factors = apply_factors(structure, request.factors)
  goal = goal_of(request) else panic("it has a list")
  effects = effects_if_few_enough(goal, structure, factors) else return

  primes = primes_of(factors)
  keys = primes.filter_map(
    prime => key_for_large_list(structure, factors, effects, goal.fraction, prime, 10_000)
  )
  expect (keys.size == primes.size)
    == (keys_for_small_design(structure, factors, effects, goal.fraction) is not none)
  if keys.size == primes.size {
    expect Contrasts.new(structure, factors, keys).keep(structure, factors, effects)
  }
}

test "the searches for large and small designs agree on whether a list can be kept" (seed: Int) {
  set_time_limit(120s)
  var rng = random.new(seed)
  expect_same_verdict(with_random_list(crowded_design(seed), edit rng))
}

test "the searches for large and small designs agree on whether a fraction exists" (seed: Int) {
  set_time_limit(120s)
  expect_same_verdict(random_fraction(seed, max_runs: 32, max_combinations: 256))
}
