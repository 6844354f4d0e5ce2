// Rules a list out by counting, where a search would have to try every layout, or would give up.
// There are three counts, which are taken in this order. Each sees something that the others miss.
// 1. `two_effects_overfill` multiplies, where the others add. Two factors of 16 values have only 30
//    degrees of freedom, but it takes 256 runs to keep them apart.
// 2. `effects_if_few_enough` adds up the degrees of freedom of all the effects, as eight factors
//    can overfill eight runs though no two do. It counts as it lists them, so that the list never
//    outgrows the runs.
// 3. `effects_overfill_key` adds them up for one prime, and for each stratum. Sixteen factors
//    overfill 16 ovens, however many trays those hold. It needs that list, and only the search for
//    a large design asks it, since a small one has few enough layouts to try.

import ../factors { Applied }
import ../goal { FactorSet, Goal, effect_df, own_levels }
import ../primes { digit_count, primes_of }
import ../structure { LevelSet, Structure }

// Whether two effects that matter need more combinations than the fraction runs. They and the
// effects within them are only independent if every combination of their factors is run equally
// often. So for each prime, those factors can't have more digits than the fraction leaves.
pub fn two_effects_overfill(goal: Goal, factors: [Applied]) -> Bool {
  listed = goal.listed(factors)
  primes_of(factors).filter(prime => goal.fraction % prime == 0).any(prime => {
    digits = factors.map(factor => digit_count(factor.values.size, prime))
    available = digits.sum() - digit_count(goal.fraction, prime)
    listed.any(larger => {
      // A list may be long, and the larger of two such effects takes over half of the digits.
      taken = larger.sum(at => digits[at])
      if 2 * taken <= available { return false }

      var added = copy digits
      for at in larger { added[at] = 0 }
      listed.any(other => taken + other.sum(at => added[at]) > available)
    })
  })
}

// Returns the main effects, the entries and the interactions within those. A short list can stand
// for billions of them, so this stops and returns none once they need more runs than there are.
pub fn effects_if_few_enough(
  goal: Goal,
  structure: Structure,
  factors: [Applied],
) -> Set<FactorSet>? {
  var effects = Set<FactorSet>(), df = 0
  for entry in goal.listed(factors) {
    whole = entry.sorted()
    if effects.has(whole) { continue }

    var within: List<FactorSet> = [[]]
    for factor in whole {
      for larger in within.map(effect => effect + [factor]) {
        if effects.add(larger) { df += effect_df(factors, larger) }
        if df >= structure.run_count { return none }
        within.push(larger)
      }
    }
  }

  effects
}

// Whether the effects need more vectors than this prime's key has, in all or in any one stratum.
pub fn effects_overfill_key(
  structure: Structure,
  factors: [Applied],
  effects: Set<FactorSet>,
  fraction: Int,
  prime: Int,
) -> Bool {
  digits = factors.map(factor => digit_count(factor.values.size, prime))
  var needed = Map<LevelSet, Int>()
  for effect in effects {
    var words = 1
    for at in effect { words *= prime.pow(digits[at]) - 1 }
    needed.get_or_insert(own_levels(factors, effect), 0) += words
  }

  if needed.values().sum() >= prime.pow(digits.sum() - digit_count(fraction, prime)) { return true }

  sizes = structure.levels.map(level => prime.pow(digit_count(level.count, prime)))
  needed.any((levels, words) => {
    innermost = structure.innermost(levels)
    var vectors = 1
    for level in levels {
      vectors *= sizes[level] - if innermost.has(level) { 1 } else { 0 }
    }

    words > vectors
  })
}
