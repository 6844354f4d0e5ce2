// A balanced layout, before it's shuffled.

import ./best { Loss, best_keys, can_try_all, weight }
import ./factors { Applied }
import ./key { Key, levels_used }
import ./primes { primes_of }
import ./structure { LevelSet, Structure, union }
import ./unlisted { find_key }

// It has a key for each prime that divides some factor's number of values. Digits in different
// primes are independent of each other, by the Chinese remainder theorem.
pub data Layout { keys: List<Key> }

pub fn Layout.new(structure: Structure, factors: [Applied], max_dead_ends: Int) -> Layout {
  claim if fails :search_gave_up(limit) { limit == max_dead_ends }

  // Looking for a better layout costs no design its plan, and no seed its sheet for nothing.
  claim if Layout.first_found(structure, factors, max_dead_ends) returns found {
    succeeds
      and (result == found or result.loss(structure, factors) < found.loss(structure, factors))
  }

  first = Layout.first_found(structure, factors, max_dead_ends)
  if not can_try_all(structure, factors) { return first }

  loss = first.loss(structure, factors)
  if loss == 0 { return first }

  keys = best_keys(structure, factors, Set()) else panic("a design with a layout has a best one")
  other = Layout { keys }
  if other.loss(structure, factors) < loss { other } else { first }
}

fn Layout.first_found(structure: Structure, factors: [Applied], max_dead_ends: Int) -> Layout {
  claim if fails :search_gave_up(limit) { limit == max_dead_ends }

  Layout {
    keys: primes_of(factors).map(prime => find_key(structure, factors, prime, max_dead_ends)),
  }
}

fn Layout.loss(self, structure: Structure, factors: [Applied]) -> Loss {
  var loss = 0
  for term, df in @terms(structure) {
    if term.is_confounded(factors) { loss += df * weight(term.factors.size, factors) }
  }

  loss
}

// Returns the index of the value that a factor has at these positions.
pub fn Layout.value_at(self, factor: Int, positions: [Int]) -> Int {
  claim if every position in positions { position == 0 } { result == 0 }

  var value = 0
  for key in @keys {
    for row in key.rows {
      if row.factor == factor { value = value * key.prime + key.digit(row, positions) }
    }
  }

  value
}

// Whether each factor has the value with its index in `indexes`, at these positions.
pub fn Layout.has_values(self, indexes: [Int], positions: [Int]) -> Bool {
  every factor, index in indexes { @value_at(factor, positions) == index }
}

pub spec fn are_values_at(
  values: [Text],
  factors: [Applied],
  layout: Layout,
  positions: [Int],
) -> Bool {
  values.size == factors.size and every at, factor in factors {
    factor.values.get(layout.value_at(at, positions)) == values[at]
  }
}

// The main effect or interaction of some factors, as far as it falls in one stratum.
pub data Term { levels: LevelSet, factors: List<Int> }

pub fn Term.is_confounded(self, factors: [Applied]) -> Bool {
  @factors.any(at => factors[at].levels.any(level => not @levels.has(level)))
}

// Returns the degrees of freedom of each term. One of them is a choice of a word from every key. In
// a fraction, many interactions share each, and it's counted for just one of them.
pub fn Layout.terms(self, structure: Structure) -> Map<Term, Int> {
  claim every _, df in result { df >= 0 }

  mean = Term { levels: [], factors: [] }
  var terms = Map.of_pairs([(mean, 1)])
  for key in @keys {
    var next = Map<Term, Int>()
    for word in key.words {
      levels = structure.crossing(levels_used(word.vector))
      for term, df in terms {
        product = Term {
          levels: union(term.levels, levels),
          factors: union(term.factors, word.factors),
        }

        next.get_or_insert(product, 0) += df
      }
    }

    terms = next
  }

  terms.swap_remove(mean)
  terms
}
