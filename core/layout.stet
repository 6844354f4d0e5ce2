// A balanced layout, before it's shuffled.

import ./factors { Applied }
import ./key { Key, levels_used }
import ./structure { LevelSet, Structure, union }

// It has a key for each prime that divides some factor's number of values. Digits in different
// primes are independent of each other, by the Chinese remainder theorem.
pub data Layout { keys: List<Key> }

// Returns the index of the value that a factor has at these positions.
pub fn Layout.value_at(self, factor: Int, positions: [Int]) -> Int {
  claim if every position in positions { position == 0 } { result == 0 }

  var value = 0
  for key in @keys {
    for row in key.rows {
      if row.factor == factor { value = value * key.prime + key.digit(row, positions) }
    }
  }

  value
}

// Whether each factor has the value with its index in `indexes`, at these positions.
pub fn Layout.has_values(self, indexes: [Int], positions: [Int]) -> Bool {
  every factor, index in indexes { @value_at(factor, positions) == index }
}

pub spec fn are_values_at(
  values: [Text],
  factors: [Applied],
  layout: Layout,
  positions: [Int],
) -> Bool {
  values.size == factors.size and every at, factor in factors {
    factor.values.get(layout.value_at(at, positions)) == values[at]
  }
}

// The main effect or interaction of some factors, as far as it falls in one stratum.
pub data Term { levels: LevelSet, factors: List<Int> }

pub fn Term.is_confounded(self, factors: [Applied]) -> Bool {
  @factors.any(at => factors[at].levels.any(level => not @levels.has(level)))
}

// Returns the degrees of freedom of each term. One of them is a choice of a word from every key. In
// a fraction, many interactions share each, and it's counted for just one of them.
pub fn Layout.terms(self, structure: Structure) -> Map<Term, Int> {
  claim every _, df in result { df >= 0 }

  mean = Term { levels: [], factors: [] }
  var terms = Map.of_pairs([(mean, 1)])
  for key in @keys {
    var next = Map<Term, Int>()
    for word in key.words {
      levels = structure.crossing(levels_used(word.vector))
      for term, df in terms {
        product = Term {
          levels: union(term.levels, levels),
          factors: union(term.factors, word.factors),
        }

        next.get_or_insert(product, 0) += df
      }
    }

    terms = next
  }

  terms.swap_remove(mean)
  terms
}
