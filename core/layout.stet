// A balanced layout, before it's shuffled.

import ./factors { Applied }
import ./key { Key, find_key, prime_factors }
import ./structure { Structure, union }

// It has a key for each prime that divides some factor's number of values. Digits in different
// primes are independent of each other, by the Chinese remainder theorem.
pub type Layout { keys: List<Key> }

pub fn Layout.new(structure: Structure, factors: [Applied], max_dead_ends: Int) -> Layout {
  primes = union([], factors.flat_map(factor => prime_factors(factor.values.size)))
  Layout { keys: primes.map(prime => find_key(structure, factors, prime, max_dead_ends)) }
}

// Returns the index of the value that a factor has at these positions.
pub fn Layout.value_at(self, factor: Int, positions: [Int]) -> Int {
  var value = 0
  for key in @keys {
    for row in key.rows {
      if row.factor == factor { value = value * key.prime + key.digit(row, positions) }
    }
  }

  value
}
