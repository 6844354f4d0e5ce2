// Splits counts into digits whose bases are primes. A count of 12 has two digits in base 2, and one
// in base 3.

import ./factors { Applied }
import ./structure { union }

// Returns the primes whose product is n, in ascending order and with repeats.
pub fn prime_factors(n: Int) -> List<Int> {
  var primes = List<Int>(), rest = n
  for divisor in 2..=n {
    while rest % divisor == 0 {
      primes.push(divisor)
      rest /= divisor
    }
  }

  primes
}

// Returns how many times a prime divides a count.
pub fn digit_count(count: Int, prime: Int) -> Int {
  var digits = 0, rest = count
  while rest % prime == 0 {
    digits += 1
    rest /= prime
  }

  digits
}

// Adds two numbers digit by digit, with no carries.
pub fn add_digits(a: Int, b: Int, prime: Int) -> Int {
  if prime == 2 { return a ^ b }

  var sum = 0, place = 1
  while place <= max(a, b) {
    sum += (a / place + b / place) % prime * place
    place *= prime
  }

  sum
}

// Returns the primes that divide some factor's number of values, in ascending order.
pub fn primes_of(factors: [Applied]) -> List<Int> {
  union([], factors.flat_map(factor => prime_factors(factor.values.size)))
}

// Returns the index of the factor that owns each digit of this prime, in the design's order.
pub fn digit_owners(factors: [Applied], prime: Int) -> List<Int> {
  var owners = List<Int>()
  for at, factor in factors { owners.grow_by(digit_count(factor.values.size, prime), at) }
  owners
}
