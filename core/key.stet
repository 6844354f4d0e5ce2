// A design key (Patterson and Bailey, 1978), which is the part of a layout for one prime.
//
// A position at a level, and a factor's value, are each split into digits whose bases are primes.
// A key makes each digit of a value a linear combination of position digits, modulo their prime.
// If those combinations are independent, every treatment combination occurs equally often. In a
// fraction, some depend on the others.

import ./primes { add_digits }
import ./structure { Structure, union }

// A linear combination. It has a number for each level, whose digits are the coefficients of that
// level's position digits. This is how a key holds it. Three other modules hold it in a shape of
// their own, because each does something that this one is bad at.
// - `Direction`, in search/lookahead.stet, has each digit written out, since elimination works on
//   single digits.
// - `Packed`, in search/draft.stet, is one Int, since a draft hashes and adds as many vectors as
//   there are runs for each row that it tries.
// - `Contrast`, in contrasts.stet, has a vector from every key, end to end, since an effect can
//   involve several primes.
pub type Vector = List<Int>

// One digit of a factor's value.
pub data Row { factor: Int, vector: Vector }

// A combination of rows. It stands for one degree of freedom of the interaction of its factors, and
// the levels where its vector isn't 0 decide which stratum that falls in.
pub data Word { factors: List<Int>, vector: Vector }

pub type Key {
  pub readonly prime: Int,
  pub readonly rows: List<Row>,
  // Every combination of the rows, including the empty one. A row that depends on the earlier ones
  // is left out of these, so each vector has just one word.
  pub readonly words: List<Word>,
  // For each level, the place value of the first digit that no row uses.
  pub readonly unused: List<Int>,
}

// Returns the combinations of one factor's rows, including the empty one.
pub fn Key.own_vectors(self, factor: Int) -> List<Vector> {
  @words.filter(word => word.factors.all(other => other == factor)).map(word => word.vector)
}

// Returns the levels at which a vector isn't 0.
pub fn levels_used(vector: Vector) -> List<Int> {
  List.filled_by(vector.size, level => level).filter(level => vector[level] != 0)
}

pub fn Key.of(structure: Structure, prime: Int, rows: [Row]) -> Key {
  var key = Key {
    prime,
    rows: [],
    words: [Word { factors: [], vector: List.filled(structure.levels.size, 0) }],
    unused: List.filled(structure.levels.size, 1),
  }

  for row in rows {
    if key.words.any(word => word.vector == row.vector) {
      key.rows.push(row)
    } else {
      key = key.with_row(row)
    }
  }

  key
}

pub fn Key.with_row(self, row: Row) -> Key {
  var next = copy self
  next.rows.push(row)
  for level, coefficients in row.vector {
    while coefficients >= next.unused[level] { next.unused[level] *= @prime }
  }

  for word in @words {
    factors = union(word.factors, [row.factor])
    var vector = copy word.vector
    for _ in 1..@prime {
      for level, coefficients in row.vector {
        vector[level] = add_digits(vector[level], coefficients, @prime)
      }

      next.words.push(Word { factors, vector })
    }
  }

  next
}

// Returns the digit that a row gives to the observation at these positions.
pub fn Key.digit(self, row: Row, positions: [Int]) -> Int {
  claim if every position in positions { position == 0 } { result == 0 }

  var digit = 0
  for level, position in positions {
    var coefficients = row.vector[level], rest = position
    while coefficients > 0 {
      digit = (digit + coefficients % @prime * (rest % @prime)) % @prime
      coefficients /= @prime
      rest /= @prime
    }
  }

  digit
}
