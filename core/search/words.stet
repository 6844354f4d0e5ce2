// Every word of a small design, and the sets of them that a level can be blind to.

import ../factors { Applied }
import ../goal { FactorSet }
import ../key { Row }
import ../primes { prime_factors }

pub const max_words = 256

// It has a bit for each word.
pub data WordSet { limbs: [u64; 4] = [0; 4] }

pub fn WordSet.both(self, other: WordSet) -> WordSet {
  var limbs = @limbs
  for at in 0..4 { limbs[at] = limbs[at] & other.limbs[at] }
  WordSet { limbs }
}

pub fn WordSet.either(self, other: WordSet) -> WordSet {
  var limbs = @limbs
  for at in 0..4 { limbs[at] = limbs[at] | other.limbs[at] }
  WordSet { limbs }
}

pub fn WordSet.count(self) -> Int { @limbs.sum(limb => limb.count_ones()) }

pub fn WordSet.has_all(self, other: WordSet) -> Bool { @both(other) == other }

pub fn WordSet.has_any(self, other: WordSet) -> Bool { @both(other) != WordSet {} }

fn WordSet.add(edit self, word: Int) { @limbs[word / 64] |= u64(1) << (word % 64) }

// A digit of a factor's value, which has a row in its prime's key.
data Digit { factor: Int, prime: Int }

// A multiple of each digit. There are as many as there are combinations, and the first is all 0.
// One stands for a word or for a column.
type Multiples = List<Int>

// The rows' coefficients of one position digit. The first that isn't 0 is 1, since a multiple of a
// column is blind to the same words.
pub data Column {
  // The index of its multiples.
  at: Int,
  prime: Int,
  // These have a bit for each digit whose coefficient isn't 0, and for the first of those.
  digits: Int,
  lead: Int,
  blind: WordSet,
}

// Every word of every key, and every product of those.
pub type Words {
  digits: List<Digit>,
  all: List<Multiples>,
  // The interaction that each word belongs to.
  effects: List<FactorSet>,
}

pub fn Words.new(factors: [Applied]) -> Words {
  var digits = List<Digit>(), all: List<Multiples> = [[]]
  for at, factor in factors {
    for prime in prime_factors(factor.values.size) {
      digits.push(Digit { factor: at, prime })
      all = all.flat_map(start => List.filled_by(prime, multiple => start + [multiple]))
    }
  }

  effects = all.map(word => {
    var effect: FactorSet = []
    for at in digits_used(word) { effect.push_unique(digits[at].factor) }
    effect
  })

  Words { digits, all, effects }
}

// Returns the words of the interactions that are wanted. The empty word's has no factors.
pub fn Words.of(self, is_wanted: fn(FactorSet) -> Bool) -> WordSet {
  var set = WordSet {}
  for at, effect in @effects {
    if is_wanted(effect) { set.add(at) }
  }

  set
}

// Returns each word of `left` less each word of `right`.
pub fn Words.differences(self, left: WordSet, right: WordSet) -> WordSet {
  var set = WordSet {}
  subtracted = @members(right)
  for a in @members(left) {
    for b in subtracted {
      var index = 0
      for at, digit in @digits {
        index = index * digit.prime + (@all[a][at] - @all[b][at]).floor_mod(digit.prime)
      }

      set.add(index)
    }
  }

  set
}

fn Words.members(self, set: WordSet) -> List<Int> {
  List.filled_by(@all.size, at => at).filter(at => ((set.limbs[at / 64] >> (at % 64)) & 1) == 1)
}

// Lists the columns for the factors that are allowed, in ascending order. A position digit can only
// go into digits of its own prime.
pub fn Words.columns(self, is_allowed: fn(Int) -> Bool) -> List<Column> {
  var columns = List<Column>()
  for at, multiples in @all {
    used = digits_used(multiples)
    first = used.first() else continue
    prime = @digits[first].prime
    if multiples[first] != 1 or not @effects[at].all(is_allowed) { continue }
    if used.any(digit => @digits[digit].prime != prime) { continue }

    var blind = WordSet {}
    for index, word in @all {
      if used.sum(digit => word[digit] * multiples[digit]) % prime == 0 { blind.add(index) }
    }

    columns.push(Column { at, prime, digits: used.sum(it => 1 << it), lead: 1 << first, blind })
  }

  columns
}

// Lists the sets of words, among `all`, that a level of this count can be blind to. A column that
// adds nothing to the others is never better than one that does, so it uses as many as it can.
// `columns` has to have every combination of its members. Users' sheets depend on the order.
pub fn blind_sets(all: WordSet, columns: [Column], count: Int) -> List<WordSet> {
  var sets: List<WordSet> = [all]
  for prime, repeats in prime_factors(count).group_by(prime => prime) {
    own = columns.filter(column => column.prime == prime)
    groups = own.chunks_by(column => column.lead)

    var narrower = List<WordSet>()
    for blind in sets {
      add_sets(edit narrower, groups, min(repeats.size, groups.size), blind, 0)
    }

    sets = narrower
  }

  sets
}

// Takes `wanted` more columns, from different groups. Each is 0 where the earlier ones lead, which
// is reduced echelon form, so no set is reached twice.
fn add_sets(edit sets: List<WordSet>, groups: [[Column]], wanted: Int, blind: WordSet, leads: Int) {
  if wanted == 0 {
    sets.push(blind)
    return
  }

  for at in 0..=groups.size - wanted {
    for column in groups[at] {
      if (column.digits & leads) != 0 { continue }

      // allow(may-not-terminate): each call drops a group, and there are at most eight of those.
      add_sets(
        edit sets,
        groups[at + 1..],
        wanted - 1,
        blind.both(column.blind),
        leads | column.lead,
      )
    }
  }
}

// Adds a level's part to a prime's rows, so that the level is blind to just these words.
pub fn Words.fill(self, edit rows: [Row], prime: Int, level: Int, blind: WordSet) {
  var unseen = @of(_ => true), place = 1
  for column in @columns(_ => true) {
    if column.prime != prime or not column.blind.has_all(blind) { continue }
    if column.blind.has_all(unseen) { continue }

    for row, digit in @digits_of(prime) {
      rows[row].vector[level] += @all[column.at][digit] * place
    }

    unseen = unseen.both(column.blind)
    place *= prime
  }
}

// Returns a prime's rows, with nothing filled in.
pub fn Words.rows(self, prime: Int, level_count: Int) -> List<Row> {
  @digits_of(prime)
    .map(at => Row { factor: @digits[at].factor, vector: List.filled(level_count, 0) })
}

fn Words.digits_of(self, prime: Int) -> List<Int> {
  List.filled_by(@digits.size, at => at).filter(at => @digits[at].prime == prime)
}

fn digits_used(multiples: Multiples) -> List<Int> {
  List.filled_by(multiples.size, at => at).filter(at => multiples[at] != 0)
}
