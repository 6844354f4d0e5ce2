// Finds the keys that give up the least, for a design that's small enough to try them all.
//
// key.stet builds a key a row at a time, and this builds it a level at a time. All that matters
// about a level is which words it's blind to, which are those whose vectors are 0 there. A word is
// confounded if one of its innermost levels is blind to it, and a layout is balanced if only the
// empty word is missed by every level.

import ./factors { Applied, combination_count }
import ./key { Key, Row, prime_factors }
import ./structure { Structure, union }

// Changing either limit would change users' sheets.
const max_combinations = 64
const max_run_count = 256

pub fn can_try_all(structure: Structure, factors: [Applied]) -> Bool {
  structure.run_count <= max_run_count and combination_count(factors) <= max_combinations
}

// What's given up, as a number that's lower for the better of two layouts.
pub type Loss = Int

// The loss of one degree of freedom in an interaction of `order` factors. It outweighs all those of
// more factors together.
pub fn weight(order: Int, factors: [Applied]) -> Loss { max_combinations.pow(factors.size - order) }

// A digit of a factor's value, which has a row in its prime's key.
data Digit { factor: Int, prime: Int }

// A multiple of each digit. There are as many as there are combinations, and the first is all 0.
// One stands for a word, or for a column, which is the rows' coefficients of one position digit.
type Multiples = List<Int>

// It has a bit for each word, so the empty word alone is 1.
type WordSet = u64

// Every word of every key, and every product of those.
type Words { factors: [Applied], digits: List<Digit>, all: List<Multiples> }

// One way to fill in a level's part of every row.
data Choice { columns: List<Multiples>, blind: WordSet, confounded: WordSet }

// A level, and all the ways to fill it in.
data Step { level: Int, count: Int, choices: List<Choice> }

type Search {
  // The words of each number of factors, and the weight of one of them.
  weights: List<(WordSet, Loss)>,
  // How many steps were left, what was confounded and what every level so far was blind to.
  tried: Set<(Int, WordSet, WordSet)> = Set(),
  // The index of a choice for each step so far.
  path: List<Int> = [],
  best_path: List<Int>? = none,
  best_loss: Loss = Int.max_value(),
}

// Returns a key for each of the primes. The design has to have some layout.
pub fn best_keys(structure: Structure, factors: [Applied], primes: [Int]) -> List<Key> {
  require can_try_all(structure, factors)

  words = Words.new(factors)
  var steps = List<Step>()
  for at, level in reverse structure.levels {
    if level.count == 1 { continue }
    steps.push(Step { level: at, count: level.count, choices: words.choices(structure, at) })
  }

  var search = Search {
    weights: List.filled_by(factors.size, at => (words.of_order(at + 1), weight(at + 1, factors))),
  }

  search.complete(steps, 0, words.matching(_ => true))
  path = search.best_path else panic("a design that has a layout has a best one")

  var columns = List.filled(structure.levels.size, List<Multiples>())
  for at, step in steps { columns[step.level] = step.choices[path[at]].columns }
  primes.map(prime => Key.of(structure, prime, words.rows(structure, columns, prime)))
}

// Settles the remaining levels, and records each layout that's better than the best so far.
fn Search.complete(edit self, steps: [Step], confounded: WordSet, blind: WordSet) {
  // The remaining levels can't tell apart more words than they have positions.
  var positions = 1
  for step in steps { positions *= step.count }
  if blind.count_ones() > positions or not @tried.add((steps.size, confounded, blind)) { return }

  // Without looking ahead, a late level that has few choices can keep the search busy for seconds.
  for later in steps {
    if later.choices.all(it => @loss(confounded | it.confounded) >= @best_loss) { return }
  }

  step = steps.first() else {
    @best_path = @path
    @best_loss = @loss(confounded)
    return
  }

  // Inner levels come first. So the tie goes to a choice that sees what those inside it missed, and
  // an interaction isn't pushed out to still larger units for nothing.
  var ranked = List<(Loss, Loss, Int)>()
  for at, choice in step.choices {
    loss = @loss(confounded | choice.confounded)
    if loss < @best_loss { ranked.push((loss, @loss(blind & choice.blind), at)) }
  }

  ranked.sort()
  for (loss, _, at) in ranked {
    if loss >= @best_loss { break }
    choice = step.choices[at]
    @path.push(at)

    // allow(may-not-terminate): each call drops a step, and there are at most eight of those.
    @complete(steps[1..], confounded | choice.confounded, blind & choice.blind)
    _ = @path.pop()
  }
}

fn Search.loss(self, words: WordSet) -> Loss {
  @weights.sum(((group, each)) => (words & group).count_ones() * each)
}

fn Words.new(factors: [Applied]) -> Words {
  var digits = List<Digit>(), all: List<Multiples> = [[]]
  for at, factor in factors {
    for prime in prime_factors(factor.values.size) {
      digits.push(Digit { factor: at, prime })
      all = all.flat_map(start => List.filled_by(prime, multiple => start + [multiple]))
    }
  }

  Words { factors, digits, all }
}

// Lists the ways to fill in a level that keep every main effect.
fn Words.choices(self, structure: Structure, level: Int) -> List<Choice> {
  // Two lists of columns that are blind to the same words are equally good, so only one is kept.
  var ways = Map<WordSet, List<Multiples>>()
  ways[@matching(_ => true)] = []
  for prime in prime_factors(structure.levels[level].count) {
    columns = @all.filter(column => @fits(column, level, prime))
    blinds = columns.map(column => @matching(word => dot(word, column) % prime == 0))

    var wider = Map<WordSet, List<Multiples>>()
    for blind, earlier in ways {
      for at, column in columns {
        _ = wider.get_or_insert_by(blind & blinds[at], () => earlier + [column])
      }
    }

    // A column that adds nothing to the earlier ones is never better than one that does.
    fewest = wider.keys().map(blind => blind.count_ones()).min()
    ways = wider.filter((blind, _) => blind.count_ones() == fewest)
  }

  // The words that have this as one of their innermost levels.
  at_risk = @matching(word => {
    var levels = List<Int>()
    for factor in @factors_in(word) { levels = union(levels, @factors[factor].levels) }
    structure.innermost(levels).has(level)
  })

  main_effects = @of_order(1)
  ways
    .map((blind, columns) => Choice { columns, blind, confounded: blind & at_risk })
    .filter(choice => (choice.confounded & main_effects) == 0)
}

// Reads one prime's rows across every level's columns.
fn Words.rows(self, structure: Structure, columns: [List<Multiples>], prime: Int) -> List<Row> {
  var rows = List<Row>()
  for row, digit in @digits {
    if digit.prime != prime { continue }
    var vector = List.filled(columns.size, 0)
    for at, level in structure.levels {
      for column, base in reverse prime_factors(level.count) {
        if base == prime { vector[at] = vector[at] * prime + columns[at][column][row] }
      }
    }

    rows.push(Row { factor: digit.factor, vector })
  }

  rows
}

// A position digit can only go into digits of its own prime, and of factors that have its level.
fn Words.fits(self, column: Multiples, level: Int, prime: Int) -> Bool {
  for at, digit in @digits {
    is_allowed = digit.prime == prime and @factors[digit.factor].levels.has(level)
    if column[at] != 0 and not is_allowed { return false }
  }

  true
}

fn Words.factors_in(self, word: Multiples) -> List<Int> {
  var factors = List<Int>()
  for at, digit in @digits {
    if word[at] != 0 { factors.push_unique(digit.factor) }
  }

  factors
}

fn Words.of_order(self, order: Int) -> WordSet {
  @matching(word => @factors_in(word).size == order)
}

fn Words.matching(self, is_wanted: fn(Multiples) -> Bool) -> WordSet {
  var set: WordSet = 0
  for at, word in @all {
    if is_wanted(word) { set = set | (u64(1) << at) }
  }

  set
}

fn dot(a: Multiples, b: Multiples) -> Int {
  var sum = 0
  for at, multiple in a { sum += multiple * b[at] }
  sum
}
