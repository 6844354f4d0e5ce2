// Finds the keys that give up the least, for a design that's small enough to try them all.
//
// key.stet builds a key a row at a time, and this builds it a level at a time. All that matters
// about a level is which words it's blind to, which are those whose vectors are 0 there. A word is
// confounded if one of its innermost levels is blind to it, and a layout is balanced if only the
// empty word is missed by every level.

import ./factors { Applied, combination_count }
import ./goal { FactorSet, own_levels }
import ./key { Key, primes_of }
import ./structure { Structure }
import ./words { WordSet, Words, blind_sets, max_words }

// Changing either limit would change users' sheets.
const max_combinations = 64
const max_run_count = 256

pub fn can_try_all(structure: Structure, factors: [Applied]) -> Bool {
  structure.run_count <= max_run_count and combination_count(factors) <= max_combinations
}

// What's given up, as a number that's lower for the better of two layouts.
pub type Loss = Int

// The loss of one degree of freedom in an interaction of `order` factors. It outweighs all those of
// more factors together.
pub fn weight(order: Int, factors: [Applied]) -> Loss { max_words.pow(factors.size - order) }

// One way to fill in a level's part of every row.
data Choice { blind: WordSet, confounded: WordSet }

// A level, and all the ways to fill it in.
data Step { level: Int, count: Int, choices: List<Choice> }

// The words of some number of factors that are in one limb of a set, and the weight of each.
data Group { limb: Int, words: u64, weight: Loss }

type Search {
  groups: List<Group>,
  // How many steps were left, what was confounded and what every level so far was blind to.
  tried: Set<(Int, WordSet, WordSet)> = Set(),
  // Each level so far, and what it's blind to.
  path: List<(Int, WordSet)> = [],
  best_path: List<(Int, WordSet)>? = none,
  best_loss: Loss = Int.max_value(),
}

// Returns a key for each prime, or none if no layout keeps the main effects and those in `kept`.
pub fn best_keys(structure: Structure, factors: [Applied], kept: Set<FactorSet>) -> List<Key>? {
  require can_try_all(structure, factors)

  words = Words.new(factors)
  all = words.of(_ => true)
  vital = words.of(effect => effect.size == 1 or kept.has(effect))
  var steps = List<Step>()
  for at, level in reverse structure.levels {
    if level.count == 1 { continue }

    columns = words.columns(factor => factors[factor].levels.has(at))
    at_risk = words.of(effect => structure.innermost(own_levels(factors, effect)).has(at))
    choices = blind_sets(all, columns, level.count)
      .map(blind => Choice { blind, confounded: blind.both(at_risk) })
      .filter(choice => not choice.confounded.has_any(vital))
    steps.push(Step { level: at, count: level.count, choices })
  }

  var search = Search { groups: groups_of(words, factors) }
  search.complete(steps, WordSet {}, all)
  path = try search.best_path

  primes_of(factors).map(prime => {
    var rows = words.rows(prime, structure.levels.size)
    for (level, blind) in path { words.fill(edit rows, prime, level, blind) }
    Key.of(structure, prime, rows)
  })
}

fn groups_of(words: Words, factors: [Applied]) -> List<Group> {
  var groups = List<Group>()
  for order in 1..=factors.size {
    for limb, bits in words.of(effect => effect.size == order).limbs {
      if bits != 0 {
        groups.push(Group { limb, words: bits, weight: weight(order, factors) })
      }
    }
  }

  groups
}

// Settles the remaining levels, and records each layout that's better than the best so far.
fn Search.complete(edit self, steps: [Step], confounded: WordSet, blind: WordSet) {
  // The remaining levels can't tell apart more words than they have positions.
  var positions = 1
  for step in steps { positions *= step.count }
  if blind.count() > positions or not @tried.add((steps.size, confounded, blind)) { return }

  // Without looking ahead, a late level that has few choices can keep the search busy for seconds.
  for later in steps {
    if later.choices.all(it => @loss(confounded.either(it.confounded)) >= @best_loss) { return }
  }

  step = steps.first() else {
    @best_path = @path
    @best_loss = @loss(confounded)
    return
  }

  // Inner levels come first. So the tie goes to a choice that sees what those inside it missed, and
  // an interaction isn't pushed out to still larger units for nothing.
  var ranked = List<(Loss, Loss, Int)>()
  for at, choice in step.choices {
    loss = @loss(confounded.either(choice.confounded))
    if loss < @best_loss { ranked.push((loss, @loss(blind.both(choice.blind)), at)) }
  }

  ranked.sort()
  for (loss, _, at) in ranked {
    if loss >= @best_loss { break }
    choice = step.choices[at]
    @path.push((step.level, choice.blind))

    // allow(may-not-terminate): each call drops a step, and there are at most eight of those.
    @complete(steps[1..], confounded.either(choice.confounded), blind.both(choice.blind))
    _ = @path.pop()
  }
}

fn Search.loss(self, words: WordSet) -> Loss {
  @groups.sum(group => (words.limbs[group.limb] & group.words).count_ones() * group.weight)
}
