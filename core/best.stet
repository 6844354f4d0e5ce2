// Finds the keys that give up the least, for a design that's small enough to try them all.
//
// key.stet builds a key a row at a time, and this builds it a level at a time. All that matters
// about a level is which words it's blind to, which are those whose vectors are 0 there. A word is
// confounded if one of its innermost levels is blind to it, and a layout is balanced if only the
// empty word is missed by every level. In a fraction, every level misses just the constant words.

import ./factors { Applied, combination_count }
import ./fractions { ranked_fractions }
import ./goal { FactorSet, own_levels }
import ./key { Key, primes_of }
import ./structure { Structure }
import ./words { Column, WordSet, Words, blind_sets, max_words }

// Changing any of these limits would change users' sheets.
const max_combinations = 64
const max_run_count = 256

// A fraction that has no more runs than this may be drawn from `max_words` combinations.
const max_fraction_runs = 64

pub fn can_try_all(structure: Structure, factors: [Applied], fraction: Int = 1) -> Bool {
  if structure.run_count > max_run_count or fraction > max_words { return false }

  // Without a fraction, there are never more combinations than runs.
  limit = if structure.run_count <= max_fraction_runs { max_words } else { max_combinations }
  combination_count(factors) <= limit
}

// What's given up, as a number that's lower for the better of two layouts.
pub type Loss = Int

// The loss of one degree of freedom in an interaction of `order` factors. It outweighs all those of
// more factors together.
pub fn weight(order: Int, factors: [Applied]) -> Loss { max_words.pow(factors.size - order) }

// A level, what it may be filled in with, and the words that have it as an innermost level.
data Slot { level: Int, count: Int, columns: List<Column>, at_risk: WordSet }

// One way to fill in a level's part of every row.
data Choice { blind: WordSet, confounded: WordSet }

// A level, and all the ways to fill it in.
data Step { level: Int, count: Int, choices: List<Choice> }

// The words of some number of factors that are in one limb of a set, and the weight of each.
data Group { limb: Int, words: u64, weight: Loss }

type Search {
  groups: List<Group>,
  fraction: Int,
  // How many steps were left, what was confounded and what every level so far was blind to.
  tried: Set<(Int, WordSet, WordSet)> = Set(),
  // Each level so far, and what it's blind to.
  path: List<(Int, WordSet)> = [],
  best_path: List<(Int, WordSet)>? = none,
  best_loss: Loss = Int.max_value(),
}

// Returns a key for each prime, or none if no layout keeps the main effects and those in `kept`.
pub fn best_keys(
  structure: Structure,
  factors: [Applied],
  kept: Set<FactorSet>,
  fraction: Int = 1,
) -> List<Key>? {
  require can_try_all(structure, factors, fraction)

  words = Words.new(factors)
  all = words.of(_ => true)
  vital = words.of(effect => effect.size == 1 or kept.has(effect))
  var slots = List<Slot>()
  for at, level in reverse structure.levels {
    if level.count == 1 { continue }
    slots.push(Slot {
      level: at,
      count: level.count,
      columns: words.columns(factor => factors[factor].levels.has(at)),
      at_risk: words.of(effect => structure.innermost(own_levels(factors, effect)).has(at)),
    })
  }

  // What's confounded only decides among fractions that are otherwise equally good.
  var search = Search { groups: groups_of(words, factors), fraction }
  for equals in ranked_fractions(words, factors, kept, fraction) {
    for constant in equals {
      search.tried.clear()
      search.complete(slots.map(slot => slot.step(all, constant, vital)), constant, all)
    }

    if search.best_path is not none { break }
  }

  path = try search.best_path
  primes_of(factors).map(prime => {
    var rows = words.rows(prime, structure.levels.size)
    for (level, blind) in path { words.fill(edit rows, prime, level, blind) }
    Key.of(structure, prime, rows)
  })
}

// Lists the ways to fill in a level that miss the constant words, and confound no vital one.
fn Slot.step(self, all: WordSet, constant: WordSet, vital: WordSet) -> Step {
  columns = @columns.filter(column => column.blind.has_all(constant))
  choices = blind_sets(all, columns, @count).filter_map(blind => {
    confounded = blind.both(@at_risk)
    if confounded.has_any(vital) { none } else { Choice { blind, confounded } }
  })

  Step { level: @level, count: @count, choices }
}

fn groups_of(words: Words, factors: [Applied]) -> List<Group> {
  var groups = List<Group>()
  for order in 1..=factors.size {
    for limb, bits in words.of(effect => effect.size == order).limbs {
      if bits != 0 {
        groups.push(Group { limb, words: bits, weight: weight(order, factors) })
      }
    }
  }

  groups
}

// Settles the remaining levels, and records each layout that's better than the best so far.
fn Search.complete(edit self, steps: [Step], confounded: WordSet, blind: WordSet) {
  // The remaining levels can't tell apart more words than they have positions.
  var positions = 1
  for step in steps { positions *= step.count }
  if blind.count() > positions * @fraction or not @tried.add((steps.size, confounded, blind)) {
    return
  }

  // Without looking ahead, a late level that has few choices can keep the search busy for seconds.
  for later in steps {
    if later.choices.all(it => @loss(confounded.either(it.confounded)) >= @best_loss) { return }
  }

  step = steps.first() else {
    @best_path = @path
    @best_loss = @loss(confounded)
    return
  }

  // Inner levels come first. So the tie goes to a choice that sees what those inside it missed, and
  // an interaction isn't pushed out to still larger units for nothing.
  var ranked = List<(Loss, Loss, Int)>()
  for at, choice in step.choices {
    loss = @loss(confounded.either(choice.confounded))
    if loss < @best_loss { ranked.push((loss, @loss(blind.both(choice.blind)), at)) }
  }

  ranked.sort()
  for (loss, _, at) in ranked {
    if loss >= @best_loss { break }
    choice = step.choices[at]
    @path.push((step.level, choice.blind))

    // allow(may-not-terminate): each call drops a step, and there are at most eight of those.
    @complete(steps[1..], confounded.either(choice.confounded), blind.both(choice.blind))
    _ = @path.pop()
  }
}

fn Search.loss(self, words: WordSet) -> Loss {
  @groups.sum(group => (words.limbs[group.limb] & group.words).count_ones() * group.weight)
}
