// The search for a design that's small enough to try every layout. It finds the keys that give up
// the least.
//
// The other searches build a key a row at a time, and this builds it a level at a time. All that
// matters about a level is which words it's blind to, which are those whose vectors are 0 there. A
// word is confounded if one of its innermost levels is blind to it, and a layout is balanced if
// only the empty word is missed by every level. In a fraction, every level misses just the constant
// words.

import ./fractions { ranked_fractions }
import ./words { Column, WordSet, Words, blind_sets, max_words }
import ../factors { Applied, combination_count }
import ../goal { FactorSet, own_levels }
import ../key { Key }
import ../primes { primes_of }
import ../structure { Structure }

// Changing any of these limits would change users' sheets.
const max_combinations = 64
const max_run_count = 256

// A fraction that has no more runs than this may be drawn from `max_words` combinations.
const max_fraction_runs = 64

pub fn is_small(structure: Structure, factors: [Applied], fraction: Int = 1) -> Bool {
  if structure.run_count > max_run_count or fraction > max_words { return false }

  // Without a fraction, there are never more combinations than runs.
  limit = if structure.run_count <= max_fraction_runs { max_words } else { max_combinations }
  combination_count(factors) <= limit
}

// What's given up, as a number that's lower for the better of two layouts.
pub type Loss = Int

// The loss of one degree of freedom in an interaction of `order` factors. It outweighs all those of
// more factors together.
pub fn weight(order: Int, factors: [Applied]) -> Loss { max_words.pow(factors.size - order) }

// A level, what it may be filled in with, and the words that have it as an innermost level.
data Slot { level: Int, count: Int, columns: List<Column>, at_risk: WordSet }

// One way to fill in a level's part of every row.
data Choice { blind: WordSet, confounded: WordSet }

// A level, and all the ways to fill it in.
data Step { level: Int, count: Int, can_confound: Bool, choices: List<Choice> }

// The words of some number of factors that are in one limb of a set, and the weight of each.
data Group { limb: Int, words: u64, weight: Loss }

type SmallSearch {
  groups: List<Group>,
  fraction: Int,
  // How many steps were left, what was confounded and what every level so far was blind to.
  tried: Set<(Int, WordSet, WordSet)> = Set(),
  // Each level so far, and what it's blind to.
  path: List<(Int, WordSet)> = [],
  best_path: List<(Int, WordSet)>? = none,
  best_loss: Loss = Int.max_value(),
}

// Returns a key for each prime, or none if no layout keeps the main effects and those in `kept`.
pub fn keys_for_small_design(
  structure: Structure,
  factors: [Applied],
  kept: Set<FactorSet>,
  fraction: Int = 1,
) -> List<Key>? {
  require is_small(structure, factors, fraction)

  words = Words.new(factors)
  all = words.of(_ => true)
  vital = words.of(effect => effect.size == 1 or kept.has(effect))
  var slots = List<Slot>()
  for at, level in reverse structure.levels {
    if level.count == 1 { continue }
    slots.push(Slot {
      level: at,
      count: level.count,
      columns: words.columns(factor => factors[factor].levels.has(at)),
      at_risk: words.of(effect => structure.innermost(own_levels(factors, effect)).has(at)),
    })
  }

  // What's confounded only decides among fractions that are otherwise equally good.
  var search = SmallSearch { groups: groups_of(words, factors), fraction }
  for equals in ranked_fractions(words, factors, kept, fraction) {
    for constant in equals {
      var steps = steps_for(slots, all, constant, vital) else continue
      if fraction > 1 { steps.sort_by(step => step.turn()) }
      search.tried.clear()
      search.settle_levels(steps, constant, all)
    }

    if search.best_path is not none { break }
  }

  path = try search.best_path
  primes_of(factors).map(prime => {
    var rows = words.rows(prime, structure.levels.size)
    for (level, blind) in path { words.fill(edit rows, prime, level, blind) }
    Key.of(structure, prime, rows)
  })
}

// Lists the ways to fill in each level that miss the constant words, and confound no vital one.
// It's none if a level has no such way, which is likeliest, and soonest seen, for a small one.
fn steps_for(slots: [Slot], all: WordSet, constant: WordSet, vital: WordSet) -> List<Step>? {
  var steps = slots.map(slot => Step {
    level: slot.level,
    count: slot.count,
    can_confound: slot.at_risk.count() > 0,
    choices: [],
  })

  for at in List.filled_by(slots.size, at => at).sorted_by(at => slots[at].count) {
    slot = slots[at]
    columns = slot.columns.filter(column => column.blind.has_all(constant))
    for blind in blind_sets(all, columns, slot.count) {
      confounded = blind.both(slot.at_risk)
      if not confounded.has_any(vital) { steps[at].choices.push(Choice { blind, confounded }) }
    }

    if steps[at].choices.is_empty() { return none }
  }

  steps
}

// There may be thousands of fractions to rule out, so the level with the fewest choices goes first.
// Those that can't confound anything go last.
fn Step.turn(self) -> Int {
  if @can_confound { @choices.size } else { Int.max_value() }
}

fn groups_of(words: Words, factors: [Applied]) -> List<Group> {
  var groups = List<Group>()
  for order in 1..=factors.size {
    for limb, bits in words.of(effect => effect.size == order).limbs {
      if bits != 0 {
        groups.push(Group { limb, words: bits, weight: weight(order, factors) })
      }
    }
  }

  groups
}

// Settles the remaining levels, and records each layout that's better than the best so far.
fn SmallSearch.settle_levels(edit self, steps: [Step], confounded: WordSet, blind: WordSet) {
  if not @tried.add((steps.size, confounded, blind)) { return }

  // The other levels that remain can't tell apart more words than they have positions.
  var positions = 1
  for step in steps { positions *= step.count }

  // Without looking ahead, a late level that has few choices can keep the search busy for seconds.
  for later in steps {
    most_blind = positions / later.count * @fraction
    if not later.choices.any(it => @is_promising(it, confounded, blind, most_blind)) { return }
  }

  step = steps.first() else {
    @best_path = @path
    @best_loss = @loss(confounded)
    return
  }

  // Inner levels come first. So the tie goes to a choice that sees what those inside it missed, and
  // an interaction isn't pushed out to still larger units for nothing.
  var ranked = List<(Loss, Loss, Int)>()
  most_blind = positions / step.count * @fraction
  for at, choice in step.choices {
    if not @is_promising(choice, confounded, blind, most_blind) { continue }
    loss = @loss(confounded.either(choice.confounded))
    ranked.push((loss, @loss(blind.both(choice.blind)), at))
  }

  ranked.sort()
  for (loss, _, at) in ranked {
    if loss >= @best_loss { break }
    choice = step.choices[at]
    @path.push((step.level, choice.blind))

    // allow(may-not-terminate): each call drops a step, and there are at most eight of those.
    @settle_levels(steps[1..], confounded.either(choice.confounded), blind.both(choice.blind))
    _ = @path.pop()
  }
}

// Whether a choice leaves few enough words unseen, and might still beat the best layout so far.
fn SmallSearch.is_promising(
  self,
  choice: Choice,
  confounded: WordSet,
  blind: WordSet,
  most_blind: Int,
) -> Bool {
  if blind.both(choice.blind).count() > most_blind { return false }

  // The heaviest groups come first, and usually settle it.
  words = confounded.either(choice.confounded)
  var loss = 0
  for group in @groups {
    loss += group.loss(words)
    if loss >= @best_loss { return false }
  }

  true
}

fn Group.loss(self, words: WordSet) -> Loss { (words.limbs[@limb] & @words).count_ones() * @weight }

fn SmallSearch.loss(self, words: WordSet) -> Loss { @groups.sum(group => group.loss(words)) }
