// Chooses a design's layout, and says which of the three searches serves which design.
// - no_list.stet finds a first layout for any design that isn't a fraction. That layout stays,
//   unless another is strictly better or it loses something on the design's list.
// - small_design.stet tries every layout of a small design. It improves on the first layout, or
//   finds the best one that keeps a list, with or without a fraction.
// - large_list.stet finds a layout that keeps a list, with or without a fraction, for a design
//   that isn't small.
//
// They look alike in places, but users' sheets depend on the order in which each one tries things.
// So they stay separate.

import ./large_list { key_for_large_list }
import ./no_list { key_without_list }
import ./small_design { Loss, is_small, keys_for_small_design, weight }
import ../contrasts { Contrasts }
import ../factors { Applied }
import ../goal { Goal }
import ../key { Key }
import ../layout { Layout }
import ../primes { primes_of }
import ../refusals/capacity { effects_if_few_enough, two_effects_overfill }
import ../refusals/problem { Problem }
import ../structure { Structure }

pub fn layout_without_list(structure: Structure, factors: [Applied], max_dead_ends: Int) -> Layout {
  claim if fails :search_gave_up(limit) { limit == max_dead_ends }

  // Looking for a better layout costs no design its plan, and no seed its sheet for nothing.
  claim if first_layout(structure, factors, max_dead_ends) returns found {
    succeeds
      and (result == found
        or loss_of(result, structure, factors) < loss_of(found, structure, factors))
  }

  first = first_layout(structure, factors, max_dead_ends)
  if not is_small(structure, factors) { return first }

  loss = loss_of(first, structure, factors)
  if loss == 0 { return first }

  keys = keys_for_small_design(structure, factors, Set())
    else panic("a design with a layout has a best one")
  other = Layout { keys }
  if loss_of(other, structure, factors) < loss { other } else { first }
}

fn first_layout(structure: Structure, factors: [Applied], max_dead_ends: Int) -> Layout {
  claim if fails :search_gave_up(limit) { limit == max_dead_ends }

  Layout {
    keys: primes_of(factors)
      .map(prime => key_without_list(structure, factors, prime, max_dead_ends)),
  }
}

fn loss_of(layout: Layout, structure: Structure, factors: [Applied]) -> Loss {
  var loss = 0
  for term, df in layout.terms(structure) {
    if term.is_confounded(factors) { loss += df * weight(term.factors.size, factors) }
  }

  loss
}

pub fn layout_with_list(
  structure: Structure,
  factors: [Applied],
  goal: Goal,
  max_dead_ends: Int,
) -> Layout {
  claim if succeeds { meets(structure, factors, goal, result) }
  claim if fails :search_gave_up(limit) { limit == max_dead_ends }

  // Adding a list costs no seed its sheet for nothing.
  claim if layout_without_list(structure, factors, max_dead_ends) returns plain {
    if goal.fraction == 1 and meets(structure, factors, goal, plain) {
      succeeds and result == plain
    }
  }

  if goal.fraction == 1 {
    usual = layout_without_list(structure, factors, max_dead_ends)
    if meets(structure, factors, goal, usual) { return usual }
  }

  layout = search(structure, factors, goal, max_dead_ends)
    else fail reason(structure, factors, goal, max_dead_ends)

  if not meets(structure, factors, goal, layout) {
    panic("the layout loses an effect that matters")
  }

  layout
}

// Returns none only if there's no such layout.
fn search(structure: Structure, factors: [Applied], goal: Goal, max_dead_ends: Int) -> Layout? {
  claim if fails :search_gave_up(limit) { limit == max_dead_ends }

  if two_effects_overfill(goal, factors) { return none }

  effects = try effects_if_few_enough(goal, structure, factors)
  if is_small(structure, factors, goal.fraction) {
    return Layout { keys: try keys_for_small_design(structure, factors, effects, goal.fraction) }
  }

  var keys = List<Key>()
  for prime in primes_of(factors) {
    keys.push(
      try key_for_large_list(structure, factors, effects, goal.fraction, prime, max_dead_ends)
    )
  }

  Layout { keys }
}

// Says why a goal that has no layout is refused.
fn reason(structure: Structure, factors: [Applied], goal: Goal, max_dead_ends: Int) -> Problem {
  claim if succeeds { result is not :search_gave_up(_) }
  claim if fails :search_gave_up(limit) { limit == max_dead_ends }

  // The first `kept` entries have a layout, and the first `lost` have none. Without a fraction, the
  // usual layout has shown that main effects alone can be kept.
  var kept = if goal.fraction == 1 { 0 } else { -1 }, lost = goal.entries.size
  while lost - kept > 1 {
    decreases lost - kept

    middle = (kept + lost) / 2
    if search(structure, factors, goal.cut_to(middle), max_dead_ends) is none {
      lost = middle
    } else {
      kept = middle
    }
  }

  if lost == 0 { return :no_fraction(goal.fraction) }
  :cannot_keep(goal.entries[lost - 1].map(at => factors[at].name))
}

fn meets(structure: Structure, factors: [Applied], goal: Goal, layout: Layout) -> Bool {
  effects = effects_if_few_enough(goal, structure, factors) else return false
  Contrasts.new(structure, factors, layout.keys).keep(structure, factors, effects)
}
