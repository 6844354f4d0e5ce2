// Finds a layout for a design that lists the interactions that matter.

import ./best { best_keys, can_try_all }
import ./contrasts { Contrasts }
import ./design { Problem }
import ./factors { Applied }
import ./goal { Goal }
import ./key { Key }
import ./layout { Layout }
import ./primes { primes_of }
import ./stepwise { keeping_key }
import ./structure { Structure }

pub fn layout_for(
  structure: Structure,
  factors: [Applied],
  goal: Goal,
  max_dead_ends: Int,
) -> Layout {
  claim if succeeds { meets(structure, factors, goal, result) }
  claim if fails :search_gave_up(limit) { limit == max_dead_ends }

  // Adding a list costs no seed its sheet for nothing.
  claim if Layout.new(structure, factors, max_dead_ends) returns plain {
    if goal.fraction == 1 and meets(structure, factors, goal, plain) {
      succeeds and result == plain
    }
  }

  if goal.fraction == 1 {
    usual = Layout.new(structure, factors, max_dead_ends)
    if meets(structure, factors, goal, usual) { return usual }
  }

  layout = search(structure, factors, goal, max_dead_ends)
    else fail reason(structure, factors, goal, max_dead_ends)

  if not meets(structure, factors, goal, layout) {
    panic("the layout loses an effect that matters")
  }

  layout
}

// Returns none only if there's no such layout.
fn search(structure: Structure, factors: [Applied], goal: Goal, max_dead_ends: Int) -> Layout? {
  claim if fails :search_gave_up(limit) { limit == max_dead_ends }

  if goal.is_overfull(factors) { return none }

  effects = try goal.effects(structure, factors)
  if can_try_all(structure, factors, goal.fraction) {
    return Layout { keys: try best_keys(structure, factors, effects, goal.fraction) }
  }

  var keys = List<Key>()
  for prime in primes_of(factors) {
    keys.push(try keeping_key(structure, factors, effects, goal.fraction, prime, max_dead_ends))
  }

  Layout { keys }
}

// Says why a goal that has no layout is refused.
fn reason(structure: Structure, factors: [Applied], goal: Goal, max_dead_ends: Int) -> Problem {
  claim if succeeds { result is not :search_gave_up(_) }
  claim if fails :search_gave_up(limit) { limit == max_dead_ends }

  // The first `kept` entries have a layout, and the first `lost` have none. Without a fraction, the
  // usual layout has shown that main effects alone can be kept.
  var kept = if goal.fraction == 1 { 0 } else { -1 }, lost = goal.entries.size
  while lost - kept > 1 {
    decreases lost - kept

    middle = (kept + lost) / 2
    if search(structure, factors, goal.cut_to(middle), max_dead_ends) is none {
      lost = middle
    } else {
      kept = middle
    }
  }

  if lost == 0 { return :no_fraction(goal.fraction) }
  :cannot_keep(goal.entries[lost - 1].map(at => factors[at].name))
}

fn meets(structure: Structure, factors: [Applied], goal: Goal, layout: Layout) -> Bool {
  effects = goal.effects(structure, factors) else return false
  Contrasts.new(structure, factors, layout.keys).keep(structure, factors, effects)
}
