// Finds a layout for a design that lists the interactions that matter.

import ./contrasts { Contrasts }
import ./design { Problem }
import ./factors { Applied }
import ./goal { Goal }
import ./layout { Layout }
import ./structure { Structure }

pub fn layout_for(
  structure: Structure,
  factors: [Applied],
  goal: Goal,
  max_dead_ends: Int,
) -> Layout {
  claim if succeeds { meets(structure, factors, goal, result) }
  claim if fails :search_gave_up(limit) { limit == max_dead_ends }

  usual = Layout.new(structure, factors, max_dead_ends)
  if meets(structure, factors, goal, usual) { return usual }
  fail Problem.search_gave_up(max_dead_ends)
}

fn meets(structure: Structure, factors: [Applied], goal: Goal, layout: Layout) -> Bool {
  effects = goal.effects(structure, factors) else return false
  Contrasts.new(structure, factors, layout.keys).keep(structure, factors, effects)
}
