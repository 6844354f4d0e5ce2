// A random rearrangement of units that keeps their nesting and crossing intact.
//
// Each level's units are put in a random order, afresh in each unit that encloses them. So the
// trays of every oven get their own order, while a column moves as one across all the rows that it
// crosses. This is the generalized wreath product of Bailey and others (1983).

import random
import ./structure { LevelSet, Structure }

pub type Shuffle { levels: List<LevelOrders> }

// A level's order in each of the units that `enclosing` identifies.
type LevelOrders { enclosing: LevelSet, orders: List<List<Int>> }

// Users keep a seed to reproduce a sheet, so don't change the order of the draws.
pub fn Shuffle.new(structure: Structure, seed: Int) -> Shuffle {
  var rng = random.new(seed), levels = List<LevelOrders>()
  for at, level in structure.levels {
    enclosing = structure.enclosing(at)
    orders = List.filled_by(structure.unit_count(enclosing), _ => {
      var order = List.filled_by(level.count, position => position)
      rng.shuffle(edit order)
      order
    })

    levels.push(LevelOrders { enclosing, orders })
  }

  Shuffle { levels }
}

// Returns the place in the unshuffled layout whose treatments go to these positions.
pub fn Shuffle.source(self, structure: Structure, positions: [Int]) -> List<Int> {
  List.filled_by(@levels.size, at => {
    level = @levels[at]
    level.orders[structure.unit_at(level.enclosing, positions)][positions[at]]
  })
}
