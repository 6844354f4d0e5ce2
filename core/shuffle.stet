// A random rearrangement of units that keeps their nesting and crossing intact.
//
// Each level's units are put in a random order, afresh in each unit that encloses them. So the
// trays of every oven get their own order, while a column moves as one across all the rows that it
// crosses. This is the generalized wreath product of Bailey and others (1983).

import random
import ./structure { LevelSet, Structure }

pub type Shuffle { levels: List<LevelOrders> }

// A level's order in each of the units that `enclosing` identifies.
type LevelOrders { enclosing: LevelSet, orders: List<List<Int>> }
  where orders.size > 0 and orders[0].size > 0

// Users keep a seed to reproduce a sheet, so don't change the order of the draws.
pub fn Shuffle.new(structure: Structure, seed: Int) -> Shuffle {
  var rng = random.new(seed), levels = List<LevelOrders>()
  for at, level in structure.levels {
    enclosing = structure.enclosing(at)
    orders = List.filled_by(structure.unit_count(enclosing), _ => {
      var order = List.filled_by(level.count, position => position)
      rng.shuffle(edit order)
      order
    })

    levels.push(LevelOrders { enclosing, orders })
  }

  Shuffle { levels }
}

// Returns the place in the unshuffled layout whose treatments go to these positions.
pub fn Shuffle.source(self, structure: Structure, positions: [Int]) -> List<Int> {
  claim if every position in positions { position == 0 } { result == @first_source() }

  List.filled_by(@levels.size, at => {
    level = @levels[at]
    level.orders[structure.unit_at(level.enclosing, positions)][positions[at]]
  })
}

// Returns the place whose treatments go to the sheet's first run, which is first at every level.
pub fn Shuffle.first_source(self) -> List<Int> { @levels.map(level => level.orders[0][0]) }

// Gives the first run the treatments of this place, by swapping two whole units at each level. The
// others are still in a random order, so every shuffle that has this place first is equally likely.
pub fn Shuffle.put_first(edit self, place: [Int]) {
  require place.size == @levels.size
  claim @first_source() == place

  for at, edit level in @levels {
    invariant every done in 0..at { @levels[done].orders[0][0] == place[done] }

    edit order = level.orders[0]
    position = order.find(place[at]) else panic("an order has every position")
    order.swap(0, position)
  }
}
