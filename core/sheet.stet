// The run sheet, which says what to do to each unit.

import ./factors { Applied }
import ./layout { Layout }
import ./order { run_order }
import ./shuffle { Shuffle }
import ./structure { Structure }

pub data RunSheet {
  // The names of the levels and the factors, in the design's order.
  levels: List<Text>,
  factors: List<Text>,
  // One for each observation, in the order that they should be done.
  runs: List<Run>,
}

pub data Run {
  // The position at each level, counting from 1 in each enclosing unit. So [2, 1] is the first tray
  // of the second oven.
  units: List<Int>,
  // The value of each factor.
  values: List<Text>,
}

// The value that a factor has in each of its units.
type Settings = List<Text>

pub fn sheet_of(structure: Structure, factors: [Applied], layout: Layout, seed: Int) -> RunSheet {
  shuffle = Shuffle.new(structure, seed)
  settings = List.filled_by(factors.size, at => {
    factor = factors[at]
    List.filled_by(structure.unit_count(factor.levels), unit => {
      source = shuffle.source(structure, structure.positions_of(factor.levels, unit))
      factor.values[layout.value_at(at, source)]
    })
  })

  RunSheet {
    levels: structure.levels.map(level => level.name),
    factors: factors.map(factor => factor.name),
    runs: runs_of(structure, factors, settings),
  }
}

fn runs_of(structure: Structure, factors: [Applied], settings: [Settings]) -> List<Run> {
  order = run_order(structure, factors)
  List.filled_by(structure.run_count, at => {
    run_at(structure, factors, settings, structure.positions_of(order, at))
  })
}

fn run_at(structure: Structure, factors: [Applied], settings: [Settings], positions: [Int]) -> Run {
  Run {
    units: positions.map(position => position + 1),
    values: List.filled_by(
      factors.size,
      at => settings[at][structure.unit_at(factors[at].levels, positions)],
    ),
  }
}
