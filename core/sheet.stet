// The run sheet, which says what to do to each unit.

import csv
import unicode { Align, format_table }
import ./counting { all_levels_give_observations, product, product_counts_units }
import ./design { Design, Level }
import ./factors { Applied, are_applied }
import ./layout { Layout, are_values_at }
import ./meaning { identifies, is_observation }
import ./numbering {
  are_positions_of, is_set_of, number_gives_positions, positions_give_number, same_unit_same_number,
  unit_number,
}
import ./order { have_known_levels, run_order }
import ./shuffle { Shuffle }
import ./structure { Structure }

// The heading of a sheet's first column, which no level or factor may share.
pub const order_heading = "run order"

pub data RunSheet {
  // The names of the levels and the factors, in the design's order.
  levels: List<Text>,
  factors: List<Text>,
  // One for each observation, in the order that they should be done.
  runs: List<Run>,
}

pub data Run {
  // The position at each level, counting from 1 in each enclosing unit. So [2, 1] is the first tray
  // of the second oven.
  units: List<Int>,
  // The value of each factor.
  values: List<Text>,
}

// Lines the sheet up in columns, for printing.
pub fn RunSheet.table(self) -> Text {
  rows = List.filled_by(@runs.size + 1, line => @row(line))
  format_table(rows, List.filled(@levels.size + 1, Align.right))
}

// Careful: values are written exactly, so that codes such as "+" and "-" read back unchanged. A
// spreadsheet would run one that starts with = as a formula.
pub fn RunSheet.csv(self) -> Text {
  var writer = csv.Writer.for_programs(',')
  for line in 0..=@runs.size { writer.write_row(@row(line)) }
  writer.take_text()
}

// Returns the cells of one line. Line 0 has the headings.
fn RunSheet.row(self, line: Int) -> List<Text> {
  if line == 0 { return ["{order_heading}"] + @levels + @factors }

  run = @runs[line - 1]
  ["{line}"] + run.units.map(position => "{position}") + run.values
}

// The index of the value that a factor has in each of its units.
type Settings = List<Int>

spec fn setting(factors: [Applied], settings: [Settings], factor: Int, unit: Int) -> Text? {
  by_unit = try settings.get(factor)
  (try factors.get(factor)).values.get(try by_unit.get(unit))
}

// One oven, one temperature: two runs have the same value of a factor if they have the same
// position at the levels that it's applied to, and at all that those are within.
pub spec fn keeps_units_whole(runs: [Run], request: Design) -> Bool {
  every a in runs {
    every b in runs {
      every at, factor in request.factors {
        if every level in 0..request.levels.size {
          if identifies(request.levels, level, factor.applied_to) {
            a.units.get(level) == b.units.get(level)
          }
        } {
          a.values.get(at) is some(value) and b.values.get(at) == value
        }
      }
    }
  }
}

// The same, for the sets of levels that the package works out.
spec fn is_constant_in_units(runs: [Run], factors: [Applied]) -> Bool {
  every a in runs {
    every b in runs {
      every at, factor in factors { agree(a, b, at, factor) }
    }
  }
}

pub proof fn constant_units_are_whole(runs: [Run], request: Design, factors: [Applied]) {
  require are_applied(request.levels, request.factors, factors), is_constant_in_units(runs, factors)
  claim keeps_units_whole(runs, request)

  prove every at, factor in request.factors {
    every level in factors[at].levels {
      0 <= level < request.levels.size and identifies(request.levels, level, factor.applied_to)
    }
  }
}

spec fn agree(a: Run, b: Run, at: Int, factor: Applied) -> Bool {
  if every level in factor.levels { a.units.get(level) == b.units.get(level) } {
    a.values.get(at) is some(value) and b.values.get(at) == value
  }
}

// Every unit is on the sheet exactly once, and nothing else is.
pub spec fn lists_each_once(runs: [Run], levels: [Level]) -> Bool {
  (every run in runs { is_observation(levels, run.units) }) and every units: List<Int> {
    if is_observation(levels, units) { runs.count(run => run.units == units) == 1 }
  }
}

// The runs count through the units, with the levels in this order.
spec fn are_numbered(runs: [Run], levels: [Level], order: [Int]) -> Bool {
  every at, run in runs {
    run.units.size == levels.size and are_positions_of(levels, order, at, from_zero(run.units))
  }
}

proof fn numbered_runs_list_each_once(runs: [Run], levels: [Level], order: [Int]) {
  require is_set_of(levels, order), every level in 0..levels.size { order.has(level) }
  require are_numbered(runs, levels, order), runs.size == product(levels, order)
  claim lists_each_once(runs, levels)

  prove every at, run in runs {
    is_observation(levels, run.units) and unit_number(levels, order, from_zero(run.units)) == at
  } by {
    number_gives_positions(levels, order, at, from_zero(run.units))
  }

  prove every units: List<Int> {
    if is_observation(levels, units) { runs.count(run => run.units == units) == 1 }
  } by {
    positions_give_number(levels, order, from_zero(units))
    at = unit_number(levels, order, from_zero(units))
    prove every level in 0..levels.size {
      from_zero(runs[at].units)[level] == from_zero(units)[level]
    }
  }
}

pub fn sheet_of(
  structure: Structure,
  factors: [Applied],
  layout: Layout,
  shuffle: Shuffle,
) -> RunSheet {
  proved require have_known_levels(structure, factors)
  claim result.runs.size == structure.run_count and is_constant_in_units(result.runs, factors)
  claim lists_each_once(result.runs, structure.levels)
  claim are_values_at(result.runs[0].values, factors, layout, shuffle.first_source())

  settings = List.filled_by(factors.size, at => {
    factor = factors[at]
    List.filled_by(structure.unit_count(factor.levels), unit => {
      source = shuffle.source(structure, structure.positions_of(factor.levels, unit))
      layout.value_at(at, source)
    })
  })

  RunSheet {
    levels: structure.levels.map(level => level.name),
    factors: factors.map(factor => factor.name),
    runs: runs_of(structure, factors, settings),
  }
}

fn runs_of(structure: Structure, factors: [Applied], settings: [Settings]) -> List<Run> {
  proved require have_known_levels(structure, factors)
  claim result.size == structure.run_count and is_constant_in_units(result, factors)
  claim lists_each_once(result, structure.levels)
  claim has_first_settings(result[0], factors, settings)

  order = run_order(structure, factors)
  var runs = List<Run>()
  for at in 0..structure.run_count {
    invariant runs.size == at and every run in runs { follows(run, structure, factors, settings) }

    // A run's place on the sheet is its unit's number, which is why no unit is missed or repeated.
    invariant are_numbered(runs, structure.levels, order)

    runs.push(run_at(structure, factors, settings, structure.positions_of(order, at)))
  }

  prove every a in runs {
    every b in runs {
      every at, factor in factors { agree(a, b, at, factor) }
    }
  } by {
    same_unit_same_number(structure.levels, factor.levels, from_zero(a.units), from_zero(b.units))
  }

  proof product_counts_units(structure.levels, order)
  proof all_levels_give_observations(structure.levels, order)
  proof numbered_runs_list_each_once(runs, structure.levels, order)
  runs
}

fn run_at(structure: Structure, factors: [Applied], settings: [Settings], positions: [Int]) -> Run {
  claim follows(result, structure, factors, settings) and from_zero(result.units) == positions
  claim if every position in positions { position == 0 } {
    has_first_settings(result, factors, settings)
  }

  var values = List<Text>()
  for at, factor in factors {
    invariant values.size == at
    invariant every done in 0..at {
      setting(
        factors,
        settings,
        done,
        unit_number(structure.levels, factors[done].levels, positions),
      ) == values[done]
    }

    values.push(factor.values[settings[at][structure.unit_at(factor.levels, positions)]])
  }

  units = positions.map(position => position + 1)
  Run { units, values }
}

// Each of a run's values is the setting of the unit that it's in.
spec fn follows(run: Run, structure: Structure, factors: [Applied], settings: [Settings]) -> Bool {
  every at, factor in factors {
    run.values.get(at) is some(value)
      and setting(
        factors,
        settings,
        at,
        unit_number(structure.levels, factor.levels, from_zero(run.units)),
      ) == value
  }
}

// Each of a run's values is the setting of its factor's first unit.
spec fn has_first_settings(run: Run, factors: [Applied], settings: [Settings]) -> Bool {
  run.values.size == factors.size
    and every at, value in run.values { setting(factors, settings, at, 0) == value }
}

spec fn from_zero(units: [Int]) -> [Int] { units.map(position => position - 1) }
