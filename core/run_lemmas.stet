// The terms and lemmas that lead from how runs.stet builds a sheet to the rules in meaning.stet.

import ./counting { product }
import ./design { Design, Level }
import ./factors { Applied, are_applied }
import ./meaning { identifies, is_observation, keeps_units_whole, lists_each_once }
import ./numbering {
  are_positions_of, is_set_of, number_gives_positions, positions_give_number, unit_number,
}
import ./sheet { Run }
import ./structure { Structure }

// The index of the value that a factor has in each of its units.
pub type Settings = List<Int>

pub spec fn setting(factors: [Applied], settings: [Settings], factor: Int, unit: Int) -> Text? {
  by_unit = try settings.get(factor)
  (try factors.get(factor)).values.get(try by_unit.get(unit))
}

// Each of a run's values is the setting of the unit that it's in.
pub spec fn follows(
  run: Run,
  structure: Structure,
  factors: [Applied],
  settings: [Settings],
) -> Bool {
  every at, factor in factors {
    run.values.get(at) is some(value)
      and setting(
        factors,
        settings,
        at,
        unit_number(structure.levels, factor.levels, from_zero(run.units)),
      ) == value
  }
}

// Each of a run's values is the setting of its factor's first unit.
pub spec fn has_first_settings(run: Run, factors: [Applied], settings: [Settings]) -> Bool {
  run.values.size == factors.size
    and every at, value in run.values { setting(factors, settings, at, 0) == value }
}

pub spec fn from_zero(units: [Int]) -> [Int] { units.map(position => position - 1) }

// `keeps_units_whole`, for the sets of levels that the package works out.
pub spec fn is_constant_in_units(runs: [Run], factors: [Applied]) -> Bool {
  every a in runs {
    every b in runs {
      every at, factor in factors { agree(a, b, at, factor) }
    }
  }
}

pub spec fn agree(a: Run, b: Run, at: Int, factor: Applied) -> Bool {
  if every level in factor.levels { a.units.get(level) == b.units.get(level) } {
    a.values.get(at) is some(value) and b.values.get(at) == value
  }
}

pub proof fn constant_units_are_whole(runs: [Run], request: Design, factors: [Applied]) {
  require are_applied(request.levels, request.factors, factors), is_constant_in_units(runs, factors)
  claim keeps_units_whole(runs, request)

  prove every at, factor in request.factors {
    every level in factors[at].levels {
      0 <= level < request.levels.size and identifies(request.levels, level, factor.applied_to)
    }
  }
}

// The runs count through the units, with the levels in this order.
pub spec fn are_numbered(runs: [Run], levels: [Level], order: [Int]) -> Bool {
  every at, run in runs {
    run.units.size == levels.size and are_positions_of(levels, order, at, from_zero(run.units))
  }
}

pub proof fn numbered_runs_list_each_once(runs: [Run], levels: [Level], order: [Int]) {
  require is_set_of(levels, order), every level in 0..levels.size { order.has(level) }
  require are_numbered(runs, levels, order), runs.size == product(levels, order)
  claim lists_each_once(runs, levels)

  prove every at, run in runs {
    is_observation(levels, run.units) and unit_number(levels, order, from_zero(run.units)) == at
  } by {
    number_gives_positions(levels, order, at, from_zero(run.units))
  }

  prove every units: List<Int> {
    if is_observation(levels, units) { runs.count(run => run.units == units) == 1 }
  } by {
    positions_give_number(levels, order, from_zero(units))
    at = unit_number(levels, order, from_zero(units))
    prove every level in 0..levels.size {
      from_zero(runs[at].units)[level] == from_zero(units)[level]
    }
  }
}
