// Builds a sheet's runs from a layout and a shuffle.

import ./counting { all_levels_give_observations, product_counts_units }
import ./factors { Applied }
import ./layout { Layout, are_values_at }
import ./meaning { lists_each_once }
import ./numbering { same_unit_same_number, unit_number }
import ./order { have_known_levels, run_order }
import ./run_lemmas {
  Settings, agree, are_numbered, follows, from_zero, has_first_settings, is_constant_in_units,
  numbered_runs_list_each_once, setting,
}
import ./sheet { Run, RunSheet }
import ./shuffle { Shuffle }
import ./structure { Structure }

pub fn sheet_of(
  structure: Structure,
  factors: [Applied],
  layout: Layout,
  shuffle: Shuffle,
) -> RunSheet {
  proved require have_known_levels(structure, factors)
  claim result.runs.size == structure.run_count and is_constant_in_units(result.runs, factors)
  claim lists_each_once(result.runs, structure.levels)
  claim are_values_at(result.runs[0].values, factors, layout, shuffle.first_source())

  settings = List.filled_by(factors.size, at => {
    factor = factors[at]
    List.filled_by(structure.unit_count(factor.levels), unit => {
      source = shuffle.source(structure, structure.positions_of(factor.levels, unit))
      layout.value_at(at, source)
    })
  })

  RunSheet {
    levels: structure.levels.map(level => level.name),
    factors: factors.map(factor => factor.name),
    runs: runs_of(structure, factors, settings),
  }
}

fn runs_of(structure: Structure, factors: [Applied], settings: [Settings]) -> List<Run> {
  proved require have_known_levels(structure, factors)
  claim result.size == structure.run_count and is_constant_in_units(result, factors)
  claim lists_each_once(result, structure.levels)
  claim has_first_settings(result[0], factors, settings)

  order = run_order(structure, factors)
  var runs = List<Run>()
  for at in 0..structure.run_count {
    invariant runs.size == at and every run in runs { follows(run, structure, factors, settings) }

    // A run's place on the sheet is its unit's number, which is why no unit is missed or repeated.
    invariant are_numbered(runs, structure.levels, order)

    runs.push(run_at(structure, factors, settings, structure.positions_of(order, at)))
  }

  prove every a in runs {
    every b in runs {
      every at, factor in factors { agree(a, b, at, factor) }
    }
  } by {
    same_unit_same_number(structure.levels, factor.levels, from_zero(a.units), from_zero(b.units))
  }

  proof product_counts_units(structure.levels, order)
  proof all_levels_give_observations(structure.levels, order)
  proof numbered_runs_list_each_once(runs, structure.levels, order)
  runs
}

fn run_at(structure: Structure, factors: [Applied], settings: [Settings], positions: [Int]) -> Run {
  claim follows(result, structure, factors, settings) and from_zero(result.units) == positions
  claim if every position in positions { position == 0 } {
    has_first_settings(result, factors, settings)
  }

  var values = List<Text>()
  for at, factor in factors {
    invariant values.size == at
    invariant every done in 0..at {
      setting(
        factors,
        settings,
        done,
        unit_number(structure.levels, factors[done].levels, positions),
      ) == values[done]
    }

    values.push(factor.values[settings[at][structure.unit_at(factor.levels, positions)]])
  }

  units = positions.map(position => position + 1)
  Run { units, values }
}
