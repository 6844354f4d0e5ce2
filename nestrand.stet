// Randomizes treatments over nested and crossed units, and works out what counts as true
// replication for each factor.

pub module

import ./core/design { check_names }
import ./core/factors { apply_factors, check_balance }
import ./core/strata { strata_of }
import ./core/structure { Structure }

pub type Design = design.Design
pub type Factor = design.Factor
pub type Level = design.Level
pub type Problem = design.Problem
pub type Stratum = strata.Stratum

// What a design can show.
pub type Plan {
  // The number of observations.
  pub readonly run_count: Int,
  // The degrees of freedom at each level, from the largest units to the smallest.
  pub readonly strata: List<Stratum>,
}
  claim @strata.sum(stratum => stratum.df) == @run_count - 1

pub fn Plan.new(request: Design) -> Plan fails Problem {
  check_names(request.levels.map(level => level.name) + request.factors.map(factor => factor.name))
  units = Structure.new(request.levels)
  applied = apply_factors(units, request.factors)
  check_balance(units, applied, request.runs_per_combination)
  Plan { run_count: units.run_count, strata: strata_of(units) }
}
