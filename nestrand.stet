// Randomizes treatments over nested and crossed units, and works out what counts as true
// replication for each factor.

pub module

import ./core/design { check_names }
import ./core/factors { apply_factors, check_balance }
import ./core/layout { Layout }
import ./core/strata { strata_of }
import ./core/structure { Structure }

pub type Design = design.Design
pub type Effect = strata.Effect
pub type Factor = design.Factor
pub type Level = design.Level
pub type Problem = design.Problem
pub type Stratum = strata.Stratum

// What a design can show.
pub type Plan {
  // The number of observations.
  pub readonly run_count: Int,
  // The degrees of freedom at each level, from the largest units to the smallest.
  pub readonly strata: List<Stratum>,
}
  claim @strata.sum(stratum => stratum.df) == @run_count - 1
  claim every stratum in @strata { strata.adds_up(stratum) }

// Finds a balanced layout. The search only meets dead ends where levels cross, and it gives up
// after `max_dead_ends` of them for any one prime, so that a hopeless design can't run for hours.
pub fn Plan.new(request: Design, max_dead_ends: Int = 10_000) -> Plan fails Problem {
  check_names(request.levels.map(level => level.name) + request.factors.map(factor => factor.name))
  units = Structure.new(request.levels)
  applied = apply_factors(units, request.factors)
  check_balance(units, applied, request.runs_per_combination)
  balanced = Layout.new(units, applied, max_dead_ends)
  Plan { run_count: units.run_count, strata: strata_of(units, applied, balanced) }
}
