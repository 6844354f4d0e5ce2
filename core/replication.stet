// Works out what counts as true replication for each factor.

import ./design { Factor, Level }
import ./factors { Applied, is_applied }
import ./freedom { is_inside }
import ./meaning { identifies, levels_named, units_named }
import ./strata { Stratum, df_inside, fit_their_units }

pub type Verdict =
  | replicated
  // Each value goes to just one unit, so its effect can't be told from that unit's own quirks,
  // however many times the unit is measured.
  | one_unit_per_value
  // Each value goes to several units, but the effects use up all the comparisons among them. The
  // factor can only be tested by assuming that some other effect is zero.
  | no_error_df

pub data Replication {
  factor: Text,
  // The name of the stratum whose units are the factor's true replicates.
  stratum: Text,
  units_per_value: Int,
  // The degrees of freedom of the error that the factor has to be tested against.
  error_df: Size,
  // How many of those assume that unlisted interactions are zero.
  pooled_df: Size = 0,
  verdict: Verdict,
}

pub fn Replication.is_flagged(self) -> Bool { @verdict != :replicated }

// A factor's replicates are the units that it's applied to, and its error has fewer degrees of
// freedom than there are of those. It passes exactly when there are two of them for each value and
// they leave some error to test it against.
pub spec fn counts_own_units(replication: Replication, levels: [Level], factor: Factor) -> Bool {
  replication.factor == factor.name
    and replication.units_per_value * factor.values.size == units_named(levels, factor.applied_to)
    and replication.error_df < units_named(levels, factor.applied_to)
    and has_true_verdict(replication)
}

spec fn has_true_verdict(replication: Replication) -> Bool {
  match replication.verdict {
    :one_unit_per_value => replication.units_per_value < 2
    :no_error_df => replication.units_per_value >= 2 and replication.error_df == 0
    :replicated => replication.units_per_value >= 2 and replication.error_df >= 1
  }
}

// A factor is judged by the stratum of the units that receive it.
pub spec fn is_fair(replication: Replication, factor: Applied, stratum: Stratum) -> Bool {
  stratum.levels == factor.levels
    and replication.factor == factor.name
    and replication.stratum == stratum.name
    and replication.error_df == stratum.error_df
    and replication.pooled_df == stratum.pooled_df
    and factor.values.size > 0
    and replication.units_per_value == stratum.units / factor.values.size
    and has_true_verdict(replication)
}

pub proof fn error_fits_units(
  strata: [Stratum],
  levels: [Level],
  factor: Factor,
  applied: Applied,
) {
  require is_applied(levels, factor, applied), fit_their_units(strata, levels)
  require every stratum in strata { stratum.error_df <= stratum.df }
  claim every stratum in strata {
    if stratum.levels == applied.levels {
      stratum.error_df < units_named(levels, factor.applied_to)
    }
  }

  whole = levels_named(levels, factor.applied_to)
  prove every level in applied.levels {
    0 <= level < levels.size and identifies(levels, level, factor.applied_to)
  }

  prove is_inside(applied.levels, whole)
}

pub fn replication_of(factor: Applied, strata: [Stratum]) -> Replication {
  claim any stratum in strata { is_fair(result, factor, stratum) }

  own = strata.first_where(stratum => stratum.levels == factor.levels)
    else panic("every kind of unit has a stratum")

  units_per_value = own.units / factor.values.size
  Replication {
    factor: factor.name,
    stratum: own.name,
    units_per_value,
    error_df: own.error_df,
    pooled_df: own.pooled_df,
    verdict: verdict_for(units_per_value, own.error_df),
  }
}

fn verdict_for(units_per_value: Int, error_df: Size) -> Verdict {
  if units_per_value < 2 {
    :one_unit_per_value
  } else if error_df == 0 {
    :no_error_df
  } else {
    :replicated
  }
}
