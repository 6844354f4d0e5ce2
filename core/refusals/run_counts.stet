// Refuses a design whose units can't give every combination that's run its stated number of runs.

import ./problem { Problem }
import ../factors { Applied }
import ../structure { LevelSet, Structure }

pub fn check_run_counts(
  structure: Structure,
  factors: [Applied],
  fraction: Int,
  runs_per_combination: Int,
) {
  claim never (fails :search_gave_up(_))

  // In a fraction, a kind of unit needn't get every combination of its factors.
  if fraction == 1 {
    for set in structure.degrees_of_freedom().keys().sorted_by(set => set.size) {
      check_even_shares(structure, factors, set)
    }
  }

  available = runs_for_each(structure, factors, fraction)
  if available != runs_per_combination {
    fail Problem.wrong_run_count(runs_per_combination, available)
  }
}

// The factors that are constant in a kind of unit have to share those units evenly.
fn check_even_shares(structure: Structure, factors: [Applied], set: LevelSet) {
  constant = factors.filter(factor => factor.levels.all(level => set.has(level)))
  units = structure.unit_count(set)
  var share = units
  for factor in constant {
    if share % factor.values.size != 0 {
      fail Problem.uneven_combinations(constant.map(it => it.name), structure.name_of(set), units)
    }

    share /= factor.values.size
  }
}

// Returns how many runs the units give each combination that's run. There may be more combinations
// than an Int can count, so the fraction is cancelled against one factor at a time.
fn runs_for_each(structure: Structure, factors: [Applied], fraction: Int) -> Int {
  var left = fraction, sizes = List<Int>()
  for factor in factors {
    common = left.gcd(factor.values.size)
    left /= common
    sizes.push(factor.values.size / common)
  }

  if left > 1 { fail Problem.uneven_fraction(fraction) }

  var share: Int = structure.run_count
  for size in sizes {
    if share % size != 0 { fail Problem.uneven_runs(fraction, structure.run_count) }
    share /= size
  }

  share
}
