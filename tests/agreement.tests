// Random designs, with every rule checked on the sheet by the model.

import csv
import nestrand { Design, Plan, Run, RunSheet }
import random
import ./designs {
  crowded_design, improvable, random_fraction, random_units, with_random_factor, with_random_list,
}
import ./helpers { is_accepted }
import ./model { count_units, is_inside, larger_kinds, levels_of, matters, members, unit_of }

// A design that has a layout, with as many as four factors.
fn random_design(seed: Int) -> Design {
  var rng = random.new(seed), request = random_units(edit rng)
  for _ in 0..24 {
    larger = with_random_factor(request, edit rng)

    // Whether a refusal is right is tested in reasons.tests.
    if is_accepted(larger) and larger.factors.size <= 4 { request = larger }
  }

  request
}

fn expect_balance(request: Design, plan: Plan, runs: [Run]) {
  var observations = 1, combinations = 1
  for level in request.levels { observations *= level.count }
  for each_factor in request.factors { combinations *= each_factor.values.size }
  expect runs.size == observations and Set.of(runs.map(run => run.units)).size == observations
  for at, level in request.levels { expect runs.all(run => 1 <= run.units[at] <= level.count) }

  groups = runs.group_by(run => run.values)
  expect groups.size * request.fraction == combinations
  expect groups.keys().sorted() == plan.combinations().sorted()
  expect groups.has(request.factors.map(it => it.values[0]))
  expect groups.all((_, group) => group.size == request.runs_per_combination)
}

// Every larger unit gets each of a factor's values equally often.
fn expect_even_spread(request: Design, runs: [Run]) {
  for at, each_factor in request.factors {
    for kind in larger_kinds(request, runs, levels_of(request, each_factor)) {
      for _, group in runs.group_by(run => unit_of(run, kind)) {
        expect each_factor.values.all(value => {
          group.count(run => run.values[at] == value) * each_factor.values.size == group.size
        })
      }
    }
  }
}

fn expect_table(request: Design, plan: Plan, runs: [Run]) {
  effects = model.effect_df(request, runs)
  compared = model.treatment_df(request, runs)
  strata = model.stratum_df(request, runs).filter((levels, df) => levels != 0 and df > 0)
  expect plan.strata.size == strata.size
  expect plan.strata.map(stratum => (stratum.levels.size, stratum.levels)).is_sorted()
  for levels, df in strata {
    varying = members(levels, request.levels.size).filter(at => request.levels[at].count > 1)
    stratum = plan.strata.first_where(it => it.levels == varying) else panic("a stratum is missing")
    expect stratum.df == df and stratum.units == count_units(runs, levels)

    here = effects.filter((key, share) => {
      key.0 == levels and share != 0 and (request.interactions is none or matters(request, key.1))
    })

    expect stratum.pooled_df == compared[levels] - here.values().sum()
    expect stratum.effects.size == here.size and stratum.error_df == df - here.values().sum()
    for (_, subset), share in here {
      factors = members(subset, request.factors.size).map(at => request.factors[at])
      effect = stratum.effects.first_where(it => it.factors == factors.map(each => each.name))
        else panic("an effect is missing")

      needed = model.levels_needed(request, subset)
      expect effect.df == share
      expect effect.is_confounded == (stratum.units < count_units(runs, needed))
      expect not matters(request, subset) or not effect.is_confounded
    }
  }
}

// Each effect that matters is whole and stands alone, and has the aliases that the plan gives it.
fn expect_kept_effects(request: Design, plan: Plan, runs: [Run]) {
  listed = model.effects_that_matter(request)
  for effect in plan.strata.flat_map(stratum => stratum.effects) {
    if request.interactions is none {
      expect effect.aliases.is_empty()
      continue
    }

    own = model.factors_in(request, effect.factors)
    expect model.count_treatments(runs, own) == model.combination_count(request, own)
    expect listed.filter(other => model.are_mixed(runs, own, other)) == [own]
    expect effect.aliases.map(pair => model.factors_in(request, pair)).sorted()
      == model.aliases(request, runs, own)
  }

  if request.interactions is not none {
    expect plan.strata.sum(stratum => stratum.effects.size) == listed.size
  }
}

fn expect_replication(request: Design, plan: Plan, runs: [Run]) {
  for at, each_factor in request.factors {
    levels = levels_of(request, each_factor)
    units = runs.group_by(run => unit_of(run, levels))
    expect units.all((_, group) => group.all(run => run.values[at] == group[0].values[at]))

    replicates = units.count((_, group) => group[0].values[at] == each_factor.values[0])
    home = plan.strata.first_where(
      stratum => stratum.effects.any(it => it.factors == [each_factor.name])
    ) else panic("a main effect is missing")

    reported = plan.replication[at]
    expect reported.units_per_value == replicates
    expect reported.stratum == home.name and reported.error_df == home.error_df
    expect reported.pooled_df == home.pooled_df
    expect plan.flagged().has(reported) == (replicates == 1 or home.error_df == 0)
  }
}

fn expect_setups(request: Design, plan: Plan, runs: [Run]) {
  hard = request.factors.filter(it => it.is_hard_to_change).map(it => levels_of(request, it))
  is_nest = hard.all(a => hard.all(b => is_inside(a, b) or is_inside(b, a)))
  for each_factor in request.factors {
    levels = levels_of(request, each_factor)
    visits = runs.chunks_by(run => unit_of(run, levels)).size
    expect plan.setups().get(each_factor.name) == visits
    if is_nest and each_factor.is_hard_to_change { expect visits == count_units(runs, levels) }
  }
}

// The sheet counts through the levels as listed, but first through those of hard factors, starting
// with the factor that has the fewest units.
fn expect_order(request: Design, runs: [Run]) {
  hard = request.factors.filter(it => it.is_hard_to_change).map(it => levels_of(request, it))
  kinds = hard.sorted_by(kind => count_units(runs, kind)) + [(1 << request.levels.size) - 1]
  expect runs.map(run => kinds.flat_map(kind => unit_of(run, kind))).is_sorted()
}

// What's printed or saved is what the runs say, under the design's own names.
fn expect_text(request: Design, sheet: RunSheet) {
  rows = csv.rows(sheet.csv(), ',')
  expect rows.size == sheet.runs.size + 1
  expect rows[0][1..] == request.levels.map(it => it.name) + request.factors.map(it => it.name)
  for at, run in sheet.runs {
    expect rows[at + 1] == ["{at + 1}"] + run.units.map(position => "{position}") + run.values
  }

  expect sheet.table().lines().map(line => line.words().list().join(" "))
    == rows.map(row => row.join(" "))
}

// A sheet with a start keeps the rules of the seed's usual sheet, and its order of units.
fn expect_starts(request: Design, plan: Plan, seed: Int, usual: RunSheet) {
  expect plan.randomize_starting_with(seed, usual.runs[0].values) == usual

  var rng = random.new(seed)
  start = rng.choice(plan.combinations()) else panic("a plan has a combination")
  sheet = plan.randomize_starting_with(seed, start)
  expect sheet.runs[0].values == start
  expect sheet.runs.map(run => run.units) == usual.runs.map(run => run.units)
  expect_balance(request, plan, sheet.runs)
  expect_even_spread(request, sheet.runs)
  expect_replication(request, plan, sheet.runs)
  expect model.treatment_df(request, sheet.runs) == model.treatment_df(request, usual.runs)
  expect_text(request, sheet)
}

fn expect_true_plan(request: Design, seed: Int) {
  plan = Plan.new(request)
  sheet = plan.randomize(seed)
  runs = sheet.runs
  expect_balance(request, plan, runs)
  expect_even_spread(request, runs)
  expect_table(request, plan, runs)
  expect_kept_effects(request, plan, runs)
  expect_replication(request, plan, runs)
  expect_setups(request, plan, runs)
  expect_order(request, runs)
  expect_text(request, sheet)
  expect_starts(request, plan, seed, sheet)
}

test "a plan says what's true of its sheet" (design_seed: Int, seed: Int) {
  set_time_limit(120s)
  expect_true_plan(random_design(design_seed), seed)
}

test "a plan whose first layout was replaced says what's true of its sheet" {
  set_time_limit(120s)
  for number in improvable { expect_true_plan(crowded_design(number), number) }
}

test "a plan with a list says what's true of its sheet" (seed: Int) {
  set_time_limit(120s)
  var rng = random.new(seed)
  request = with_random_list(crowded_design(seed, max_runs: 64), edit rng)

  // Whether a refusal is right is tested in sparing.tests.
  _ = Plan.new(request) catch :cannot_keep(_) { return }
  expect_true_plan(request, seed)
}

// A fraction gets a plan for the longest start of its list that can be kept.
fn expect_true_fraction(take request: Design, seed: Int) {
  loop {
    _ = Plan.new(request) catch problem {
      if problem is :no_fraction(_) { return }
      expect problem is :cannot_keep(_)
      if edit request.interactions is some(entries) { _ = entries.pop() }
      continue
    }

    return expect_true_plan(request, seed)
  }
}

test "a fraction's plan says what's true of its sheet" (seed: Int) {
  set_time_limit(120s)
  expect_true_fraction(random_fraction(seed, max_runs: 48, max_combinations: 144), seed)
}
