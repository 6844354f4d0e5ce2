// Randomizes treatments over nested and crossed units, and works out what counts as true
// replication for each factor.

pub module

import ./core/balance { gives_each, gives_just, is_balanced }
import ./core/combinations { all_combinations, are_first_values, combinations_in, is_combination }
import ./core/design
import ./core/factors { Applied, apply_factors, are_applied, has_named_units }
import ./core/goal { goal_of }
import ./core/layout { Layout, are_values_at }
import ./core/meaning { keeps_units_whole, lists_each_once, observations }
import ./core/order { run_order, setup_count }
import ./core/refusals/names { check_names }
import ./core/refusals/problem
import ./core/refusals/run_counts { check_run_counts }
import ./core/replication { counts_own_units, error_fits_units, is_fair, replication_of }
import ./core/report { alias_table, error_label, replication_table, strata_table, total_label }
import ./core/run_lemmas { constant_units_are_whole }
import ./core/runs { sheet_of }
import ./core/search/choosing { layout_with_list, layout_without_list }
import ./core/sheet { order_heading }
import ./core/shuffle { Shuffle }
import ./core/starting { is_first_unknown, shuffle_starting_with }
import ./core/strata { fit_their_units, strata_of }
import ./core/structure { Structure }

pub type Design = design.Design
pub type Effect = strata.Effect
pub type Factor = design.Factor
pub type Level = design.Level
pub type Problem = problem.Problem
pub type Replication = replication.Replication
pub type Run = sheet.Run
pub type RunSheet = sheet.RunSheet
pub type StartProblem = starting.StartProblem
pub type Stratum = strata.Stratum
pub type Verdict = replication.Verdict

// A balanced layout for a design, and what it can show. Nothing in it depends on a seed.
pub type Plan {
  // The number of observations.
  pub readonly run_count: Int,
  pub readonly runs_per_combination: Int,
  // One in this many of the combinations is run.
  pub readonly fraction: Int,
  // The degrees of freedom at each level, from the largest units to the smallest.
  pub readonly strata: List<Stratum>,
  // What each factor's evidence rests on, in the design's order.
  pub readonly replication: List<Replication>,
  // The design that it was made from, so that claims can be in its author's terms.
  request: ProofOnly<Design>,
  units: Structure,
  factors: List<Applied>,
  layout: Layout,
  has_list: Bool,
}
  claim @units.levels == @request.levels
  claim are_applied(@request.levels, @request.factors, @factors)
  claim @run_count == @units.run_count
  claim @strata.sum(stratum => stratum.df) == @run_count - 1
  claim every stratum in @strata { strata.adds_up(stratum) }
  claim fit_their_units(@strata, @request.levels)
  claim @replication.size == @factors.size
  claim every at, factor in @factors {
    any stratum in @strata { is_fair(@replication[at], factor, stratum) }
  }
  claim every at, factor in @request.factors {
    counts_own_units(@replication[at], @request.levels, factor)
  }

// Finds a balanced layout. Without a list, the search only meets dead ends where levels cross and a
// factor's number of values has a repeated prime, as 8 does. Each search, which is for one prime,
// gives up after `max_dead_ends`.
// A sheet is held in memory, so a design of more than `max_runs` runs is refused.
pub fn Plan.new(request: Design, max_dead_ends: Int = 10_000, max_runs: Int = 2_000_000) -> Plan
    fails Problem {
  claim if succeeds { observations(request.levels) <= max_runs }
  claim if succeeds {
    request.fraction == 1 or (request.fraction > 1 and request.interactions is not none)
  }

  claim if fails :search_gave_up(limit) { limit == max_dead_ends }
  claim if succeeds {
    result.request == request
      and result.run_count == observations(request.levels)
      and result.runs_per_combination == request.runs_per_combination
      and result.fraction == request.fraction
  }

  check_names(
    ["{order_heading}", "{error_label}", "{total_label}"]
      + request.levels.map(level => level.name)
      + request.factors.map(factor => factor.name)
  )
  units = Structure.new(request.levels, max_runs)
  applied = apply_factors(units, request.factors)
  goal = goal_of(request)
  check_run_counts(units, applied, request.fraction, request.runs_per_combination)
  balanced = if goal is some(listed) {
    layout_with_list(units, applied, listed, max_dead_ends)
  } else {
    layout_without_list(units, applied, max_dead_ends)
  }

  table = strata_of(units, applied, balanced, goal)
  judged = applied.map(factor => replication_of(factor, table))
  prove every at, factor in request.factors {
    counts_own_units(judged[at], request.levels, factor)
  } by {
    has_named_units(request.levels, factor, applied[at])
    error_fits_units(table, request.levels, factor, applied[at])
  }

  Plan {
    run_count: units.run_count,
    runs_per_combination: request.runs_per_combination,
    fraction: request.fraction,
    strata: table,
    replication: judged,
    request: proof_only(request),
    units,
    factors: applied,
    layout: balanced,
    has_list: goal is not none,
  }
}

// Returns the factors that have no true replication. The experiment can be run, but it can't show
// that they matter.
pub fn Plan.flagged(self) -> List<Replication> {
  claim result == @replication.filter(each => each.verdict != :replicated)

  @replication.filter(each => each.is_flagged())
}

// Returns the combinations that are run, whatever the seed. Each has a value for every factor, and
// one has the first value of each.
pub fn Plan.combinations(self) -> List<List<Text>> {
  claim any values in result { are_first_values(values, @factors) }

  if @fraction == 1 {
    spec first = @factors.map(factor => factor.values[0])
    prove is_combination(first, @factors) and are_first_values(first, @factors)
    all_combinations(@factors)
  } else {
    combinations_in(@units, @factors, @layout)
  }
}

// Returns the degrees of freedom and each factor's replication, as tables for printing. If the
// design has a list, a third table has the aliases.
pub fn Plan.report(self) -> Text {
  tables = "{strata_table(@strata, @has_list)}\n{replication_table(@replication, @has_list)}"
  if @has_list { "{tables}\n{alias_table(@strata)}" } else { tables }
}

// Returns how many times each factor has to be set, when a sheet is worked from the top. A unit
// needs its own setup even if the one before had the same value, or the two aren't independent.
pub fn Plan.setups(self) -> Map<Text, Int> {
  order = run_order(@units, @factors)
  Map.of(@factors, factor => (factor.name, setup_count(@units, order, factor)))
}

// What holds for each of a plan's sheets, with a start or without.
spec fn Plan.is_carried_out_by(self, shuffled: RunSheet) -> Bool {
  shuffled.runs.size == @run_count
    and shuffled.levels == @request.levels.map(level => level.name)
    and shuffled.factors == @request.factors.map(factor => factor.name)
    and lists_each_once(shuffled.runs, @request.levels)
    and keeps_units_whole(shuffled.runs, @request)
    and gives_just(shuffled.runs, @combinations(), @runs_per_combination)
    and (if @fraction == 1 { gives_each(shuffled.runs, @factors, @runs_per_combination) })
}

// Shuffles the layout. The same design and seed always give the same sheet, so draw a fresh seed
// for each experiment, and keep it with the results.
pub fn Plan.randomize(self, seed: Int) -> RunSheet {
  claim @is_carried_out_by(result)

  @checked_sheet(Shuffle.new(@units, seed))
}

// Shuffles the layout so that the first run has `start`, which is one value for each factor, in the
// design's order. Each of the plan's sheets that starts so is equally likely, and if the seed's
// usual sheet does, it's that one. In a fraction, `start` has to be one of `combinations()`.
pub fn Plan.randomize_starting_with(self, seed: Int, start: [Text]) -> RunSheet fails StartProblem {
  claim if succeeds { result.runs[0].values == start }
  claim if succeeds { @is_carried_out_by(result) }
  claim if not is_combination(start, @factors) { fails }
  claim if fails :wrong_value_count(given, needed) {
    given == start.size and needed == @request.factors.size and given != needed
  }

  claim if fails :unknown_value(name, value) { is_first_unknown(@factors, start, name, value) }
  claim if fails :not_in_fraction(_) { is_combination(start, @factors) }
  claim if are_first_values(start, @factors) { succeeds }

  @checked_sheet(shuffle_starting_with(@units, @factors, @layout, seed, start))
}

fn Plan.checked_sheet(self, arrangement: Shuffle) -> RunSheet {
  claim @is_carried_out_by(result)
  claim are_values_at(result.runs[0].values, @factors, @layout, arrangement.first_source())

  shuffled = sheet_of(@units, @factors, @layout, arrangement)
  if not is_balanced(shuffled.runs, @combinations(), @runs_per_combination) {
    panic("the layout isn't balanced")
  }

  proof constant_units_are_whole(shuffled.runs, @request, @factors)
  shuffled
}
