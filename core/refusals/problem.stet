// The reasons why a design may be refused. A design with several faults is refused for the first
// one that's met, in this order.
// 1. Its names, in names.stet.
// 2. Its levels, as `Structure.new` reads them.
// 3. Each factor, as `apply_factors` reads it. That asks names.stet about the factor's values.
// 4. Its fraction and its list, as `goal_of` reads them.
// 5. Its numbers of runs and combinations, in run_counts.stet.
// 6. Whether it has a layout, in search/. capacity.stet rules out some lists without searching.

import unicode
import ./looks { spelled_out }

pub type Problem =
  | no_levels
  | blank_name
  | duplicate_name(Text)
  | lookalike_names(first: Text, second: Text)
  | no_units(level: Text)
  | unknown_parent(level: Text, parent: Text)
  | over_max_runs(max_runs: Int)
  | too_many_runs
  | too_few_values(factor: Text)
  | blank_value(factor: Text)
  | duplicate_value(factor: Text, value: Text)
  | lookalike_values(factor: Text, first: Text, second: Text)
  | not_applied(factor: Text)
  | unknown_level(factor: Text, level: Text)
  | uneven_values(factor: Text, values: Int, level: Text, count: Int)
  | too_few_factors(entry: List<Text>)
  | unknown_factor(entry: List<Text>, factor: Text)
  | repeated_factor(entry: List<Text>, factor: Text)
  | fraction_below_one(fraction: Int)
  | fraction_without_list(fraction: Int)
  | uneven_fraction(fraction: Int)
  | uneven_runs(fraction: Int, runs: Int)
  | uneven_combinations(factors: List<Text>, level: Text, units: Int)
  | wrong_run_count(stated: Int, available: Int)
  | no_layout(factors: List<Text>)
  | no_fraction(fraction: Int)
  | cannot_keep(entry: List<Text>)
  | search_gave_up(max_dead_ends: Int)

Problem is Shown {
  fn text(self) -> Text {
    match self {
      :no_levels => "the design has no levels of units"
      :blank_name => "a name is blank"
      :duplicate_name(name) => "the name {name} is already in use"
      :lookalike_names(first, second) =>
        "the names {both_quoted(first, second)} {likeness(first, second)}"
      :no_units(level) => "the count of {level} has to be at least 1"
      :unknown_parent(level, parent) =>
        "{level} is within {parent}, which isn't a level that's listed before it"
      :over_max_runs(limit) => "the design has more runs than max_runs, which is {limit}"
      :too_many_runs => "the design has more runs than a list can hold"
      :too_few_values(factor) => "{factor} needs at least two values"
      :blank_value(factor) => "{factor} has a blank value"
      :duplicate_value(factor, value) => "{factor} has the value {value} twice"
      :lookalike_values(factor, first, second) =>
        "{factor} has the values {both_quoted(first, second)}, which {likeness(first, second)}"
      :not_applied(factor) => "{factor} isn't applied to any level"
      :unknown_level(factor, level) => "{factor} is applied to {level}, which isn't a level"
      :uneven_values(factor, values, level, count) => "{factor} has {values} values, so the count of {level} has to be a multiple of {values}, and not {count}"
      :too_few_factors(entry) =>
        "the interaction \"{entry.join(" × ")}\" needs at least two factors"
      :unknown_factor(entry, factor) =>
        "the interaction {entry.join(" × ")} has {factor}, which isn't a factor"
      :repeated_factor(entry, factor) => "the interaction {entry.join(" × ")} has {factor} twice"
      :fraction_below_one(fraction) => "the fraction has to be at least 1, and not {fraction}"
      :fraction_without_list(fraction) =>
        "a fraction of {fraction} needs a list of the interactions that matter, which may be empty"
      :uneven_fraction(fraction) =>
        "a fraction of {fraction} doesn't divide the number of combinations"
      :uneven_runs(fraction, runs) => "one in {fraction} of the combinations can't be shared evenly among {runs.with_noun("run", "runs")}"
      :uneven_combinations(factors, level, units) => "the combinations of {factors.join(" × ")} can't be shared evenly among {units} units of {level}"
      :wrong_run_count(stated, available) =>
        "the units give each combination {available.with_noun("run", "runs")}, and not {stated}"
      :no_layout(factors) =>
        "no regular layout balances {factors.join(" × ")} over these crossed units"
      :no_fraction(fraction) =>
        "no regular layout of one in {fraction} of the combinations keeps every main effect"
      :cannot_keep(entry) => "no regular layout keeps {entry.join(" × ")} along with the main effects and the interactions before it"
      :search_gave_up(limit) => "no layout was found within max_dead_ends, which is {limit}"
    }
  }
}

fn both_quoted(first: Str, second: Str) -> Text {
  "\"{spelled_out(first)}\" and \"{spelled_out(second)}\""
}

fn likeness(first: Str, second: Str) -> Str {
  if unicode.trim(first) == unicode.trim(second) {
    "differ only by white space at their ends"
  } else {
    "look the same"
  }
}
