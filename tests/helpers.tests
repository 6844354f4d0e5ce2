// Short ways to write designs, and to read what becomes of them.

import nestrand { Design, Factor, Level, Plan, Problem }

pub fn level(name: Str, count: Int, within: Str = "") -> Level {
  Level { name, count, within: words(within) }
}

// The values of a factor called a are a1, a2 and so on.
pub fn factor(name: Str, values: Size, applied_to: Str) -> Factor {
  Factor {
    name,
    values: List.filled_by(values, i => "{name}{i + 1}"),
    applied_to: words(applied_to),
  }
}

pub fn design(levels: [Level], factors: [Factor], runs: Int) -> Design {
  Design { levels, factors, runs_per_combination: runs }
}

// Two temperatures by oven, and three recipes by tray.
pub fn baking(ovens: Int, trays: Int = 3) -> Design {
  design(
    [level("oven", ovens), level("tray", trays, "oven")],
    [factor("heat", 2, "oven"), factor("recipe", 3, "tray")],
    ovens * trays / 6,
  )
}

// A factor of this many values for each of the names.
pub fn factors_named(names: Str, applied_to: Str, values: Size = 2) -> List<Factor> {
  words(names).map(name => factor(name, values, applied_to))
}

// Factors of two values, called f0, f1 and so on.
pub fn numbered_factors(count: Size, applied_to: Str) -> List<Factor> {
  List.filled_by(count, at => factor("f{at}", 2, applied_to))
}

// One level of pots, with a factor of two values for each of the names.
pub fn on_pots(count: Int, names: Str, runs: Int = 1) -> Design {
  design([level("pot", count)], factors_named(names, "pot"), runs)
}

// Plots within blocks.
pub fn in_blocks(blocks: Int, plots: Int, factors: [Factor], runs: Int = 1) -> Design {
  design([level("block", blocks), level("plot", plots, "block")], factors, runs)
}

// Adds a list of interactions, which is written as in "A*B A*C".
pub fn listing(request: Design, entries: Str, fraction: Int = 1) -> Design {
  interactions = words(entries).map(entry => words(entry.replace("*", " ")))
  Design { ..request, interactions, fraction }
}

// The factors are called A, B and so on, and are applied to plots. Each combination is run once or
// never.
pub fn fraction_in_blocks(blocks: Int, plots: Int, sizes: [Size], entries: Str) -> Design {
  factors = List.filled_by(sizes.size, at => factor("ABCD"[at..at + 1], sizes[at], "plot"))
  var combinations = 1
  for size in sizes { combinations *= size }

  listing(in_blocks(blocks, plots, factors), entries, combinations / (blocks * plots))
}

// Writes each stratum as in "tray: recipe 2, error 6 (2 pooled)".
pub fn summary(plan: Plan) -> List<Text> {
  plan.strata.map(stratum => {
    effects = stratum.effects.map(effect => "{effect.factors.join("*")} {effect.df}, ")
    "{stratum.name}: {effects.join("")}error {stratum.error_df} ({stratum.pooled_df} pooled)"
  })
}

// Writes each effect that has aliases as in "A: B*C D*E".
pub fn aliases_of(plan: Plan) -> List<Text> {
  effects = plan.strata.flat_map(stratum => stratum.effects).filter(it => not it.aliases.is_empty())
  effects.map(it => "{it.factors.join("*")}: {it.aliases.map(pair => pair.join("*")).join(" ")}")
}

// Returns none if the design gets a plan. With no `max_dead_ends`, it gets the package's default.
pub fn problem_of(request: Design, max_dead_ends: Int? = none) -> Problem? {
  _ = {
    if max_dead_ends is some(limit) { Plan.new(request, limit) } else { Plan.new(request) }
  } catch problem {
    return problem
  }

  none
}

pub fn is_accepted(request: Design) -> Bool { problem_of(request) is none }

// Returns what a design's author is told.
pub fn refusal_of(request: Design) -> Text {
  if problem_of(request) is some(problem) { "{problem}" } else { "accepted" }
}

fn words(text: Str) -> List<Text> { text.words().map(word => "{word}") }
