// The table of degrees of freedom.

import ./contrasts { Contrasts }
import ./counting { product }
import ./design { Level }
import ./factors { Applied }
import ./freedom { freedom_inside, is_inside, is_kind_of_unit, names_give_a_kind_of_unit }
import ./goal { FactorSet, Goal, effect_df, own_levels }
import ./layout { Layout, Term }
import ./meaning { levels_named, units_in, units_named }
import ./refusals/capacity { effects_if_few_enough }
import ./structure { LevelSet, Structure }

// The comparisons that are available among one kind of unit.
pub data Stratum {
  // A level, such as "tray", or a crossing of levels, such as "row × column".
  name: Text,
  // The indexes of the design's levels whose positions identify such a unit.
  levels: List<Int>,
  // How many such units the whole experiment has.
  units: Int,
  df: Int,
  // The effects that are estimated here, with the simplest first.
  effects: List<Effect>,
  // What the effects leave of `df`. It measures the error that they're tested against.
  error_df: Size,
  // How many of those compare different combinations, and so assume that unlisted interactions are
  // zero. The rest compare runs of the same combination.
  pooled_df: Size = 0,
}

// A main effect or an interaction. One that's split over several strata is listed in each.
pub data Effect {
  factors: List<Text>,
  df: Int,
  // Whether it's estimated among larger units than its factors call for, and so less precisely.
  is_confounded: Bool,
  // The unlisted two-factor interactions that a fraction mixes it up with, wholly or partly.
  aliases: List<List<Text>> = [],
}

pub fn Effect.name(self) -> Text { @factors.join(" × ") }

pub spec fn adds_up(stratum: Stratum) -> Bool {
  stratum.effects.sum(effect => effect.df) + stratum.error_df == stratum.df
}

// Four ovens allow three comparisons, however many trays they hold. That goes for any level or
// crossing, if its own stratum is counted with those of the larger units that it's in.
pub spec fn fit_their_units(strata: [Stratum], levels: [Level]) -> Bool {
  every names: List<Text> {
    df_inside(strata, levels_named(levels, names)) == units_named(levels, names) - 1
  }
}

pub spec fn df_inside(strata: [Stratum], whole: [Int]) -> Int {
  strata.sum(stratum => if is_inside(stratum.levels, whole) { stratum.df } else { 0 })
}

// Lists the strata, with each one after those of the units that enclose it.
pub fn strata_of(
  structure: Structure,
  factors: [Applied],
  layout: Layout,
  goal: Goal?,
) -> List<Stratum> {
  claim result.sum(stratum => stratum.df) == structure.run_count - 1
  claim every stratum in result { adds_up(stratum) }
  claim every stratum in result { stratum.units == product(structure.levels, stratum.levels) }
  claim every stratum in result { stratum.error_df <= stratum.df }
  claim fit_their_units(result, structure.levels)

  terms = layout.terms(structure)
  compared = df_by_stratum(terms)
  effects = if goal is some(listed) {
    kept_by_stratum(structure, factors, layout, listed)
  } else {
    effects_by_stratum(factors, terms, Map())
  }

  var entries = structure.degrees_of_freedom().entry_list()
  entries.sort_by(entry => (entry.key.size, entry.key[..]))

  var strata = List<Stratum>()
  for at, entry in entries {
    invariant strata.sum(stratum => stratum.df) == entries[..at].sum(done => done.value)
    invariant every whole: List<Int> {
      df_inside(strata, whole) == freedom_inside(entries[..at], whole)
    }

    here = effects.get(entry.key) else []
    strata.push(stratum_of(structure, entry.key, entry.value, compared.get(entry.key) else 0, here))
  }

  prove every whole: List<Int> {
    if is_kind_of_unit(structure.levels, whole) {
      df_inside(strata, whole) == units_in(structure.levels, whole) - 1
    }
  }

  prove every names: List<Text> {
    df_inside(strata, levels_named(structure.levels, names))
      == units_named(structure.levels, names) - 1
  } by {
    names_give_a_kind_of_unit(structure.levels, names)
  }

  strata
}

// `compared` is how many of the degrees of freedom compare different combinations.
fn stratum_of(
  structure: Structure,
  levels: LevelSet,
  df: Int,
  compared: Int,
  take effects: List<Effect>,
) -> Stratum {
  claim result.df == df and adds_up(result)
  claim result.levels == levels and result.units == product(structure.levels, levels)

  shown = effects.sum(effect => effect.df)
  Stratum {
    name: structure.name_of(levels),
    levels,
    units: structure.unit_count(levels),
    df,
    error_df: df - shown,
    pooled_df: compared - shown,
    effects,
  }
}

fn df_by_stratum(terms: Map<Term, Int>) -> Map<LevelSet, Int> {
  var totals = Map<LevelSet, Int>()
  for term, df in terms { totals.get_or_insert(term.levels, 0) += df }
  totals
}

// In a layout that meets its goal, each effect that matters is one whole term.
fn kept_by_stratum(
  structure: Structure,
  factors: [Applied],
  layout: Layout,
  goal: Goal,
) -> Map<LevelSet, List<Effect>> {
  claim every _, listed in result {
    every effect in listed { effect.df >= 0 }
  }

  effects =
    effects_if_few_enough(goal, structure, factors) else panic("the effects of a layout fit in it")
  var terms = Map<Term, Int>()
  for effect in effects {
    term = Term { levels: own_levels(factors, effect), factors: effect }
    terms[term] = effect_df(factors, effect)
  }

  var aliases = Map<FactorSet, List<FactorSet>>()
  if goal.fraction > 1 {
    aliases = Contrasts.new(structure, factors, layout.keys).aliases(effects)
  }

  effects_by_stratum(factors, terms, aliases)
}

fn effects_by_stratum(
  factors: [Applied],
  take shown: Map<Term, Int>,
  aliases: Map<FactorSet, List<FactorSet>>,
) -> Map<LevelSet, List<Effect>> {
  proved require every _, df in shown { df >= 0 }
  claim every _, listed in result {
    every effect in listed { effect.df >= 0 }
  }

  var terms = shown.into_list()
  terms.sort_by(((term, _)) => (term.factors.size, term.factors[..]))

  var effects = Map<LevelSet, List<Effect>>()
  for (term, df) in terms {
    effects.get_or_insert(term.levels, []).push(Effect {
      factors: term.factors.map(at => factors[at].name),
      df,
      is_confounded: term.is_confounded(factors),
      aliases: (aliases.get(term.factors) else []).map(pair => pair.map(at => factors[at].name)),
    })
  }

  effects
}
