// A slow, plain analysis of a finished sheet. It knows only the design and the runs, and shares no
// code with the package.

import nestrand { Design, Factor, Run }

// A subset of a design's levels or factors, with a bit for each.
pub type Subset = Int

pub fn has(subset: Subset, at: Int) -> Bool { (subset >> at) % 2 == 1 }

pub fn is_inside(part: Subset, whole: Subset) -> Bool { (part | whole) == whole }

pub fn members(subset: Subset, size: Size) -> List<Int> {
  List.filled_by(size, at => at).filter(at => has(subset, at))
}

// Adds every level that encloses one of these.
pub fn with_parents(request: Design, levels: Subset) -> Subset {
  var whole = levels
  for at, level in reverse request.levels {
    if has(whole, at) { whole = whole | named(request, level.within) }
  }

  whole
}

fn named(request: Design, names: [Text]) -> Subset {
  var levels = 0
  for at, level in request.levels {
    if names.has(level.name) { levels += 1 << at }
  }

  levels
}

pub fn levels_of(request: Design, factor: Factor) -> Subset {
  with_parents(request, named(request, factor.applied_to))
}

pub fn factors_in(request: Design, names: [Text]) -> Subset {
  var factors = 0
  for at, factor in request.factors {
    if names.has(factor.name) { factors += 1 << at }
  }

  factors
}

// Whether these factors are a main effect, or are all in one entry of the list.
pub fn matters(request: Design, factors: Subset) -> Bool {
  entries = (request.interactions else []).map(entry => factors_in(request, entry))
  factors.count_ones() == 1 or (factors != 0 and entries.any(entry => is_inside(factors, entry)))
}

// Every kind of unit, from the whole experiment to one observation.
pub fn kinds_of_unit(request: Design) -> List<Subset> {
  List
    .filled_by(1 << request.levels.size, at => at)
    .filter(levels => with_parents(request, levels) == levels)
}

pub fn unit_of(run: Run, levels: Subset) -> List<Int> {
  members(levels, run.units.size).map(at => run.units[at])
}

pub fn treatment_of(run: Run, factors: Subset) -> List<Text> {
  members(factors, run.values.size).map(at => run.values[at])
}

pub fn count_units(runs: [Run], levels: Subset) -> Int {
  Set.of(runs.map(run => unit_of(run, levels))).size
}

// The kinds of unit that are made up of several units of this kind.
pub fn larger_kinds(request: Design, runs: [Run], levels: Subset) -> List<Subset> {
  kinds_of_unit(request).filter(kind => {
    is_inside(kind, levels) and count_units(runs, kind) < count_units(runs, levels)
  })
}

// Each kind of unit has as many degrees of freedom as units, less those of the larger kinds.
pub fn stratum_df(request: Design, runs: [Run]) -> Map<Subset, Int> {
  var df = Map<Subset, Int>()
  for levels in kinds_of_unit(request) {
    larger = df.filter((other, _) => is_inside(other, levels)).values().sum()
    df[levels] = count_units(runs, levels) - larger
  }

  df
}

// The same subtraction over both units and factors gives each effect's share of each stratum. In a
// fraction, several effects may have the same share, and some are constant over the whole sheet.
pub fn effect_df(request: Design, runs: [Run]) -> Map<(Subset, Subset), Int> {
  var df = Map<(Subset, Subset), Int>()
  for levels in kinds_of_unit(request) {
    for factors in 0..1 << request.factors.size {
      simpler = df.filter((other, _) => is_inside(other.0, levels) and is_inside(other.1, factors))
      repeats = combination_count(request, factors) / count_treatments(runs, factors)
      df[(levels, factors)] = shared_df(runs, levels, factors) * repeats - simpler.values().sum()
    }
  }

  df
}

pub fn combination_count(request: Design, factors: Subset) -> Int {
  var combinations = 1
  for at in members(factors, request.factors.size) {
    combinations *= request.factors[at].values.size
  }

  combinations
}

pub fn count_treatments(runs: [Run], factors: Subset) -> Int {
  Set.of(runs.map(run => treatment_of(run, factors))).size
}

// How many of each stratum's degrees of freedom compare different combinations.
pub fn treatment_df(request: Design, runs: [Run]) -> Map<Subset, Int> {
  var df = Map<Subset, Int>()
  for levels in kinds_of_unit(request) {
    larger = df.filter((other, _) => is_inside(other, levels)).values().sum()
    df[levels] = shared_df(runs, levels, (1 << request.factors.size) - 1) - larger
  }

  df
}

// Whether two effects have any comparison in common, by the same subtraction again.
pub fn are_mixed(runs: [Run], a: Subset, b: Subset) -> Bool {
  var df = 0
  for left in parts_of(a) {
    for right in parts_of(b) {
      sign = if ((a - left).count_ones() + (b - right).count_ones()) % 2 == 0 { 1 } else { -1 }
      df += sign * overlap(runs.map(run => (treatment_of(run, left), treatment_of(run, right))))
    }
  }

  df != 0
}

fn parts_of(whole: Subset) -> List<Subset> {
  List.filled_by(whole + 1, part => part).filter(part => is_inside(part, whole))
}

// The unlisted pairs of factors that an effect is mixed up with.
pub fn aliases(request: Design, runs: [Run], effect: Subset) -> List<Subset> {
  parts_of((1 << request.factors.size) - 1).filter(pair => {
    pair.count_ones() == 2 and not matters(request, pair) and are_mixed(runs, effect, pair)
  })
}

pub fn effects_that_matter(request: Design) -> List<Subset> {
  parts_of((1 << request.factors.size) - 1).filter(factors => matters(request, factors))
}

// What a sheet confounds with larger units, for each number of factors from 0 up.
pub fn confounded_df(request: Design, runs: [Run]) -> List<Int> {
  var loss = List.filled(request.factors.size + 1, 0)
  for (levels, factors), df in effect_df(request, runs) {
    if df != 0 and count_units(runs, levels) < count_units(runs, levels_needed(request, factors)) {
      loss[factors.count_ones()] += df
    }
  }

  loss
}

// What's constant over the whole sheet, for each number of factors from 0 up.
pub fn constant_df(request: Design, runs: [Run]) -> List<Int> {
  var df = Map<Subset, Int>(), totals = List.filled(request.factors.size + 1, 0)
  for factors in 1..1 << request.factors.size {
    repeats = combination_count(request, factors) / count_treatments(runs, factors)
    simpler = df.filter((other, _) => is_inside(other, factors)).values().sum()
    df[factors] = repeats - 1 - simpler
    totals[factors.count_ones()] += df[factors]
  }

  totals
}

// How good a sheet is, as regular.tests measures it.
pub fn score(request: Design, runs: [Run]) -> List<Int> {
  alias_count = effects_that_matter(request).sum(effect => aliases(request, runs, effect).size)
  constant_df(request, runs) + [alias_count] + confounded_df(request, runs)
}

pub fn levels_needed(request: Design, factors: Subset) -> Subset {
  var needed: Subset = 0
  for at in members(factors, request.factors.size) {
    needed = needed | levels_of(request, request.factors[at])
  }

  needed
}

fn shared_df(runs: [Run], levels: Subset, factors: Subset) -> Int {
  overlap(runs.map(run => (unit_of(run, levels), treatment_of(run, factors))))
}

// The trace of averaging by one grouping of the runs and then by another. In an orthogonal design
// it's a whole number, which is the dimension of what the two groupings have in common.
fn overlap<T: Copy + Key + Owned>(groups: [(List<T>, List<Text>)]) -> Int {
  var cells = Map<(List<T>, List<Text>), Int>()
  for cell in groups { cells.increment(cell) }

  sizes = Set.of(groups.map(it => it.0)).size * Set.of(groups.map(it => it.1)).size
  scaled = cells.values().sum(n => n * n) * sizes
  if scaled % (groups.size * groups.size) != 0 { panic("the design isn't orthogonal") }
  scaled / (groups.size * groups.size)
}
