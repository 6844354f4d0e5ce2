// Random designs.

import nestrand { Design, Factor, Level }
import random
import ./helpers { factor, is_accepted }

// Up to four levels and 144 runs, nested and crossed in any way, with no factors yet.
pub fn random_units(edit rng: random.Rng) -> Design {
  var levels = List<Level>(), runs = 1
  for at in 0..rng.between(1, 4) {
    counts = [1, 2, 2, 2, 3, 3, 4, 4, 4, 5, 6, 6, 7, 8, 9, 10, 12].filter(n => n * runs <= 144)
    count = rng.choice(counts) else panic("1 fits")
    within = levels.filter(_ => rng.chance(0.5)).map(level => level.name)
    levels.push(Level { name: "level{at}", count, within })
    runs *= count
  }

  Design { levels, factors: [], runs_per_combination: runs }
}

// Adds a factor of 2 to 12 values. Most are chosen to divide a level's count, or few would fit.
pub fn with_random_factor(request: Design, edit rng: random.Rng) -> Design {
  levels = rng.sample(request.levels, rng.between(1, 3))
  sizes = List.filled_by(11, at => at + 2)
  fitting = if rng.chance(0.8) { sizes.filter(size => levels[0].count % size == 0) } else { [] }
  values = rng.choice(fitting) else rng.between(2, 12)
  added = factor("f{request.factors.size}", values, levels.map(level => level.name).join(" "))
  Design {
    levels: request.levels,
    factors: request.factors + [Factor { ..added, is_hard_to_change: rng.chance(0.3) }],
    runs_per_combination: request.runs_per_combination / values,
  }
}

// A design that has a layout, with up to 64 combinations. Its units are mostly too small to hold
// them all, so that interactions have to be given up. seeds.tests pins these designs, so they're
// drawn with `below` and `sample` alone, whose results stay the same in later releases of Stet.
pub fn crowded_design(seed: Int, max_runs: Int = 256) -> Design {
  var rng = random.new(seed), levels = List<Level>(), runs = 1
  for at in 0..2 + rng.below(3) {
    counts =
      [1, 2, 3, 4, 4, 4, 4, 6, 6, 8, 8, 8, 8, 9, 12, 16, 16].filter(n => n * runs <= max_runs)
    count = counts[rng.below(counts.size)]
    within = levels.filter(_ => rng.below(2) == 0).map(it => it.name)
    levels.push(Level { name: "level{at}", count, within })
    runs *= count
  }

  var request = Design { levels, factors: [], runs_per_combination: runs }
  usual = rng.sample(levels, 1 + rng.below(3))
  for at in 0..20 {
    applied_to = if rng.below(4) == 0 { rng.sample(levels, 1 + rng.below(2)) } else { usual }
    values = [2, 2, 2, 2, 3, 3, 4, 4, 6, 8, 12][rng.below(11)]
    if runs / request.runs_per_combination * values > 64 { continue }

    added = factor("f{at}", values, applied_to.map(it => it.name).join(" "))
    larger = Design {
      levels,
      factors: request.factors + [added],
      runs_per_combination: request.runs_per_combination / values,
    }

    if is_accepted(larger) { request = larger }
  }

  request
}

// Adds a list of up to six entries, mostly of two factors.
pub fn with_random_list(request: Design, edit rng: random.Rng) -> Design {
  names = request.factors.map(it => it.name)
  entries =
    List.filled_by(rng.below(7), _ => rng.sample(names, if rng.chance(0.85) { 2 } else { 3 }))
  Design { ..request, interactions: entries.filter(entry => entry.size >= 2) }
}

// A fraction with a list, whose numbers fit. It may have no layout.
pub fn random_fraction(seed: Int, max_runs: Int, max_combinations: Int) -> Design {
  var rng = random.new(seed)
  loop {
    var levels = List<Level>(), runs = 1
    counts = if rng.chance(0.7) {
      [1, 2, 2, 4, 4, 4, 8, 8, 16]
    } else {
      [2, 3, 3, 4, 6, 9, 9, 12, 25]
    }

    for at in 0..rng.between(1, 3) {
      count = rng.choice(counts.filter(n => n * runs <= max_runs)) else 1
      within = levels.filter(_ => rng.chance(0.6)).map(it => it.name)
      levels.push(Level { name: "level{at}", count, within })
      runs *= count
    }

    var factors = List<Factor>(), combinations = 1
    usual = levels.filter(it => it.count > 1)
    for at in 0..rng.between(3, 12) {
      places = if rng.chance(0.35) { rng.sample(usual, rng.between(1, 2)) } else { usual }
      innermost = places.filter(it => not places.any(other => other.within.has(it.name)))
      sizes = [2, 2, 2, 2, 2, 2, 3, 3, 3, 4, 5, 6].filter(n => {
        n * combinations <= max_combinations and innermost.all(it => it.count % n == 0)
      })

      values = rng.choice(sizes) else continue
      factors.push(factor("f{at}", values, places.map(it => it.name).join(" ")))
      combinations *= values
    }

    // Most runs go to different combinations, or few main effects would fit.
    repeats = runs / runs.gcd(combinations) * if rng.chance(0.25) { 2 } else { 1 }
    if runs % repeats != 0 or runs / repeats == combinations { continue }
    if factors.sum(it => it.values.size - 1) >= runs / repeats { continue }

    fraction = combinations / (runs / repeats)
    return with_random_list(
      Design { levels, factors, runs_per_combination: repeats, fraction },
      edit rng,
    )
  }
}

// Of the first 300 crowded designs, those whose first layout gives up more than it has to.
pub const improvable: List<Int> = [
  3, 7, 17, 35, 49, 67, 70, 114, 132, 158, 174, 187, 203, 206, 209, 222, 246, 247, 258, 274,
]
