// Random designs, which may have no layout.

import nestrand { Design, Factor, Level }
import random
import ./helpers { factor }

// Up to four levels and 144 runs, nested and crossed in any way, with no factors yet.
pub fn random_units(edit rng: random.Rng) -> Design {
  var levels = List<Level>(), runs = 1
  for at in 0..rng.between(1, 4) {
    counts = [1, 2, 2, 2, 3, 3, 4, 4, 4, 5, 6, 6, 7, 8, 9, 10, 12].filter(n => n * runs <= 144)
    count = rng.choice(counts) else panic("1 fits")
    within = levels.filter(_ => rng.chance(0.5)).map(level => level.name)
    levels.push(Level { name: "level{at}", count, within })
    runs *= count
  }

  Design { levels, factors: [], runs_per_combination: runs }
}

// Adds a factor of 2 to 12 values. Most are chosen to divide a level's count, or few would fit.
pub fn with_random_factor(request: Design, edit rng: random.Rng) -> Design {
  levels = rng.sample(request.levels, rng.between(1, 3))
  sizes = List.filled_by(11, at => at + 2)
  fitting = if rng.chance(0.8) { sizes.filter(size => levels[0].count % size == 0) } else { [] }
  values = rng.choice(fitting) else rng.between(2, 12)
  added = factor("f{request.factors.size}", values, levels.map(level => level.name).join(" "))
  Design {
    levels: request.levels,
    factors: request.factors + [Factor { ..added, is_hard_to_change: rng.chance(0.3) }],
    runs_per_combination: request.runs_per_combination / values,
  }
}
