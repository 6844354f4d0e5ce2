// Follows a few effects through a finished layout, without listing all of its interactions.

import ./factors { Applied }
import ./goal { FactorSet, own_levels, unlisted_pairs }
import ./key { Key }
import ./primes { add_digits }
import ./structure { Structure }

// One degree of freedom of an effect, as its vector in each key, end to end. Two are the same
// comparison among the runs if they're equal, and are independent otherwise.
type Contrast = List<Int>

pub type Contrasts {
  level_count: Int,
  // The prime of each number in a contrast.
  primes: List<Int>,
  // The contrasts of each factor's main effect.
  main: List<List<Contrast>>,
}

pub fn Contrasts.new(structure: Structure, factors: [Applied], keys: [Key]) -> Contrasts {
  level_count = structure.levels.size
  primes = keys.flat_map(key => List.filled(level_count, key.prime))
  zero = List.filled(primes.size, 0)

  var spans: List<List<Contrast>> = List.filled(factors.size, [zero])
  for at, key in keys {
    for row in key.rows {
      var step = copy zero, multiples: List<Contrast> = [zero]
      for level, coefficients in row.vector { step[at * level_count + level] = coefficients }
      for times in 1..key.prime { multiples.push(sum(multiples[times - 1], step, primes)) }
      spans[row.factor] = sums(spans[row.factor], multiples, primes)
    }
  }

  Contrasts { level_count, primes, main: spans.map(span => copy span[1..]) }
}

// Whether each effect has all its degrees of freedom at its own level, and shares none of them.
pub fn Contrasts.keep(
  self,
  structure: Structure,
  factors: [Applied],
  effects: Set<FactorSet>,
) -> Bool {
  var taken = Set<Contrast>()
  for effect in effects {
    innermost = structure.innermost(own_levels(factors, effect))
    for contrast in @of_effect(effect) {
      if not innermost.all(level => @varies(contrast, level)) { return false }
      if not taken.add(contrast) { return false }
    }
  }

  true
}

// Returns the unlisted two-factor interactions that share a contrast with each effect that's kept.
pub fn Contrasts.aliases(self, effects: Set<FactorSet>) -> Map<FactorSet, List<FactorSet>> {
  var owners = Map<Contrast, Int>()
  for at in 0..effects.size {
    for contrast in @of_effect(effects.key_at(at)) { owners[contrast] = at }
  }

  var aliases = Map<FactorSet, List<FactorSet>>()
  for pair in unlisted_pairs(@main.size, effects) {
    for at in Set.of(@of_effect(pair).filter_map(contrast => owners.get(contrast))) {
      aliases.get_or_insert(effects.key_at(at), []).push(pair)
    }
  }

  aliases
}

fn Contrasts.of_effect(self, effect: [Int]) -> List<Contrast> {
  var contrasts = @main[effect[0]]
  for factor in effect[1..] { contrasts = sums(contrasts, @main[factor], @primes) }
  contrasts
}

fn Contrasts.varies(self, contrast: Contrast, level: Int) -> Bool {
  contrast.chunks(@level_count).any(vector => vector[level] != 0)
}

fn sums(left: [Contrast], right: [Contrast], primes: [Int]) -> List<Contrast> {
  left.flat_map(a => right.map(b => sum(a, b, primes)))
}

fn sum(a: Contrast, b: Contrast, primes: [Int]) -> Contrast {
  List.filled_by(primes.size, at => add_digits(a[at], b[at], primes[at]))
}
