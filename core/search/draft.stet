// A key that's partly chosen, with just enough about its words to choose the next row.

import ../goal { FactorSet }
import ../key { Row, Vector }
import ../primes { add_digits, digit_count }
import ../structure { Structure, union }

// A vector as one number, whose digits are those of each level in turn. That's quick to hash and
// add.
pub type Packed = Int

// The vectors of one prime.
pub type Space {
  pub readonly prime: Int,
  // For each level, how many values its part of a vector can have, and the place value of that.
  pub readonly sizes: List<Int>,
  pub readonly places: List<Int>,
}

pub fn Space.new(structure: Structure, prime: Int) -> Space {
  sizes = structure.levels.map(level => prime.pow(digit_count(level.count, prime)))
  var places: List<Int> = [1]
  for at, size in sizes { places.push(places[at] * size) }
  Space { prime, sizes, places }
}

pub fn Space.part(self, vector: Packed, level: Int) -> Int {
  vector / @places[level] % @sizes[level]
}

pub fn Space.unpacked(self, vector: Packed) -> Vector {
  List.filled_by(@sizes.size, level => @part(vector, level))
}

// Returns start + step, start + 2 × step and so on, up to just before they come back to start.
pub fn Space.steps_from(self, start: Packed, step: Packed) -> List<Packed> {
  var vector = start
  List.filled_by(@prime - 1, _ => {
    vector = add_digits(vector, step, @prime)
    vector
  })
}

// Of some words, the fewest factors that any has, and how many have that few.
pub data Simplest { order: Int = Int.max_value(), count: Int = 0 }

pub fn Simplest.merged(self, other: Simplest) -> Simplest {
  if @order == other.order {
    return Simplest { order: @order, count: @count + other.count }
  }

  if @order < other.order { self } else { other }
}

// What it costs to lose these words. The lesser of two spares the simpler interactions.
pub fn Simplest.harm(self) -> (Int, Int) { (-@order, @count) }

// The words that have one vector, which may be too many to list.
pub data Sharers {
  // All of them, without counting the factor whose rows are being chosen.
  all: Simplest = Simplest {},
  // Those that don't have that factor.
  earlier: Simplest = Simplest {},
  // Whether one of them is the empty word, or is in an effect that matters.
  is_taken: Bool = false,
}

pub type Draft {
  pub readonly rows: List<Row>,
  // For each level, the place value of the first digit that no row uses.
  pub readonly unused: List<Int>,
  // Every combination of the rows, including the empty one.
  pub readonly span: Map<Packed, Sharers>,
  // The vectors of each effect that matters, and of the empty word.
  pub readonly kept: Map<FactorSet, List<Packed>>,
  // The fewest factors in any interaction that's constant over the whole sheet.
  pub readonly resolution: Int? = none,
}

pub fn Draft.new(space: Space) -> Draft {
  empty = Simplest { order: 0, count: 1 }
  Draft {
    rows: [],
    unused: List.filled(space.sizes.size, 1),
    span: Map.of_pairs([(0, Sharers { all: empty, earlier: empty, is_taken: true })]),
    kept: Map.of_pairs([(List<Int>(), List.filled(1, 0))]),
  }
}

// Returns the vectors that a factor's next row will be added to, for each of its effects that
// matter.
pub fn Draft.partners(self, factor: Int, effects: Set<FactorSet>) -> Map<FactorSet, List<Packed>> {
  var partners = Map<FactorSet, List<Packed>>()
  for effect, vectors in @kept {
    larger = union(effect, [factor])
    if effects.has(larger) { partners.get_or_insert(larger, []).extend(vectors) }
  }

  partners
}

// Whether a row would give two effects that matter the same vector.
pub fn Draft.would_mix(
  self,
  space: Space,
  vector: Packed,
  partners: Map<FactorSet, List<Packed>>,
) -> Bool {
  @span.has(vector) and partners.any((_, starts) => {
    starts.any(start => @span[add_digits(start, vector, space.prime)].is_taken)
  })
}

pub fn Draft.with_row(
  self,
  space: Space,
  factor: Int,
  vector: Packed,
  partners: Map<FactorSet, List<Packed>>,
) -> Draft {
  row = Row { factor, vector: space.unpacked(vector) }
  var unused = @unused
  for level, part in row.vector {
    if part == unused[level] { unused[level] *= space.prime }
  }

  // Vectors that differ by a multiple of the row now have the same words, apart from its factor.
  var span = Map<Packed, Sharers>()
  for start, _ in @span {
    if span.has(start) { continue }

    var line = space.steps_from(start, vector), all = Simplest {}
    line.push(start)
    known = line.map(it => @span.get(it) else Sharers {})
    for sharers in known { all = all.merged(sharers.all) }
    for at, sharers in known { span[line[at]] = Sharers { ..sharers, all } }
  }

  var kept = @kept
  for effect, starts in partners {
    added = starts.flat_map(start => space.steps_from(start, vector))
    for word in added { span[word].is_taken = true }
    kept.get_or_insert(effect, []).append(added)
  }

  var resolution = @resolution
  if @span.get(vector) is some(sharers) {
    order = sharers.all.order + 1
    resolution = min(order, resolution else order)
  }

  Draft { rows: @rows + [row], unused, span, kept, resolution }
}

// Starts to count the last row's factor, once it has all of its rows.
pub fn Draft.close_factor(edit self) {
  for _, edit sharers in @span {
    all = sharers.earlier.merged(Simplest { ..sharers.all, order: sharers.all.order + 1 })
    sharers = Sharers { ..sharers, all, earlier: all }
  }
}
