// The search for a first layout, for a design of any size. It knows nothing of a list or a
// fraction. It takes one prime and one row at a time, and tries the least harmful row first.

import ./lookahead
import ../factors { Applied }
import ../key { Key, Row, Vector }
import ../primes { digit_owners }
import ../refusals/problem { Problem }
import ../structure { Structure, union }

type NoListSearch {
  structure: read Structure,
  factors: [Applied],
  // The factor that each row is for.
  owners: List<Int>,
  max_dead_ends: Int,
  dead_ends: Int = 0,
}

pub fn key_without_list(
  structure: Structure,
  factors: [Applied],
  prime: Int,
  max_dead_ends: Int,
) -> Key {
  claim if fails :search_gave_up(limit) { limit == max_dead_ends }

  // Factors on larger units have fewer digits to choose from, so they go first.
  owners = digit_owners(factors, prime).sorted_by(owner => factors[owner].levels.size)

  var search = NoListSearch { structure, factors, owners, max_dead_ends }
  search.add_balanced_rows(Key.of(structure, prime, [])) else fail Problem.no_layout(
    factors.filter(it => it.values.size % prime == 0).map(it => it.name)
  )
}

// Adds the remaining rows, trying the best first. Only a factor with several digits, on crossed
// levels, can lead to a dead end.
fn NoListSearch.add_balanced_rows(edit self, key: Key) -> Key? {
  claim @max_dead_ends == old @max_dead_ends
  claim if fails :search_gave_up(limit) { limit == @max_dead_ends and @dead_ends > limit }

  factor = @owners.get(key.rows.size) else return key
  later = @owners[key.rows.size + 1..].map(owner => @factors[owner].levels)
  reserved = try lookahead.reserved(@structure, key.prime, key.rows.map(row => row.vector), later)

  var hopeless = Set<Vector>()
  for vector in @ranked_vectors(key, factor) {
    if hopeless.has(vector) or reserved.has(vector) { continue }
    next = key.with_row(Row { factor, vector })

    // allow(may-not-terminate): each call adds a row, and a design has fewer than 64 of those.
    if @add_balanced_rows(next) is some(found) { return found }
    hopeless.extend(@equivalents(next, factor))
    @dead_ends += 1
    if @dead_ends > @max_dead_ends { fail Problem.search_gave_up(@max_dead_ends) }
  }

  none
}

// Lists vectors that would leave the later rows no better off than the key's last row does. Those
// only depend on which vectors are taken, and on what their own factor has at its innermost levels.
fn NoListSearch.equivalents(self, key: Key, factor: Int) -> List<Vector> {
  innermost = @structure.innermost(@factors[factor].levels)
  own = Set.of(key.own_vectors(factor).map(vector => innermost.map(level => vector[level])))
  key.words
    .map(word => word.vector)
    .filter(vector => own.has(innermost.map(level => vector[level])))
}

// Lists the vectors that could be this factor's next row, with the least harmful first.
fn NoListSearch.ranked_vectors(self, key: Key, factor: Int) -> List<Vector> {
  levels = @factors[factor].levels
  var vectors = @candidates(key, levels)

  // A word that matches the new row at one of the factor's innermost levels cancels it there, and
  // so pushes their interaction out to larger units. The factor's own effect has to stay.
  own = key.own_vectors(factor)
  for level in @structure.innermost(levels) {
    matching = Set.of(own.map(vector => vector[level]))
    vectors.retain(vector => not matching.has(vector[level]))
  }

  harms = @harms(key, factor, vectors)
  List.filled_by(vectors.size, at => at).sorted_by(at => harms[at][..]).map(at => vectors[at])
}

// Lists the vectors over these levels, leaving out those that only relabel units. At each level, a
// vector either combines digits that are in use, or is the next unused digit alone. That digit then
// makes the enclosing levels' coefficients irrelevant, so they stay 0.
fn NoListSearch.candidates(self, key: Key, levels: [Int]) -> List<Vector> {
  var vectors: List<Vector> = [List.filled(@structure.levels.size, 0)]
  for _, level in reverse levels {
    unused = key.unused[level]
    has_unused = @structure.levels[level].count / unused % key.prime == 0
    choices = if has_unused { unused + 1 } else { unused }
    inner = levels.filter(other => other != level and @structure.crossing([other]).has(level))

    vectors = vectors.flat_map(vector => {
      if inner.any(other => vector[other] == key.unused[other]) { return [vector] }
      List.filled_by(choices, choice => {
        var next = copy vector
        next[level] = choice
        next
      })
    })
  }

  vectors
}

// Counts the levels by which each vector would push interactions out, for each number of factors in
// them. So comparing two results spares the simplest interactions first.
fn NoListSearch.harms(self, key: Key, factor: Int, vectors: [Vector]) -> List<List<Int>> {
  harmless = List.filled(@factors.size + 1, 0)
  orders = key.words.map(word => word.factors.count(other => other != factor) + 1)
  var harms = List.filled(vectors.size, harmless)
  for set in @cancellations(@factors[factor].levels) {
    // There may be as many words and vectors as runs, so they aren't compared in pairs. A level's
    // coefficients are less than its count, so they can be numbered as positions are.
    var tallies = Map<Int, List<Int>>()
    for at, word in key.words {
      edit tally = tallies.get_or_insert_by(@structure.unit_at(set, word.vector), () => harmless)
      tally[orders[at]] += 1
    }

    for at, vector in vectors {
      tally = tallies.get(@structure.unit_at(set, vector)) else continue
      for order, count in tally { harms[at][order] += count }
    }
  }

  harms
}

// Lists the sets of levels at which a word has to match a row, for their interaction to lose one of
// the factor's levels. That takes a match at the level and at all that are inside it. The loss is
// counted once for each innermost level that matches too, and users' sheets depend on that.
fn NoListSearch.cancellations(self, levels: [Int]) -> List<List<Int>> {
  all_levels = List.filled_by(@structure.levels.size, at => at)
  levels.flat_map(level => {
    inside = all_levels.filter(other => @structure.crossing([other]).has(level))
    @structure.innermost(levels).map(innermost => union(inside, [innermost]))
  })
}
