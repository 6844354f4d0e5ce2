// The search for a design that has a list, and too many layouts to compare.
//
// Like no_list.stet, it takes one prime and one row at a time, and tries the least harmful first.
// It only skips rows that can't work or that relabel another, so if it runs out, there's no key.

import ./draft { Draft, Packed, Simplest, Space }
import ./lookahead
import ../factors { Applied }
import ../goal { FactorSet, own_levels }
import ../key { Key }
import ../primes { digit_count, digit_owners }
import ../refusals/capacity { effects_overfill_key }
import ../refusals/problem { Problem }
import ../structure { Structure }

type LargeListSearch {
  structure: read Structure,
  factors: [Applied],
  effects: read Set<FactorSet>,
  space: Space,
  // The factor that each row is for.
  owners: List<Int>,
  // How many of the rows have to depend on the others, to give the fraction.
  spare: Int,
  // How often each factor has been left without a row.
  blame: List<Int>,
  dead_ends: Int = 0,
  // Whether to avoid making an interaction of an odd number of factors constant, at any other cost.
  is_folding: Bool = false,
}

// The dead ends that an attempt may meet, before any that it earns from earlier ones.
const patience = 20

// The search has met more dead ends than this attempt allows.
type CutShort {}

// Returns none only if there's no such key.
pub fn key_for_large_list(
  structure: Structure,
  factors: [Applied],
  effects: Set<FactorSet>,
  fraction: Int,
  prime: Int,
  max_dead_ends: Int,
) -> Key? {
  claim if fails :search_gave_up(limit) { limit == max_dead_ends }

  if effects_overfill_key(structure, factors, effects, fraction, prime) { return none }

  var mentions = List.filled(factors.size, 0)
  for effect in effects {
    for at in effect { mentions[at] += 1 }
  }

  space = Space.new(structure, prime)
  owners = digit_owners(factors, prime)
  spare = digit_count(fraction, prime)
  blame = List.filled(factors.size, 0)
  var search = LargeListSearch { structure, factors, effects, space, owners, spare, blame }

  // Going back a row at a time is slow to undo an early mistake. So the search starts again now and
  // then, with the factors that got stuck at the front, and a larger share of the dead ends.
  loop {
    decreases max_dead_ends - search.dead_ends

    search.owners = search.owners.sorted_by(at => {
      (-search.blame[at], factors[at].levels.size, -mentions[at], at)
    })

    limit = min(search.dead_ends + search.dead_ends / 2 + patience, max_dead_ends)
    found = search.add_keeping_rows(Draft.new(search.space), limit) catch CutShort {
      if search.dead_ends > max_dead_ends { fail Problem.search_gave_up(max_dead_ends) }
      continue
    }

    return Key.of(structure, prime, search.improved(try found).rows)
  }
}

// Taking the best row each time can lead into a corner. It would mix up main effects with pairs for
// 18 factors in 64 runs, where a foldover can take up to 32. So this tries one, which makes only
// interactions of even numbers of factors constant, and keeps it if its resolution is higher.
fn LargeListSearch.improved(edit self, take first: Draft) -> Draft {
  resolution = first.resolution else return first
  if @space.prime != 2 or resolution % 2 == 0 { return first }

  @is_folding = true
  found = @add_keeping_rows(Draft.new(@space), @dead_ends + patience) catch CutShort {
    return first
  }

  if found is some(folded) and folded.resolution is some(higher) and higher > resolution {
    folded
  } else {
    first
  }
}

// How many combinations the finished rows have.
fn LargeListSearch.span_size(self) -> Int { @space.prime.pow(@owners.size - @spare) }

// Adds the remaining rows, trying the best first.
fn LargeListSearch.add_keeping_rows(edit self, draft: Draft, limit: Int) -> Draft? fails CutShort {
  factor = @owners.get(draft.rows.size) else return draft
  later = @owners[draft.rows.size + 1..].map(owner => @factors[owner].levels)
  taken = draft.rows.map(row => row.vector)
  reserved = try lookahead.reserved(@structure, @space.prime, taken, later, @spare)
  partners = draft.partners(factor, @effects)

  var hopeless = Set<Packed>()
  for vector in @ranked(draft, factor, @candidates(draft, factor, partners)) {
    if hopeless.has(vector) or draft.would_mix(@space, vector, partners) { continue }
    if reserved.has(@space.unpacked(vector)) { continue }

    var next = draft.with_row(@space, factor, vector, partners)
    if @owners.get(next.rows.size) != factor { next.close_factor() }

    // allow(may-not-terminate): each call adds a row, and a design has fewer than 128 of those.
    if @add_keeping_rows(next, limit) is some(found) { return found }

    // Any other vector of the factor's own would only renumber its values.
    hopeless.extend(next.kept[[factor]])
    @dead_ends += 1
    if @dead_ends > limit { fail CutShort {} }
  }

  if hopeless.is_empty() { @blame[factor] += 1 }
  none
}

// Lists the vectors that keep a factor's effects at their own levels. Those that only relabel units
// are left out, as they are in no_list.stet.
fn LargeListSearch.candidates(
  self,
  draft: Draft,
  factor: Int,
  partners: Map<FactorSet, List<Packed>>,
) -> List<Packed> {
  // A partner that matches the row at one of an effect's innermost levels would cancel it there.
  var cancelled = List.filled(@space.sizes.size, Set<Int>())
  for effect, starts in partners {
    for level in @structure.innermost(own_levels(@factors, effect)) {
      for start in starts { cancelled[level].add(@space.part(start, level)) }
    }
  }

  levels = @factors[factor].levels
  var vectors: List<Packed> = [0]
  for _, level in reverse levels {
    inner = levels.filter(other => @structure.enclosing(other).has(level))
    choices = List
      .filled_by(min(draft.unused[level] + 1, @space.sizes[level]), part => part)
      .filter(part => not cancelled[level].has(part))

    vectors = vectors.flat_map(vector => {
      if inner.any(other => @space.part(vector, other) == draft.unused[other]) { return [vector] }
      choices.map(part => vector + part * @space.places[level])
    })
  }

  if draft.span.size == @span_size() { vectors.retain(vector => draft.span.has(vector)) }
  vectors
}

// Sorts vectors by the interactions that they would make constant, and then by those that they
// would push out to larger units.
fn LargeListSearch.ranked(self, draft: Draft, factor: Int, vectors: [Packed]) -> List<Packed> {
  var confounded = List.filled(vectors.size, Simplest {})
  for level in @structure.innermost(@factors[factor].levels) {
    var matching = List.filled(draft.unused[level] + 1, Simplest {})
    for vector, sharers in draft.span {
      part = @space.part(vector, level)
      matching[part] = matching[part].merged(sharers.all)
    }

    for at, vector in vectors {
      confounded[at] = confounded[at].merged(matching[@space.part(vector, level)])
    }
  }

  scored = List.filled_by(vectors.size, at => {
    constant = draft.span.get(vectors[at])?.all else Simplest {}
    spoils_fold = @is_folding and constant.count > 0 and constant.order % 2 == 0
    (spoils_fold, constant.harm(), confounded[at].harm(), vectors[at])
  })

  scored.sorted().map(it => it.3)
}
