// Looks ahead, so that the search for a key doesn't use up what its later rows need.
//
// Each row has to be independent of the others, and can only point in the directions that its
// factor's units allow. By Rado's theorem (1942), such rows exist exactly if each group of them has
// as many free directions as rows. If a group has none to spare, those directions are reserved. In
// a fraction, some `spare` rows may depend on the others, and each group may be that many short.
//
// That settles the matter for factors of one digit. The digits of a larger factor also constrain
// each other, which isn't seen here, so the search may still meet a dead end.

import ../key { Vector }
import ../primes { digit_count }
import ../structure { LevelSet, Structure }

// A vector with each of its digits written out, so that it can be eliminated a digit at a time.
type Direction = List<Int>

// Every linear combination of some vectors.
pub type Span {
  prime: Int,
  // How many digits each level has.
  widths: List<Int>,
  // Each of these is 0 at the first nonzero digit of each one before it.
  basis: List<Direction> = [],
}

// The rows that are still to be chosen for one kind of unit.
data Need { rows: Int, directions: List<Direction> }

// Returns the vectors that the next row mustn't be, because they're taken or the later rows need
// them. `later` has the levels of each of those. It's none if they can't fit whatever comes next.
pub fn reserved(
  structure: Structure,
  prime: Int,
  taken: [Vector],
  later: [LevelSet],
  spare: Int = 0,
) -> Span? {
  widths = structure.levels.map(level => digit_count(level.count, prime))
  var span = Span { prime, widths }
  for vector in taken { span.add(span.direction_of(vector)) }

  var needs = List<Need>()
  for levels, rows in later.group_by(levels => levels) {
    needs.push(Need { rows: rows.size, directions: span.directions_for(structure, levels) })
  }

  largest_full_span(span, taken.size - spare, needs)
}

pub fn Span.has(self, vector: Vector) -> Bool {
  @remainder(@direction_of(vector)).all(digit => digit == 0)
}

// Tries each group of needs on top of a span that has to hold `rows` rows. Two spans that are full
// make a full one together, so the largest includes all the others. It's empty if none is full, and
// none if one has too many rows.
fn largest_full_span(span: Span, rows: Int, needs: [Need]) -> Span? {
  if rows > span.basis.size { return none }
  if rows + needs.sum(need => need.rows) < span.basis.size { return span.emptied() }
  need = needs.last() else return copy span

  var wider = copy span
  for direction in need.directions { wider.add(direction) }

  others = needs[..needs.size - 1]

  // allow(may-not-terminate): each call drops a need, and a design has fewer than 64 of those.
  with_need = try largest_full_span(wider, rows + need.rows, others)

  // A need that brings no new direction can only make a group fuller, so it's never left out.
  if wider.basis.size == span.basis.size { return with_need }

  without = try largest_full_span(span, rows, others)
  if with_need.basis.size >= without.basis.size { with_need } else { without }
}

// Lists directions that span every row of a factor with these levels. Such a row isn't 0 at any of
// the innermost ones. Where that leaves just the coefficient 1, those levels can only move as one.
fn Span.directions_for(self, structure: Structure, levels: [Int]) -> List<Direction> {
  innermost = structure.innermost(levels)
  zero = List.filled(@widths.size, 0)
  var directions = List<Direction>(), tied = copy zero
  for level in levels {
    if innermost.has(level) and @prime == 2 and @widths[level] == 1 {
      tied[level] = 1
      continue
    }

    for digit in 0..@widths[level] {
      var vector = copy zero
      vector[level] = @prime.pow(digit)
      directions.push(@direction_of(vector))
    }
  }

  directions + [@direction_of(tied)]
}

fn Span.direction_of(self, vector: Vector) -> Direction {
  var digits = List<Int>()
  for level, width in @widths {
    for digit in 0..width { digits.push(vector[level] / @prime.pow(digit) % @prime) }
  }

  digits
}

fn Span.emptied(self) -> Span { Span { prime: @prime, widths: @widths } }

fn Span.add(edit self, direction: Direction) {
  rest = @remainder(direction)
  if rest.any(digit => digit != 0) { @basis.push(rest) }
}

// Gaussian elimination, which leaves all zeros exactly if the direction is in the span.
fn Span.remainder(self, direction: Direction) -> Direction {
  var rest = copy direction
  for known in @basis {
    lead = known.find_where(digit => digit != 0) else panic("a basis has no zero vector")
    times = rest[lead]
    if times == 0 { continue }
    for at, digit in known {
      rest[at] = (rest[at] * known[lead] - digit * times).floor_mod(@prime)
    }
  }

  rest
}
