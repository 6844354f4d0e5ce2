// The search settles a crossed design without running out of dead ends.

import nestrand { Factor, Plan }
import ./helpers { design, factor, level }

// Gives a factor of two values to each of these places.
fn pairs_at(places: [Str]) -> List<Factor> {
  List.filled_by(places.size, at => factor("f{at}", 2, places[at]))
}

test "early factors leave room for later ones" {
  levels = [level("a", 2), level("b", 8), level("c", 16), level("d", 4), level("e", 2, "d")]
  (x, y) = ("a b c", "a c e")
  request = design(levels, pairs_at([x, y, y, x, y, y, x, x, y, y, y]), 1)
  expect Plan.new(request).randomize(1).runs.size == 2_048
}

test "a design that has no layout is told so" {
  // Opposite corners of a balanced 2 × 2 square match, so no combination can have just one run.
  levels = [level("a", 16), level("b", 16), level("row", 2, "a b"), level("column", 2, "b")]
  request = design(levels, List.filled_by(10, at => factor("f{at}", 2, "row column")), 1)
  expect Plan.new(request) fails :no_layout(_)
}

test "a Graeco-Latin square doesn't meet its dead end again for each block" {
  levels = [level("block", 16), level("row", 8, "block"), level("column", 8, "block")]
  factors = [
    factor("site", 16, "block"),
    factor("a", 8, "row column"),
    factor("b", 8, "row column"),
  ]
  expect Plan.new(design(levels, factors, 1), max_dead_ends: 1).run_count == 1_024
}
