import ./factors { apply_factors }
import ./goal { goal_of }
import ./key { Row }
import ./refusals/capacity { effects_if_few_enough }
import ../tests/helpers { design, factors_named, level, listing }

// Two blocks of four plots, where A and B are the plot's two digits. `c` has C's coefficients.
fn keeps(c: List<Int>, entries: Str) -> Bool {
  levels = [level("block", 2), level("plot", 4, "block")]
  request = listing(design(levels, factors_named("A B C", "plot"), 1), entries)
  structure = Structure.new(levels, 8)
  factors = apply_factors(structure, request.factors)
  goal = goal_of(request) else panic("it has a list")
  effects = effects_if_few_enough(goal, structure, factors) else panic("the list fits")

  vectors: List<List<Int>> = [[0, 1], [0, 2], c]
  key = Key.of(structure, 2, List.filled_by(3, at => Row { factor: at, vector: vectors[at] }))
  Contrasts.new(structure, factors, [key]).keep(structure, factors, effects)
}

test "an effect that's confounded with blocks isn't kept" {
  expect keeps([1, 3], "A*B A*C B*C") and not keeps([1, 3], "A*B*C")
  expect keeps([1, 1], "A*B B*C") and not keeps([1, 1], "A*C")
  expect not keeps([1, 0], "")
}

test "two effects that are the same comparison aren't kept" {
  expect keeps([0, 3], "") and not keeps([0, 3], "A*B")
  expect not keeps([0, 1], "")
}
