// Two effects that matter can't have more combinations between them than a fraction runs.

import nestrand { Plan }
import ./helpers { fraction_in_blocks }

test "a pair that's too large to keep is refused in blocks, without a search for it" {
  set_time_limit(120s)
  (request, entry) = each(
    (fraction_in_blocks(5, 3_125, [125, 25, 5, 25], "A*D"), "A × D"),
    (fraction_in_blocks(3, 2_187, [9, 27, 81], "A*B"), "A × B"),
    (fraction_in_blocks(8, 2_048, [64, 64, 32], "B*C"), "B × C"),
  )

  expect Plan.new(request, max_dead_ends: 0) fails :cannot_keep(names)
    and names.join(" × ") == entry
}

test "two factors that are too large together have no fraction, with blocks or without" {
  (blocks, plots) = each((1, 128), (8, 16))
  expect Plan.new(fraction_in_blocks(blocks, plots, [16, 16], "")) fails :no_fraction(2)
}
