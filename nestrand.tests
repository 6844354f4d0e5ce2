import ./tests/helpers { baking }

// No design that's small enough for a test is known to need that many.
test "by default, the search may meet 10,000 dead ends" {
  expect Plan.new(baking(4)).max_dead_ends == 10_000
}
