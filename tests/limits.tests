// A design that's too large to run gets no plan.

import nestrand { Design, Plan }
import ./helpers { design, factor, level }

fn pots(count: Int) -> Design {
  design([level("pot", count)], [factor("seed", 2, "pot")], count / 2)
}

test "a design may have 2,000,000 runs, and no more" {
  expect Plan.new(pots(2_000_000)).run_count == 2_000_000
  expect Plan.new(pots(each(2_000_002, 1 << 40))) fails _
}
