// A sheet with a start should come about as quickly as a usual one, even when only one of 65,536
// runs has that combination. Comparing the two gives the same verdict on any machine.

import nestrand { Design, Factor, Level, Plan }

const pot_count = 65_536
const max_ratio = 3
const tries = 3

// Each pot gets a combination of its own.
fn pots(factor_count: Size, value_count: Size) -> Design {
  values = List.filled_by(value_count, at => "{at + 1}")
  Design {
    levels: [Level { name: "pot", count: pot_count }],
    factors: List.filled_by(factor_count, at => Factor {
      name: "f{at}",
      values,
      applied_to: ["pot"],
    }),
    runs_per_combination: 1,
  }
}

// Each oven gets a value of its own.
fn ovens(count: Size, trays: Int) -> Design {
  Design {
    levels: [Level { name: "oven", count }, Level { name: "tray", count: trays, within: ["oven"] }],
    factors: [
      Factor { name: "heat", values: List.filled_by(count, at => "{at}"), applied_to: ["oven"] },
    ],
    runs_per_combination: trays,
  }
}

fn main() -> u8 {
  requests = [
    pots(16, 2),
    pots(1, pot_count),
    ovens(4_096, 488),
    ovens(1_024, 100),
    ovens(65_536, 30),
  ]
  for request in requests {
    plan = Plan.new(request)
    start = request.factors.map(factor => factor.values[factor.values.size - 1])

    // The quickest of a few tries leaves out the pauses of a busy machine.
    var usual = 1h, with_start = 1h
    for seed in 0..tries {
      before = Clock.monotonic()
      if plan.randomize(seed).runs[0].values == start { panic("this seed needs no start") }
      between = Clock.monotonic()
      if plan.randomize_starting_with(seed, start).runs[0].values != start {
        panic("the sheet has the wrong start")
      }

      usual = min(usual, between - before)
      with_start = min(with_start, Clock.monotonic() - between)
    }

    Log.line("a usual sheet took {usual}, and one with a start took {with_start}")
    if with_start > usual * max_ratio { return 1 }
  }

  0
}
