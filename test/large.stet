// Plans and randomizes a split plot of 2,000,000 runs, the most that's allowed by default.

import nestrand { Design, Factor, Level, Plan }
import ./designs { numbered_values }

fn main() {
  plan = Plan.new(Design {
    levels: [
      Level { name: "day", count: 2_000 },
      Level { name: "oven", count: 10, within: ["day"] },
      Level { name: "tray", count: 100, within: ["oven"] },
    ],
    factors: [
      Factor { name: "heat", values: numbered_values(5), applied_to: ["oven"] },
      Factor { name: "recipe", values: numbered_values(100), applied_to: ["tray"] },
    ],
    runs_per_combination: 4_000,
  })

  if plan.strata.map(stratum => stratum.error_df) != [1_999, 17_996, 1_979_505] {
    panic("the error degrees of freedom are wrong")
  }

  if plan.randomize(1).csv().count("\n") != 2_000_001 { panic("the sheet has the wrong length") }

  start: List<Text> = ["4", "99"]
  if plan.randomize_starting_with(1, start).runs[0].values != start {
    panic("the sheet has the wrong start")
  }
}
