// Plans and randomizes a split plot of 2,000,000 runs, the most that's allowed by default.
// Then checks that sheets of about that size, with a start, are the ones that their seeds always
// gave.

import codec
import nestrand { Design, Factor, Level, Plan }
import sha256 { Sha256 }
import ./designs { numbered_values, one_value_per_oven }

// Sums up three seeds' sheets, where each oven has a value of its own and the last comes first.
fn digest_with_start(ovens: Size, trays: Int) -> Text {
  plan = Plan.new(one_value_per_oven(ovens, trays))
  var hash = Sha256.new()
  for seed in 1..=3 {
    hash.add(plan.randomize_starting_with(seed, ["{ovens - 1}"]).csv())
  }

  codec.hex(hash.digest()[..8])
}

fn main() {
  plan = Plan.new(Design {
    levels: [
      Level { name: "day", count: 2_000 },
      Level { name: "oven", count: 10, within: ["day"] },
      Level { name: "tray", count: 100, within: ["oven"] },
    ],
    factors: [
      Factor { name: "heat", values: numbered_values(5), applied_to: ["oven"] },
      Factor { name: "recipe", values: numbered_values(100), applied_to: ["tray"] },
    ],
    runs_per_combination: 4_000,
  })

  if plan.strata.map(stratum => stratum.error_df) != [1_999, 17_996, 1_979_505] {
    panic("the error degrees of freedom are wrong")
  }

  if plan.randomize(1).csv().count("\n") != 2_000_001 { panic("the sheet has the wrong length") }

  start: List<Text> = ["4", "99"]
  if plan.randomize_starting_with(1, start).runs[0].values != start {
    panic("the sheet has the wrong start")
  }

  for (ovens, trays, pinned) in [
    (4_096, 488, "45ff2e06f1d480cd"),
    (1_024, 100, "b722afb1a5dd46ca"),
    (65_536, 30, "3671a3c6df59a73c"),
  ] {
    if digest_with_start(ovens, trays) != pinned { panic("a seed's sheet has changed") }
  }
}
