// A baking trial. Temperature is set for a whole oven, and the recipe varies by tray.
//
// It takes the number of ovens and a seed. Try 2 ovens, to see temperature lose its replication.

import nestrand { Design, Factor, Level, Plan }

fn baking_trial(ovens: Int) -> Design {
  Design {
    levels: [
      Level { name: "oven", count: ovens },
      Level { name: "tray", count: 3, within: ["oven"] },
    ],
    factors: [
      Factor {
        name: "temperature",
        values: ["180", "220"],
        applied_to: ["oven"],
        is_hard_to_change: true,
      },
      Factor { name: "recipe", values: ["rye", "spelt", "wheat"], applied_to: ["tray"] },
    ],
    runs_per_combination: ovens / 2,
  }
}

fn usage() -> u8 {
  Log.line("usage: demo OVENS SEED")
  2
}

fn main() -> u8 {
  [first, second] = Env.args() else return usage()
  ovens = first.to_int() else return usage()
  seed = second.to_int() else return usage()

  plan = Plan.new(baking_trial(ovens))
  Console.print(plan.report())
  Console.print(plan.randomize(seed).table().trim_end())
  if plan.flagged().is_empty() { return 0 }

  Log.line("this trial can't test every factor, so use more ovens")
  1
}
