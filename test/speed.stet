// Planning should take about as long as writing the sheet. Comparing the two, and not reading the
// time alone, gives the same verdict on a slow machine.

import nestrand { Design, Factor, Level, Plan }

const max_ratio = 20

// Fills the crossing of all the levels with factors, so that each combination has one run.
fn filled(levels: [Level], values: Size) -> Design {
  var runs = 1, factors = List<Factor>()
  for level in levels { runs *= level.count }
  while runs > 1 {
    factors.push(Factor {
      name: "f{factors.size}",
      values: List.filled_by(values, at => "{at}"),
      applied_to: levels.map(level => level.name),
    })

    runs /= values
  }

  Design { levels, factors, runs_per_combination: 1 }
}

fn is_quick(levels: [Level], values: Size) -> Bool {
  request = filled(levels, values)
  start = Clock.monotonic()
  plan = Plan.new(request)
  planning = Clock.monotonic() - start
  lines = plan.randomize(1).csv().count("\n")
  writing = Clock.monotonic() - start - planning
  if planning <= writing * max_ratio { return true }

  shape = levels.map(level => "{level.name} {level.count} within {level.within}").join(", ")
  Log.line("{shape}: planning took {planning}, and writing {lines} lines took {writing}")
  false
}

fn main() -> u8 {
  nest = [
    Level { name: "site", count: 2 },
    Level { name: "block", count: 8_192, within: ["site"] },
    Level { name: "plot", count: 2, within: ["block"] },
  ]

  if is_quick(nest, 2) { 0 } else { 1 }
}
