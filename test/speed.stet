// However the units fit together, planning shouldn't take far longer than writing the sheet does.
// Comparing the two gives the same verdict on a slow machine as on a fast one.

import nestrand { Design, Factor, Level, Plan }
import ./designs { numbered_values, structures }

const run_count = 32_768
const max_ratio = 20

// Fills the crossing of all the levels with factors, so that each combination has one run.
fn filled(levels: [Level], values: Size) -> Design {
  var runs = 1, factors = List<Factor>()
  for level in levels { runs *= level.count }
  while runs > 1 {
    factors.push(Factor {
      name: "f{factors.size}",
      values: numbered_values(values),
      applied_to: levels.map(level => level.name),
    })

    runs /= values
  }

  Design { levels, factors, runs_per_combination: 1 }
}

fn time_to_write() -> Duration {
  plan = Plan.new(filled([Level { name: "a", count: run_count }], 2))
  start = Clock.monotonic()
  if plan.randomize(1).csv().count("\n") != run_count + 1 {
    panic("the sheet has the wrong length")
  }

  Clock.monotonic() - start
}

// Finding that there's no layout has to be as quick as finding one.
fn time_to_plan(request: Design) -> Duration {
  start = Clock.monotonic()
  _ = Plan.new(request) catch :no_layout(_) | :no_fraction(_) | :cannot_keep(_) {}
  Clock.monotonic() - start
}

// Designs of 64 combinations and 256 runs, the largest for which every layout is tried. Four
// crossed levels take the longest, and most of all when one factor isn't applied to them all.
fn hardest_to_improve() -> List<Design> {
  var requests = List<Design>()
  for counts in [[4, 4, 4, 4], [2, 4, 8, 4], [4, 8, 4, 2], [2, 2, 8, 8], [2, 2, 4, 16]] {
    levels = List.filled_by(4, at => Level { name: "level{at}", count: counts[at] })
    full = Design { levels, factors: filled(levels, 2).factors[..6], runs_per_combination: 4 }
    requests.push(full)
    for at in 0..4 {
      var request = copy full
      _ = request.factors[0].applied_to.remove(at)
      requests.push(request)
    }
  }

  requests
}

// The slowest that we know of with 64 runs and 256 combinations, with a plan or without one.
fn hardest_fractions() -> List<Design> {
  crossed: List<List<Int>> = [[8, 8], [4, 4, 4], [2, 4, 8], [2, 2, 4, 4], [2, 2, 2, 8]]
  var units = crossed.map(counts => {
    List.filled_by(counts.size, at => Level { name: "level{at}", count: counts[at] })
  })

  units.push(units[3][..3] + [Level { name: "level3", count: 4, within: ["level2"] }])

  lists: List<List<List<Text>>> = [[], [["f0", "f1"]], [["f0", "f1"], ["f2", "f3"], ["f3", "f4"]]]
  units.flat_map(levels => {
    like = filled(levels, 2).factors[0]
    factors = List.filled_by(8, at => Factor { ..like, name: "f{at}" })
    lists.map(list => Design {
      levels,
      factors,
      runs_per_combination: 1,
      interactions: list,
      fraction: 4,
    })
  })
}

// It runs one in 2⁶² of its combinations.
fn smallest_fraction() -> Design {
  request = filled([Level { name: "pot", count: 1_024 }], 2)
  factors = List.filled_by(72, at => Factor { ..request.factors[0], name: "f{at}" })
  Design { ..request, factors, interactions: [["f0", "f1"]], fraction: 1 << 62 }
}

fn main() -> u8 {
  var requests = hardest_to_improve() + hardest_fractions() + [smallest_fraction()]
  for (a, c, values) in [(2, 2, 2), (8_192, 2, 2), (32, 32, 2), (8, 8, 8), (32, 32, 32)] {
    requests += structures(a, run_count / a / c, c).map(levels => filled(levels, values))
  }

  writing = time_to_write()
  for request in requests {
    planning = time_to_plan(request)
    if planning > writing * max_ratio {
      Log.line(
        "{request.levels}, with {request.factors.map(it => (it.values.size, it.applied_to))}"
      )
      Log.line("planning took {planning}, and writing a sheet took {writing}")
      return 1
    }
  }

  0
}
