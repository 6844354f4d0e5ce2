// The memory that README.md gives for a sheet has to be enough, and no more than twice what's used.
// Each trial runs in a process of its own, and takes up to 4 GB.
//
//     stet build slow/memory.stet -o tmp/memory && tmp/memory

import exec
import io
import nestrand { Design, Factor, Level, Plan }
import unix { Process }

// Factors of "low" and "high" on plots within blocks.
fn two_valued(blocks: Int, plots: Int, factor_count: Size, fraction: Int = 1) -> Design {
  Design {
    levels: [
      Level { name: "block", count: blocks },
      Level { name: "plot", count: plots, within: ["block"] },
    ],
    factors: List.filled_by(factor_count, at => Factor {
      name: "f{at}",
      values: ["low", "high"],
      applied_to: ["plot"],
    }),
    runs_per_combination: (blocks * plots) >> (factor_count - fraction.trailing_zeros()),
    interactions: if fraction > 1 { [] } else { none },
    fraction,
  }
}

// Levels of these counts, with factors on their smallest units.
fn on_smallest_units(
  counts: [Int],
  is_nested: Bool,
  factor_count: Size,
  value_count: Size,
) -> Design {
  names = List.filled_by(counts.size, at => "level{at}")
  levels = List.filled_by(counts.size, at => Level {
    name: names[at],
    count: counts[at],
    within: if is_nested { copy names[..at] } else { [] },
  })

  values = List.filled_by(value_count, at => "{at}")
  Design {
    levels,
    factors: List.filled_by(factor_count, at => Factor {
      name: "f{at}",
      values,
      applied_to: names,
    }),
    runs_per_combination: run_count(levels) / value_count.pow(factor_count),
  }
}

fn run_count(levels: [Level]) -> Int {
  var runs = 1
  for level in levels { runs *= level.count }
  runs
}

const trial_count = 11

// Each part of the formula is the largest in some of these.
fn trial(number: Int) -> Design {
  match number {
    0 => two_valued(61, 32_768, 2)
    1 => two_valued(61, 32_768, 15)
    2 => two_valued(1, 1_048_576, 20)
    3 => two_valued(1, 131_072, 70, fraction: 1 << 53)
    4 => two_valued(16, 16_384, 30, fraction: 1 << 16)
    5 => two_valued(500_000, 4, 1)
    6 => on_smallest_units([2_000_000], false, 0, 2)
    7 => on_smallest_units([2_000_000], false, 1, 2_000_000)
    8 => on_smallest_units([1_000_000], false, 6, 10)
    9 => on_smallest_units([1_024, 1_024], false, 2, 1_024)
    10 => on_smallest_units(List.filled(20, 2), true, 1, 2)
    else => panic("there's no such trial")
  }
}

// Works README.md's formula out, with the numbers that it has there.
fn bytes_allowed(request: Design) -> Int {
  readme = io.read_text("README.md")
  formula = readme.lines().first_where(line => line.starts_with("bytes = "))
    else panic("README.md has no formula for memory")
  [base, per_run, per_level, per_value, per_combination, per_combination_value] = formula.words()
      .filter_map(word => word.replace(",", "").trim_prefix("(").to_int())
    else panic("the formula has six numbers")

  (runs, factors) = (run_count(request.levels), request.factors.size)
  base
    + runs * (per_run + per_level * request.levels.size + per_value * factors)
    + runs / request.runs_per_combination * (per_combination + per_combination_value * factors)
}

fn bytes_used(request: Design) -> Int {
  if Plan.new(request).randomize(1).csv().is_empty() { panic("a sheet has headings") }
  :ok(_, _, peak) = Process.resource_usage() else panic("the peak memory is known")
  peak
}

fn main() -> u8 {
  if Env.args() is [number] {
    request = trial(number.to_int() else panic("it's a trial's number"))
    (allowed, used) = (bytes_allowed(request), bytes_used(request))
    Console.print(
      "trial {number} used {used / 1_000_000} MB, and README.md gives {allowed / 1_000_000}"
    )
    return if used <= allowed <= 2 * used { 0 } else { 1 }
  }

  var status: u8 = 0
  for number in 0..trial_count {
    outcome = exec.run("/proc/self/exe {number}")
    Console.print(concat([outcome.unchecked_output, outcome.error]).utf8_lossy().trim())
    if outcome.code() != 0 { status = 1 }
  }

  status
}
