// The memory that README.md gives for a sheet has to be enough. Each trial runs in a process of its
// own, and takes up to 4 GB.
//
//     stet build slow/memory.stet -o tmp/memory && tmp/memory

import exec
import nestrand { Design, Factor, Level, Plan }
import unix { Process }

// Factors of "low" and "high" on plots within blocks.
fn two_valued(blocks: Int, plots: Int, factor_count: Size, fraction: Int = 1) -> Design {
  Design {
    levels: [
      Level { name: "block", count: blocks },
      Level { name: "plot", count: plots, within: ["block"] },
    ],
    factors: List.filled_by(factor_count, at => Factor {
      name: "f{at}",
      values: ["low", "high"],
      applied_to: ["plot"],
    }),
    runs_per_combination: (blocks * plots) >> (factor_count - fraction.trailing_zeros()),
    interactions: if fraction > 1 { [] } else { none },
    fraction,
  }
}

fn trials() -> List<Design> {
  [
    two_valued(61, 32_768, 2),
    two_valued(61, 32_768, 15),
    two_valued(1, 1_048_576, 20),
    two_valued(1, 131_072, 70, fraction: 1 << 53),
  ]
}

// README.md gives up to 2 GB for two million runs.
fn bytes_allowed(request: Design) -> Int {
  request.levels[0].count * request.levels[1].count * 1_000
}

fn bytes_used(request: Design) -> Int {
  if Plan.new(request).randomize(1).csv().is_empty() { panic("a sheet has headings") }
  :ok(_, _, peak) = Process.resource_usage() else panic("the peak memory is known")
  peak
}

fn main() -> u8 {
  if Env.args() is [trial] {
    Console.print("{bytes_used(trials()[trial.to_int() else panic("it's a trial's number")])}")
    return 0
  }

  var status: u8 = 0
  for at, request in trials() {
    used = exec.output("/proc/self/exe {at}").trim().to_int() else panic("a trial prints its peak")
    allowed = bytes_allowed(request)
    Log.line("trial {at} used {used / 1_000_000} MB, and README.md gives {allowed / 1_000_000}")
    if used > allowed { status = 1 }
  }

  status
}
