// A sheet with a start should come about as quickly as a usual one, even when few runs have that
// combination, and whichever levels the factors are applied to. Comparing the two gives the same
// verdict on any machine.

import nestrand { Design, Factor, Level, Plan }
import unix { Process }
import ./designs { numbered_values, one_value_per_oven, structures }

const pot_count = 65_536
const max_ratio = 3
const tries = 3

fn one_combination_per_pot(factor_count: Size, value_count: Size) -> Design {
  values = List.filled_by(value_count, at => "{at + 1}")
  Design {
    levels: [Level { name: "pot", count: pot_count }],
    factors: List.filled_by(factor_count, at => Factor {
      name: "f{at}",
      values,
      applied_to: ["pot"],
    }),
    runs_per_combination: 1,
  }
}

fn factor_on(level: Level) -> Factor {
  Factor { name: "on {level.name}", values: numbered_values(level.count), applied_to: [level.name] }
}

// A level of 1,024 comes first, second or last, and has a factor of that many values. Either of the
// others may have a factor too, which is listed before it or after.
fn every_placement() -> List<Design> {
  var requests = List<Design>()
  for levels in structures(1_024, 8, 4) + structures(8, 1_024, 4) + structures(8, 4, 1_024) {
    [small, medium, large] = levels.sorted_by(level => level.count).map(level => factor_on(level))
      else panic("there are three levels")

    choices: List<List<Factor>> = [[large], [large, small], [medium, large], [small, large, medium]]
    for factors in choices {
      var runs = 1_024 * 8 * 4
      for factor in factors { runs /= factor.values.size }
      requests.push(Design { levels, factors, runs_per_combination: runs })
    }
  }

  requests
}

// Some sheets take two milliseconds, which is less than a busy machine may keep a program waiting.
fn time_used() -> Duration {
  :ok(user, system, _) = Process.resource_usage() else panic("the processor time is known")
  1us * (user + system)
}

fn main() -> u8 {
  requests = [
    one_combination_per_pot(16, 2),
    one_combination_per_pot(1, pot_count),
    one_value_per_oven(4_096, 488),
    one_value_per_oven(1_024, 100),
    one_value_per_oven(65_536, 30),
  ]
  var status: u8 = 0
  for request in requests + every_placement() {
    plan = Plan.new(request)
    start = request.factors.map(factor => factor.values[factor.values.size - 1])

    // The quickest of a few tries leaves out the pauses of a busy machine.
    var usual = 1h, with_start = 1h
    for seed in 0..tries {
      before = time_used()
      if plan.randomize(seed).runs[0].values == start { panic("this seed needs no start") }
      between = time_used()
      if plan.randomize_starting_with(seed, start).runs[0].values != start {
        panic("the sheet has the wrong start")
      }

      usual = min(usual, between - before)
      with_start = min(with_start, time_used() - between)
    }

    if with_start > usual * max_ratio {
      Log.line("{request.levels}, with factors on {request.factors.map(it => it.applied_to)}")
      Log.line("a usual sheet took {usual}, and one with a start took {with_start}")
      status = 1
    }
  }

  status
}
