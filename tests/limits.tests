// A design that's too large to run gets no plan.

import nestrand { Design, Plan, Problem }
import ./helpers { design, level, on_pots }

fn with_runs(count: Int) -> Design { on_pots(count, "seed", runs: count / 2) }

test "a design may have 2,000,000 runs, and no more" {
  expect Plan.new(with_runs(2_000_000)).run_count == 2_000_000
  expect Plan.new(with_runs(each(2_000_002, 1 << 40))) fails :over_max_runs(2_000_000)
}

test "the caller may raise or lower the limit on runs" {
  expect Plan.new(with_runs(2_000_002), max_runs: 2_000_002).run_count == 2_000_002
  expect Plan.new(with_runs(12), max_runs: 12).run_count == 12

  limit = each(11, 0, -1, Int.min_value())
  expect Plan.new(with_runs(12), max_runs: limit) fails Problem.over_max_runs(limit)
}

test "the reason for refusing too many runs gives the limit" {
  expect "{Problem.over_max_runs(11)}" == "the design has more runs than max_runs, which is 11"
}

test "max_runs limits the runs of all the levels together" {
  levels = [level("a", each(1..=5)), level("b", each(1..=5), each("", "a")), level("c", 3)]
  runs = levels[0].count * levels[1].count * 3
  expect Plan.new(design(levels, [], runs), max_runs: runs) succeeds
  expect Plan.new(design(levels, [], runs), max_runs: runs - 1) fails :over_max_runs(_)
}

test "a design with too many runs is refused before its strata are listed" {
  levels = List.filled_by(40, at => level("level{at}", 2))
  expect Plan.new(design(levels, [], 1 << 40)) fails :over_max_runs(_)
}

test "no limit lets in more runs than a list can hold" {
  request = design([level("a", 1 << 40), level("b", 1 << 20)], [], 1 << 60)
  expect Plan.new(request, max_runs: Int.max_value()) fails :too_many_runs
}
