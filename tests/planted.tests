// Large fractions that are built from a known layout, so that refusing one is always wrong.

import nestrand { Design, Factor, Level, Plan, Run }
import random
import ./helpers { design, factor, level }

// A sum of the binary digits of a run's position, with a bit for each. A plot's come first.
type Formula = Int

// Blocks of plots, with factors on both. It lists some of the pairs that its layout keeps.
fn planted(seed: Int) -> Design {
  var rng = random.new(seed)
  digits = rng.between(5, 7)
  plots = 1 << rng.between(1, digits)
  levels = [level("block", (1 << digits) / plots), level("plot", plots, "block")]

  // The single digits make sure that every run gets a combination of its own.
  var formulas = Set.of(List.filled_by(digits, at => 1 << at))
  count = rng.between(9, 16)
  while formulas.size < count { formulas.add(rng.between(1, (1 << digits) - 1)) }

  var own: List<Formula> = formulas.keys()
  rng.shuffle(edit own)
  is_on_plots = own.map(formula => formula % plots != 0)
  factors =
    List.filled_by(count, at => factor("f{at}", 2, if is_on_plots[at] { "plot" } else { "block" }))

  var entries = List<List<Text>>()
  for _ in 0..rng.below(20) {
    (a, b) = (rng.below(count), rng.below(count))
    sum = own[a] ^ own[b]
    is_confounded = (is_on_plots[a] or is_on_plots[b]) and sum % plots == 0
    if a != b and not is_confounded and formulas.add(sum) { entries.push(["f{a}", "f{b}"]) }
  }

  Design { ..design(levels, factors, 1), interactions: entries, fraction: 1 << (count - digits) }
}

// Returns an effect's sign in each run.
fn signs(request: Design, runs: [Run], effect: [Text]) -> List<Int> {
  own = effect.filter_map(name => request.factors.find_where(it => it.name == name))
  runs.map(run => own.count(at => run.values[at].ends_with("2")) % 2 * 2 - 1)
}

fn expect_kept_effects(request: Design, plan: Plan) {
  runs = plan.randomize(1).runs
  expect Set.of(runs.map(run => run.values)).size == runs.size
  first = request.factors.map(it => it.values[0])
  expect plan.randomize_starting_with(1, first).runs[0].values == first

  var earlier = List<List<Int>>()
  effects = request.factors.map(it => List.filled(1, it.name)) + (request.interactions else [])
  for effect in effects {
    column = signs(request, runs, effect)
    is_on_plots = request.factors.any(it => effect.has(it.name) and it.applied_to == ["plot"])
    size = if is_on_plots { request.levels[1].count } else { runs.size }
    expect column.chunks(size).all(part => part.sum() == 0)
    expect earlier.all(other => List.filled_by(runs.size, at => other[at] * column[at]).sum() == 0)
    earlier.push(column)
  }
}

test "a large fraction that has a layout keeps its effects, unless the search gives up" (
  seed: Int,
) {
  set_time_limit(120s)
  request = planted(seed)
  plan = Plan.new(request, max_dead_ends: 300) catch :search_gave_up(300) { return }
  expect_kept_effects(request, plan)
}

test "the search gives up on none of 200 large fractions that have a layout" {
  set_time_limit(120s)
  for number in 0..200 { expect Plan.new(planted(number)) succeeds }
}
