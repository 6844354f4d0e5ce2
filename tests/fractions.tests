// A design with a list may run only a fraction of its combinations.

import nestrand { Design, Plan, Problem, Verdict }
import ./helpers {
  aliases_of, design, factor, factors_named, level, listing, numbered_factors, on_pots, refusal_of,
  summary,
}
import ./model

fn is_short_of_error(plan: Plan) -> Bool {
  plan.replication.all(it => it.verdict == Verdict.no_error_df)
}

test "half of five factors' combinations are the even ones or the odd ones" {
  plan = Plan.new(listing(on_pots(16, "A B C D E"), "", fraction: 2))
  run = plan.randomize(each(1, 2, 3)).runs.map(it => it.values)
  expect Set.of(run).size == 16 and run.sorted() == plan.combinations()
  expect Set.of(run.map(values => values.count(value => value.ends_with("2")) % 2)).size == 1
  expect summary(plan) == ["pot: A 1, B 1, C 1, D 1, E 1, error 10 (10 pooled)"]
  expect aliases_of(plan).is_empty()
}

test "half of five factors' combinations can keep all ten pairs, which leave no error" {
  pairs = "A*B A*C A*D A*E B*C B*D B*E C*D C*E D*E"
  plan = Plan.new(listing(on_pots(16, "A B C D E"), pairs, fraction: 2))
  expect plan.strata[0].effects.size == 15 and is_short_of_error(plan)
}

test "repeats of a fraction give error that isn't pooled" {
  levels = [level("block", 2), level("pot", 16, "block")]
  plan = Plan.new(listing(design(levels, factors_named("A B C D E", "pot"), 2), "", fraction: 2))
  expect summary(plan)
    == ["block: error 1 (0 pooled)", "pot: A 1, B 1, C 1, D 1, E 1, error 25 (10 pooled)"]
  for block in plan.randomize(1).runs.chunks(16) {
    expect block.map(it => it.values).sorted() == plan.combinations()
  }
}

fn constant_df(request: Design) -> List<Int> {
  model.constant_df(request, Plan.new(request).randomize(1).runs)
}

test "two oven settings and five dough factors take 32 runs" {
  levels = [level("oven", 8), level("tray", 4, "oven")]
  factors = factors_named("A B", "oven") + factors_named("C D E F G", "tray")
  entries = "A*B A*C A*D A*E A*F A*G B*C B*D B*E B*F B*G"
  request = listing(design(levels, factors, 1), entries, fraction: 4)
  plan = Plan.new(request)
  expect summary(plan) == [
    "oven: A 1, B 1, A*B 1, error 4 (4 pooled)",
    "tray: C 1, D 1, E 1, F 1, G 1, A*C 1, A*D 1, A*E 1, A*F 1, A*G 1, B*C 1, B*D 1, B*E 1, B*F 1, B*G 1, error 9 (9 pooled)",
  ]
  expect plan.flagged().is_empty() and aliases_of(plan).is_empty()
  expect plan.replication.map(it => it.units_per_value) == [4, 4, 16, 16, 16, 16, 16]
  expect constant_df(request) == [0, 0, 0, 0, 1, 2, 0, 0]
}

test "factors of three values can be fractioned in blocks" {
  levels = [level("block", 3), level("plot", 9, "block")]
  request = design(levels, factors_named("A B C D", "plot", values: 3), 1)
  plan = Plan.new(listing(request, "A*B", fraction: 3))
  expect summary(plan)
    == ["block: error 2 (2 pooled)", "plot: A 2, B 2, C 2, D 2, A*B 4, error 12 (12 pooled)"]
  expect aliases_of(plan) == ["A*B: C*D"]
}

test "eight factors get the textbook's fractions of least aberration" {
  set_time_limit(120s)
  names = "A B C D E F G H"
  expect constant_df(listing(on_pots(16, names), "", 16)) == [0, 0, 0, 0, 14, 0, 0, 0, 1]
  expect constant_df(listing(on_pots(32, names), "", 8)) == [0, 0, 0, 0, 3, 4, 0, 0, 0]
  expect constant_df(listing(on_pots(64, names), "", 4)) == [0, 0, 0, 0, 0, 2, 1, 0, 0]
}

fn small_ovens(entries: Str) -> Design {
  levels = [level("oven", 4), level("tray", 2, "oven")]
  factors = factors_named("A B C", "oven") + factors_named("D", "tray")
  listing(design(levels, factors, 1), entries, fraction: 2)
}

test "factors on larger units may be fractioned" {
  plan = Plan.new(small_ovens("A*D"))
  expect summary(plan)
    == ["oven: A 1, B 1, C 1, error 0 (0 pooled)", "tray: D 1, A*D 1, error 2 (2 pooled)"]
  expect plan.flagged().map(it => (it.factor, it.verdict))
    == [("A", :no_error_df), ("B", :no_error_df), ("C", :no_error_df)]
  expect Plan.new(small_ovens("A*D A*B")) fails :cannot_keep(["A", "B"])
}

test "the plan and its report give each effect's aliases" {
  plan = Plan.new(small_ovens("A*D"))
  expect aliases_of(plan) == ["A: B*C", "B: A*C", "C: A*B"]
  expect plan.report().ends_with("""

    effect  aliases
    A       B × C
    B       A × C
    C       A × B
    D       none
    A × D   none

    """)
}

test "an alias may share just a part of an effect" {
  request = design([level("pot", 8)], [factor("A", 4, "pot")] + factors_named("B C", "pot"), 1)
  plan = Plan.new(listing(request, "", fraction: 2))
  expect aliases_of(plan) == ["A: B*C", "B: A*C", "C: A*B"]
  expect plan.report().contains("A       B × C\n")
}

test "a half fraction keeps every value of a factor of three" {
  factors = factors_named("A B C", "pot") + [factor("D", 3, "pot")]
  plan = Plan.new(listing(design([level("pot", 12)], factors, 1), "", fraction: 2))
  expect plan.strata[0].df == 11
  expect summary(plan) == ["pot: A 1, B 1, C 1, D 2, error 6 (6 pooled)"]
  expect aliases_of(plan) == ["A: B*C", "B: A*C", "C: A*B"]
  expect plan.combinations().map(values => values.join(""))
    == ["A1B1C1", "A1B2C2", "A2B1C2", "A2B2C1"].flat_map(
      start => List.filled_by(3, at => "{start}D{at + 1}")
    )
}

fn saturated(digits: Int) -> Design {
  count = (1 << digits) - 1
  listing(
    design([level("pot", count + 1)], numbered_factors(count, "pot"), 1),
    "",
    1 << (count - digits),
  )
}

test "every comparison can go to a factor, however many combinations that leaves out" {
  (digits, aliases) = each((4, 7), (5, 15), (6, 31))
  plan = Plan.new(saturated(digits))
  expect plan.strata[0].effects.all(it => it.aliases.size == aliases)
  expect is_short_of_error(plan)
  expect plan.randomize(1).runs.map(it => it.values).sorted() == plan.combinations()
}

test "main effects have no aliases while there are two runs for each factor" {
  set_time_limit(120s)
  (digits, count) = each((5, 9), (5, 16), (6, 12), (6, 18), (6, 32), (7, 30), (7, 64))
  request = design([level("pot", 1 << digits)], numbered_factors(count, "pot"), 1)
  expect aliases_of(Plan.new(listing(request, "", 1 << (count - digits)))).is_empty()
}

test "a large half fraction gives up only the interaction of all its factors" {
  plan = Plan.new(listing(design([level("pot", 512)], numbered_factors(10, "pot"), 1), "", 2))
  expect Set.of(plan.combinations().map(values => values.count(it => it.ends_with("2")) % 2)).size
    == 1
}

test "there may be more combinations than an Int can count" {
  request = design([level("pot", 128)], numbered_factors(69, "pot"), 1)
  expect Plan.new(listing(request, "f0*f1", fraction: 1 << 62)).combinations().size == 128
  expect Plan.new(listing(request, "", fraction: 2)) fails :uneven_runs(2, 128)

  everything = request.factors.map(it => it.name)
  expect Plan.new(
    listing(request, "f0*f1 {everything.join("*")}", fraction: 1 << 62)
  ) fails Problem.cannot_keep(everything)
}

test "without a fraction, every combination is run" {
  expect Plan.new(on_pots(8, "A B", runs: 2)).combinations()
    == [["A1", "B1"], ["A1", "B2"], ["A2", "B1"], ["A2", "B2"]]
}

test "a fraction has to fit the combinations and the units" {
  eight = on_pots(8, "A B C D")
  expect refusal_of(listing(eight, "", 2)) == "accepted"
  expect refusal_of(listing(eight, "", 0)) == "the fraction has to be at least 1, and not 0"
  expect Plan.new(Design {
    ..eight,
    fraction: each(0, -2, Int.min_value()),
  }) fails :fraction_below_one(_)

  expect refusal_of(listing(eight, "", 3))
    == "a fraction of 3 doesn't divide the number of combinations"
  expect Plan.new(listing(eight, "", each(32, Int.max_value()))) fails :uneven_fraction(_)
  expect Plan.new(listing(eight, "", 1)) fails :uneven_combinations(_, "pot", 8)
  expect refusal_of(Design { ..eight, fraction: 2 })
    == "a fraction of 2 needs a list of the interactions that matter, which may be empty"
  expect Plan.new(listing(on_pots(8, "A B C D", runs: 2), "", 2)) fails :wrong_run_count(2, 1)
  expect refusal_of(listing(on_pots(12, "A B C D"), "", 2))
    == "one in 2 of the combinations can't be shared evenly among 12 runs"
}

test "a fraction's list is checked as any other is" {
  eight = on_pots(8, "A B C D")
  expect Plan.new(listing(eight, "A", 2)) fails :too_few_factors(["A"])
  expect Plan.new(listing(eight, "A*A", 2)) fails :repeated_factor(_, "A")
  expect Plan.new(listing(eight, "A*Z", 2)) fails :unknown_factor(_, "Z")
}

test "a fraction that's too small for the main effects is refused, and no entry is blamed" {
  entries = each("", "A*B")
  expect refusal_of(listing(on_pots(4, "A B C D"), entries, 4))
    == "no regular layout of one in 4 of the combinations keeps every main effect"
  expect Plan.new(listing(on_pots(4, "A B", runs: 4), entries, 4)) fails :no_fraction(4)
}

test "a fraction with too many factors on its ovens is refused without a dead end" {
  levels = [level("oven", 16), level("tray", 8, "oven")]
  factors = numbered_factors(16, "oven") + factors_named("A B C", "tray")
  expect Plan.new(
    listing(design(levels, factors, 1), "", 1 << 12),
    max_dead_ends: 0,
  ) fails :no_fraction(_)
}
