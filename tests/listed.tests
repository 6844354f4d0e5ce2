// A design may list the interactions that matter.

import nestrand { Design, Plan, Verdict }
import ./helpers {
  baking, design, factors_named, in_blocks, level, listing, on_pots, refusal_of, summary,
}

fn blocks_of_four() -> Design { in_blocks(4, 4, factors_named("A B C D", "plot")) }

fn expect_same_sheets(request: Design, entries: Str) {
  (plain, listed) = (Plan.new(request), Plan.new(listing(request, entries)))
  for seed in 0..20 { expect listed.randomize(seed) == plain.randomize(seed) }
}

test "unlisted interactions go to error at their own level" {
  plan = Plan.new(listing(baking(4), ""))
  expect summary(plan) == ["oven: heat 1, error 2 (0 pooled)", "tray: recipe 2, error 6 (2 pooled)"]
  expect plan.replication.map(it => (it.error_df, it.pooled_df)) == [(2, 0), (6, 2)]
}

test "pooled error counts, but one unit per value is still flagged" {
  plan = Plan.new(listing(baking(2), ""))
  expect plan.replication.map(it => (it.error_df, it.pooled_df)) == [(0, 0), (2, 2)]
  expect plan.replication.map(it => it.verdict) == [Verdict.one_unit_per_value, :replicated]
}

test "with no list, nothing is pooled" {
  plan = Plan.new(blocks_of_four())
  expect plan.strata.all(it => it.pooled_df == 0) and plan.flagged().size == 4
}

test "a list that the usual layout keeps doesn't change the sheets" {
  expect_same_sheets(baking(4), each("", "recipe*heat"))
  expect_same_sheets(blocks_of_four(), "A*B")
}

test "an entry lists the interactions within it, in any order and however often" {
  pots = on_pots(16, "A B C D")
  expect summary(Plan.new(listing(pots, each("A*B*C", "C*A*B", "B*A C*B*A A*B*C A*B"))))
    == ["pot: A 1, B 1, C 1, D 1, A*B 1, A*C 1, B*C 1, A*B*C 1, error 7 (7 pooled)"]
}

test "an entry needs two or more factors, each once" {
  expect refusal_of(listing(blocks_of_four(), "A*B A"))
    == `the interaction "A" needs at least two factors`
  expect Plan.new(listing(blocks_of_four(), "*")) fails :too_few_factors([])
  expect refusal_of(listing(blocks_of_four(), "A*B*A")) == "the interaction A × B × A has A twice"
  expect refusal_of(listing(blocks_of_four(), "A*plot"))
    == "the interaction A × plot has plot, which isn't a factor"
}

test "the report says how much of each error is pooled" {
  request = design([level("day", 2), level("oven", 2, "day")], factors_named("A B", "oven"), 1)
  expect Plan.new(listing(request, "")).report() == """
    source   units  df  pooled
    day          2   1
      error          1       1
    oven         4   2
      A              1
      B              1
      error          0       0
    total            3

    factor  replicated by  units per value  error df  pooled
    A       oven                         2         0       0  NO TRUE REPLICATION: nothing left for error
    B       oven                         2         0       0  NO TRUE REPLICATION: nothing left for error

    effect  aliases
    A       none
    B       none

    """
}

test "listing an interaction keeps it from being lost to blocks" {
  expect Plan.new(blocks_of_four()).strata[0].effects.any(it => it.factors == ["A", "D"])

  plan = Plan.new(listing(blocks_of_four(), "D*A"))
  expect summary(plan)
    == ["block: error 3 (3 pooled)", "plot: A 1, B 1, C 1, D 1, A*D 1, error 7 (7 pooled)"]
  expect plan.flagged().is_empty()
}

test "a refusal names the first entry that can't be kept with those before it" {
  five = "A*B A*C A*D B*C B*D"
  expect Plan.new(listing(blocks_of_four(), five)).strata[1].error_df == 3
  expect Plan.new(listing(blocks_of_four(), "{five} C*D")) fails :cannot_keep(["C", "D"])
  expect Plan.new(listing(blocks_of_four(), "{five} A*B D*C A*B*C*D")) fails :cannot_keep([
    "D", "C",
  ])
  expect refusal_of(listing(blocks_of_four(), "A*B*C"))
    == "no regular layout keeps A × B × C along with the main effects and the interactions before it"
}

test "if main effects alone can't be kept, no entry is blamed" {
  square = design([level("row", 2), level("column", 2)], factors_named("A B", "row column"), 1)
  expect Plan.new(listing(square, "A*B")) fails :no_layout(["A", "B"])
}

fn in_many_blocks(plots: Int) -> Design {
  in_blocks(512 / plots, plots, factors_named("A B C D E F G H I", "plot"))
}

test "a large design keeps its list" {
  request = listing(in_many_blocks(4), "A*D B*E C*F A*I H*G")
  expect Plan.new(in_many_blocks(4)).strata[0].effects.any(it => it.factors == ["A", "D"])
  expect summary(Plan.new(request))[0] == "block: error 127 (127 pooled)"
  expect Plan.new(request).strata[1].error_df == 384 - 9 - 5
}

test "a large design that can't keep its list is refused for the right entry" {
  request = listing(in_many_blocks(4), "A*B F*G F*H F*I G*H G*I H*I A*C")
  expect Plan.new(request) fails :cannot_keep(["H", "I"])

  // A search that's cut short doesn't say that there's no layout.
  expect Plan.new(request, max_dead_ends: 0) fails :search_gave_up(0)
}
