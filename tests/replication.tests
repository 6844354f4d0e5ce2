import nestrand { Design, Plan, Replication, Verdict }
import ./helpers { baking, design, factor, level }

fn verdicts(request: Design) -> List<Verdict> {
  Plan.new(request).replication.map(each => each.verdict)
}

test "heat is replicated by ovens, and a recipe by trays" {
  plan = Plan.new(baking(6))
  expect plan.flagged().is_empty()
  expect plan.replication == [
    Replication {
      factor: "heat",
      stratum: "oven",
      units_per_value: 3,
      error_df: 4,
      verdict: :replicated,
    },
    Replication {
      factor: "recipe",
      stratum: "tray",
      units_per_value: 6,
      error_df: 8,
      verdict: :replicated,
    },
  ]
}

test "more trays never make up for one oven at each heat" {
  expect Plan.new(baking(2, each(6, 30, 3000))).flagged() == [
    Replication {
      factor: "heat",
      stratum: "oven",
      units_per_value: 1,
      error_df: 0,
      verdict: :one_unit_per_value,
    },
  ]
}

test "a factor with several units is flagged if they leave no error" {
  expect verdicts(baking(2)) == [:one_unit_per_value, :no_error_df]
  expect verdicts(
    design(
      [level("oven", 4), level("tray", 5, "oven")],
      [factor("heat", 2, "oven"), factor("steam", 2, "oven")],
      5,
    )
  ) == [:no_error_df, :no_error_df]
}

test "one degree of freedom for error is enough" {
  expect verdicts(
    design([level("day", 2), level("oven", 2, "day")], [factor("heat", 2, "oven")], 2)
  ) == [:replicated]
}

test "using the same ovens every day isn't replication, and setting them afresh is" {
  heat = [factor("heat", 2, "oven")]
  expect verdicts(design([level("day", 5), level("oven", 2)], heat, 5)) == [:one_unit_per_value]
  expect verdicts(design([level("day", 5), level("oven", 2, "day")], heat, 5)) == [:replicated]
}

test "with one oven a day, heat is replicated by days" {
  plan =
    Plan.new(design([level("day", 6), level("oven", 1, "day")], [factor("heat", 2, "oven")], 3))
  expect plan.replication[0].stratum == "day" and plan.replication[0].error_df == 4
}
