// Whoever works from a sheet has to be able to tell a factor's values apart.

import nestrand { Design, Factor, Plan }
import ./helpers { design, level }

fn pots(values: [Text]) -> Design {
  grain = Factor { name: "grain", values, applied_to: ["pot"] }
  design([level("pot", 2 * values.size)], [grain], 2)
}

test "a blank value is refused" { expect Plan.new(pots(["rye", each(" ", "")])) fails _ }

test "so are two that differ only by white space at their ends" {
  expect Plan.new(pots(["rye", "rye "])) fails _
}

test "other values are written exactly as they're given" {
  values: List<Text> = each(["rye", "Rye"], ["rye ", "spelt"])
  runs = Plan.new(pots(values)).randomize(1).runs
  expect runs.map(run => run.values[0]).sorted() == (values + values).sorted()
}
