// The skeleton analyses of classic designs, as textbooks give them.

import nestrand { Design, Plan }
import ./helpers { baking, design, factor, level }

// A star marks an effect that's confounded.
fn skeleton(request: Design) -> List<Text> {
  Plan.new(request).strata.map(stratum => {
    effects = stratum.effects.map(effect => {
      "{effect.name()}{if effect.is_confounded { "*" } else { "" }} {effect.df}, "
    })

    "{stratum.name}: {effects.join("")}error {stratum.error_df}"
  })
}

test "a split plot has the textbook's table" {
  expect skeleton(baking(6))
    == ["oven: heat 1, error 4", "tray: recipe 2, heat × recipe 2, error 8"]
}

test "Yates's oats, a split plot in blocks, have the textbook's table" {
  expect skeleton(
    design(
      [level("block", 6), level("plot", 3, "block"), level("subplot", 4, "plot")],
      [factor("variety", 3, "plot"), factor("nitrogen", 4, "subplot")],
      6,
    )
  )
    == [
      "block: error 5",
      "plot: variety 2, error 10",
      "subplot: nitrogen 3, variety × nitrogen 6, error 45",
    ]
}

test "a strip plot has the textbook's table" {
  expect skeleton(
    design(
      [level("block", 3), level("row", 6, "block"), level("column", 3, "block")],
      [factor("variety", 6, "row"), factor("nitrogen", 3, "column")],
      3,
    )
  )
    == [
      "block: error 2",
      "row: variety 5, error 10",
      "column: nitrogen 2, error 4",
      "row × column: variety × nitrogen 10, error 20",
    ]
}

test "a Latin square has the textbook's table" {
  expect skeleton(
    design([level("row", 6), level("column", 6)], [factor("feed", 6, "row column")], 6)
  ) == ["row: error 5", "column: error 5", "row × column: feed 5, error 20"]
}

test "several measurements of a unit add nothing to its error" {
  expect skeleton(
    design([level("tank", 4), level("fish", 10, "tank")], [factor("diet", 2, "tank")], 20)
  ) == ["tank: diet 1, error 2", "fish: error 36"]
}

test "the peas trial gives up its three-factor interaction to blocks" {
  expect skeleton(
    design(
      [level("block", 6), level("plot", 4, "block")],
      [factor("N", 2, "plot"), factor("P", 2, "plot"), factor("K", 2, "plot")],
      3,
    )
  ) == ["block: N × P × K* 1, error 4", "plot: N 1, P 1, K 1, N × P 1, N × K 1, P × K 1, error 12"]
}

test "an interaction can be split between strata" {
  expect skeleton(
    design(
      [level("block", 6), level("plot", 3, "block")],
      [factor("a", 3, "plot"), factor("b", 3, "plot")],
      2,
    )
  ) == ["block: a × b* 2, error 3", "plot: a 2, b 2, a × b 2, error 6"]
}

test "an interaction is pushed out no further than it has to be" {
  expect skeleton(
    design(
      [level("day", 2), level("oven", 2, "day"), level("tray", 2, "oven")],
      [factor("a", 2, "tray"), factor("b", 2, "tray")],
      2,
    )
  ) == ["day: error 1", "oven: a × b* 1, error 1", "tray: a 1, b 1, error 2"]
}

test "five factors in blocks of eight keep every two-factor interaction" {
  factors = List.filled_by(5, at => factor("f{at}", 2, "plot"))
  blocks = Plan.new(design([level("block", 4), level("plot", 8, "block")], factors, 1)).strata[0]
  expect blocks.effects.map(effect => effect.factors.size) == [3, 3, 4]
}
