// Short ways to write designs.

import nestrand { Design, Factor, Level }

pub fn level(name: Str, count: Int, within: Str = "") -> Level {
  Level { name, count, within: words(within) }
}

// The values of a factor called a are a1, a2 and so on.
pub fn factor(name: Str, values: Size, applied_to: Str) -> Factor {
  Factor {
    name,
    values: List.filled_by(values, i => "{name}{i + 1}"),
    applied_to: words(applied_to),
  }
}

pub fn design(levels: [Level], factors: [Factor], runs: Int) -> Design {
  Design { levels, factors, runs_per_combination: runs }
}

// Two temperatures by oven, and three recipes by tray.
pub fn baking(ovens: Int, trays: Int = 3) -> Design {
  design(
    [level("oven", ovens), level("tray", trays, "oven")],
    [factor("heat", 2, "oven"), factor("recipe", 3, "tray")],
    ovens * trays / 6,
  )
}

fn words(text: Str) -> List<Text> { text.words().map(word => "{word}") }
