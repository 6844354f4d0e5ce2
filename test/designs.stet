// The designs that the scripts in this folder share.

import nestrand { Design, Factor, Level }

// The values "0", "1" and so on.
pub fn numbered_values(count: Size) -> List<Text> { List.filled_by(count, at => "{at}") }

pub fn one_value_per_oven(ovens: Size, trays: Int) -> Design {
  Design {
    levels: [
      Level { name: "oven", count: ovens },
      Level { name: "tray", count: trays, within: ["oven"] },
    ],
    factors: [Factor { name: "heat", values: numbered_values(ovens), applied_to: ["oven"] }],
    runs_per_combination: trays,
  }
}

// Every way that three levels with these counts can nest or cross.
pub fn structures(a: Int, b: Int, c: Int) -> List<List<Level>> {
  around_b: List<List<Text>> = [[], ["a"]]
  around_c: List<List<Text>> = [[], ["a"], ["b"], ["a", "b"]]
  around_b.flat_map(b_within => around_c.map(c_within => [
    Level { name: "a", count: a },
    Level { name: "b", count: b, within: b_within },
    Level { name: "c", count: c, within: c_within },
  ]))
}
