import ./combinations { all_combinations }

fn two_by_two() -> List<Applied> {
  ["a", "b"].map(name => Applied {
    name,
    values: ["0", "1"],
    levels: [0],
    is_hard_to_change: false,
  })
}

fn passes(sheet: Str, stated: Int) -> Bool {
  runs = sheet.words().map(word => Run { units: [], values: [word[..1], word[1..]] })
  is_balanced(runs, all_combinations(two_by_two()), stated)
}

fn passes_as_half(sheet: Str, stated: Int) -> Bool {
  runs = sheet.words().map(word => Run { units: [], values: [word[..1], word[1..]] })
  is_balanced(runs, [["0", "0"], ["1", "1"]], stated)
}

test passes_as_half {
  "11 00", 1       => true
  "11 00 00 11", 2 => true
  "11 00 10", 1    => false
  "10 01", 1       => false
  "11 11", 2       => false
}

test passes {
  "11 00 10 01", 1             => true
  "11 00 10 01 01 10 00 11", 2 => true
  "11 00 10 01", 2             => false
  "11 00 11 00", 1             => false
  "11 00 11 00", 2             => false
  "11 00 10 01 01", 1          => false
  "", 1                        => false
}
