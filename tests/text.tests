// The report and the sheet, as text.

import csv
import nestrand { Factor, Plan }
import ./helpers { baking, design, factor, level, listing }

test "the report shows each level's comparisons, and flags what isn't replicated" {
  expect Plan.new(baking(2)).report() == """
    source           units  df
    oven                 2   1
      heat                   1
      error                  0
    tray                 6   4
      recipe                 2
      heat × recipe          2
      error                  0
    total                    5

    factor  replicated by  units per value  error df
    heat    oven                         1         0  NO TRUE REPLICATION: one unit per value
    recipe  tray                         2         0  NO TRUE REPLICATION: nothing left for error

    """
}

test "the report gives a replicated factor its own level's error" {
  request = design(
    [level("block", 6), level("plot", 3, "block"), level("subplot", 4, "plot")],
    [factor("variety", 3, "plot"), factor("nitrogen", 4, "subplot")],
    6,
  )

  expect Plan.new(request).report() == """
    source                units  df
    block                     6   5
    plot                     18  12
      variety                     2
      error                      10
    subplot                  72  54
      nitrogen                    3
      variety × nitrogen          6
      error                      45
    total                        71

    factor    replicated by  units per value  error df
    variety   plot                         6        10
    nitrogen  subplot                     18        45

    """
}

test "the report marks a confounded interaction" {
  request = design(
    [level("block", 4), level("plot", 2, "block")],
    [factor("a", 2, "plot"), factor("b", 2, "plot")],
    2,
  )

  expect Plan.new(request).report().contains("a × b (confounded)")
}

test "a design with a list and no factors has a report and a sheet" {
  plan = Plan.new(listing(design([level("row", 2), level("column", 3)], [], 6), ""))
  expect plan.report() == """
    source        units  df  pooled
    row               2   1
      error               1       0
    column            3   2
      error               2       0
    row × column      6   2
      error               2       0
    total                 5

    factor  replicated by  units per value  error df  pooled

    effect  aliases

    """
  expect plan.randomize(1).csv().lines()
    == ["run order,row,column", "1,1,1", "2,1,2", "3,1,3", "4,2,1", "5,2,2", "6,2,3"]
}

test "a printed sheet has a line for each run" {
  expect Plan.new(baking(4)).randomize(2027).table().lines()[..3] == [
    "run order  oven  tray  heat   recipe",
    "        1     1     1  heat2  recipe1",
    "        2     1     2  heat2  recipe2",
  ]
}

test "awkward values survive being written as CSV" {
  code = Factor { name: "a, b", values: ["+", "-", "5\" tin", "two\nlines"], applied_to: ["run"] }
  sheet = Plan.new(design([level("run", 4)], [code], 1)).randomize(1)
  rows = csv.rows(sheet.csv(), ',')
  expect rows.size == 5 and rows[0] == ["run order", "run", "a, b"]
  for at, run in sheet.runs {
    expect rows[at + 1] == ["{at + 1}", "{at + 1}", run.values[0]]
  }
}

test "a table prints a tab or a line break as a sign, and leaves out a direction mark" {
  code = Factor { name: "code", values: ["a\tb", "c\r\nd", "e\u{200e}"], applied_to: ["run"] }
  lines =
    Plan.new(design([level("run", 3)], [code], 1)).randomize(1).table().lines().map(it => "{it}")
  expect lines[1..].map(line => line.words().list()[2]).sorted()
    == ["a\u{fffd}b", "c\u{fffd}\u{fffd}d", "e"]
}
