// Degrees of freedom from the units alone, against the textbook formulas.

import nestrand { Design, Level, Plan }
import ./helpers { design, factor, level }

fn plan_of(levels: [Level]) -> Plan {
  var runs = 1
  for each_level in levels { runs = runs *% each_level.count }
  Plan.new(Design { levels, factors: [], runs_per_combination: runs })
}

fn freedom(levels: [Level]) -> Text {
  plan_of(levels).strata.map(stratum => "{stratum.name} {stratum.df}").join(", ")
}

test "nested levels are compared within the units that enclose them" {
  levels = [level("day", 2), level("oven", 3, "day"), level("tray", 4, "oven")]
  expect freedom(levels) == "day 1, oven 4, tray 18"
  expect plan_of(levels).strata.map(stratum => stratum.units) == [2, 6, 24]
  expect plan_of(levels).run_count == 24
}

test "crossed levels have a stratum for their crossing" {
  expect freedom([level("row", 3), level("column", 5)]) == "row 2, column 4, row × column 8"
}

test "levels can cross inside another, and enclose another together" {
  expect freedom([
    level("field", 2),
    level("row", 3, "field"),
    level("column", 4, "field"),
    level("plant", 2, "row column"),
  ]) == "field 1, row 4, column 6, row × column 12, plant 24"
}

test "a level can cross a nest" {
  expect freedom([level("oven", 2), level("tray", 3, "oven"), level("judge", 4)])
    == "oven 1, judge 3, tray 4, oven × judge 3, tray × judge 12"
}

test "crossings of as many levels are listed in the order of those levels" {
  strata = plan_of([level("a", 2), level("b", 2), level("c", 2), level("d", 2)]).strata
  expect strata[4..10].map(stratum => stratum.name)
    == ["a × b", "a × c", "a × d", "b × c", "b × d", "c × d"]
}

test "a level with a count of 1 is the same as what encloses it" {
  expect freedom([level("day", 4), level("oven", 1, "day"), level("tray", 2, "oven")])
    == "day 3, tray 4"
  expect freedom([level("oven", 1)]) == ""
}

fn ovens_and_trays(within: Str, applied_to: Str) -> Plan {
  levels = [level("oven", 2), level("tray", 2, within)]
  Plan.new(design(levels, [factor("recipe", 2, applied_to)], 2))
}

test "naming a level again changes nothing" (seed: Int) {
  (once, again) = (ovens_and_trays("oven", "tray"), ovens_and_trays("oven oven", "tray tray oven"))
  expect again.report() == once.report()
  expect again.randomize(seed) == once.randomize(seed)
}

test "levels that make no sense are refused" {
  expect plan_of([]) fails :no_levels
  expect plan_of([level("oven", each(0, -1, Int.min_value()))]) fails :no_units("oven")
  expect plan_of([level("oven", 2, "oven")]) fails :unknown_parent("oven", "oven")
  expect plan_of([level("tray", 2, "oven"), level("oven", 2)]) fails :unknown_parent("tray", "oven")
  expect plan_of([level("a", 1 << 40), level("b", 1 << 40)]) fails :over_max_runs(_)
}
