// A sheet may be asked to start with a combination.

import nestrand { Design, Factor, Plan }
import ./helpers { baking, design, factors_named, level, listing, on_pots }

// README.md's trial.
fn baking_trial() -> Plan {
  Plan.new(Design {
    ..baking(4),
    factors: [
      Factor { name: "temperature", values: ["180", "220"], applied_to: ["oven"] },
      Factor { name: "recipe", values: ["rye", "spelt", "wheat"], applied_to: ["tray"] },
    ],
  })
}

fn start_refusal(plan: Plan, start: [Text]) -> Text {
  _ = plan.randomize_starting_with(2027, start) catch problem { return "{problem}" }
  "accepted"
}

test "a sheet that already has the start is left as it is" {
  plan = baking_trial()
  sheet = plan.randomize_starting_with(2027, ["220", "rye"])
  expect sheet == plan.randomize(2027)
  expect sheet.csv().lines()[1..5]
    == ["1,1,1,220,rye", "2,1,2,220,spelt", "3,1,3,220,wheat", "4,2,1,220,rye"]
}

test "a start that the usual sheet lacks goes to the first tray of the first oven" {
  sheet = baking_trial().randomize_starting_with(2027, ["180", "wheat"])
  expect sheet.csv().lines()[..2] == ["run order,oven,tray,temperature,recipe", "1,1,1,180,wheat"]
}

test "a start leaves one in six of the baking trial's sheets" {
  set_time_limit(120s)
  plan = baking_trial()
  var sheets = Set<Text>()
  for seed in 0..25_000 {
    sheets.put(plan.randomize_starting_with(seed, ["180", "wheat"]).csv())
  }

  expect sheets.size == 1_296
}

test "with no factors, a start with no values gives the usual sheet" (seed: Int) {
  pots = each(1, 3)
  plan = Plan.new(design([level("pot", pots)], [], pots))
  expect plan.randomize_starting_with(seed, []) == plan.randomize(seed)
  expect plan.randomize_starting_with(seed, ["plain"]) fails :wrong_value_count(1, 0)
}

test "a start needs one value for each factor" {
  plan = baking_trial()
  expect start_refusal(plan, []) == "the start needs 2 values, one for each factor, and not 0"
  expect start_refusal(plan, ["180"]) == "the start needs 2 values, one for each factor, and not 1"
  expect start_refusal(plan, ["180", "rye", "rye"])
    == "the start needs 2 values, one for each factor, and not 3"

  pots = Plan.new(on_pots(2, "feed"))
  expect start_refusal(pots, ["180", "rye"])
    == "the start needs 1 value, one for each factor, and not 2"
}

test "a start's refusal names the first value that its factor doesn't have" {
  plan = baking_trial()
  expect start_refusal(plan, ["200", "rye"])
    == `the start has "200", which isn't a value of temperature`
  expect start_refusal(plan, ["rye", "180"])
    == `the start has "rye", which isn't a value of temperature`
  expect start_refusal(plan, ["180", "rye "])
    == `the start has "rye ", which isn't a value of recipe`
  expect plan.randomize_starting_with(1, ["180", "Rye"]) fails :unknown_value("recipe", "Rye")
}

test "a fraction can't start with a combination that it leaves out" {
  plan = Plan.new(listing(on_pots(4, "A B C"), "", fraction: 2))
  expect plan.combinations().map(values => values.join(""))
    == ["A1B1C1", "A1B2C2", "A2B1C2", "A2B2C1"]
  expect start_refusal(plan, ["A2", "B2", "C1"]) == "accepted"
  expect start_refusal(plan, ["A2", "B2", "C2"])
    == "the plan's fraction doesn't run the combination A2, B2, C2"
}

// README.md's screening trial.
fn screening(heat: [Text]) -> Plan {
  var factors = factors_named("heat steam", "oven") + factors_named("salt yeast water fat", "tray")
  for edit each_factor in factors { each_factor.values = ["low", "high"] }
  factors[0].values = heat

  levels = [level("oven", 4), level("tray", 4, "oven")]
  Plan.new(listing(design(levels, factors, 1), "heat*yeast", fraction: 4))
}

test "a fraction can start with the settings that are listed first" (seed: Int) {
  usual: List<Text> = ["high", "low", "low", "low", "low", "low"]
  expect screening(["low", "high"]).randomize_starting_with(seed, usual) fails :not_in_fraction(_)
  expect screening(["high", "low"]).randomize_starting_with(seed, usual).runs[0].values == usual
}
