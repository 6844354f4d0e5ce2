# nestrand

A Stet package that randomizes treatments over nested and crossed units. You say how the units fit together and which level receives each factor. It builds a balanced layout, shuffles it only in ways that respect that structure, and returns a run sheet, the degrees of freedom at each level, and a flag on any factor without true replication.

Add it to a program with `stet add path/to/this/folder lab/nestrand`.

```stet
import lab/nestrand { Design, Factor, Level, Plan }

fn main() {
  plan = Plan.new(Design {
    levels: [
      Level { name: "oven", count: 4 },
      Level { name: "tray", count: 3, within: ["oven"] },
    ],
    factors: [
      Factor { name: "temperature", values: ["180", "220"], applied_to: ["oven"] },
      Factor { name: "recipe", values: ["rye", "spelt", "wheat"], applied_to: ["tray"] },
    ],
    runs_per_combination: 2,
  })

  for weak in plan.flagged() { Log.line("{weak.factor} has no true replication") }
  Console.print(plan.report())
  Console.print(plan.randomize(2027).table())  // Draw a fresh seed for each experiment, and keep it.
}
```
```text
source                  units  df
oven                        4   3
  temperature                   1
  error                         2
tray                       12   8
  recipe                        2
  temperature × recipe          2
  error                         4
total                          11

factor       replicated by  units per value  error df
temperature  oven                         2         2
recipe       tray                         4         4

run order  oven  tray  temperature  recipe
        1     1     1  220          rye
        2     1     2  220          spelt
        3     1     3  220          wheat
        4     2     1  220          rye
…
```
Six trays are baked at each temperature, but only two ovens are, so temperature is tested on 2 degrees of freedom. With two ovens in all, it would be flagged.

demo/main.stet is this trial as a command. Build it with `stet build demo/main.stet -o tmp/demo`, and run `tmp/demo 2 2027` to see the flag.

## Describing a design
A level's `count` is per enclosing unit. Levels cross unless one is `within` the other, and a level comes after those that it's within.

| Design | Levels | Factors are applied to |
|-|-|-|
| Randomized blocks | block; plot within block | plot |
| Split plot | oven; tray within oven | oven, and tray |
| Strip plot | block; row within block; column within block | row, and column |
| Latin square | row; column | `["row", "column"]` |
| Subsampling | tank; fish within tank | tank |

Names and values go on the sheet exactly as you give them. A blank one is refused, and so are two that differ only by white space at their ends.

An oven that's set afresh each day is `within` day. If it crosses day, it keeps one temperature throughout, and more days don't replicate that.

The sheet goes through the levels in the order listed. Where levels cross, give a factor `is_hard_to_change: true` to keep each of its units' runs together. Hard factors whose units cross can't all have that, so check `setups()`.

| Call | What it gives |
|-|-|
| `Plan.new(design)` | A plan, or a `Problem` that says why there isn't one |
| `plan.strata` | For each level or crossing, its `df`, its `effects` and its `error_df` |
| `plan.replication` | For each factor, its `stratum`, `units_per_value`, `error_df` and `verdict` |
| `plan.flagged()` | Those whose verdict is `:one_unit_per_value` or `:no_error_df` |
| `plan.setups()` | How many times each factor has to be set |
| `plan.report()` | The tables above |
| `plan.randomize(seed)` | A `RunSheet`, with `runs` as data, and `table()` and `csv()` as text |

## What it can lay out
It builds full factorials in which every main effect is estimated wholly at its own level.
- A factor's number of values has to divide the count of the level that it's applied to, or of each level in a crossing. So there are no incomplete blocks for a single factor, and no fractions.
- If a unit is too small for every combination, some interactions are confounded with larger units, and are marked so. The better of two layouts confounds fewer degrees of freedom in two-factor interactions, or in a tie fewer in three-factor ones, and so on.
  - **Up to 64 combinations and 256 runs,** the plan is as good as the best regular layout, however you list the factors. Finding it takes under a second. The order can still decide which of several equally good layouts you get.
  - Beyond either limit, the search spares the simplest interactions first, but doesn't go back for a better layout. If the report gives up something that you need, listing the factors in another order may help.
  - Error isn't part of that measure. An interaction that's kept at a factor's own level takes its degrees of freedom from the error there, so check `flagged()`.
- Layouts are regular, which means that they come from modular arithmetic. Some crossed designs only have irregular ones, and fail with `:no_layout`. Two examples are a pair of two-value factors on the cells of a 6 × 6 square, and a Graeco-Latin square of size 10.
- A sheet is held in memory, so a design of more than 2,000,000 runs is refused with `:over_max_runs`. To raise or lower that limit, write `Plan.new(design, max_runs: n)`. Two million runs take one to four seconds, and 0.6 to 2 GB with their CSV. Planning a million combinations takes about three seconds. A few large crossed designs take longer for their size, such as six seconds for a Graeco-Latin square of size 512.

## What's proved and what's tested
Proved, for every plan or sheet that's returned, in terms of the design as you wrote it:
- Every unit is on the sheet exactly once, and nothing else is. The sheet has your levels' and factors' names, in your order.
- One oven, one temperature. Two runs have the same value of a factor if they have the same position at the levels in its `applied_to`, and at every level that those are `within`.
- More trays never count as more ovens. A factor's `units_per_value` is the number of units that it's applied to, divided by its number of values, and its `error_df` is less than that number of units.
- A factor's verdict is `:one_unit_per_value` exactly when it has fewer than two units for each value. Otherwise it's `:no_error_df` exactly when its own stratum's `error_df` is 0. `flagged()` lists just those factors.
- The degrees of freedom add up to one less than the number of runs. The same goes for each level or crossing: its own and those of the larger units that it's in add up to one less than its number of units.
- A stratum's effects and error add up to its degrees of freedom. Which effects fall in it, and so how much is left for error, is only tested.

Proved of `Plan.new`:
- A design with more runs than `max_runs` never gets a plan.
- Looking for a better layout never gets a design refused, and the first layout that's found is replaced only by one with a strictly lower score. That the score follows the measure above is only tested.
- A refusal with `:search_gave_up` gives the limit that the search ran out of, which is `max_dead_ends`, or 10,000 by default.

Checked on every call: each treatment combination gets its stated number of runs. The check is proved to let no other sheet through, and `randomize` would panic rather than return one.

Only tested:
- The effects in each stratum, that every larger unit gets each of a factor's values equally often, the run order, `setups()`, and the sheet as a table or CSV. They're compared with a plain analysis of the finished sheet, on random designs with factors of up to 12 values. The tables are compared with textbook ones, and `report()` with examples.
- That a design is accepted when it should be, since no proof says that any is. Each refusal of a random design has to give a true reason, and `:no_layout` is compared with trying every regular layout. On small designs, of 8 to 27 runs with factors of up to nine values, refusals are compared with trying every assignment. Designs of up to 256 runs that are built from a known layout, with factors of two or three values, have to be accepted without a dead end.
- That blank and look-alike values are refused, on random words with random white space around them.
- That a small design gets the best layout. What its plan gives up is compared with a separate search of every regular layout, on random designs with their factors in two orders.
- That planning is quick. It's timed against writing a sheet, on every way to nest or cross three levels with 32,768 runs, and on the slowest designs of 256 runs that we know of.
- That the shuffle reaches just the allowed arrangements, equally often. That's counted for every way to nest or cross three levels of two, and for seven other designs. With four levels, two runs move together only if they're in the same unit. There are 2⁶⁴ seeds, so a design with more arrangements than that can't reach them all.
- That a seed gives the same sheet in every release. The sheets of some 700 designs are pinned.
