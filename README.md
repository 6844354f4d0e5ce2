# nestrand

nestrand is a Stet package that plans experiments whose units are nested or crossed. In a baking trial, temperature applies to a whole oven while recipe varies by tray, so treating every tray as independent overstates the evidence.

You say how the units fit together, and which level of units receives each factor. The package builds a balanced layout, and shuffles it only in ways that respect that structure. It gives you a run sheet, the degrees of freedom (independent comparisons) at each level, and a flag on any factor that has no true replication.

## Getting a run sheet
Add the package to your program with `stet add path/to/this/folder lab/nestrand`. Then describe your design, make a plan from it, and shuffle the plan with a seed.

```stet
import lab/nestrand { Design, Factor, Level, Plan }

fn main() {
  plan = Plan.new(Design {
    levels: [
      Level { name: "oven", count: 4 },
      Level { name: "tray", count: 3, within: ["oven"] },
    ],
    factors: [
      Factor { name: "temperature", values: ["180", "220"], applied_to: ["oven"] },
      Factor { name: "recipe", values: ["rye", "spelt", "wheat"], applied_to: ["tray"] },
    ],
    runs_per_combination: 2,
  })

  for weak in plan.flagged() { Log.line("{weak.factor} has no true replication") }
  Console.print(plan.report())

  // Draw a fresh seed for each experiment, and keep it, since it gives the same sheet again.
  Console.print(plan.randomize(2027).table())
}
```
```text
source                  units  df
oven                        4   3
  temperature                   1
  error                         2
tray                       12   8
  recipe                        2
  temperature × recipe          2
  error                         4
total                          11

factor       replicated by  units per value  error df
temperature  oven                         2         2
recipe       tray                         4         4

run order  oven  tray  temperature  recipe
        1     1     1  220          rye
        2     1     2  220          spelt
        3     1     3  220          wheat
        4     2     1  220          rye
        5     2     2  220          spelt
        6     2     3  220          wheat
        7     3     1  180          wheat
        8     3     2  180          rye
        9     3     3  180          spelt
       10     4     1  180          spelt
       11     4     2  180          rye
       12     4     3  180          wheat
```
Six trays are baked at each temperature, but only two ovens are, so temperature is tested on 2 degrees of freedom. With two ovens in all, it would be flagged. To see that, run `stet run demo/main.stet -- 2 2027` in this folder.

## Terms
- A **run** is one observation, such as one tray, and a **combination** is one value of each factor.
- An **effect** is a factor's own influence, which is its main effect, or an interaction of several factors.
- A **stratum** holds the comparisons among one kind of unit, leaving out those among any larger units. The trial above has one stratum for ovens, and one for trays within an oven. What a stratum's effects leave over is its **error**, which they're tested against.
- An interaction is **confounded** if it can only be estimated among larger units than its factors are applied to, and so less precisely.
- A layout is **regular** if each factor's value comes from a unit's positions by modular arithmetic, as when a Latin square adds the row to the column. The package builds only regular layouts.
- The package searches for a layout by making one choice at a time. A **dead end** is a choice that it has to take back, because the rest of the layout couldn't be finished.

## What a plan gives you
| Call | What it gives |
|-|-|
| `Plan.new(design)` | A plan, or a `Problem` that says why there isn't one |
| `plan.report()` | The example's first two tables |
| `plan.strata` | The first table, as data |
| `plan.replication` | The second table, as data, with a `verdict` on each factor |
| `plan.flagged()` | The factors whose verdict is `:one_unit_per_value` or `:no_error_df` |
| `plan.combinations()` | The combinations of values that are run, whatever the seed |
| `plan.setups()` | How many times each factor has to be set |
| `plan.randomize(seed)` | A `RunSheet`, with `runs` as data, and `table()` and `csv()` as text |
| `plan.randomize_starting_with(seed, start)` | A `RunSheet` whose first run has that combination, or a `StartProblem` |

## Describing a design
A level's `count` is for each unit that encloses it. Levels cross unless one is `within` the other, and a level has to come after those that it's within.

| Design | Levels | Factors are applied to |
|-|-|-|
| Randomized blocks | block; plot within block | plot |
| Split plot | oven; tray within oven | oven, and tray |
| Strip plot | block; row within block; column within block | row, and column |
| Latin square | row; column | `["row", "column"]` |
| Subsampling | tank; fish within tank | tank |

An oven that's set afresh each day is `within` day. If it crosses day, it keeps one temperature throughout, and more days don't replicate that.

The sheet goes through the levels in the order that you list them. Where levels cross, give a factor `is_hard_to_change: true` to keep each of its units' runs together. Hard factors whose units cross can't all have that, so check `setups()`.

Names and values are written exactly in `runs` and `csv()`, so a spreadsheet may read one such as `=1+1` as a formula. `table()` and `report()` print � (U+FFFD) for a tab, a line break (two for CR LF), any other control character, and a direction override, embedding or isolate. They leave out the direction marks U+200E, U+200F and U+061C.

## Choosing the first run
If you begin with your usual settings, a faulty oven or scale shows up at once. Give one value for each factor, in the design's order, as in `plan.randomize_starting_with(2027, ["180", "wheat"])`.

Each of the plan's sheets that starts so is equally likely, and the units are in their usual order. If the seed's usual sheet already starts so, you get that sheet. Keep the start with the seed, since it takes both to get the sheet again.

A start is refused with `:wrong_value_count` if it has too few or too many values, and with `:unknown_value` for the first that its factor doesn't have, spelled exactly. A plan that runs only a fraction of the combinations refuses the others with `:not_in_fraction`. Every plan runs the combination of each factor's first value, so **list your usual settings first** in `values`.

## Listing interactions, and running a fraction
If you list the `interactions` that matter, the others go to error. Main effects always matter, so an empty list means those alone, and an entry also lists the interactions within it. Each effect that matters keeps all its degrees of freedom at its own level, and is independent of every other. With a list, a `fraction` of n runs one in n of the combinations.

```stet
import lab/nestrand { Design, Factor, Level, Plan }

fn two_values(name: Str, level: Str) -> Factor {
  Factor { name, values: ["low", "high"], applied_to: [level] }
}

fn main() {
  plan = Plan.new(Design {
    levels: [
      Level { name: "oven", count: 4 },
      Level { name: "tray", count: 4, within: ["oven"] },
    ],
    factors: [
      two_values("heat", "oven"),
      two_values("steam", "oven"),
      two_values("salt", "tray"),
      two_values("yeast", "tray"),
      two_values("water", "tray"),
      two_values("fat", "tray"),
    ],
    runs_per_combination: 1,
    interactions: [["heat", "yeast"]],
    fraction: 4,  // Run 16 of the 64 combinations.
  })

  Console.print(plan.report())
}
```
```text
source          units  df  pooled
oven                4   3
  heat                  1
  steam                 1
  error                 1       1
tray               16  12
  salt                  1
  yeast                 1
  water                 1
  fat                   1
  heat × yeast          1
  error                 7       7
total                  15

factor  replicated by  units per value  error df  pooled
heat    oven                         2         1       1
steam   oven                         2         1       1
salt    tray                         8         7       7
yeast   tray                         8         7       7
water   tray                         8         7       7
fat     tray                         8         7       7

effect        aliases
heat          none
steam         none
salt          none
yeast         none
water         none
fat           none
heat × yeast  steam × salt
```
**Pooled** degrees of freedom are the part of an error that compares different combinations. They assume that the unlisted interactions are zero, and they count in deciding whether a factor is flagged. An effect's **aliases** are the unlisted two-factor interactions that it's wholly or partly mixed up with. Here, what looks like heat × yeast could be steam × salt. Without a list, nothing is pooled and no effect has an alias.

Adding a list doesn't change your sheets, if there's no fraction and their layout already keeps your effects.

## What's refused
`Plan.new` fails with a `Problem`, which prints as a reason. Besides plain mistakes, such as an unknown level, it refuses these designs.

- **The numbers don't fit.** A factor's number of values has to divide the count of the level that it's applied to, or of each level in a crossing. So there are no incomplete blocks, such as four recipes on two trays an oven. The units also have to give each combination exactly `runs_per_combination` runs, since nothing is rounded or left empty.
- **There's no regular layout.** Some crossed designs have only irregular ones, and fail with `:no_layout`. Two examples are a pair of two-value factors on the cells of a 6 × 6 square, and a Graeco-Latin square of size 10.
- **The list can't be kept.** `:cannot_keep` names the first entry that no regular layout keeps along with those before it. If a fraction can't keep even the main effects, the reason is `:no_fraction`. Two effects can't have more combinations between them than the fraction runs, and that's seen without searching for them.
- **The search gave up.** It fails with `:search_gave_up` after 10,000 dead ends, or the number that you give in `Plan.new(design, max_dead_ends: n)`. There may still be a layout, and it never says falsely that there's none. It also gives up if it knows that a list can't be kept, but can't tell which entry to name.
- **There are too many runs.** A sheet is held in memory, so more than 2,000,000 runs fail with `:over_max_runs`. To raise or lower that limit, write `Plan.new(design, max_runs: n)`. A fraction also has to fit in an Int, so the largest for factors of two values is 2⁶².
- **A name is reserved.** No level or factor can be called "run order", "error" or "total", which the sheet and the report use.
- **Names, or a factor's values, can't be told apart.** They're compared as they look. Invisible characters (Unicode's default ignorable ones) are left out, any white space counts as a plain space, spaces at the ends are dropped, and an accented letter is the same however it's encoded. One with nothing left is refused as blank. Two that come out the same, or that do once `table()` has printed them, are refused with a reason that shows the difference, as in `"rye" and "rye<U+200E>"`.

Letters that merely resemble each other are accepted, such as Latin "a" and Cyrillic "а", so those are yours to watch for. So are characters that may show as nothing though Unicode doesn't list them as invisible, such as the blank Braille pattern.

## Which layout you get
Every main effect is estimated wholly at its own level. If a unit is too small for every combination, some interactions have to be confounded. Without a list, the report marks them so.

Of two layouts that keep your effects, the first of these steps that isn't a tie decides which is better. Steps 1 and 2 apply only to a fraction.
1. It has fewer degrees of freedom of three-factor interactions that are constant over the whole sheet, or in a tie fewer of four-factor ones, and so on.
2. It has fewer aliases in all.
3. It confounds fewer degrees of freedom of two-factor interactions, listed or not, or in a tie fewer of three-factor ones, and so on.

Error isn't part of that measure. An interaction that's kept at a factor's own level takes its degrees of freedom from the error there, so check `flagged()`.

A design is **small** if it has up to 64 combinations and 256 runs, or is a fraction with up to 64 runs drawn from up to 256 combinations. The combinations are counted before the fraction is taken, and the runs include repeats. A small design gets the best regular layout, however you order things, though the order can decide among equally good ones.

For a larger design, the search spares the simplest interactions first, but it doesn't compare every layout or count aliases. If the report gives up something that you need, list it, or try the factors in another order.

## Time and memory
Planning a small design, or refusing it, takes up to a second or two. In a larger one, a list that barely fits or barely doesn't can make the search give up. That takes under a second with 128 runs, and 17 seconds with 4,096 runs and 60 factors. A few large crossed designs are slow too, such as a Graeco-Latin square of size 512, at six seconds.

**We know of two kinds of design that can keep you waiting for minutes.** Both have a list, even an empty one, and to name an entry that can't be kept, either is searched again for each halving of its list.
- One has over 10,000 runs or so, and effects that barely fit or barely don't, as when two have just as many combinations as are run. Each dead end costs more with more runs. Five factors and three pairs took 10 seconds to give up on 16,384 runs, and had no answer after eight minutes on 131,072. A lower `max_dead_ends` cuts that short.
- The other is a fraction of dozens of factors in a million runs or so. A fraction's time goes by its runs and factors, and not by what it leaves out. 72 factors in 1,024 runs take under a tenth of a second, and 82 in a million runs take a minute.

A sheet with a start takes at most three times as long as a usual one.

`max_runs` doesn't count factors, so work out what a large design needs. This much memory is enough for a plan, one sheet and its CSV. The combinations are those that are run, which is the runs divided by `runs_per_combination`.

```text
bytes = 20,000,000 + runs × (100 + 20 × levels + 60 × factors) + combinations × (400 + 130 × factors)
```

Allow roughly one to five seconds for each GB of that, and up to ten for a fraction, besides the time for dead ends. With the values "low" and "high", two million runs of 2 factors used 0.35 GB and took 0.7 seconds, while a million runs of 82 factors used 11 GB and took 90 seconds.
- If names or values are longer than 16 bytes, add three times their length to the 60 and to the 130.
- For `table()`, double the part that goes by runs, and add 70 bytes a run for each level.
- Planning a fraction can take up to 1,000 bytes for each combination, and 100 more for each doubling of `fraction`. That's freed before a sheet is made, so it only counts if it's more than the formula, as it is with a few factors of hundreds of values.
- Each of `plan.strata` takes some 500 bytes more, which only matters where over a dozen levels cross.

## What's proved
These hold for every plan or sheet that's returned, in terms of the design as you wrote it.
- Every unit is on the sheet exactly once, and nothing else is. The sheet has your levels' and factors' names, in your order.
- One oven has one temperature. Two runs have the same value of a factor if they have the same position at the levels in its `applied_to`, and at every level that those are `within`.
- More trays never count as more ovens. A factor's `units_per_value` is the number of units that it's applied to, divided by its number of values, and its `error_df` is less than that number of units.
- A factor's verdict is `:one_unit_per_value` exactly when it has fewer than two units for each value. Otherwise it's `:no_error_df` exactly when its own stratum's `error_df` is 0. `flagged()` lists just those factors.
- The degrees of freedom add up to one less than the number of runs. The same goes for each level or crossing, counted with the larger units that it's in, so 4 ovens have 3, and their 12 trays bring that to 11. Those totals depend on the levels alone, so pooling never moves degrees of freedom between levels.
- A stratum's effects and error add up to its degrees of freedom.
- `plan.combinations()` has the combination of each factor's first value, and a start with that combination is never refused.
- A sheet that you asked to start with a combination has it in its first run. A start is refused unless it has one of each factor's values. `:wrong_value_count` is given only for a wrong count, and says how many are needed. `:unknown_value` names the first value that its factor doesn't have, and that factor.

These hold for every call of `Plan.new`.
- A design with more runs than `max_runs` never gets a plan. Nor does one whose fraction is below 1, or above 1 without a list.
- Adding a list, with no fraction, leaves the layout alone if the package's check finds that it already keeps your effects.
- Without a list, looking for a better layout never gets a design refused. The first layout that's found is replaced only by one that the search scores as better.
- A refusal with `:search_gave_up` names your `max_dead_ends`, or 10,000 by default. That the search for a list or a fraction really met that many isn't proved.

Two more rules are checked on every call, and the package would panic rather than break them.
- Each of `plan.combinations()` gets its stated number of runs, and no other combination gets any. Without a fraction, that's every combination. The check is proved to let no other sheet through.
- With a list, no effect that matters is confounded, or mixed up with another that matters. That check is itself only tested.

## What's only tested
No proof covers the statements below. Most are tested against a separate, plain analysis or search, on random designs that are small enough for it.
- Each stratum has the right effects and aliases, and so the right `error_df` and `pooled_df`. The `:no_error_df` flag relies on that.
- Every larger unit gets each of a factor's values equally often, and a fraction has one in n of the combinations.
- The run order and `setups()` are right, and so is the text of the report, the table and the CSV.
- A design is accepted when it should be. A refusal gives a true reason, and names the right entry.
- Blank and look-alike names and values are refused, and no others, so accepted values print differently.
- A small design gets the best layout, and the search's score matches the measure above.
- The shuffle reaches just the allowed arrangements, equally often, with a start or without. There are 2⁶⁴ seeds, so a design with more arrangements than that can't reach them all.
- Any of the plan's combinations can be a start. A start keeps the order of the units, and leaves alone a sheet that already has it.
- A seed gives the same sheet in every release.
- Planning and starts are quick, and the formula for memory is enough and within twice what's used. slow/memory.stet checks the formula, and is run by hand. The other figures for time and memory were only measured once.
