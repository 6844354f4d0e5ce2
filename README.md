# nestrand

A Stet package that randomizes treatments over nested and crossed units. You say how the units fit together and which level receives each factor. It builds a balanced layout, shuffles it only in ways that respect that structure, and returns a run sheet, the degrees of freedom at each level, and a flag on any factor without true replication.

Add it to a program with `stet add path/to/this/folder lab/nestrand`.

```stet
import lab/nestrand { Design, Factor, Level, Plan }

fn main() {
  plan = Plan.new(Design {
    levels: [
      Level { name: "oven", count: 4 },
      Level { name: "tray", count: 3, within: ["oven"] },
    ],
    factors: [
      Factor { name: "temperature", values: ["180", "220"], applied_to: ["oven"] },
      Factor { name: "recipe", values: ["rye", "spelt", "wheat"], applied_to: ["tray"] },
    ],
    runs_per_combination: 2,
  })

  for weak in plan.flagged() { Log.line("{weak.factor} has no true replication") }
  Console.print(plan.report())
  Console.print(plan.randomize(2027).table())  // Draw a fresh seed for each experiment, and keep it.
}
```
```text
source                  units  df
oven                        4   3
  temperature                   1
  error                         2
tray                       12   8
  recipe                        2
  temperature × recipe          2
  error                         4
total                          11

factor       replicated by  units per value  error df
temperature  oven                         2         2
recipe       tray                         4         4

run order  oven  tray  temperature  recipe
        1     1     1  220          rye
        2     1     2  220          spelt
        3     1     3  220          wheat
        4     2     1  220          rye
…
```
Six trays are baked at each temperature, but only two ovens are, so temperature is tested on 2 degrees of freedom. With two ovens in all, it would be flagged.

demo/main.stet is this trial as a command. Build it with `stet build demo/main.stet -o tmp/demo`, and run `tmp/demo 2 2027` to see the flag.

## Describing a design
A level's `count` is per enclosing unit. Levels cross unless one is `within` the other, and a level comes after those that it's within.

| Design | Levels | Factors are applied to |
|-|-|-|
| Randomized blocks | block; plot within block | plot |
| Split plot | oven; tray within oven | oven, and tray |
| Strip plot | block; row within block; column within block | row, and column |
| Latin square | row; column | `["row", "column"]` |
| Subsampling | tank; fish within tank | tank |

Names, and each factor's values, are compared as they look. Invisible characters (Unicode's default ignorable ones) are left out, any white space character counts as a plain space, those at the ends are dropped, and an accented letter is the same however it's encoded. One with nothing left is refused as blank. Two that come out the same, or that `table()` prints the same, are refused with a reason that shows the difference, as in `"rye" and "rye<U+200E>"`.
- No level or factor can be called "run order", "error" or "total", which the sheet and the report use.
- Letters that merely resemble each other are accepted, such as Latin "a" and Cyrillic "а", so those are yours to watch for. So are characters that Unicode doesn't list as invisible but that may show as nothing, such as the blank Braille pattern.
- What's accepted is exact in `runs` and in `csv()`. `table()` and `report()` print � (U+FFFD) for a tab, a line break (two for CR LF), any other control character, and a direction override, embedding or isolate. They leave out the direction marks U+200E, U+200F and U+061C.

An oven that's set afresh each day is `within` day. If it crosses day, it keeps one temperature throughout, and more days don't replicate that.

The sheet goes through the levels in the order listed. Where levels cross, give a factor `is_hard_to_change: true` to keep each of its units' runs together. Hard factors whose units cross can't all have that, so check `setups()`.

| Call | What it gives |
|-|-|
| `Plan.new(design)` | A plan, or a `Problem` that says why there isn't one |
| `plan.strata` | For each level or crossing, its `df`, `effects`, `error_df` and `pooled_df`. Each effect has its `aliases` |
| `plan.replication` | For each factor, its `stratum`, `units_per_value`, `error_df`, `pooled_df` and `verdict` |
| `plan.flagged()` | Those whose verdict is `:one_unit_per_value` or `:no_error_df` |
| `plan.combinations()` | The combinations that are run, whatever the seed |
| `plan.setups()` | How many times each factor has to be set |
| `plan.report()` | The tables above |
| `plan.randomize(seed)` | A `RunSheet`, with `runs` as data, and `table()` and `csv()` as text |
| `plan.randomize_starting_with(seed, start)` | A `RunSheet` whose first run has that combination, or a `StartProblem` |

## Starting with a combination that you choose
If you begin with your usual settings, a faulty oven or scale shows up in the first run. Give one value for each factor, in the design's order. For the baking trial above:

```stet
Console.print(plan.randomize_starting_with(2027, ["180", "wheat"]).table())
```
```text
run order  oven  tray  temperature  recipe
        1     1     1  180          wheat
        2     1     2  180          spelt
        3     1     3  180          rye
        4     2     1  220          rye
…
```
- The rest is left to chance. Each of the plan's sheets that starts with your combination is equally likely, and the units are in their usual order. If the seed's usual sheet already starts with it, you get that sheet.
- Keep the start with the seed, since it takes both to get the sheet again. It takes at most three times as long as a usual one, whichever levels the factors are applied to.
- A start with too few or too many values is refused with `:wrong_value_count`. The first value that its factor doesn't have, spelled exactly, is named by `:unknown_value`.
- In a fraction, the start has to be one of `plan.combinations()`. Any other is refused with `:not_in_fraction`. Every plan runs the combination of each factor's first value, so **list your usual settings first** in `values`.

## The interactions that matter, and fractions
List the `interactions` that matter, and the others go to error. Main effects always matter, so an empty list means those alone, and an entry also lists the interactions within it. With a list, a `fraction` of n runs one in n of the combinations.

```stet
fn two_values(name: Str, level: Str) -> Factor {
  Factor { name, values: ["low", "high"], applied_to: [level] }
}

fn screening() -> Plan {
  Plan.new(Design {
    levels: [
      Level { name: "oven", count: 4 },
      Level { name: "tray", count: 4, within: ["oven"] },
    ],
    factors: [
      two_values("heat", "oven"),
      two_values("steam", "oven"),
      two_values("salt", "tray"),
      two_values("yeast", "tray"),
      two_values("water", "tray"),
      two_values("fat", "tray"),
    ],
    runs_per_combination: 1,
    interactions: [["heat", "yeast"]],
    fraction: 4,  // Run 16 of the 64 combinations.
  })
}
```
```text
source          units  df  pooled
oven                4   3
  heat                  1
  steam                 1
  error                 1       1
tray               16  12
  salt                  1
  yeast                 1
  water                 1
  fat                   1
  heat × yeast          1
  error                 7       7
total                  15

factor  replicated by  units per value  error df  pooled
heat    oven                         2         1       1
…

effect        aliases
heat          none
…
heat × yeast  steam × salt
```
- Each effect that matters keeps all its degrees of freedom at its own level, and is independent of every other. If no regular layout allows that, `:cannot_keep` names the first entry that can't be kept with those before it. If a fraction can't keep even the main effects, the reason is `:no_fraction`.
- If two effects that matter have more combinations between them than the fraction runs, there's no layout. That's seen at once, so the refusal only takes as long as searching the main effects and the entries before the one at fault. If that search gives up, so does `Plan.new`, since it can't tell which entry to name.
- **Pooled** degrees of freedom are the part of an error that compares different combinations. They assume that the unlisted interactions are zero, and they count in deciding whether a factor is flagged.
- An effect's **aliases** are the unlisted two-factor interactions that it's wholly or partly mixed up with. Here, what looks like heat × yeast could be steam × salt.
- Adding a list doesn't change your sheets, if there's no fraction and their layout already keeps your effects.

## What it can lay out
It builds factorials in which every main effect is estimated wholly at its own level.
- A factor's number of values has to divide the count of the level that it's applied to, or of each level in a crossing. So there are no incomplete blocks for a single factor.
- If a unit is too small for every combination, some interactions are confounded with larger units. Without a list, the tables mark them so.
- Of two layouts that keep your effects, the better has fewer degrees of freedom of three-factor interactions that are constant over the whole sheet, or in a tie fewer of four-factor ones, and so on. If that ties, it has fewer aliases in all. After that, or if there's no fraction, it confounds fewer degrees of freedom in two-factor interactions, listed or not, or in a tie fewer in three-factor ones, and so on.
  - **Up to 64 combinations and 256 runs, and for a fraction with up to 64 runs drawn from up to 256 combinations,** the plan is as good as the best regular layout, however you order things. The combinations are counted before the fraction is taken, and the runs include repeats. Finding the plan, or that there's none, takes up to a second or two. The order can still decide which of several equally good layouts you get.
  - Beyond those limits, the search spares the simplest interactions first, but doesn't compare every layout, or count aliases. If the report gives up something that you need, list it, or try the factors in another order.
  - There, a list that barely fits or barely doesn't can make the search fail with `:search_gave_up`, after 10,000 dead ends. That takes under a second with 128 runs, and 17 seconds with 4,096 runs and 60 factors. It never says falsely that there's no layout. To change that limit, write `Plan.new(design, max_dead_ends: n)`.
  - **We know of two kinds of design that can keep you waiting for minutes.** Both have a list, even an empty one. One has over 10,000 runs or so, and effects that barely fit or barely don't, as when two have just as many combinations as are run. Each dead end costs more with more runs. Five factors and three pairs took 10 seconds to give up on 16,384 runs, and had no answer after eight minutes on 131,072. A lower `max_dead_ends` cuts that short. The other is a fraction of dozens of factors in a million runs or so. To name an entry, either is searched again for each halving of its list.
  - The time for a fraction goes by its runs and factors, and not by what it leaves out. 72 factors in 1,024 runs take under a tenth of a second, and 82 in a million runs take a minute. A fraction has to fit in an Int, so the largest for factors of two values is 2⁶².
  - Error isn't part of that measure. An interaction that's kept at a factor's own level takes its degrees of freedom from the error there, so check `flagged()`.
- Layouts are regular, which means that they come from modular arithmetic. Some crossed designs only have irregular ones, and fail with `:no_layout`. Two examples are a pair of two-value factors on the cells of a 6 × 6 square, and a Graeco-Latin square of size 10.
- A sheet is held in memory, so a design of more than 2,000,000 runs is refused with `:over_max_runs`. To raise or lower that limit, write `Plan.new(design, max_runs: n)`. That doesn't count factors, so work out what a large one needs, as below.

## Memory and time
This much memory is enough for a plan, one sheet and its CSV. The combinations are those that are run, which is the runs divided by `runs_per_combination`.

```text
bytes = 20,000,000 + runs × (100 + 20 × levels + 60 × factors) + combinations × (400 + 130 × factors)
```

Allow roughly one to five seconds for each GB of that, and up to ten for a fraction. These were measured with the values "low" and "high", on plots within blocks:

| Factors | Runs | Combinations | Formula | Used | Time |
|-|-|-|-|-|-|
| 2 | 1,998,848 | 4 | 0.54 GB | 0.35 GB | 0.7 s |
| 15 | 1,998,848 | 32,768 | 2.2 GB | 1.7 GB | 7 s |
| 20 | 1,048,576 | 1,048,576 | 4.6 GB | 4.1 GB | 11 s |
| 70 | 131,072 | 131,072 | 1.8 GB | 1.3 GB | 7 s |
| 82 | 1,048,576 | 1,048,576 | 17 GB | 11 GB | 90 s |

- If names or values are longer than 16 bytes, add three times their length to the 60 and to the 130.
- For `table()`, double the part that goes by runs, and add 70 bytes a run for each level.
- Planning a fraction can take up to 1,000 bytes for each combination, and 100 more for each doubling of `fraction`. That's freed before a sheet is made, so it only counts if it's more than the formula, as it is with a few factors of hundreds of values.
- Each of `plan.strata` takes some 500 bytes more, which only matters where over a dozen levels cross.
- Dead ends take time of their own, as described above. So do a few large crossed designs, such as six seconds for a Graeco-Latin square of size 512.

## What's proved and what's tested
Proved, for every plan or sheet that's returned, in terms of the design as you wrote it:
- Every unit is on the sheet exactly once, and nothing else is. The sheet has your levels' and factors' names, in your order.
- One oven, one temperature. Two runs have the same value of a factor if they have the same position at the levels in its `applied_to`, and at every level that those are `within`.
- More trays never count as more ovens. A factor's `units_per_value` is the number of units that it's applied to, divided by its number of values, and its `error_df` is less than that number of units.
- A factor's verdict is `:one_unit_per_value` exactly when it has fewer than two units for each value. Otherwise it's `:no_error_df` exactly when its own stratum's `error_df` is 0. `flagged()` lists just those factors.
- The degrees of freedom add up to one less than the number of runs. The same goes for each level or crossing, counted with the larger units that it's in. So 4 ovens have 3, and their 12 trays bring that to 11.
- Pooling never moves degrees of freedom between levels. Those totals depend on the levels alone, whatever the list or fraction.
- A stratum's effects and error add up to its degrees of freedom.
- `plan.combinations()` has the combination of each factor's first value, whatever the fraction.

Which effects fall in a stratum is only tested. So the exact `error_df` and `pooled_df` are only tested too, and the `:no_error_df` flag relies on that `error_df`.

Proved of `Plan.new`, and of the searches that it calls:
- A design with more runs than `max_runs` never gets a plan. Nor does one whose fraction is below 1, or above 1 without a list.
- Adding a list, with no fraction, leaves the layout alone if it already keeps your effects. Telling whether it keeps them is only tested.
- Without a list, looking for a better layout never gets a design refused. The first layout that's found is replaced only by one that the search scores as better. That its score matches "better" under "What it can lay out" is only tested.
- A refusal with `:search_gave_up` names your `max_dead_ends`, or 10,000 by default. That the search for a list or a fraction really met that many dead ends isn't proved.

Proved of a start:
- A sheet that you asked to start with a combination has it in its first run.
- A start is refused unless it has one of each factor's values. `:wrong_value_count` is given only for a wrong count, and says how many are needed. `:unknown_value` names the first value that its factor doesn't have, and that factor. A start with each factor's first value is never refused. That the same goes for the plan's other combinations is only tested.

Checked on every call:
- Each of `plan.combinations()` gets its stated number of runs, and no other combination gets any. Without a fraction, that's every combination. The check is proved to let no other sheet through, and `randomize` or `randomize_starting_with` would panic rather than return one.
- With a list, no effect that matters is confounded with larger units, or mixed up with another that matters. `Plan.new` would panic rather than use a layout that fails this check, which is itself only tested.

Only tested:
- The effects in each stratum, their aliases, what's pooled, that a fraction has one in n of the combinations, that every larger unit gets each of a factor's values equally often, the run order, `setups()`, and the sheet as a table or CSV. They're compared with a plain analysis of the finished sheet, on random designs with factors of up to 12 values. The tables are compared with textbook ones, and `report()` with examples.
- That a design is accepted when it should be, since no proof says that any is. Each refusal of a random design has to give a true reason, and `:no_layout` is compared with trying every regular layout. On small designs, of 8 to 27 runs with factors of up to nine values, refusals are compared with trying every assignment. Designs of up to 256 runs that are built from a known layout, with factors of two or three values, have to be accepted without a dead end.
- That a list or a fraction is refused only when it has no layout, and for the right entry. Small ones are compared with a separate search of every regular layout. The search for large ones is run on small ones too, where it has to agree on whether there's a layout, and on fractions of up to 128 runs that are built from a known one. Random fractions of up to 2,048 runs that are too small for two of their effects have to be refused for the right entry, with no dead end of their own.
- That blank and look-alike names and values are refused, and no others, and that accepted values print differently. That's tried on random mixes of invisible, spacing, accented and control characters. Every invisible or white space character is also tried by itself in a value.
- That a small design gets the best layout. What its plan gives up is compared with a separate search of every regular layout, on random designs with their factors in two orders. So are random lists of up to 64 runs, and fractions of up to 36 runs from 128 combinations. Larger fractions are compared with textbook ones.
- That planning is quick. It's timed against writing a sheet, on every way to nest or cross three levels with 32,768 runs, on the slowest designs of 256 runs and fractions of 64 runs that we know of, and on a fraction of 2⁶².
- That the formula for memory is enough, and within twice what's used. slow/memory.stet measures that on eleven large designs, and is run by hand. The notes below the formula, and the times, were only measured once.
- That the shuffle reaches just the allowed arrangements, equally often. That's counted for every way to nest or cross three levels of two, and for ten other designs. With four levels, two runs move together only if they're in the same unit. There are 2⁶⁴ seeds, so a design with more arrangements than that can't reach them all.
- That a start reaches just the arrangements that have it first, equally often. That's counted for every start of the same small designs. On random designs, a start keeps the order of the units, and leaves a sheet alone if it already has that start. It's timed against a usual sheet, with 65,536 combinations, with two million runs, and with factors on each of three levels, however those nest or cross.
- That a seed gives the same sheet in every release. The sheets of over 700 designs are pinned, and over 200 with a start.
