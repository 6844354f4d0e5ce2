# Notes

## Rules that must always hold
1. A factor never changes within a unit that it's applied to: one oven, one temperature.
2. Each combination that the plan says it runs gets the stated number of runs, and no other gets any. Without a fraction, the plan runs them all, and any plan runs the combination of each factor's first value.
3. The degrees of freedom add up to one less than the number of observations.
4. A factor without true replication is flagged. Pooling never moves degrees of freedom between levels, so more trays never count as more ovens.
5. A factor, or a listed interaction, is compared at its own level. It's never confounded with larger units, or mixed up with another effect that matters: every oven gets each recipe equally often.
6. The shuffle moves only whole units, among those that share the same enclosing units, and each such arrangement is equally likely, as far as 2⁶⁴ seeds allow.
7. A sheet with a start has that combination in its first run, and each arrangement that does is equally likely. If the seed's usual sheet already starts with it, the user gets that very sheet.
8. The same design and seed, with the same start or with none, give the same run sheet in every release. Adding a list keeps that sheet, if there's no fraction and its layout already keeps the listed effects.
9. Up to 64 combinations and 256 runs, and for a fraction with up to 64 runs drawn from up to 256 combinations, no regular layout that keeps the effects that matter is better than the plan's, by README.md's measure. The first layout that's found is kept unless another is strictly better, and no design is refused because a better one was looked for.
10. A design with more runs than `max_runs` never gets a plan.
11. The search may give up, but never says falsely that there's no layout.
12. No accepted value prints as an empty cell, and no two values of a factor print the same.

## Other rules
- A design with several faults is refused for the first of them. Its names are checked first, and then its levels, each factor in turn, the fraction, the list, the run count, and last whether it has a layout.
- A design may have no factors, but a factor needs at least two values.
- A flagged design still gets a run sheet.
- A level with a count of 1 is the same thing as the unit around it. It has no stratum, and a factor that's applied to it is replicated by that larger unit.
- Levels and factors share one set of names, and a reserved name is refused as already in use. Only names are reserved, so a value may be "error".
- `within`, `applied_to` and the list have to spell a name exactly. Naming a level again in `within` or `applied_to` changes nothing.
- Two names or values are encodings of the same letters if they're the same in Unicode's NFC, so the ohm sign is a capital omega. Spaces inside them aren't merged, so "r ye" and "r  ye" differ.
- A refusal names an entry of the list as it was written. The tables name an effect or an alias with its factors in the design's order.
- `max_dead_ends` is allowed afresh for each prime, and for each start of the list that's tried to find the entry at fault. Looking for a better layout uses none of them.
- An interaction that's split over several strata is listed in each, with its share.
- With a list, the report has an error line for every level, even one with no effects.
- Positions on a sheet count from 1 again in each enclosing unit, so there's a tray 1 in every oven.
- The sheet goes through the levels of hard-to-change factors first, starting with the factor that has the fewest units, or the first listed in a tie. That one is kept together, and so is each later one whose units lie inside those of all before it. So one may be split up for another that's split up anyway.
- A setup is counted for each visit to a unit, even if the unit before had the same value.
- A start with the wrong number of values is refused for that, whatever the values are.
