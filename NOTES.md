# Notes

## Open questions
- **What if two effects have too many combinations for the fraction, but the search gives up on the entries before them?** The refusal has to name the first entry at fault, which isn't known then, so the reason is `:search_gave_up`. Raising the limit may find that entry, but can't give a plan.
- **Should a value be refused if it shows as nothing, though Unicode doesn't list it as invisible?** The blank Braille pattern, U+2800, is one. It's accepted, since only default ignorable characters and white space are left out.

## Rules that must always hold
1. A factor never changes within a unit that it's applied to: one oven, one temperature.
2. Each combination that the plan says it runs gets the number of runs that I stated, and no other gets any. Without a fraction, it runs them all.
3. The degrees of freedom add up to one less than the number of observations.
4. A factor without true replication is flagged. Pooling never moves degrees of freedom between levels, so more trays never count as more ovens.
5. A factor is compared at its own level, and is never mixed up with a larger one: every oven gets each recipe equally often.
6. The shuffle moves only whole units, among those that share the same enclosing units, and each such arrangement is equally likely, as far as 2⁶⁴ seeds allow. With a start, that goes for each one that starts with it.
7. The same design and seed, with the same start or with none, give the same run sheet in every release. Adding a list keeps that sheet, if there's no fraction and its layout already keeps my effects.
8. Up to 64 combinations and 256 runs, and for a fraction with up to 64 runs drawn from up to 256 combinations, no regular layout that keeps my effects is better than my plan. The runs include repeats. Error is no part of that measure.
9. The first layout that's found is kept unless another is strictly better, and no design is refused because a better one was looked for.
10. A design with more runs than `max_runs` never gets a plan.
11. An effect that matters is never confounded with larger units, or mixed up with another that matters.
12. The search may give up, but never says falsely that there's no layout.
13. A sheet that I asked to start with a combination has it in its first run. If the seed's usual sheet already starts with it, I get that very sheet.
14. No accepted value prints as an empty cell, and no two values of a factor print the same.
15. Every plan runs the combination of each factor's first value.

## Other rules
- A design states one run count for all of its combinations. If the units don't give exactly that, it's refused, and nothing is rounded or left empty.
- A factor is flagged if each of its values goes to just one unit. A factor with no error degrees of freedom is flagged too, as its own case, and pooled ones count as error. A flagged design still gets a run sheet.
- Incomplete blocks, such as four recipes on two trays an oven, are refused. So are designs with only irregular layouts.
- A level with a count of 1 is the same thing as the unit around it. It has no stratum, and a factor that's applied to it is replicated by that larger unit.
- Levels and factors share one set of names with "run order", "error" and "total", so one of those is refused as already in use. `within`, `applied_to` and the list have to spell a name exactly.
- A factor needs at least two values.
- Two names or values are encodings of the same letters if they're the same in Unicode's NFC, so the ohm sign is a capital omega. Spaces inside them aren't merged, so "r ye" and "r  ye" differ. What the table prints is compared as it looks too.
- A design may have no factors.
- A refusal names an entry of the list as it was written. The tables name an effect or an alias with its factors in the design's order.
- Past the limits of rule 8, the search gives up if it can't tell which entry is the first that can't be kept, even when it knows that the whole list can't be.
- Without a list, nothing is pooled and no effect has an alias. With one, the report has an error line for every level, even one with no effects.
- Positions on a sheet count from 1 again in each enclosing unit, so there's a tray 1 in every oven.
- The sheet goes through the levels of hard-to-change factors first, starting with the factor that has the fewest units, or the first listed in a tie. That one is kept together, and so is each later one whose units lie inside those of all before it. `setups` shows what it costs the rest. That goes for three hard factors too, though one may then be split up for another that's split up anyway.
- A start with the wrong number of values is refused for that, whatever the values are.
- A setup is counted for each visit to a unit, even if the unit before had the same value.
- An interaction that's split over several strata is listed in each, with its share.
- CSV cells are written exactly, with nothing added to stop a spreadsheet from reading one as a formula.
- The search fails with `:search_gave_up` after `max_dead_ends` dead ends, which is 10,000 unless the caller of `Plan.new` says otherwise. That's for each prime, and for each start of the list that's tried to find the entry at fault. Looking for a better layout uses none of them.
