# Notes

## Open questions
- **What is "its stated number of runs"?** The spec asks for a balanced layout, so a design states one number for all of its combinations. If the units don't give exactly that, it's refused, and nothing is rounded or left empty.
- **What is "true replication"?** A factor is flagged if each of its values goes to just one unit. It's also flagged if its level has no degrees of freedom left for error once every interaction is counted, as in a 2 × 2 trial on four ovens. Some analysts would assume those interactions away, so the two flags are different cases. A flagged design still gets a run sheet.
- **Are incomplete blocks balanced?** Four recipes on two trays an oven are refused. Such a factor is compared partly within ovens and partly between them, so it has no one level and no one count of error degrees of freedom. An interaction may be given up to a larger level, and is then reported there.
- **May a better layout change the sheet that a seed gives?** Rule 7 is taken to hold across releases, so these two stay as they are:
  - The first layout that's found is kept. Factors of 2, 2, 2 and 4 values in four blocks of eight lose part of a two-factor interaction to blocks, and listed as 4, 2, 2, 2 they lose none. Rarely, the order also decides whether a factor is flagged for having no error.
  - With three hard-to-change factors, one can be split up for the sake of another that's split up anyway. With 2 days, 2 ovens in each and 3 judges that cross them, each with a hard factor, the 4 ovens are set 12 times and the 3 judges 6. The alternative is 4 and 12.
- **Should values be checked as names are?** A value may be blank, or differ from another only by a space, though a printed sheet doesn't show the difference. The alternative is to refuse those.

## Rules that must always hold
1. A factor never changes within a unit that it's applied to: one oven, one temperature.
2. Every treatment combination gets the number of runs that I stated.
3. The degrees of freedom add up to one less than the number of observations.
4. A factor without true replication is flagged. More trays never count as more ovens.
5. A factor is compared at its own level, and is never mixed up with a larger one: every oven gets each recipe equally often.
6. The shuffle moves only whole units, among those that share the same enclosing units, and each such arrangement is equally likely.
7. The same design and seed give the same run sheet.

## Other rules
- A level with a count of 1 is the same thing as the unit around it. It has no stratum, and a factor that's applied to it is replicated by that larger unit.
- Levels and factors share one set of names, which are compared exactly. None may be blank or "run order", the sheet's first heading.
- A factor needs at least two values, all different. A design may have no factors.
- Positions on a sheet count from 1 again in each enclosing unit, so there's a tray 1 in every oven.
- The sheet goes through the levels of hard-to-change factors first, starting with the factor that has the fewest units, or the first listed in a tie. That one is kept together, and so is each later one whose units lie inside those of all before it. `setups` shows what it costs the rest.
- A setup is counted for each visit to a unit, even if the unit before had the same value.
- An interaction that's split over several strata is listed in each, with its share.
- CSV cells are written exactly, with nothing added to stop a spreadsheet from reading one as a formula.
- The search fails with `:search_gave_up` after `max_dead_ends` dead ends, which is 10,000 unless the caller of `Plan.new` says otherwise.
