# Reviews

## 2027-01-09, at b32d92d
I found no wrong layout, table of degrees of freedom or flag, and no panic. There are two small bugs.

### What I tried
All of it went through a separate caller, which isn't committed.
- 33,000 designs of up to 20,000 runs, built from a known layout, with up to five nested or crossed levels, mixed numbers of values, lists and fractions. All were accepted. For most of the 17,000 smaller ones, I worked out the effects, error, pooling, aliases and setups from the sheet alone, with a start and without. All agreed.
- Over 400,000 other designs, many with no layout, and each with its factors in two orders. Leaving aside searches that gave up, the order never decided whether there was a plan. In those compared within the limits of rule 8, it never changed what the plan gave up.
- Starts on seven designs, three of them fractions, with 60,000 seeds each. They reached just the usual sheets with that start, about equally often, and kept a usual sheet that already had it.
- Textbook fractions, orthogonal arrays and sets of Latin squares; 2,000,000 runs; 300 levels; the ends of Int; and values with commas, quotes, line breaks and invisible characters.

### Bugs
1. **A sheet with a start can take 14 times as long as a usual one.**
   - Input: 4,096 ovens, with 488 trays within each. One factor with the values "0" to "4095" is applied to oven, with 488 runs for each. The start is `["4095"]`, and the seed is 1, 2 or 3.
   - Right answer: about the time of `randomize`. The ticket says "about as quickly as a usual one, however many combinations there are". README.md promises it too, and test/start_speed.stet allows three times as long.
   - What it did: `randomize` took 0.11 to 0.14 s, and `randomize_starting_with` took 1.6 to 1.7 s. Started at the last value in the same way, 1,024 ovens of 100 trays took 4 ms against 54 ms, and 65,536 ovens of 30 took 0.2 s against 2.5 s. The sheet isn't at fault, and the longest wait was 3 s.
2. **A value that's only a zero-width direction mark is accepted, and its runs have an empty cell.**
   - Input: two pots, and one factor on pot with the values U+200E and "a", with one run for each. U+200F and U+061C do the same. Such marks come along with text that's pasted from right-to-left documents.
   - Right answer: `:blank_value`, as for U+200B. NOTES.md says "Zero-width characters alone make a value blank".
   - What it did: it gave a plan, and `randomize(1).table()` has the line `1  1`, with no value.

### For the owner to decide
- **Should values that look the same on the printed sheet be refused?** Someone who works from it couldn't tell which to apply. "rye", and "rye" followed by U+200E, are accepted as two values, and `table()` prints exactly `rye` for both. "é" as one character and as two is accepted too. `table()` also prints a tab or a line break in a value as U+FFFD, though README.md says that values go on the sheet exactly as given. `csv()` keeps them.
- **Should a fraction be able to start with your usual settings?** This is the open question in NOTES.md. Half of three two-value factors on four pots refuses the start with each at its second value. There's a way round that README.md doesn't give: the combination of every factor's first value was in each fraction that I looked at, so list your usual settings first.
- **Is it acceptable that the search gives up on some standard large fractions?** 28 two-value factors on 1,024 pots, with every pair listed, fail with `:search_gave_up` in 2 s. I built a regular layout for them separately, so there is one.
- **Should `csv()` guard against formulas?** The value `=1+1` is written as it is, as NOTES.md says, so a spreadsheet may show 2 in its place.

## 2027-01-09, a second review, at dda9cc6
I found no wrong layout, false refusal or panic. There are two bugs, both in what a large design costs. The code hasn't changed since the review above, so its bugs and questions still stand.

### What I tried
I looked where that review didn't, through separate callers that aren't committed.
- Whether a plan is the best, up to the limits of rule 8. On 10,900 designs with factors of 2, 4 or 8 values, a separate random search never beat what the plan's own sheet gives up, and never found a layout for one that was refused. Where a refusal named an entry, the list had a plan up to that entry.
- 60,000 designs built from a known layout, each with as many pairs and triples listed as that layout could keep. None was told that it has no layout.
- The time to plan. The slowest of 33,000 designs at or near the limits of rule 8 took 0.6 s. I timed 74,000 more, most of them past those limits, with up to 131,072 runs and 128 values (bug 1), and Latin squares and cubes of up to 2,000,000 runs.
- The time and memory of sheets with many factors (bug 2).
- Hard-to-change factors and levels with a count of 1, on 8,000 designs. Marking a factor as hard changed only the run order, and `setups()` matched the sheet.
- Seeds that are consecutive, negative, multiples of 2³² or clock times; zero, negative and huge values of `max_runs` and `max_dead_ends`; and adding the package to a new program, as README.md says.

### Bugs
1. **With blocks, a fraction that can't keep its one listed interaction takes minutes to be refused.**
   - Input: 5 blocks, with 3,125 plots within each. A, B, C and D have 125, 25, 5 and 25 values, and are applied to plots. The fraction is 25, each combination that's run gets one run, and the list is A × D.
   - Right answer: `:cannot_keep` for A × D, within seconds. B has to be independent of A, D and A × D, which takes 125 × 25 × 25 = 78,125 runs, and there are 15,625. The same factors and list on 15,625 pots with no blocks get that refusal in 9 ms, and the blocks with an empty list get a plan in 6 ms. The longest wait that README.md gives for a search that gives up is 17 seconds.
   - What it did: it hadn't answered after nine minutes, when I stopped it.
   - A smaller input that does finish: 3 blocks of 2,187 plots, A, B and C with 9, 27 and 81 values on plots, a fraction of 3, one run each, and A × B listed. The right refusal came after 53 s, against 7 ms on 6,561 pots. I saw waits like these only with thousands of runs.
2. **A sheet with many factors takes much more memory and time than README.md says.**
   - Input: factors with the values "low" and "high", with no list, and then `randomize(1).csv()`. One design has 15 of them on 61 blocks of 32,768 plots, with 61 runs for each combination. Another has 20 on one block of 1,048,576 plots, with one run for each.
   - Right answer: README.md says "Two million runs take one to four seconds, and 0.6 to 2 GB with their CSV", with no word about factors. A user would size a machine, or set `max_runs`, by that.
   - What it did: the first took 3 GB and 7 s. The second has half as many runs, and took 4 GB and 9 s. With two factors, two million runs took 0.9 GB and 1.2 s. README.md's own example of 82 factors in a million runs took over 10 GB in `randomize`, with no CSV. So a design that the default `max_runs` allows can need more memory than an 8 GB machine has.

### For the owner to decide
- **Should a plan say when it may not be the best?** Past the limits of rule 8, the order of the factors can decide whether main effects are mixed up with pairs. Take 4 blocks of 16 plots, with one factor of two values and four of four on plots, a fraction of 8, one run each, and an empty list. With the two-value factor first, three main effects have an alias. With it last, none has. README.md warns of this, and the aliases are reported truly, but nothing in the report says that another order might avoid them. Just past the limits, my search beat 956 of 2,218 plans, and for 25 of them it freed the main effects of all aliases.
- **Is it acceptable that the search gives up on small fractions too?** The review above asks this of 1,024 runs. It gave up on 827 of my 60,000 designs that have a layout, some with only 32 runs. One of those got its plan in 0.1 s with a `max_dead_ends` of 100,000. It also gives up where there's plainly no layout: two factors of 16 values on 8 blocks of 16 plots, with a fraction of 2, one run each and an empty list. There, "no layout was found within max_dead_ends" invites the user to raise a limit that can't lead to a plan.
- **Should "error" and "total" be refused as names, as "run order" is?** A factor called "error" is accepted, and `report()` then has two lines called `error` under its level, of which the first is the factor's. A level called "total" likewise gives two `total` lines. `plan.strata` isn't affected.
