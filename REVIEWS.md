# Reviews

## 2027-01-09, at b32d92d
I found no wrong layout, table of degrees of freedom or flag, and no panic. There are two small bugs.

### What I tried
All of it went through a separate caller, which isn't committed.
- 33,000 designs of up to 20,000 runs, built from a known layout, with up to five nested or crossed levels, mixed numbers of values, lists and fractions. All were accepted. For most of the 17,000 smaller ones, I worked out the effects, error, pooling, aliases and setups from the sheet alone, with a start and without. All agreed.
- Over 400,000 other designs, many with no layout, and each with its factors in two orders. Leaving aside searches that gave up, the order never decided whether there was a plan. In those compared within the limits of rule 8, it never changed what the plan gave up.
- Starts on seven designs, three of them fractions, with 60,000 seeds each. They reached just the usual sheets with that start, about equally often, and kept a usual sheet that already had it.
- Textbook fractions, orthogonal arrays and sets of Latin squares; 2,000,000 runs; 300 levels; the ends of Int; and values with commas, quotes, line breaks and invisible characters.

### Bugs
1. **A sheet with a start can take 14 times as long as a usual one.**
   - Input: 4,096 ovens, with 488 trays within each. One factor with the values "0" to "4095" is applied to oven, with 488 runs for each. The start is `["4095"]`, and the seed is 1, 2 or 3.
   - Right answer: about the time of `randomize`. The ticket says "about as quickly as a usual one, however many combinations there are". README.md promises it too, and test/start_speed.stet allows three times as long.
   - What it did: `randomize` took 0.11 to 0.14 s, and `randomize_starting_with` took 1.6 to 1.7 s. Started at the last value in the same way, 1,024 ovens of 100 trays took 4 ms against 54 ms, and 65,536 ovens of 30 took 0.2 s against 2.5 s. The sheet isn't at fault, and the longest wait was 3 s.
2. **A value that's only a zero-width direction mark is accepted, and its runs have an empty cell.**
   - Input: two pots, and one factor on pot with the values U+200E and "a", with one run for each. U+200F and U+061C do the same. Such marks come along with text that's pasted from right-to-left documents.
   - Right answer: `:blank_value`, as for U+200B. NOTES.md says "Zero-width characters alone make a value blank".
   - What it did: it gave a plan, and `randomize(1).table()` has the line `1  1`, with no value.

### For the owner to decide
- **Should values that look the same on the printed sheet be refused?** Someone who works from it couldn't tell which to apply. "rye", and "rye" followed by U+200E, are accepted as two values, and `table()` prints exactly `rye` for both. "é" as one character and as two is accepted too. `table()` also prints a tab or a line break in a value as U+FFFD, though README.md says that values go on the sheet exactly as given. `csv()` keeps them.
- **Should a fraction be able to start with your usual settings?** This is the open question in NOTES.md. Half of three two-value factors on four pots refuses the start with each at its second value. There's a way round that README.md doesn't give: the combination of every factor's first value was in each fraction that I looked at, so list your usual settings first.
- **Is it acceptable that the search gives up on some standard large fractions?** 28 two-value factors on 1,024 pots, with every pair listed, fail with `:search_gave_up` in 2 s. I built a regular layout for them separately, so there is one.
- **Should `csv()` guard against formulas?** The value `=1+1` is written as it is, as NOTES.md says, so a spreadsheet may show 2 in its place.
