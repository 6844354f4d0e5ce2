# Notes

## Open questions
- **What is "its stated number of runs"?** The spec asks for a balanced layout, so a design states one number for all of its combinations. If the units don't give exactly that, it's refused, and nothing is rounded or left empty.
- **What is "true replication"?** A factor is flagged if each of its values goes to just one unit. It's also flagged if its level has no degrees of freedom left for error once every interaction is counted, as in a 2 × 2 trial on four ovens. Some analysts would assume those interactions away, so the two flags are different cases. A flagged design still gets a run sheet.
- **Are incomplete blocks balanced?** Four recipes on two trays an oven are refused. Such a factor is compared partly within ovens and partly between them, so it has no one level and no one count of error degrees of freedom. An interaction may be given up to a larger level, and is then reported there.

## Rules that must always hold
1. A factor never changes within a unit that it's applied to: one oven, one temperature.
2. Every treatment combination gets the number of runs that I stated.
3. The degrees of freedom add up to one less than the number of observations.
4. A factor without true replication is flagged. More trays never count as more ovens.
5. A factor is compared at its own level, and is never mixed up with a larger one: every oven gets each recipe equally often.
6. The shuffle moves only whole units, among those that share the same enclosing units, and each such arrangement is equally likely.
7. The same design and seed give the same run sheet.
