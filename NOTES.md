# Notes

## Rules that must always hold
1. The pattern and the errors add back to every observed cell, within the reported residual.
2. A missing cell is never listed as a fault.
3. Each fault belongs to exactly one incident, and an incident holds nothing but faults.
4. A row with too few clean cells is marked as untrustworthy.
5. Cleaning never changes a reading that isn't a fault, even one that's under the floor.
6. A few glitches, however large, don't bend the pattern.
7. Nor do they move `fault_threshold`, the part of the threshold that all cells share. It's
   `fault_sigmas` times `noise` unless the pattern's rounding needs more. Only the rows that aren't
   stuck count toward that.
8. A stuck meter is never trusted, and never changes another meter's answer.
9. A row whose clean cells can't show one of the shapes is never trusted.
10. A cell's threshold follows the pattern and never the reading, so a wild reading can't excuse
    itself. A reading is a fault exactly when it's further from the pattern than that.
11. A large meter's ordinary scatter doesn't become a shape, or bend a small meter's pattern.
12. All of these hold at any `noise_percent`. At 0, every cell's threshold is `fault_threshold`.
13. A stuck or silent meter never changes the noise estimate, and a few glitches, however large,
    don't inflate it.
14. The estimate is always in the range that the split accepts, and the same readings always give the
    same one.
15. Cleaning never makes up a load that's under the floor, in any row or column, trusted or not.
16. A floor changes nothing but the cleaned values.
17. Exact zeros, in idle meters or at night, don't turn sound readings into faults.
18. A common load is never wiped in a trusted row and column, even if one of its cells is wrong or
    missing. It's common if at least one meter in five has it, and at least eight meters, in the same
    four or more adjacent columns. README.md lists the fleets where the search for such loads falls
    short of this, and the owner has accepted those.
19. A column whose clean cells can't show one of the shapes is never trusted.

## Other rules
The owner has decided these:
- A shared fault that looks just like a common load is kept.
- A meter with one differing reading isn't stuck.
- Whether a row is stuck goes by `noise` alone, and not by `noise_percent`.
- A row counts toward the estimate only if it has at least 12 readings that aren't all the very same
  number, and the estimate needs 10 such rows.
- The estimate takes no longer than about ten splits of the same readings.
- A meter that reads 0 all day is idle, and is trusted.
- A dropout that many meters share can become a shape, even if only one meter in twenty has it.
  Callers pass known outages as missing.
- A very tall short peak, beyond about ten times any other meter's, can be a fault. So can a peak in a
  single column, which can't be told from a wild value that every meter reports.
- By default a row needs 75% of its cells clean.
- A missing cell ends an incident, and so does the end of a row.
- The cleaned matrix keeps the sound readings, and has the pattern only in the faulty and missing cells.
  Where the pattern is under the floor, those get exactly the floor.
- A sound reading that's under the floor is kept.
- A load that's rarer or shorter than rule 18's may be a fault.
- A meter that's merely far larger than the rest gets no column marked.
- There's no floor by default. It may be any finite number, and is checked after the other options and
  before the readings. The noise estimate takes none.

These are the package's own choices:
- The same input always gives the same answer, and no options but `trust_steady_rows` and
  `noise_percent` change the pattern.
- The noise level is taken to be at least a billionth of the typical reading, so that the solver's
  rounding isn't reported as faults. `fault_threshold` shows the level that was used. Zeros aren't
  typical, and nor are glitches: to raise the level, readings have to outnumber the square root of
  the number of readings, and the pattern has to reach a tenth of their size. A stuck row's readings
  aren't counted at all.
- A stated level above 0 is never raised if that many readings are of a size that it suits, or if most
  of the huge ones are the very same number.
- The five noise levels that tell a stuck meter from an idle one don't follow `fault_sigmas`. So a
  stuck row's readings can be under the fault threshold. They're then kept, and the row is still marked.
- A broken row whose pattern could overflow gets a pattern of 0, so that the others are still cleaned.
- If the readings don't bear out any pattern, as in a single row or in random numbers, the rank is 0
  and the pattern is 0. Every reading beyond the threshold is then a fault.
- A wild value that every meter reports in a single column is a fault in each. With a `noise_percent`,
  a number has no say in the pattern if most of a column's readings are that very number, and are
  over ten times the readings beside them.
- Readings more than about a million times their row's usual size can't be part of the pattern.
- The estimate leaves out a row's zeros, any number that fills a third of the row, and runs of one or
  two readings between those. They do count if there's no pattern, or if they're nine tenths of the
  fleet's nonzero readings.
- If the solver loses the pattern at the measured level, the estimate is a higher one that kept it.
- A part of the estimate that's negligible, or only the solver's rounding, is given as 0.
- An empty matrix gives an empty answer. A row with no readings is marked, and is filled with 0, or
  with the floor if that's higher.
