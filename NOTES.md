# Notes

## Rules that must always hold
They hold at any `noise_percent`. README.md defines their terms.

1. The pattern and the errors add back to every observed cell, within the reported residual.
2. A missing cell is never listed as a fault. Each fault belongs to exactly one incident, and an
   incident holds nothing but faults.
3. A reading is a fault exactly when it's further from the pattern than its cell's threshold. That
   follows the pattern and never the reading, so a wild reading can't excuse itself. At a percent of 0,
   it's `fault_threshold` in every cell.
4. A few glitches, however large, don't bend the pattern, move `fault_threshold` or inflate the noise
   estimate. `fault_threshold` is `fault_sigmas` times `noise`, unless the pattern's rounding needs more.
5. A large meter's ordinary scatter doesn't become a shape, or bend a small meter's pattern.
6. Exact zeros, in idle meters or at night, don't turn sound readings into faults.
7. Cleaning never changes a reading that isn't a fault, even one that's under the floor. It never makes
   up a load that's under the floor, in any row or column, trusted or not. A floor changes nothing but
   the cleaned values.
8. A row with too few clean cells is never trusted. Nor is a row or a column whose clean cells can't
   show one of the shapes.
9. A stuck meter is never trusted, and never changes another meter's answer or `fault_threshold`. A stuck
   or silent meter never changes the noise estimate.
10. A common load is never wiped in a trusted row and column, even if one of its cells is wrong or
    missing. It's common if at least one meter in five has it, and at least eight meters, in the same
    four or more adjacent columns. The owner has accepted the exceptions that README.md lists under
    [Where the search for common loads falls short](README.md#where-the-search-for-common-loads-falls-short).
11. The estimate is always in the range that the split accepts, and the same readings always give the
    same one.

## Other rules
The owner decided the first, and the rest are the package's own choices.
- The estimate takes no longer than about ten splits of the same readings.
- The noise level is taken to be at least a billionth of the typical reading, so that the solver's
  rounding isn't reported as faults. Zeros aren't typical, and nor are glitches: to raise the level, the
  pattern has to reach a tenth of the readings' size. A stated level above 0 is never raised if most of
  the huge readings are the very same number.
- The five noise levels that tell a stuck meter from an idle one don't follow `fault_sigmas`. So a
  stuck row's readings can be under the fault threshold. They're then kept, and the row is still marked.
- A broken row whose pattern could overflow gets a pattern of 0, so that the others are still cleaned.
- If the readings don't bear out any pattern, as in a single row or in random numbers, the rank is 0.
  Every reading beyond the threshold is then a fault.
- A wild value that every meter reports in a single column is a fault in each. With a `noise_percent`,
  a number has no say in the pattern if most of a column's readings are that very number, and are
  over ten times the readings beside them.
- Readings more than about a million times their row's usual size can't be part of the pattern.
- Besides a row's zeros and any number that fills a third of it, the estimate leaves out runs of one or
  two readings between those. They all do count if there's no pattern, or if they're nine tenths of the
  fleet's nonzero readings.
- A part of the estimate that's negligible, or only the solver's rounding, is given as 0.
- An empty matrix gives an empty answer.
