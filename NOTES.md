# Notes

## Open questions
SPEC.md is a short brief. These are the choices that its owner may want to make differently.

- **How few clean cells are too few?** Under 75% of the row, which the caller can change.
- **Does a run of faults continue across a missing cell?** No. An incident holds faults and nothing
  else, so a gap ends it. Nor does it continue into another row.
- **Is a fault that many meters share a fault?** Not always. Over several columns it's low-rank, so it
  can become part of the pattern.
- **Can a peak in a single column be a shape, if every other reading is 0?** Not if it's far above
  the noise. It can't be told from a wild value that every meter reports, so it's a fault in each.
- **What is the cleaned matrix?** The readings, with the pattern in place of each faulty or missing
  one. The pattern by itself is returned too.

## Rules that must always hold
1. The pattern and the errors add back to every observed cell, within the reported residual.
2. A missing cell is never listed as a fault.
3. Each fault belongs to exactly one incident, and an incident holds nothing but faults.
4. A row with too few clean cells is marked as untrustworthy.
5. Cleaning never changes a reading that isn't a fault.
6. A few glitches, however large, don't bend the pattern.
7. Nor do they move the fault threshold, which is `fault_sigmas` times the noise level unless the
   pattern's rounding needs more.

## Other rules
- The same input always gives the same answer, and the options don't change the pattern.
- The noise level is taken to be at least a billionth of the typical reading, so that the solver's
  rounding isn't reported as faults. `fault_threshold` shows the level that was used. Zeros aren't
  typical, and nor are glitches: to raise the level, readings have to outnumber the square root of
  the number of readings, and the pattern has to reach a tenth of their size.
- If the readings don't bear out any pattern, as in a single row or in random numbers, the rank is 0
  and the pattern is 0. Every reading beyond the threshold is then a fault.
- A wild value that every meter reports in a single column is a fault in each.
- Readings more than about a million times their row's usual size can't be part of the pattern.
- An empty matrix gives an empty answer. A row with no readings is filled with 0, and marked.
