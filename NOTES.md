# Notes

## Open questions
SPEC.md is a short brief. These are the choices that its owner may want to make differently.

- **How few clean cells are too few?** Under 75% of the row, which the caller can change.
- **Does a run of faults continue across a missing cell?** No. An incident holds faults and nothing
  else, so a gap ends it. Nor does it continue into another row.
- **What is the cleaned matrix?** The readings, with the pattern in place of each faulty or missing
  one. The pattern by itself is returned too.

## Rules that must always hold
1. The pattern and the errors add back to every observed cell, within the reported residual.
2. A missing cell is never listed as a fault.
3. Each fault belongs to exactly one incident, and an incident holds nothing but faults.
4. A row with too few clean cells is marked as untrustworthy.
5. Cleaning never changes a reading that isn't a fault.
6. A few glitches, however large, don't bend the pattern.
