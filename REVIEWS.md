# Reviews

## 2027-01-09, at 850b877
I called the package from a program that isn't committed, on a few thousand fleets whose true loads I
knew: homes, solar, net export, chargers and offices, up to 100,000 rows or 35,040 columns. I varied
the noise, the percent, the units, the spread of sizes, the gaps and the glitches, and tried idle
crowds, repeated rows and columns, rounding, empty matrices and extreme floors. Nothing panicked, no
call took over 5 seconds, and I found no bug in the floor. Bugs 1 and 3 change sound readings in rows
and columns that are trusted. The others mark sound rows.

Rows and columns count from 0, and angles are in radians. The noise level is 0.02 and the options are
the defaults, unless a case says otherwise.
- **Houses** is 40 by 24, and reads (1 + r/10) × (1 + c/8). **Chargers** is Houses with 3 + 2 × (r mod 4)
  added in columns 1 to 5.
- **Offices(b)** is 200 by 24. Columns 8 to 17 read b^r × (2 + sin(c/2) + (r mod 5) × (c − 8)/10), and
  the others are exactly 0.
- **The wobble** is 0.02 × sin((24r + c)²), a stand-in for noise that's never over one level.

### Bugs, worst first
**1. Sound meters that read exactly 0 at night get wrong loads, in trusted rows and columns.**
- Input: Offices(1.03), with `round_to(2)` on every reading. Call `estimate_noise`, which rightly gives
  0.00288, and split with its two numbers. A stated level of 0.0029 fails too, and 0.003 works.
- Right answer: rank 2, no incident and no mark. Every meter is a mix of the same two shapes, ten
  columns wide, and no reading is over 0.005 from that, against a threshold of 0.014.
- It did: 956 false faults and **no marked row**. Six columns are marked, but 120 of the faults are in
  the others. At row 196, column 14, a sound 1068.84 is cleaned to 1164.39.
- It doesn't take rounding or a lucky level. Offices(1.035), with normal noise of 0.02 in columns 8 to
  17, failed in ten draws of ten: 954 to 1,195 false faults and 71 to 181 marked rows, with some false
  faults in trusted rows and columns each time. With that noise at night too, all ten were right.
- Exact data fails as well. Offices(1.03), unrounded and at a level of 0 as README.md advises, gets rank
  0, and all 200 rows are marked and cleaned to 0.

**2. The estimate is 0 and 0 for rounded readings, and a split with it wipes the fleet.**
- Input: 40 by 24, where columns 8 to 17 read 1.1^r × (1 + (r mod 5) × (c − 8)/10), with `round_to(2)`,
  and the others are 0. Call `estimate_noise`, and split with its numbers.
- Right answer: a noise near 0.003, at which the split has rank 2 and no incident. README.md says that
  rounding counts as noise, and NOTES.md that the estimate is a level that keeps the pattern.
- It did: 0 and 0. The split has rank 0, all 400 loads are faults, and all 40 rows are marked.

**3. The estimate is 0 and 0 for noisy hourly readings that are each given twice, as half hours.**
- Input: 100 by 24, reading (1 + r/50) × max(0, sin((c − 6)π/12)) plus the wobble. Repeat each column,
  to make 48. Call `estimate_noise`, and split with its numbers.
- Right answer: about 0.016, as it is before the columns are repeated. At 0.015 the split has rank 1
  and no incident. README.md's limits of the estimate don't cover this.
- It did: 0 and 0. The split then has rank 19 and 962 false faults. Of those, 154 are in trusted rows
  and columns, and are moved by up to 0.06. With normal noise of 0.02 in place of the wobble, ten draws
  of ten had 94 or more rows marked.

**4. A meter that's ten times larger than its neighbors has its sound peak wiped.**
- Input: Chargers, with row 7 multiplied by 10, and then the wobble added to every cell.
- Right answer: no incident and no mark, as without the wobble. Every meter has that peak. README.md
  only allows for losing one that's under four columns wide, or over ten times any other in a load
  that's mostly off. This is five wide, about seven times the next, and the load is never off.
- It did: columns 1 to 5 of row 7 are an incident, a sound 113.4 is cleaned to 43.1, and the row is marked.

**5. One glitch, in a column that the other meters missed, condemns every meter but its own.**
- Input: Houses, with column 10 missing in every row but row 20, which reads 65535 there.
- Right answer: column 10 is marked, and no sound row or other column is, as when that cell is missing
  too. One glitch mustn't bend the pattern (NOTES.md, rule 6).
- It did: no incident. The 39 sound rows and all 24 columns are marked, and row 20 is the only trusted
  row, with 65535 kept. Row 0 is filled with 21845 there, for a true 2.25.

### Known gaps that could hurt, for the owner to decide
README.md or NOTES.md allows each of these. Except in the last, no row or column was marked.
- **A few dropouts in a peak take the sound readings with them.** In Chargers, set columns 1 to 3 of row
  7 to 0. The sound 11.55 and 11.76 after them are cleaned to 0.42 and 0.64. One dropout is enough beside
  a gap: with column 1 at 0 and columns 3 to 5 missing, all five hours of about 11 come back under 1.
- **Meters that stick for part of the day are trusted.** In Houses, rows 0 to 2 at 65535 from column 1 on
  keep it, with no incident. So do four rows that freeze at their noon reading. At a `noise_percent` of
  15, one row at 65535 is enough, and its sound first reading of 1 is cleaned to 24,634.
- **A "no data" value that fills two columns is kept.** Houses with 65535 in columns 10 and 11 of every
  row has no incident. In one column, it's caught.
- **A rare load is wiped.** In Houses, add 7 to columns 1 to 4 of row 3: a real 8.6 is cleaned to 1.6.
  The 40 Chargers lose their whole peak that way among 400 small meters that have none.
- **A row that's wrong by a factor passes.** In Houses, rows that were all 0, doubled, negated or
  multiplied by 1000 have no incident.
- **A dropout to 0 is no fault at a `noise_percent` of 20.**
- **A sound reading under the floor is kept** (the open question in NOTES.md). Houses less 1.05, at a
  floor of 0, still has -0.05 at row 0, column 0, so billing would reject that day.
- **A stuck meter is cleaned to the floor all day.** At a floor of 0.5, billing gets 0.5 in every hour,
  unless the caller checks `untrustworthy_rows`.

## 2027-01-09, second review, at a66d761
I looked where the review above didn't, and didn't recheck its bugs. From a caller that isn't
committed, I tried several thousand fleets whose true loads I knew: fleets of 2 to 100 kinds of meter,
staggered peaks, readings every minute, gaps that follow a kind of meter or a cadence, one changed cell
at a time, catch-up readings, running totals, clipped or shifted rows, one large meter with faults of
its own, and steady crowds. Nothing panicked. The slowest calls were on a million cells with 100 shapes:
36 seconds to split and 128 to estimate, both rightly. Bugs 1 to 3 give wrong loads with **no row or
column marked**.

The conventions, Houses and the wobble are as above.

### Bugs, worst first
**1. One dropout in one meter wipes the sound peaks of nine others.**
- Input: Houses, with 7 added in columns 1 to 5 of every fourth row (0, 4, … 36). That has rank 2 and no
  incident. Now set row 0, column 1 to 0.
- Right answer: that cell is the only incident, as it is with 65535 there. A few glitches mustn't bend
  the pattern (NOTES.md, rule 6).
- It did: rank 1, and columns 1 to 5 of all ten rows are incidents, with 49 false faults. At row 4,
  column 1, a sound 8.575 is cleaned to 1.575. Nothing is marked.
- A 0 in any one of the peak's 50 cells wipes sound readings. So does one missing cell, at row 20,
  column 3. With normal noise of 0.02, ten draws of ten were right without the dropout, and wrong with it.

**2. A fleet that charges in four shifts loses all of its charging, and is trusted.**
- Input: Houses, with 7 added in the four columns of row r that start at 4 × (r mod 4). No cell is
  faulty or missing.
- Right answer: no incident, as with three shifts, or with these four in quarter hours. Every meter
  charges, and each shift has a quarter of the fleet. README.md says that a four-hour charging load was
  a shape when one meter in five had it, and only warns of peaks under four columns wide.
- It did: rank 1, and an incident in each of the 40 rows. The fleet's 8,023 is cleaned to 6,903. Nothing
  is marked. It's the same with 4,000 rows, with one of the shifts alone, and in ten noisy draws of ten.
- With chargers alone, which read 1 + r/10 in their shift and 0 otherwise, the rank is 0 and **the whole
  matrix is cleaned to 0, with every row and column trusted.**

**3. An hour that all the chargers missed is filled without their load, and is trusted.**
- Input: Houses, with 7 added in columns 1 to 8 of every fourth row. Column 3 is missing in just those
  ten rows, as README.md advises for an outage.
- Right answer: column 3 or those rows are marked. No reading shows that shape's height there, so the
  fill is a guess. A row that can't show a shape is marked for the same reason (NOTES.md, rule 9), and
  README.md doesn't warn that a column can hide one.
- It did: rank 2 and no mark. Row 0 is filled with 2.0 for a true 8.375, between readings of 8.25 and
  8.5. It fails with every fifth row too, so it isn't a matter of the tie at 75%.
- If row 20 sends a dropout of 0 there instead, it's no incident and is kept, and it sets the other nine
  meters' fills. Five of those are negative, down to -2.75 in row 0.

**4. In a small fleet with frequent readings, a peak that every meter has is wiped.**
- Input: 40 by 288, reading (1 + r/10) × (1 + c/96), with 3 + 2 × (r mod 4) added in columns 12 to 23.
  That's Chargers in five-minute readings, with a peak of one hour.
- Right answer: rank 2 and no incident, as for the same meters in a fleet of 100. The peak is twelve
  columns wide, all the meters have it, and none is over three times another's. README.md's limits on
  peaks don't cover it.
- It did: rank 1, and 468 false faults in 39 rows. At row 3, column 12, a sound 10.46 is cleaned to
  3.61. The twelve columns are marked, but no row is, so a caller who checks each meter's day misses it.
- Twenty meters with a reading each minute lose a two-hour peak the same way, 120 columns wide. Both
  failed in ten noisy draws of ten.

**5. A four-hour gap wipes the rest of a larger solar meter's day.**
- Input: 40 by 24, reading (1 + r/10) × max(0, sin((c − 6)π/12)), with row 39 multiplied by 5, and then
  the wobble added to every cell. Columns 10 to 13 of row 39 are missing.
- Right answer: no incident and no mark, as without the gap or without the wobble. There's one shape,
  the row has 20 sound readings of 24, and seven of them show its size.
- It did: all seven are faults. A sound 17.34 is cleaned to 0.54, noon is filled with 0.77 for a true
  24.5, and the row is marked.

### More gaps that could hurt, for the owner to decide
README.md or NOTES.md comes close to allowing each of these.
- **A steady majority costs the others a shape, even without `trust_steady_rows`.** README.md only warns
  of it with that option, but a steady load with noise isn't stuck. In 60 by 24 with the wobble, let
  every third row read (1 + (r mod 40)/10) × max(0, sin((c − 6)π/12)) × (1 + (r mod 5 − 2)(c − 12)/12), and
  the others 1 + (r mod 40)/10. There are 156 false faults, and 16 marked rows. Alone, those 20 have none.
- **A clipped peak is cleaned downward.** In Chargers, cap row 7 at 10. Its true 10.91 to 11.76 come
  back as 9.58 to 10.42, in a trusted row.
- **A very large meter's small faults aren't reported.** In Houses, multiply row 7 by 1000, add the
  wobble, and add 5 at its column 12. That's 50 thresholds, and there's no incident.
- **Where net load crosses 0, a false fault can change its sign.** In one draw of 1,000 exporting homes
  at 5%, a sound 2.88 between loads of 31 and -30 was cleaned to -1.15, in a trusted row.
