# Reviews

## 2027-01-08, at 0b8e03e

I ran the built program on:

- **Skipping.** In 300 drawn runs on the example, the results equaled those of files without the rows, and
  changing a skipped row's numbers changed nothing. I also tried odd names, and ids that look like names.
- **Files.** Each separator, byte-order marks, line ends, quotes, doubled columns and rows, shuffled rows,
  odd numbers and times, control characters, cut files, pipes, and `--points` through links to an input.
- **Turbines with a known truth.** About 70 layouts of the first campaign, with noise, dips and a rig that
  misses its places, and 21 mixes of drift, references, local gains and duties.
- **Size.** Two campaigns of 100,000 readings with a duty took 9 seconds.

I found four bugs, none of them in skipping, and no panic. Below, unless it says otherwise, the columns are
`n,q,e`, the hill is `e = 93 - 0.004*(n-100)^2 - 0.001*(q-200)^2`, and the formulas are:

    speed = n
    flow = q
    efficiency = e
    uncertainty = 0.08
    calibration = 0.12

### 1. Two wobbly sweeps make an unchanged turbine better, with no caution

**Input.** The first campaign is a flow sweep and a speed sweep that cross at the best point. Each reading
is within 0.07 of the hill. Its 17 rows are:

    99.9,160,91.4    99.8,170,92.06   100.5,180,92.63  99.6,190,92.87  100.4,200,93.06
    100.4,210,92.84  100.5,220,92.57  99.9,230,92.15   99.8,240,91.4
    80,200.3,91.34   85,200.9,92.16   90,199.7,92.55   95,200.6,92.92
    105,199.4,92.85  110,199.2,92.6   115,199.5,92.07  120,199.6,91.41

The later one is exactly on the hill, at speeds 92, 96, 104 and 108 by flows 184, 192, 208 and 216.

**Right answer.** No point better or worse, no region, and the caution for a sparse campaign. That's rule 5,
and NOTES.md's "Two sweeps are too sparse even if they wobble."

**The program** calls 6 of the 16 better, by up to +0.565 ± 0.204, reports a region above the offset, and
doesn't give that caution. With a later grid of 9 by 9 over the same ranges, and one duty point at
(108, 216), the weighted average is +0.540 ± 0.210, better.

I picked that input as the worst of 1,500 draws. These rates are from 10,000 unpicked runs each, with no
`calibration`, and normal errors with deviations of 0.04 in efficiency and 0.3% in the earlier places:

| First campaign | False verdicts | Runs with a false region | Runs without the caution |
|-|-|-|-|
| That cross, with 40 later points inside it | 2.4% | 5.5% | 59% |
| Speeds 95 and 105 by 9 flows, with 24 later points between | 8.1% | 0.1% | 92.5% |

### 2. A gain at one wandering reference point becomes the overall offset

**Input.** The first campaign is on the hill, at speeds 80 to 120 in steps of 5 by flows 160 to 240 in steps
of 10. The later one has eight unchanged points, at speeds 85 and 115 by flows 170, 190, 210 and 230.
Before, between and after them come nine readings with the `reference` BEP, each 0.6 above the hill, at:

    100,200  100.3,200.6  99.7,199.4  99.7,200.6  100.3,199.4  100,200.6  100,199.4  100.3,200  99.7,200

**Right answer.** An offset of 0, and one region above it, at BEP. By rule 4, a change at one point of nine
doesn't become the offset. The program gives that answer if the repeats miss by 0.03% and not 0.3%.

**The program** gives an offset of +0.600 ± 0.218, better, "Shared by 9 of 17 operating points", and reports
the eight unchanged points as two regions below it. The repeats are beyond the 0.5% of the range that
NOTES.md gives for one operating point. But they're labeled as one, they're well within the 2% that a
repeat may miss by, and the same run takes them as one for drift.

### 3. Nothing is compared between three closely measured sweeps that wobble

**Input.** The first campaign is on the hill, at each whole flow q from 160 to 240, and at the speeds
`s + 0.2*sin(2*q)`, to two decimals, for s = 80, 100 and 120. The later one is 1 above the hill, at speeds
85, 95, 105 and 115 by flows 175, 195, 205 and 225.

**Right answer.** 16 better, and an offset of +1.000, as without the wobble or with `--max-gap 2`. Rule 7
finds a change between three or more ordinary sweeps. README.md's limit is for one dense patch, and these
sweeps are even.

**The program** leaves out 108 triangles as gaps, and says so. All 16 points are not comparable, and the
offset is unknown. Repeats do the same: with three sweeps of 15 points, run five times with a deviation of
0.3% in the places, nothing was compared in 99 of 100 runs. With two sweeps of 41 points and 0.2%, it was
96 of 100, though NOTES.md includes the space between two sweeps.

### 4. An exactly straight sweep gets no caution

**Input.** Both campaigns have speed 100, and flows 160 to 240 in steps of 10. The later is 1 above the hill.

**Right answer.** The report ends with the caution for points along one curve. README.md promises it for a
single sweep, "whichever way it runs or bends".

**The program** gives no such caution. It advises moving all nine points inside a region of 0 triangles.

### For the owner to decide

These look deliberate, or follow from CSV, but each could hurt a user.

- **Should a straight sweep be compared at its own points?** In bug 4 all nine are not comparable, as
  NOTES.md says. Change the middle speed to 100.01 in both files, and all nine are better.
- **A ditto mark swallows rows.** With a lone `"` in a `note` column on lines 3 and 16, a later file of 16
  rows gives "Later points: 3", with no warning. The lines between count as one quoted cell.
- **A file that's cut inside its last number is accepted.** A last efficiency of 89.8 that was cut to 8 made
  the average at a duty point beside it -42.536 ± 24.806, worse.
- **One name can skip more than was meant.** `--skip-after "line 2"` skips both the row on line 2 and one
  with that id. With the ids `1`, `5` and `1,5`, the name `1,5` skips the first two and keeps the third. The
  ticket asks for both, and the report lists the rows.
- **Two limits that are already settled give large false changes.** A dip between two earlier flows gave a
  region of -1.886 ± 0.121, with no caution. Two sweeps on a hill that bends 25 times as sharply across them
  gave 16 of 16 points better, with the caution.
