# Reviews

## 2027-01-08, at 0b8e03e

I ran the built program on:

- **Skipping.** In 300 drawn runs on the example, the results equaled those of files without the rows, and
  changing a skipped row's numbers changed nothing. I also tried odd names, and ids that look like names.
- **Files.** Each separator, byte-order marks, line ends, quotes, doubled columns and rows, shuffled rows,
  odd numbers and times, control characters, cut files, pipes, and `--points` through links to an input.
- **Turbines with a known truth.** About 70 layouts of the first campaign, with noise, dips and a rig that
  misses its places, and 21 mixes of drift, references, local gains and duties.
- **Size.** Two campaigns of 100,000 readings with a duty took 9 seconds.

I found four bugs, none of them in skipping, and no panic. Below, unless it says otherwise, the columns are
`n,q,e`, the hill is `e = 93 - 0.004*(n-100)^2 - 0.001*(q-200)^2`, and the formulas are:

    speed = n
    flow = q
    efficiency = e
    uncertainty = 0.08
    calibration = 0.12

### 1. Two wobbly sweeps make an unchanged turbine better, with no caution

**Input.** The first campaign is a flow sweep and a speed sweep that cross at the best point. Each reading
is within 0.07 of the hill. Its 17 rows are:

    99.9,160,91.4    99.8,170,92.06   100.5,180,92.63  99.6,190,92.87  100.4,200,93.06
    100.4,210,92.84  100.5,220,92.57  99.9,230,92.15   99.8,240,91.4
    80,200.3,91.34   85,200.9,92.16   90,199.7,92.55   95,200.6,92.92
    105,199.4,92.85  110,199.2,92.6   115,199.5,92.07  120,199.6,91.41

The later one is exactly on the hill, at speeds 92, 96, 104 and 108 by flows 184, 192, 208 and 216.

**Right answer.** No point better or worse, no region, and the caution for a sparse campaign. That's rule 5,
and NOTES.md's "Two sweeps are too sparse even if they wobble."

**The program** calls 6 of the 16 better, by up to +0.565 ± 0.204, reports a region above the offset, and
doesn't give that caution. With a later grid of 9 by 9 over the same ranges, and one duty point at
(108, 216), the weighted average is +0.540 ± 0.210, better.

I picked that input as the worst of 1,500 draws. These rates are from 10,000 unpicked runs each, with no
`calibration`, and normal errors with deviations of 0.04 in efficiency and 0.3% in the earlier places:

| First campaign | False verdicts | Runs with a false region | Runs without the caution |
|-|-|-|-|
| That cross, with 40 later points inside it | 2.4% | 5.5% | 59% |
| Speeds 95 and 105 by 9 flows, with 24 later points between | 8.1% | 0.1% | 92.5% |

### 2. A gain at one wandering reference point becomes the overall offset

**Input.** The first campaign is on the hill, at speeds 80 to 120 in steps of 5 by flows 160 to 240 in steps
of 10. The later one has eight unchanged points, at speeds 85 and 115 by flows 170, 190, 210 and 230.
Before, between and after them come nine readings with the `reference` BEP, each 0.6 above the hill, at:

    100,200  100.3,200.6  99.7,199.4  99.7,200.6  100.3,199.4  100,200.6  100,199.4  100.3,200  99.7,200

**Right answer.** An offset of 0, and one region above it, at BEP. By rule 4, a change at one point of nine
doesn't become the offset. The program gives that answer if the repeats miss by 0.03% and not 0.3%.

**The program** gives an offset of +0.600 ± 0.218, better, "Shared by 9 of 17 operating points", and reports
the eight unchanged points as two regions below it. The repeats are beyond the 0.5% of the range that
NOTES.md gives for one operating point. But they're labeled as one, they're well within the 2% that a
repeat may miss by, and the same run takes them as one for drift.

### 3. Nothing is compared between three closely measured sweeps that wobble

**Input.** The first campaign is on the hill, at each whole flow q from 160 to 240, and at the speeds
`s + 0.2*sin(2*q)`, to two decimals, for s = 80, 100 and 120. The later one is 1 above the hill, at speeds
85, 95, 105 and 115 by flows 175, 195, 205 and 225.

**Right answer.** 16 better, and an offset of +1.000, as without the wobble or with `--max-gap 2`. Rule 7
finds a change between three or more ordinary sweeps. README.md's limit is for one dense patch, and these
sweeps are even.

**The program** leaves out 108 triangles as gaps, and says so. All 16 points are not comparable, and the
offset is unknown. Repeats do the same: with three sweeps of 15 points, run five times with a deviation of
0.3% in the places, nothing was compared in 99 of 100 runs. With two sweeps of 41 points and 0.2%, it was
96 of 100, though NOTES.md includes the space between two sweeps.

### 4. An exactly straight sweep gets no caution

**Input.** Both campaigns have speed 100, and flows 160 to 240 in steps of 10. The later is 1 above the hill.

**Right answer.** The report ends with the caution for points along one curve. README.md promises it for a
single sweep, "whichever way it runs or bends".

**The program** gives no such caution. It advises moving all nine points inside a region of 0 triangles.

### For the owner to decide

These look deliberate, or follow from CSV, but each could hurt a user.

- **Should a straight sweep be compared at its own points?** In bug 4 all nine are not comparable, as
  NOTES.md says. Change the middle speed to 100.01 in both files, and all nine are better.
- **A ditto mark swallows rows.** With a lone `"` in a `note` column on lines 3 and 16, a later file of 16
  rows gives "Later points: 3", with no warning. The lines between count as one quoted cell.
- **A file that's cut inside its last number is accepted.** A last efficiency of 89.8 that was cut to 8 made
  the average at a duty point beside it -42.536 ± 24.806, worse.
- **One name can skip more than was meant.** `--skip-after "line 2"` skips both the row on line 2 and one
  with that id. With the ids `1`, `5` and `1,5`, the name `1,5` skips the first two and keeps the third. The
  ticket asks for both, and the report lists the rows.
- **Two limits that are already settled give large false changes.** A dip between two earlier flows gave a
  region of -1.886 ± 0.121, with no caution. Two sweeps on a hill that bends 25 times as sharply across them
  gave 16 of 16 points better, with the caution.

## 2027-01-08, second review, at dbfe060

The code is the same as above. I ran the built program where that review didn't:

- **Hills that aren't parabolas.** Eight hills by 20 layouts of the first campaign, with and without wobble,
  and 6,000 drawn local gains over coarse meshes.
- **Repeats and regions.** Points measured two to six times, in either campaign, and seven later layouts.
- **Drift** with a warm-up, a step, a pause, and references logged in bursts.
- **Formulas and options.** About 30 odd formula files, 17 ways to write a time, odd values of `--max-gap`,
  and `--points` onto a file that's read from standard input. No input was overwritten.
- **Extremes and size.** 20,000 drawn runs with extreme numbers gave no panic and no NaN. A mesh of 39,601
  nodes with 100,000 later points took 11 seconds, a duty of 525,600 points 3, and 10,000 names to skip 1.

I found five more bugs, numbered on from those above. The columns, the hill and the formulas are as above,
unless it says otherwise. *The grid* is speeds 80 to 120 in steps of 5, each with flows 160 to 240 in steps
of 10, in that order. *The skewed hill* is `e = 93 - 0.004*(n-100)^2 - 160*(200/q - 1)^2`. It's smooth, has no
dip, and falls faster toward part load.

### 5. A gain at 2 of 14 points becomes the overall offset, if most of the others have a wide ±

**Input.** On the skewed hill, the first campaign is three sweeps: the grid's rows at flows 160, 200 and 240.
The later one has:

- nine unchanged points, at speeds 90, 100 and 110 by flows 170, 180 and 190;
- three unchanged points, at speeds 90, 95 and 100 and flow 200;
- two points that are 1.2 higher, at speeds 115 and 120 and flow 200.

**Right answer.** An offset that isn't called better, and no region. By rule 4, a change at a minority of
the points doesn't become the offset. The gain is also a minority of the five points that need no
interpolation, and at six times its ±, it isn't one of README.md's small changes.

**The program** rightly counts 2 better and 12 indistinguishable. But it gives an offset of +1.195 ± 0.196,
better, "Shared by 11 of 14 operating points", and reports the three points whose difference is exactly 0 as
a region 1.195 below it. With normal errors of 0.04, the offset got a verdict in 964 of 1,000 runs.

I chose that gain to show it, and a gain of 1 does it in 671. In the 6,000 drawn runs, with gains at up to
40% of the later points, the offset got a verdict in 77.

### 6. Three points that are each measured three times make an unchanged turbine better and worse

**Input.** The hill has a dip: subtract `1.5*exp(-((q-185)/14)^2)`. The first campaign is flows 160, 200 and
240, run at speed 100, then at 99.7, and then at 100.3. Each flow has its own `reference` label. The later
one is exactly on that hill, at speed 100 and flows 165 to 235 in steps of 5.

**Right answer.** Nothing better or worse, and the caution for a thin campaign, as when all the speeds are
100. That's rule 8, for both a handful of points and one sweep. README.md's limit is a wobble of a tenth of
the spacing, and this is about a fiftieth.

**The program** calls 3 of the 15 better and 5 worse, reports two regions, one with a peak of -1.103 ± 0.320,
and gives no caution for a thin or sparse campaign. With normal errors of 0.04 in efficiency and 0.3% in the
places, 1,000 runs gave 28% false verdicts, and a false region in 66% of runs. With each point measured
twice, that was 12% and 26%. Five points in a cross, each measured three times, gave 20% and 39% in 300 runs.

### 7. Three sweeps in a U make an unchanged turbine better by 1.6

**Input.** Both campaigns are exactly on the skewed hill. The first is the grid's 25 rows that have speed 80,
speed 120 or flow 160. The later one is speeds 90 to 110 in steps of 5, by flows 180 to 220 in steps of 10.

**Right answer.** Nothing better or worse, by rule 5. The two flow sweeps show the hill's bend at nine points
each, and the third shows it across them. Without that third sweep, all 25 are indistinguishable.

**The program** calls 15 of the 25 better, and gives an offset of +1.631 ± 1.157, better, "Shared by 25 of 25
operating points", with no caution for a sparse campaign. With the errors of bug 6, 1,000 runs gave 25% false
verdicts, and a verdict on the offset in 38% of runs.

The order of the rows matters too, though there's no drift. With the third sweep's seven inner rows last, the
offset is +2.298 ± 2.360, indistinguishable.

### 8. Measuring each later point twice pulls the offset toward zero

**Input.** There's no `calibration`. The first campaign is the grid, on the hill. The later one has each of
those points twice, 0.35 and 0.45 above it. The duty is speeds 95, 100 and 105 by flows 190, 200 and 210,
with equal weights.

**Right answer.** An offset of +0.400, which is each pair's mean and its median, and by rule 4 nothing beyond
the offset.

**The program** gives +0.350 ± 0.013, and "Beyond the offset: +0.050 ± 0.044, above". That line is the same
with `calibration`. A loss is shrunk likewise, to -0.350. These are 1,000 runs each of a uniform gain of 0.4,
with normal errors of 0.04, where README.md's trials allow 5%:

| Readings of each later point | Offsets that miss 0.4 by over their ± | False "Beyond the offset" |
|-|-|-|
| 1 | 3.3% | 2.5% |
| 2 | 87% | 10.5% |
| 3 | 0.6% | 0.5% |
| 4 | 30% | 1.2% |

### 9. A slanted band of gain is a region only if it slants one way

**Input.** Both campaigns are the grid, on the hill. In the later one, the nine points with `q = 2*n` are 1
higher.

**Right answer.** One region of nine points. The program gives that for the mirror image, `q = 400 - 2*n`,
whose points are just as close to each other.

**The program** says "Regions of local change: none". It calls all nine better, at +1.000 ± 0.204, and says of
each that "its neighbors don't confirm it".

### More for the owner to decide

- **Should a time column that isn't recognized get a caution?** One called `time [h]` is ignored, and the
  report doesn't say that it took the rows as evenly spaced. I ran the grid at 0.1 hours a reading, with a
  pause of 16 hours halfway, a reference first and last, and a steady drift of 0.025 an hour. That gave a
  false region of 18 points, and none with the header `time`.
- **Drift that isn't steady passes for a change,** and README.md's limits don't say so. With those two
  references, a step of 0.6 halfway gave 9 better, 12 worse and three regions. With ten references and no
  `calibration`, a warm-up of 0.6 gave the offset a verdict in all of 500 runs.
- **References that are logged in bursts make the drift too certain.** With ten readings first and ten
  last, where each ten share one error, and no `calibration`, an unchanged turbine's offset got a verdict
  in 48% of 500 runs. With one reading at each end, it was 5%.
- **Is the inside of a ring of sweeps measured?** With only the grid's 32 outermost points, no triangle is
  a gap. On the hill `85 + 8*exp(-((n-100)/15)^2 - ((q-200)/30)^2)`, bug 7's 25 later places were all better
  though unchanged, with an offset of +2.598 ± 1.479 and no caution for a sparse campaign.
- **A correction below the formula that it's meant for can pass unnoticed.** `after.e = e - 0.5` below
  `efficiency = e` is refused as unused. If `uncertainty = 0.001*e` follows, it's accepted, and changes no
  efficiency, as NOTES.md says.
