# hilldiff

hilldiff tells a laboratory whether a modification changed a model turbine's efficiency, and where. You
give it two test campaigns, one from before the modification and one from after, which needn't have been run
at the same speeds and flows. It separates a change that's the same everywhere from local ones, and only
calls a difference a change if it's beyond its uncertainty.

Start with [a first run](#a-first-run) and [the inputs](#the-inputs). Before you plan a campaign, look up
[the limits](#limits). The page ends with [what's proved and what's tested](#whats-proved-and-whats-tested),
and [where the code is](#where-the-code-is).

## A first run

The folder example/ has two campaigns on a made-up turbine, and the formulas that turn their columns into
speed, flow and efficiency. Run this from the top of the project:

    stet build
    tmp/main example/francis.formulas example/before.csv example/after.csv

The report opens with what was read, and goes on like this:

    Overall offset: +0.399 ± 0.186, better
      Shared by 71 of 91 operating points
      Uncertainty: measurement 0.016, drift 0.041, interpolation 0.063, calibration 0.170

    Later points: 121
      better             100
      worse                1
      indistinguishable    0
      not comparable      20

    Regions of local change: 1
      1. 19 points above the offset, by +0.520 on average and +0.930 ± 0.168 at the peak
         Speed 0.14772 to 0.18279, flow 0.16573 to 0.20588
         With the offset included: 19 better
         Points: A63, A64, A74, A75, A76, A77, A78, A86, A87, A88, A89, A90, A91, A98, A99 and 4 more

    Worth measuring again: 21
      point    speed      flow      difference  why
      A31    0.18280   0.12585  -0.453 ± 0.217  stands out, but its neighbors don't confirm it
      A12    0.21764  0.096593                  outside the measured region: move inside it

Differences are after minus before, in percentage points, and each ± is an uncertainty at 95%.

- **The offset** is the difference that most operating points share. An *operating point* is one speed and
  flow, which may have been read several times. This turbine gained about 0.4 overall.
- **Each later point,** which is a row of the later campaign, gets one verdict. It's better or worse if its
  whole difference, with the offset in it, is beyond its ±. It's not comparable if it's outside the
  *measured region*, the area that the first campaign covers.
- **A region of local change** is a group of neighboring points that are all above the offset, or all below
  it. This turbine gained about 0.5 more at low speed and high flow.
- **The points worth measuring again** come with a reason each, the most pressing first.
- **Cautions** come last, if there are any. They say what the campaigns couldn't show.

## The inputs

The command takes three files: the formulas, the first campaign and the later one.

**The formulas** are lines of `name = formula`, as in [the example](example/francis.formulas).

| Name | Meaning |
|-|-|
| `speed`, `flow` | The rescaled operating point, such as n_ED and Q_ED |
| `efficiency` | In percent |
| `uncertainty` | The random uncertainty of one reading, in percentage points at 95% |
| `calibration` | Optional: the uncertainty that all of a campaign's readings share, likewise. If rows differ, it's their largest |

A formula can use columns, earlier names, `pi`, `+ - * / ^`, and `sqrt abs ln log10 exp min max`.
Put quotes around a column such as `"Q [l/s]"`. A line such as `after.D = 0.351` is for one campaign
only, and so is one with `before.`. A `#` starts a comment. If a campaign's formulas use the constant
`pi`, a file with a column of that name is refused.

**The campaigns** are UTF-8 CSV files with a header, and a row for each *reading*. The example's begin
like this:

    id,time,n,Q,H,T,temp,reference
    B1,2026-09-14 08:00,336.57,0.205259,12.0476,639.994,14.4,BEP
    B2,2026-09-14 08:04,270.36,0.141379,11.9869,507.378,15.0,

With semicolons or tabs, they may have decimal commas. Three optional columns have a meaning of their own:

| Column | Meaning |
|-|-|
| `id` | The point's name in the output |
| `time` | A number, `2026-11-03 09:15` or `03.11.2026 09:15`. Without it, rows are evenly spaced |
| `reference` | A label that the repeats of one reference point share. It's blank on other rows |

A *reference point* is one that you come back to during a campaign, and its readings are its *repeats*. The
turbine doesn't change between them, so they show how the rig *drifts* over time, and that's corrected.

## Options and exit codes

- `--duty FILE` also compares the campaigns [where the plant runs](#the-plants-duty).
- `--skip-before NAMES` and `--skip-after NAMES` [leave out bad readings](#skipping-a-bad-reading).
- `--points FILE` also writes every later point to a CSV file, with its verdict, its region and any
  reason to measure it again. The report's lists of points in a region or worth measuring again stop
  at 15.
- `--max-gap FRACTION` sets the widest gap that's interpolated across. It's the longest side that a triangle
  of [the mesh](#the-method) may have, as a fraction of the first campaign's range. `--max-gap 2` keeps the
  whole convex hull. With `--duty`, it applies to the later campaign's mesh too, by that one's own range.

The command exits with 0 after a report, 1 for a mistake in an input, 2 for a wrong command line or a file
that can't be read, and 3 if the output can't be written.

## The plant's duty

A modification is judged where the plant runs, and a gain in the offset can be a loss there. Those points
are its *duty*. List them in a CSV file, with a campaign's rules for separators, decimal commas and blank rows:

    id,speed,flow,weight
    part load,0.178,0.135,1500
    best point,0.178,0.155,3000
    full load,0.170,0.190,2500

The columns may be in any order and capitals, `id` is optional, and others are ignored. Speed and flow
are already rescaled. Weights are in any unit, such as hours, and count as shares of their sum. None may
be negative, and one has to be above zero.

    tmp/main example/francis.formulas example/before.csv example/after.csv --duty example/duty.csv

That adds this to the report, with a row for every duty point:

    Weighted average efficiency: +0.716 ± 0.314, better
      Before 92.465, after 93.181
      Uncertainty: measurement 0.068, drift 0.062, interpolation 0.248, calibration 0.170
      Beyond the offset: +0.317 ± 0.275, above

    Duty points: 3
      point         speed     flow  weight  before   after      difference  verdict
      part load   0.17800  0.13500   21.4%  92.557  92.878  +0.322 ± 0.781  indistinguishable
      best point  0.17800  0.15500   42.9%  92.947  93.393  +0.445 ± 0.226  better
      full load   0.17000  0.19000   35.7%  91.831  93.110  +1.278 ± 0.264  better

- **A campaign covers a duty point** if a later point there would be compared, were that campaign the
  first. Where both do, each part of the ± is the root sum of squares of theirs. It's wide at part load
  above, because the later campaign has an odd reading nearby.
- **The average** is only given if both cover every point whose weight is above zero, however small.
- **Only measurement averages out,** and in each campaign only between duty points that rest mainly on
  different operating points. The other parts of the ± are weighted means.
- **Beyond the offset** is the average's difference minus the offset, and its ± leaves out calibration.
  The line is omitted if the offset has no verdict.

[A duty has limits of its own.](#with-a-duty)

## Skipping a bad reading

One bad reading can spoil a run. To leave it out without editing its file, name it in `--skip-before` for
the first campaign, or in `--skip-after` for the later one. The odd reading near part load above is A31:

    tmp/main example/francis.formulas example/before.csv example/after.csv --duty example/duty.csv \
      --skip-after A31

The report then says so, and the average's ± falls from 0.314:

    After: 120 readings, corrected for a drift of -0.289 ± 0.077 from 11 reference readings
      Skipped: A31

    Weighted average efficiency: +0.718 ± 0.219, better

- **Names** are a list with commas, as in `--skip-before "B17,line 40"`, and giving an option twice adds to
  it. A name stands for every row with exactly that id. `line 40` also stands for the row on that line,
  which is the way to name one whose id has a comma.
- **A skipped reading has no part** in drift, scatter, calibration, the meshes, the offset, regions or the
  duty. The other rows keep their line numbers and their places in time.
- **A skipped later reading counts as not comparable,** in the report and in `--points`, since every later
  point is counted once. So the report above still has 121 later points.
- **The run is refused** if a name is empty or matches no row, if a skipped row isn't a valid reading, or
  if a whole campaign is skipped.

## The method

Efficiency over speed and flow forms a *hill*. Most campaigns measure it in *sweeps*, which are rows of
points along one line or curve, such as the speeds at one guide vane opening. A rig *wobbles*, which is to
say that it misses the speeds and flows that it was set to by a little.

1. Each campaign is corrected back to its start, by a straight line through its reference readings.
   That takes a reference point whose readings span at least a tenth of the campaign's time. Otherwise
   nothing is corrected, and the report gives a caution.
2. Readings within 0.5% of the first campaign's range are one operating point. In the first campaign,
   each operating point becomes a *node*, at the mean place of its readings. The nodes are joined into a
   *mesh* of Delaunay triangles, without those that span a gap, and that's the measured region.
3. A later point is compared with its triangle, corrected for the curvature of the hill. The combined
   uncertainty is the root sum of squares of measurement, drift, calibration and interpolation.
   Interpolation's part is that correction, plus an allowance where the earlier readings nearby don't
   follow one smooth curve, as at a dip, a hump or an odd reading. It's zero at a node.
4. The offset is the weighted mean of the operating points that agree with their median difference.
   Each counts once, however often it was read.
5. If the offset is beyond its ±, calibration apart, it's taken again without any *precise minority*, since a
   point with a wide ± agrees with almost any offset. For that, the points that share it are counted off from
   the narrowest ± until they're over half of all, and those that are over 2.5 times as precise as the last
   are left out. This goes by measurement and interpolation, and those points still count in "Shared by".
6. A region is three or more neighboring readings that differ from the offset, on the same side and
   beyond their uncertainty. Calibration has no part in that, since it moves all points alike. If they
   rest mainly on only a few earlier points, one also has to exceed twice its measurement uncertainty.

[NOTES.md](NOTES.md) has the finer rules.

## Limits

The safest first campaign is three or more sweeps side by side, with three or more points across any dip that
you expect. In each campaign, repeat a reference point from start to end. For anything else, look here:

| If your test plan has | The risk is | See |
|-|-|-|
| Under six points, or one sweep | Nothing between the points is compared | [A thin campaign](#a-thin-campaign) |
| Two sweeps, a U or a ring | A wide ±, or a false change inside | [A sparse campaign](#a-sparse-campaign) |
| A narrow dip or hump | A false change there | [Dips and humps](#dips-and-humps) |
| A dense patch, or later points on the rim | Points aren't comparable | [Gaps and the rim](#gaps-and-the-rim) |
| A coarse mesh, or uneven uncertainties | The offset is hidden | [A precise minority](#a-precise-minority) |
| A small or narrow change to find | It's missed, or joins the offset | [Small changes](#small-changes) |
| Points that are read several times | A hidden gain, or a shifted offset | [Several readings of a point](#several-readings-of-a-point) |
| A warm-up, a pause or a step in the rig | Drift passes for a change | [Drift and the files](#drift-and-the-files) |
| A duty | The same limits, in both campaigns | [With a duty](#with-a-duty) |

### A thin campaign

The first campaign is *thin* if it has **fewer than six set points**, or if they all lie **along one curve**,
as a single sweep does, whichever way it runs or bends. Then a later point is only compared if it's exactly at
an earlier reading or a node, and the report ends with a caution.

A *set point* is a speed and flow that the rig was set to, and is wider than an operating point, though the
caution uses that word. Readings are of one set point if they have the same `reference`, or are within 1.8% of
the largest speed and flow from the slowest of them. In a small campaign, they have to be within a tenth of
its longer range too.

- Three to five points exactly in line have no measured region, so nothing is compared, not even at their own
  readings. The same goes for such set points whose readings stray enough to make six or more nodes.
- An exactly straight sweep of six or more points has none either, and gets no caution.
- Readings without a label can count as several set points if the rig misses by well over 0.3%. Points or
  sweeps that really are under 1.8% apart can count as one.
- One sweep can pass for scattered points if it wobbles by over about a tenth of its spacing, or has a
  point or two beside it. It's then interpolated, and a dip or a hump can give false verdicts.
- Two staggered sweeps can pass for one if they're much closer than their own points. Six scattered
  points pass for one curve about two times in five.
- A sweep that turns a sharp corner counts as two sweeps.

### A sparse campaign

Two sweeps can't show how the hill bends from one to the other. A point between them is still compared,
but its ± allows for a bend four times as sharp as the sweeps show, and the report cautions that the
campaign is too *sparse*.

A campaign is two sweeps if its points are within 0.5% of two lines, in root mean square, as a fraction of the
largest speed and flow. That allows for a wobble of about 0.3%. Any triangle that reaches right across the
campaign gets the same ± and caution, as inside three sweeps in a U. It does if one of its sides has no
earlier point beyond either end, by over a tenth of its length.

- This ± can be many percentage points, so a real change there goes unseen. A sweep through the middle
  mends that.
- The inside of a U is compared, and its ± holds on a smooth hill. A dip through it can exceed the 5% of false
  findings that's otherwise allowed: some Us then give up to 10% false verdicts, and a false region in up to a
  fifth of runs.
- A hill that bends over four times as sharply across two sweeps as along them can give a false change.
- Sweeps that bend, or that wobble by a tenth of the distance between them, can go without the caution and the
  wider ±. A third sweep that's very near another, or a single extra point, may not count.
- The inside of a ring of sweeps counts as measured, though a hump or a dip there can pass for a change.

### Dips and humps

A dip or a hump is allowed for if the first campaign shows it at three or more successive points.
**A narrower one can fall between the earlier points, and then an unchanged turbine can be called
better or worse there, or be given a region.** The data can't settle that. The same goes for:

- a slanted dip that's wide enough along each sweep, but moves by about its whole width from one
  sweep to the next;
- a dip that passes through a hole among scattered earlier points, if the hole is wider than the dip;
- a dip that spans the whole range in three to five points, and looks there just like a parabola;
- a dip that runs through the inside of a U, or of a bent sweep.

Where you expect such a feature, measure the first campaign more closely, or measure its points again in the
later one.

### Gaps and the rim

- If about three quarters of the first campaign's points are in one dense patch, the coarser rest is left
  out as gaps. The report says how many triangles that is, and `--max-gap` brings them back. Sweeps that
  wobble and have close points can need it too.
- The rim is strict. If the rig wobbles a little, running the same grid again leaves about 15% of the points
  just outside, and not comparable.

### A precise minority

Where a few points are far more precise than the rest, the readings can't tell whether the rest changed too.

- **A coarse mesh can hide a real offset.** A uniform change that only the precise minority can show gets the
  other points' wide ±, so the offset may be indistinguishable, and hide a region. Each point keeps its own
  verdict. The example's turbine, measured at only 4 openings and 7 speeds, gives +0.416 ± 0.416. With drawn
  offsets and local changes on coarse meshes, this costs about 8% of the true regions.
- A local change that just cancels the offset at the precise points can make the offset look like zero.

### Small changes

- **A point can be better, and still make no region.** To stand out from the offset, it also has to
  clear the offset's own ±, calibration apart, and a dip anywhere on the hill widens that. On one
  turbine with `uncertainty = 0.08`, a gain of 0.15 at eight points makes a region. With a dip of 2
  elsewhere, the offset's ± grows to 0.251, and a gain of 0.25 makes none, though all eight are
  better. A gain of 0.3 does. So read the counts and `--points` as well as the regions.
- **A small change over part of the hill can leak into the offset.** If it's under about two and a half
  times a point's ±, some of the changed points pass for unchanged ones. Where each ± is 0.14, a gain
  of 0.1 at two fifths of the points gives an offset of +0.04. Without a `calibration`, that's
  called better.
- **A slanted line of changed points can make no region,** since the mesh needn't join them. Each still has
  its verdict.

### Several readings of a point

- **A later point at an earlier reading is interpolated if that reading shares its node with another,** as a
  repeat does, since the node is then between them. The wider ± can hide a small gain.
- **A wandering reference point can outvote the others for the offset.** There, later readings that are over
  0.5% of the range apart count as different operating points, even with the same `reference`.

### Drift and the files

- **Only steady drift is corrected.** A step, a warm-up or references that are logged in bursts can pass for
  a change.
- **Only a column called `time` gives times.** One such as `time [h]` is ignored, with no caution.
- **A file that's cut inside its last number is accepted,** with what's left of that number.

### With a duty

- **Both campaigns are interpolated.** So at a duty point, all that's said of the first campaign's measured
  region, interpolation and limits holds for the later one too, by its own ranges.
- The average can be a little too certain if the duty rings one operating point, just over halfway to each
  of its neighbors. With six such points on a level hill and no `calibration`, an unchanged turbine gets a
  verdict in about 9% of runs.

## What's proved, and what's tested

The rules below are proved for any input on which the analysis returns. Apart from counting and skipping,
they're about the readings that are used. They share three gaps, which are only tested:

- **What goes in:** turning the files' cells into readings and duty points, and handing the right campaign,
  formulas, names to skip and duty to each step.
- **Whether a ± is wide enough.** The proofs hold each verdict to its ±. They don't cover working out drift,
  or the efficiency and its uncertainties between measured points, so they don't rule out a false verdict.
- **What's printed or written,** except as "Counting" says.

- **No extrapolation.** A later point is compared only if it's in a triangle of nodes, each at the mean
  place of some earlier readings that are within 0.5% of the range from one of them. So in no direction
  is it further out than all the earlier readings, apart from rounding speeds and flows to a billionth of
  their ranges. Unless the first campaign is thin, every point in a triangle of the mesh is compared.
  Choosing the triangles, and so what counts as a gap, is only tested, as is the rounding of a range
  that's too wide for a float.
- **A thin first campaign.** It's thin if it has fewer than six nodes, or fewer than six readings once those
  with the same `reference` count as one. In a thin campaign, a point is compared if and only if it's both
  in a triangle and exactly at an earlier reading or a node. Finding set points without a label is only
  tested, as are telling whether points lie along one curve, and that a full campaign isn't called thin.
- **A point's verdict.** A compared point is better or worse if and only if its difference exceeds its
  combined uncertainty by over 0.001. That uncertainty is at least each of its parts: measurement, drift
  and calibration in either campaign, and interpolation.
- **Drift.** The correction never lowers a reading's stated uncertainty. If no drift was estimated, it
  changes no efficiency. Telling whether repeats are too close in time is only tested.
- **At an earlier point.** A point that's compared exactly at a node gets that node's efficiency and
  uncertainties, and interpolation adds none. Averaging the readings into those is only tested.
- **The offset's verdict.** It has one if and only if it's counted as shared by three or more operating
  points, and by over half. It follows the same rule as a point's, and is never better or worse within
  either campaign's calibration. The other parts of its ± are only tested.
- **The offset's value** is proved in two clear cases, where a point's ± leaves out calibration:
  - If all the differences lie in a band that's no wider than any point's ±, the offset is in that band,
    and there's no region.
  - If over half of the operating points lie in such a band, and each of the rest misses it by more than
    its own ± plus 0.001, the offset is still in the band, and just that many share it.

  Only tested are the weights in the mean, leaving out a precise minority, that every compared point is
  considered, and that a point's readings count once, by their median.
- **Regions.** Each has three or more readings, all on the same side of the offset. Each reading is further
  from the offset than its own ±, and than the offset's, calibration apart. No reading is in two regions.
  That they're neighbors, and that a real change makes a region, are only tested.
- **Counting.** The later file gives as many verdicts as it has rows that aren't blank, one for each
  reading, and a skipped one's is not comparable. A run that succeeds prints that total and the four
  counts. `--points` has one row for each, in order of line number, with its id and verdict. These are
  CSV rows, so lines that a pair of `"` joins into one cell are one row.
- **Skipping.** A reading is skipped if and only if a name stands for it, and names are accepted only if
  each stands for some row. The campaign that's left is just the other readings, unchanged and in order,
  with the largest of their own calibrations. Counting the skipped ones changes no other reading's result,
  nor the offset or the average. That a whole run's results are those of files without the rows is only
  tested.
- **A duty point.** Each one has one outcome, in order, and is compared if and only if both campaigns
  cover it. The later campaign's mesh is made of its own readings, and what's said above of extrapolation
  and thin campaigns holds for it too. The verdict follows the same rule as a later point's, and is never
  better or worse within any one part of either campaign's uncertainty.
- **The weighted average.** There is one if and only if both campaigns cover every duty point whose weight
  is above zero. Its verdict follows the same rule as a point's, and is never better or worse within
  either campaign's calibration. Its value, the other parts of its ± and "Beyond the offset" are only
  tested, as is that scaling, reordering or splitting the rows changes nothing.
- **The inputs are safe.** No file is written but that of `--points`, and only after the system has
  said that it's none of the inputs, the duty included. That's checked on every run, just before the
  write.

The proofs don't rule out a result that isn't a number, which would count as indistinguishable. Tests
with extreme and damaged input look for one.

Also only tested: the formulas, the advice, and that drift or a bend isn't taken for a change. Trials on
noisy, drifting campaigns with a known truth check that false verdicts, false regions and offsets that
miss each stay within 5%. Trials with dips and humps of drawn size, place and direction check the same
of false verdicts, regions and offsets, and that a small gain is still found away from the bend and at the
earlier points. In 95% of their runs, a local gain has to make a region: 0.3 on a smooth hill or at the earlier
points, and 0.5 away from a dip. Other trials cover references that wander, first campaigns of one or
two sweeps or a handful of points, repeated later points, and readings of unequal uncertainty. With a
duty of 16 points in the middle of the hill, false verdicts stay within 5% at its points and on average.
So they do with three sweeps in a U, two sweeps or a few repeated points as either campaign, on a rig that
misses its places by 0.3%. Drawn changes at a precise minority of the points mustn't become the offset.

Nothing has been checked against a real laboratory's data. Two campaigns of 100,000 readings take four
to fifteen seconds, depending on the machine, and half a second more per 1,000 different reference labels. A
duty of 8,760 points adds about two seconds to that.

## Where the code is

A run goes through these modules of src/, in order. Each begins with a comment on what it does.

| Step | Modules |
|-|-|
| Read the files | main, rescaling, formula, campaign, duty, skipping |
| Correct for drift | drift |
| Make a campaign into a surface | surface, with plane, scale, mesh, layout, curvature, roughness and sparse |
| Compare the later points | analysis, with comparison, verdict, offset, noise, clusters, regions and advice |
| Compare the duty | duty_analysis, with duty_comparison and duty_average |
| Write the results | report, sheet |

The claims are at the top of the functions that they're about, and their lemmas are in src/proofs/ and
src/hull.stet. A module's tests are beside it, and those of the whole command are in src/command/, by subject.
src/trials.tests says what a trial may demand, and noisy.tests, bends.tests, thin.tests and sparse.tests have
most of the trials. The scripts in test/ run the built program. To check everything, run:

    stet prove --thorough
    stet test --thorough --scripts
