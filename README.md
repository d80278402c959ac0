# hilldiff

Compares a model turbine's efficiency in two test campaigns that were run at different operating
points. It reports the overall offset, the regions that changed beyond it, a verdict for each later
point, and the points that are worth measuring again.

    stet build
    tmp/main example/francis.formulas example/before.csv example/after.csv

Its report on that made-up turbine includes:

    Overall offset: +0.399 ± 0.186, better
      Shared by 71 of 91 operating points
      Uncertainty: measurement 0.014, drift 0.041, interpolation 0.063, calibration 0.170

    Later points: 121
      better             100
      worse                1
      indistinguishable    0
      not comparable      20

    Regions of local change: 1
      1. 19 points above the offset, by +0.520 on average and +0.930 ± 0.167 at the peak
         Speed 0.14772 to 0.18279, flow 0.16573 to 0.20588

- `--points FILE` also writes every later point to a CSV file, with its verdict, its region and any
  reason to measure it again. The report's own lists stop at 15 points.
- `--max-gap FRACTION` sets the longest side that a triangle of the mesh may have, as a fraction of
  the first campaign's range. `--max-gap 2` keeps the whole convex hull.

It exits with 0 after a report, 1 for a mistake in an input, 2 for a wrong command line or a file
that can't be read, and 3 if the output can't be written.

## The inputs

**The formulas** are lines of `name = formula`, as in [the example](example/francis.formulas).

| Name | Meaning |
|-|-|
| `speed`, `flow` | The rescaled operating point, such as n_ED and Q_ED |
| `efficiency` | In percent |
| `uncertainty` | The random uncertainty of one reading, in percentage points at 95% |
| `calibration` | Optional: the uncertainty that all of a campaign's readings share, likewise |

A formula can use columns, earlier names, `pi`, `+ - * / ^`, and `sqrt abs ln log10 exp min max`.
Put quotes around a column such as `"Q [l/s]"`. A line such as `after.D = 0.351` is for one campaign
only, and so is one with `before.`. A `#` starts a comment.

**The campaigns** are UTF-8 CSV files with a header. With semicolons or tabs, they may have decimal
commas. Three optional columns have a meaning of their own:

| Column | Meaning |
|-|-|
| `id` | The point's name in the output |
| `time` | A number, `2026-11-03 09:15` or `03.11.2026 09:15`. Without it, rows are evenly spaced |
| `reference` | A label that the repeats of one reference point share. It's blank on other rows |

## The method

1. Each campaign is corrected back to its start, by a straight line through its reference readings.
2. The first campaign's points are joined into Delaunay triangles, without those that span a gap.
3. A later point is compared with its triangle, corrected for the curvature of the hill. The combined
   uncertainty is the root sum of squares of measurement, drift, calibration and interpolation.
   Interpolation's part is that correction, plus an allowance where the earlier readings nearby don't
   follow one smooth curve, as at a dip, a hump or an odd reading. It's zero at an earlier point.
4. The offset is the weighted mean of the operating points that agree with the median difference.
5. A region is three or more neighboring readings that differ from the offset, on the same side and
   beyond their uncertainty. Calibration has no part in that, since it moves all points alike.

[NOTES.md](NOTES.md) has the finer rules.

### What the first campaign can't show

A dip or a hump is allowed for if the first campaign shows it at three or more successive points.
**A narrower one can fall between the earlier points, and then an unchanged turbine can be called
better or worse there, or be given a region.** The data can't settle that. The same goes for:

- a slanted dip that's wide enough along each sweep, but moves by about its whole width from one
  sweep to the next;
- a dip that spans the whole range in three to five points, and looks there just like a parabola;
- the shape of the hill between two sweeps, if there are only two.

Where you expect such a feature, measure the first campaign more closely, or repeat its points.

## What's proved, and what's tested

Proved, for any input on which the analysis returns:

- A later point is compared if and only if it's within the first campaign's ranges and in a triangle
  of its mesh. Its weights in that triangle are never negative, and lead to exactly its place on the
  grid. Rounding it to that grid, and choosing the mesh's nodes and triangles, are only tested.
- A point is only better or worse if its difference exceeds its combined uncertainty. Working out
  the interpolated efficiency and that uncertainty is only tested.
- Each reading of the later campaign gets one verdict, and the four counts are the counts of those
  verdicts. Reading the rows and printing the counts are only tested.

Only tested: the formulas, drift, the offset, the regions, the advice, and that `--points` never
overwrites an input. Trials on noisy, drifting campaigns with a known truth check that false
verdicts, false regions and offsets that miss each stay within 5%. Trials with dips and humps of drawn
size, place and direction check the same of verdicts and regions, and that a small gain is still found
away from the bend and at the earlier points. Nothing has been checked against a real laboratory's
data. Two campaigns of 100,000 readings take about four seconds.
