# Notes

README.md explains the words that are used here.

## Rules that must always hold

1. Nothing is compared by extrapolation: neither a later point outside the first campaign's measured
   region, nor a duty point outside either campaign's. A weighted average is given only for the whole duty.
2. No difference within its combined uncertainty is called better or worse, at a later point, at a duty
   point or on average. Calibration never averages out.
3. Every later point is counted exactly once: better, worse, indistinguishable or not comparable.
   One that's skipped is not comparable, and keeps its row in `--points`.
4. A uniform offset isn't reported as a local change, and a clear change at a minority of the points
   doesn't become the offset. Reading points several times doesn't shift it.
5. An unchanged turbine isn't taken for a changed one: false verdicts and runs with a false region each
   stay within 5%. That holds despite:
   - steady drift of the rig;
   - the curve of the hill between measured points, including a dip or a hump that the first campaign
     shows at three or more successive points;
   - a first campaign of one sweep, or of fewer than six points, however often each is read;
   - two sweeps, or three in a U, also if the rig misses its places by about 0.3%.
6. The measurement files and the duty file are never changed.
7. A real change is still found where the hill is smooth, at a point that the first campaign
   measured exactly, and between the points of three or more ordinary sweeps.
8. Reference readings that are too close in time never correct any efficiency.
9. Scaling all weights alike, reordering the duty's rows, or splitting one into several with the same
   total weight changes neither the average nor its ±, apart from rounding.
10. A reading is only skipped if the user named it, and the report lists it. What it measured never changes
    another reading's result, the offset or the weighted average.

README.md gives the limits of rules 4, 5 and 7.

## Other rules

Input
- A row that can't be read or rescaled refuses the run, with its line number, so that a typing mistake
  isn't counted as "not comparable".
- A name that's defined twice, or that no later formula uses, is refused, to catch misspellings. A name
  for one campaign needs a use in that campaign's formulas, and one for both needs a use in either.
- An efficiency is from -100 to 100. A campaign with none above 1 in size is refused as not in percent.
- `uncertainty` is above 0, and neither uncertainty is above 100.
- A name that the formulas define, even `pi`, hides a column of that name from the lines below it.
- Empty lines are ignored, and so are those of only spaces or tabs below the header. They count in line
  numbers. Any other row needs a cell for each column, and is ignored if all are blank.
- A time without a zone is taken as written, so a change to or from summer time isn't seen.
- A repeat of a reference point is refused if its speed or flow differs from the first reading's by
  more than 2% of the campaign's largest.

Skipping
- `Line 40` and `line 040` don't stand for line 40. A row that runs over several lines goes by its first.
- A skipped row needs the same kind of time as the others. Only the used rows are checked for being in
  percent, and for a repeat that's too far from its reference point.
- A campaign's time runs from its first used reading to its last.
- A skipped later reading is never worth measuring again. In `--points`, it has only its line, id, speed,
  flow and verdict.

Drift and uncertainty
- A change at a reference point between the campaigns can't be told from an effect of the modification,
  so it stays in the offset.
- All of a campaign's reference points share one rate of drift, which also applies before their first
  reading and after their last. Once one of them spans a tenth of the time, all repeats count.
- Repeats that move in speed or flow widen the drift's ±, by what the hill's slope there could add.
- If twice the references' standard deviation about the drift's line exceeds a reading's stated
  uncertainty, it takes its place. If the repeats are too close in time for a line, that's their sample
  standard deviation about each reference point's own mean, pooled.
- Where the first campaign is too sparse to show curvature, the ± grows by the variation across the
  triangle, or by what the sweeps' own bend allows if that's more. Bends go by speed and flow as fractions
  of their largest values. Any curvature that can be fitted there is used, and adds to the ± too.
- The wider ± at a dip, a hump or an odd earlier reading fades out within about four edges of the mesh.
  A bend that's within the earlier readings' own uncertainty doesn't widen it.
- In the offset's ±, only measurement averages out, and only between points that rest mainly on different
  nodes. That part is 15% larger if any point doesn't share the offset.

The measured region
- For the mesh, speed and flow are each scaled to their range.
- The readings of an operating point are averaged in the first campaign, and the uncertainty grows if they
  disagree. In the later one, each has its own verdict, as a reference reading does.
- By default, a triangle spans a gap if its longest side is over twice the upper quartile of those.
- A point on an edge is inside, though rounding can move it just off a slanted edge of the rim.
- Rule 1 comes before rule 7, so an earlier reading that's outside the mesh is not comparable. That's one
  whose triangles all span gaps, or the outermost reading of an operating point on the rim.
- Points are along one curve if, in fractions of the largest speed and flow, the path through them never
  turns by over 45°. Steps of up to 1% of its length are left out. Points that together can't show the
  hill's curvature, such as a circle, count too, unless they're two straight sweeps of three or more.

Findings
- The offset is what most operating points share. If most later points lie in the changed area, that
  change becomes the offset, and the rest becomes a region.
- An operating point with an even number of readings gives the offset the mean of the middle two
  differences, with the ± of the one that's nearer zero.
- The offset's median is taken again without the points that stand out from it, so that they don't
  pull it their way.
- Later points aren't neighbors across a gap in their own mesh, unless it's within twice the spacing
  around each of them. If they're exactly in line, there's no mesh, and nothing counts as a gap.
- An operating point joins a region only if most of its readings stand out.
- A region with no reading beyond twice its measurement uncertainty has to rest mainly on three or more
  nodes. That's four with over 150 later operating points, five with over 1,500, and so on.
- A region is called "above" or "below the offset", and never an improvement. If its points are all
  interpolated from one earlier point, the report names that point.
- A point is worth measuring again if it stands out from the offset but is in no region
  (`unconfirmed`), if only interpolation hides its change (`coarse_mesh`), if its difference is within
  15% of its uncertainty's edge (`borderline`), or if it isn't comparable (`outside`), in that order.
  That last reason is also given between a thin campaign's points.
- `--points` has the efficiencies after the correction for drift. It uses the later campaign's
  separator, with decimal commas if that's a semicolon.

The duty
- A duty file that has two columns for `speed`, `flow`, `weight` or `id`, in any capitals, is refused.
  Other columns may share a name.
- A row of weight zero needs numbers for its speed and flow. If both campaigns cover it, it gets a
  verdict, and counts in the caution for a sparse campaign.
- A weight that isn't zero but is too small for a float, such as 1e-400, is refused and not read as zero.
- A duty point rests mainly on the node with the largest share in it. Shares within a millionth are a tie,
  which goes to the node whose first reading comes first in its file. For a later point, only equal shares
  tie, and the first such corner of its triangle is taken.
