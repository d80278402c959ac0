# Notes

## Open questions

- **Should a few points exactly in line be compared at their own readings?** Rule 7 would have it so. But
  three flows at speeds 99.7, 100 and 100.3 were asked to compare nothing, though one later point was exactly
  at a reading. So they count as a straight sweep, which has no measured region, and rule 1 comes first.
- **Is rule 4 worth what it hides?** Where most later points have a wide ±, any offset but zero gets that ±.
  The example's turbine, measured at only 4 openings and 7 speeds, gives +0.416 ± 0.416, indistinguishable.
  With drawn offsets and local changes on coarse meshes, the rule costs about 8% of the true regions.
- **Should the inside of a U be not comparable?** It's compared with a wide ±, which holds on a smooth hill.
  With a dip through it, some Us give up to 10% false verdicts, and a false region in up to a fifth of runs.

## Rules that must always hold

1. A point outside the first campaign's measured region is never compared by extrapolation.
2. A difference within the combined uncertainty is never called an improvement.
3. Every later point is counted exactly once: better, worse, indistinguishable or not comparable.
   One that's skipped is not comparable, and keeps its row in `--points`.
4. A uniform offset isn't reported as a local change, and a clear change at a minority of the points
   doesn't become the offset. Reading points several times doesn't shift it.
5. Steady drift of the rig, or the curve of the hill between measured points, isn't taken for a change.
   That includes a dip or a hump that the first campaign shows at three or more successive points: on
   an unchanged turbine, false verdicts and runs with a false region each stay within 5%.
6. My measurement files and my duty file are never changed.
7. A real change is still found where the hill is smooth, at a point that the first campaign
   measured exactly, and between the points of three or more ordinary sweeps.
8. An unchanged turbine isn't called better or worse because the first campaign is one sweep or a
   handful of points, which is fewer than six, however often each is read: false verdicts and runs with
   a false region each stay within 5%.
9. Reference readings that are too close in time never correct any efficiency.
10. A weighted average is given only for the whole duty, and never rests on extrapolating either
    campaign.
11. No duty point or average is called better or worse within its combined uncertainty, and calibration
    never averages out.
12. Scaling all weights alike, reordering the duty's rows, or splitting one into several with the same
    total weight changes neither the average nor its ±, apart from rounding.
13. What a skipped reading measured never changes another reading's result, the offset or the weighted
    average.
14. No reading is skipped unless I named it, and the report lists each one that is.
15. On an unchanged turbine, with two sweeps or three in a U, false verdicts and runs with a false region
    each stay within 5%, also if the rig misses its places by about 0.3%.

README.md gives the limits of rules 4, 5, 7, 8 and 15.

## Other rules

Input
- A row that can't be read or rescaled refuses the run, with its line number, so that a typing mistake
  isn't counted as "not comparable".
- A name that's defined twice, or that no later formula uses, is refused, to catch misspellings. A name
  for one campaign needs a use in that campaign's formulas, and one for both needs a use in either.
- An efficiency is from -100 to 100. A campaign with none above 1 in size is refused as not in percent.
- `uncertainty` is above 0, and neither uncertainty is above 100. A campaign's `calibration` is the
  largest that any of its used rows gives.
- A name that the formulas define, even `pi`, hides a column of that name from the lines below it.
- Empty lines are ignored, and so are those of only spaces or tabs below the header. They still count in
  line numbers. Any other row needs a cell for each column, and is ignored if all are blank.
- A time without a zone is taken as written, so a change to or from summer time isn't seen.
- A repeat of a reference point is refused if its speed or flow differs from the first reading's by
  more than 2% of the campaign's largest.

Skipping
- A name has to match exactly, so `b17`, `Line 40` and `line 040` aren't `B17` or `line 40`. A row that
  runs over several lines goes by its first. If one row's id is `line 40`, that name skips both rows.
- A skipped row has to be valid by itself, with the same kind of time as the others. Only the used rows
  are checked for being in percent, and for a repeat that's too far from its reference point.
- A campaign's time runs from its first used reading to its last.
- A skipped later reading is never worth measuring again. In `--points`, it has only its line, id, speed,
  flow and verdict.

Drift and uncertainty
- Drift is estimated within each campaign. A change at a reference point between the campaigns can't be
  told from an effect of the modification, so it stays in the offset.
- All of a campaign's reference points share one rate of drift, which also applies before their first
  reading and after their last. Once one of them spans a tenth of the time, all repeats count.
- Repeats that move in speed or flow widen the drift's ±, by what the hill's slope there could add.
- If twice the references' standard deviation about that line exceeds a reading's stated
  uncertainty, it takes its place. If the repeats are too close in time for a line, that's their sample
  standard deviation about each reference point's own mean, pooled.
- A difference has to clear its uncertainty by 0.001, the last digit that's printed.
- Where the first campaign is too sparse to show curvature, the ± grows by the variation across the
  triangle, or by what the sweeps' own bend allows if that's more. Bends go by speed and flow as fractions
  of their largest values. Any curvature that can still be fitted there is used, and adds to the ± too.
- The wider ± at a dip, a hump or an odd earlier reading fades out within about four edges of the mesh.
  A bend that's within the earlier readings' own uncertainty doesn't widen it.
- Interpolation's uncertainty doesn't average out, so a dip widens the offset's ± too.

The measured region
- It's the mesh without its unusually long triangles, and not the whole convex hull. That includes the
  space between only two sweeps, with a caution and a ± that grows with their distance.
- Speed and flow are each scaled to the first campaign's range, and rounded to a billionth of it.
- Readings within 0.5% of that range are one operating point. In the first campaign they're averaged,
  and the uncertainty grows if they disagree. In the later one, each still has its own verdict, as a
  reference reading does, but together they count once toward the offset. README.md's wider rule for
  repeats only decides whether a campaign is thin.
- By default, a triangle spans a gap if its longest side is over twice the upper quartile of those.
- A point on an edge is inside, though that rounding can move it just off a slanted edge of the rim.
- Rule 1 comes before rule 7, so an earlier reading that's outside the mesh is not comparable. That's one
  whose triangles all span gaps, or the outermost of some repeats on the rim, whose node is at their mean.
- If the first campaign has no triangle, no point is comparable. It has none if it's three to five operating
  points exactly in line, even if their repeats stray enough to make six or more nodes.
- Points are along one curve if, in fractions of the largest speed and flow, the path through them never
  turns by over 45°. Steps of up to 1% of its length are left out, as repeats. Points that together can't
  show the hill's curvature, such as a circle, count too, unless they're two straight sweeps of three or more.
- A thin first campaign (see README.md) is compared exactly at each of its readings, and at the mean
  place of some repeats, if that's in a triangle. Every other later point counts as outside.

Findings
- A point's verdict is about its whole difference, with the offset in it. Regions are about what's left
  after the offset, so they are called "above" or "below the offset", and never improvements.
- The offset is what most operating points share. If most later points lie in the changed area, that
  change becomes the offset, and the rest becomes a region.
- A repeated operating point gives the offset its median difference. With an even number of readings,
  that's the mean of the middle two, with the ± of the one that's nearer zero.
- The offset's median is taken again without the points that stand out from it, so that they don't
  pull it their way.
- The offset only gets a verdict if at least three operating points share it, and more than half.
- If any point doesn't share the offset, the measurement part of its ± is 15% larger.
- Later points aren't neighbors across a gap in their own mesh, unless it's within twice the spacing
  around each of them. If they're exactly in line, there's no mesh, and nothing counts as a gap.
- A repeated operating point joins a region only if most of its readings stand out.
- A region with no reading beyond twice its measurement uncertainty has to rest mainly on three or more
  earlier points. That's four with over 150 later operating points, five with over 1,500, and so on.
- A region whose points are all interpolated from one earlier point names that point.
- A point is worth measuring again if it stands out from the offset but is in no region
  (`unconfirmed`), if only interpolation hides its change (`coarse_mesh`), if its difference is within
  15% of its uncertainty's edge (`borderline`), or if it isn't comparable (`outside`), in that order.
- `--points` has the efficiencies after the correction for drift. It uses the later campaign's
  separator, with decimal commas if that's a semicolon.

The duty
- For a duty point, all that's said above of the first campaign's measured region and interpolation holds
  for the later campaign too, by its own ranges.
- A duty file that has two columns for `speed`, `flow`, `weight` or `id`, in any capitals, is refused.
  Other columns may share a name.
- A row of weight zero still needs numbers for its speed and flow. If both campaigns cover it, it gets a
  verdict, and counts in the caution for a sparse campaign.
- A weight that isn't zero but is too small for a float, such as 1e-400, is refused and not read as zero.
- The average's measurement part groups the duty points by the operating point with the largest share in
  each. README.md gives the limit of that, for a ring of duty points.
- Operating points tie for a duty point if their shares in it are within a millionth, so that rounding
  the places doesn't settle a tie. One with repeats stands in its file where its first reading does.
