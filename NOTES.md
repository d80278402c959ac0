# Notes

## Open questions

- **Is a point "better" before or after the offset is taken out?** Before: its verdict is about its
  whole difference from the first campaign. Regions are about what's left after the offset, so they
  are called "above" or "below the offset", and never improvements.
- **Is a change at a reference point between the campaigns drift?** It can't be told from an effect
  of the modification, so it stays in the offset. Drift is estimated within each campaign.
- **What is the "measured region"?** Not the whole convex hull, which can span places that nobody
  measured, but the mesh without its unusually long triangles.
- **What of a row that can't be read or rescaled?** The run is refused with its line number, so that
  a typing mistake isn't counted as "not comparable".

## Rules that must always hold

1. A point outside the first campaign's measured region is never compared by extrapolation.
2. A difference within the combined uncertainty is never called an improvement.
3. Every later point is counted exactly once: better, worse, indistinguishable or not comparable.
4. A uniform offset is never reported as a local change, and a local change doesn't become the offset.
5. Steady drift of the rig, or the curve of the hill between measured points, isn't taken for a change.
6. My measurement files are never changed.
