# Notes

## Open questions about the spec
- **Is there a cache format to match?** The spec calls it invented and gives no layout, so this
  project defines one. `pack` and `dump` convert it from and to text, since nothing else writes it.
- **What are "reordered frames"?** Both readings are handled: droplets may come in any order within
  a frame, and frames may come in any order within a file.
- **Should slow motion stretch the stored times and shrink the velocities?** It doesn't, because a
  frame that falls on an old one has to keep exactly the old values. Times, births and velocities
  stay in the simulation's own seconds, and the splash looks slower because it has more frames.
- **When does a droplet die?** A cache doesn't say. It's taken to last until the first recorded
  frame that lacks it, or until another droplet is born with its number, if that's sooner.
- **What if a recorded frame shows a droplet before its birth?** Copying it would break rule 1, and
  dropping it would break rule 4, so the cache is refused.

## Rules that must always hold
1. A droplet never appears before its birth.
2. A droplet is never blended with a different droplet, even one that reuses its number.
3. Whole-number attributes are never averaged: each value was recorded for that same droplet.
4. Without thinning, a new frame that falls exactly on an old one has exactly the old values.
5. A preview doesn't flicker: a droplet is kept for its whole life, or not at all.
6. Without thinning, no droplet goes missing between two frames that both have it, and no frame has
   the same number twice.
7. My recording is never overwritten, and a run that fails leaves no half-written cache.
