# Notes

## Rules that must always hold
1. A droplet never appears before its birth.
2. A droplet is never blended with a different droplet, even one that reuses its number.
3. Whole-number attributes are never averaged: each value was recorded for that same droplet.
4. Without thinning, a new frame that falls exactly on an old one has exactly the old values.
5. Without thinning, no droplet goes missing between two neighboring frames that both have it. No
   frame has the same number twice.
6. With any options, a preview is exactly the full result with some droplets left out. It doesn't
   flicker: a droplet is kept for its whole life, or not at all.
7. A run never overwrites its own recording or curve, or any regular file that's neither empty nor a
   cache. But a recording isn't recognized through a pipe, so `splash dump a | splash pack /dev/stdin a`
   replaces `a`.
8. A `pack` or `retime` that succeeds leaves no frame out of its output, however large. One that fails
   leaves no half-written cache.
9. New times rise, and stay between the first recorded time and the last.
10. With `--curve`, or `--fps` up to 100,000, no new frame is within a microsecond of a recorded one
    unless it falls exactly on a recorded one.
11. An accepted curve gives exactly one frame for each of its numbers, and `plan` prints exactly the
    times that `retime` writes.
12. A floor never adds, removes or reorders droplets, and changes nothing but their heights and
    downward velocities. A droplet that isn't below it comes out just as it would without one.
13. A `dump` that reports damage never prints a listing that `pack` accepts.

## Other rules
- A droplet lasts until the first recorded frame that lacks it, or until the birth of another that
  has its number in that frame.
- Of several numbers with two births, `retime` reports the lowest in the earliest gap.
- A droplet that one frame misses, though the frames on both sides have it, is absent from that frame
  alone. It blinks there as it did in the recording.
- The last old frame is left out if no new time falls on it or snaps to it, and with `--fps` or
  `--curve` so is the first. With `--slow` or `--fps`, a recording gives no frames if no new time is
  inside it or snaps to it.
- New times are rounded to the nearest nanosecond, and to the later one in a tie, before any snap.
- A frame on an old one keeps the old order of droplets. One in a gap has the earlier frame's order,
  and then the droplets with new numbers.
- A droplet that a frame lacks, though it was already born, appears right after that frame if the
  next one has it. It displaces any other droplet with its number, unless that's refused as two births.
- Along an axis on which its velocity doesn't change sign, a droplet stays between its two recorded
  positions, unless a floor lifts it.
- Where a value would come out infinite or NaN, the droplet's recorded value is held instead.
- A NaN keeps its bits through `retime`, but a listing shows every NaN alike.
- A floor lifts a height of -Infinity too. A lifted droplet whose vertical velocity is -0 or NaN isn't
  moving down, so it keeps that. A height of -0 is exactly on a floor at 0.
- Thinning a preview again by the same fraction, or a larger one, removes nothing more.
- A curve's limits apply to its keys' rounded times, before any ease or snap. So a step that `plan`
  prints may be as short as 8 microseconds.
- A curve's numbers aren't stored in the cache. Its first frame is the first key's.
- An output that's the curve's own file is refused before the curve or the cache is read.
- `retime` refuses a damaged frame even if no new frame needs it.
- A last line without a newline is reported in place of any other mistake in that line, even if it's a
  comment, or has only spaces or a byte-order mark. A mistake that was found before it is reported
  instead.
- A change to a listing or a curve is reported in place of any mistake that was found in its lines.
- An output that isn't a cache is refused before any droplets are read, but after the curve and the
  cache's list of frames, so a mistake in those is reported instead.
- `retime` prints its summary after it has saved. If that can't be written, it exits with 3 and the
  new cache stays.
- A failed `dump` prints its message before `# incomplete`, so that stays last even if both streams go
  to one place.
