# Reviews

## 2027-01-09, of 8b397b7
**No bug was found.** Three known gaps could hurt a user, and are listed below for the owner.

### What was tried
All of it ran on the built program.
- The 23 given cases, and about 30,000 random runs against a separate model, byte for byte. They mixed
  every pace with `--keep` and `--floor`, and had shuffled frames, reused numbers, missed droplets,
  NaNs, infinities, times at the limits and times at the edge of a snap. `plan` agreed with `retime`,
  and each output came back unchanged through `dump` and `pack`, as did 1.2 million random floats.
- Odd spellings and extremes of every option, of a key's time and of an attribute's name.
- A cache that was cut at each byte, changed at each byte, or joined to itself. Each was refused.
- An input that was replaced, edited or cut during a run, four runs onto one output, `kill -9`, and
  outputs that were links, folders, pipes, devices or other names for the input.
- Frames of 2 million droplets, numbers that differ only in their high bits, 500,000 frames, a curve
  of 1,000,001 keys and a line of 100 MB. No run took more than 4 s.

### For the owner to decide
1. **A recording that's piped back onto itself can lose its good frames.** Pack demo/drops.txt as
   `a.splash`, damage its second frame by changing byte 220 to `X`, and run
   `splash dump a.splash | splash pack /dev/stdin a.splash`. `dump` reports the damage, but the pipeline
   exits with 0, and `a.splash` is now a valid cache of the first frame alone. The undamaged third frame
   is gone for good. With another output, the recording is safe but the copy is silently short.

   README.md says that a cut after a newline can't be noticed, and that's just where a failing `dump`
   stops. Nor is an input recognized through a pipe, so `cat c.txt | splash retime a.splash c.txt --curve
   /dev/stdin` replaces the curve, despite rule 13 in NOTES.md. Should `pack` be able to tell that a
   `dump` failed?
2. **`--floor` leaves droplets under the floor in recorded frames, and a preview hides that.** This is
   the open question in NOTES.md. Take a droplet that's recorded at height -0.1 at both 0 s and 1 s.
   `--slow 2 --floor 0` gives it heights of -0.1, 0 and -0.1, so it flickers through the surface. With
   `--keep` below 1 as well, they're 0, 0 and 0, so the preview looks right and the render doesn't.
   `--floor 0` alone changes nothing, though the ticket offers that use. No run warns of it. SPEC.md's
   rule of exact old values and the ticket can't both hold here. Which should win?
3. **`plan` trusts a frame's time that's been damaged.** Pack demo/drops.txt, change byte 196 to `X`,
   and plan demo/ramp.txt. It exits with 0, and frame 1007 is no longer marked `recorded`. README.md says
   that `plan` may miss damage. The harm is small, since `retime` refuses that cache.
