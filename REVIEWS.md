# Reviews

## 2027-01-09, of 8b397b7
**No bug was found.** Three known gaps could hurt a user, and are listed below for the owner.

### What was tried
All of it ran on the built program.
- The 23 given cases, and about 30,000 random runs against a separate model, byte for byte. They mixed
  every pace with `--keep` and `--floor`, and had shuffled frames, reused numbers, missed droplets,
  NaNs, infinities, times at the limits and times at the edge of a snap. `plan` agreed with `retime`,
  and each output came back unchanged through `dump` and `pack`, as did 1.2 million random floats.
- Odd spellings and extremes of every option, of a key's time and of an attribute's name.
- A cache that was cut at each byte, changed at each byte, or joined to itself. Each was refused.
- An input that was replaced, edited or cut during a run, four runs onto one output, `kill -9`, and
  outputs that were links, folders, pipes, devices or other names for the input.
- Frames of 2 million droplets, numbers that differ only in their high bits, 500,000 frames, a curve
  of 1,000,001 keys and a line of 100 MB. No run took more than 4 s.

### For the owner to decide
1. **A recording that's piped back onto itself can lose its good frames.** Pack demo/drops.txt as
   `a.splash`, damage its second frame by changing byte 220 to `X`, and run
   `splash dump a.splash | splash pack /dev/stdin a.splash`. `dump` reports the damage, but the pipeline
   exits with 0, and `a.splash` is now a valid cache of the first frame alone. The undamaged third frame
   is gone for good. With another output, the recording is safe but the copy is silently short.

   README.md says that a cut after a newline can't be noticed, and that's just where a failing `dump`
   stops. Nor is an input recognized through a pipe, so `cat c.txt | splash retime a.splash c.txt --curve
   /dev/stdin` replaces the curve, despite rule 13 in NOTES.md. Should `pack` be able to tell that a
   `dump` failed?
2. **`--floor` leaves droplets under the floor in recorded frames, and a preview hides that.** This is
   the open question in NOTES.md. Take a droplet that's recorded at height -0.1 at both 0 s and 1 s.
   `--slow 2 --floor 0` gives it heights of -0.1, 0 and -0.1, so it flickers through the surface. With
   `--keep` below 1 as well, they're 0, 0 and 0, so the preview looks right and the render doesn't.
   `--floor 0` alone changes nothing, though the ticket offers that use. No run warns of it. SPEC.md's
   rule of exact old values and the ticket can't both hold here. Which should win?
3. **`plan` trusts a frame's time that's been damaged.** Pack demo/drops.txt, change byte 196 to `X`,
   and plan demo/ramp.txt. It exits with 0, and frame 1007 is no longer marked `recorded`. README.md says
   that `plan` may miss damage. The harm is small, since `retime` refuses that cache.

## 2027-01-09, of 6508a2b
**One bug was found,** which needs a listing to change during a run. Four more gaps are listed for the
owner. The three above still stand.

### The bug
**`pack` silently joins two takes if its listing is rewritten in place during the run.**

    take() { awk -v y=$1 'BEGIN { print "attributes"; for (t = 0; t < 20; t++) {
      print "frame " t; for (i = 0; i < 200000; i++) print i, 0, 0, y, 0, 0, 0, 0 } }'; }
    take 1 > shot.txt; take 7 > new.txt
    splash pack shot.txt shot.splash &
    sleep 0.2; dd if=new.txt of=shot.txt bs=1M conv=notrunc; wait $!

- **The right answer** is one whole take, or a refusal that leaves the output as it was. `retime`
  refuses a cache that's rewritten like this, and `pack` refuses a listing that it finds has shrunk.
- **What it did:** it exited with 0 and printed nothing, in 30 runs of 30. The cache is valid, but is
  neither take. In one run, frames 0 to 4 had height 1, frames 6 to 19 had height 7, and frame 5 had
  143,709 droplets of one take and 56,291 of the other. `--slow 2` then blended the takes, to height 4.
- A plain `cp new.txt shot.txt` does the same if `pack` is paused meanwhile (5 runs of 5). Without a
  pause, that was refused every time. Replacing the listing by `mv` is safe.

### What was tried
All of it ran on the built program, and none of it showed another bug.
- A simulation with drag, bounces and reused numbers, against its true paths and not the program's
  formulas. Droplets in flight were within a micrometer. Slowing it and speeding it up again gave back
  every byte.
- One frame of 4.5 GB through `pack`, `retime` and `dump`, and 150 frames of up to a million droplets,
  whose memory stayed under 300 MB. 500,000 frames in orders that are hard to sort.
- 6,000 forged caches with correct checksums, and odd counts, times, names and orders of blocks.
  600,000 floats on or just beside a rounding tie, in a listing with tabs and CRLF.
- The share that `--keep` chooses, for six ways of numbering droplets, overall and for each emitter.
- Paths to the input through `..`, a last slash, a dangling link or /proc, and file names that are 255
  bytes long or aren't UTF-8. Closed standard streams, non-blocking pipes, a listing that comes a byte
  at a time, and limits on file size, open files and CPU time.

### For the owner to decide
1. **A slip on the command line destroys a curve or another recording.** After `splash plan a.splash
   ramp.txt`, changing just `plan` to `retime` replaces ramp.txt with a cache, and exits with 0. In a
   folder with two recordings, `splash retime *.splash --slow 4` replaces the second. NOTES.md says that
   an existing output is replaced, and rules 7 and 13 protect only that run's inputs. Should an output
   that exists, or at least one that isn't a cache, be refused unless it's forced?
2. **A birth that wavers makes a droplet jump, with no warning.** An exporter that works out a birth as
   time minus age may give 0.500001 in the frame at 1 s, and 0.5 in the frame at 2 s. Those count as two
   droplets. If it's at rest at x = 0 and then at x = 4, `--slow 4` gives 0, 4, 4, 4, 4 and not 0, 0.625,
   2, 3.375, 4, and its whole numbers change early. NOTES.md has this rule. But the second was "born"
   while the first had its number, which no real reuse can do. Should that be refused, or reported?
3. **A droplet that's recorded as falling in both frames can rise between them.** Give it heights of
   0.02 and 0, 0.04 s apart, and a vertical velocity of -4 in both, as from a solver that stops a droplet
   at a surface but leaves its velocity. `--slow 8` takes it down to 0.002, up to 0.018 and down to 0,
   while its velocity stays -4. It does stay between its two positions, which is all that NOTES.md says.
4. **More signals leave a half-written hidden file than NOTES.md lists.** SIGQUIT, SIGUSR1, SIGUSR2,
   SIGALRM and SIGXCPU do, and a render farm may send some of those. Under `ulimit -S -t 1`, a long
   `retime` left 520 MB. The next save of that output removes the file, even if it's that run's input.
