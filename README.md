# splash

Slows or thins a recording of droplets. It follows each droplet by its number and birth time,
through births, deaths, reused numbers and reordering, and writes frames at new times.

## Using it
Build it with `stet build -o tmp/splash`, and then try:

    tmp/splash pack demo/drops.txt tmp/drops.splash
    tmp/splash retime tmp/drops.splash tmp/slow.splash --slow 4
    tmp/splash retime tmp/drops.splash tmp/preview.splash --fps 96 --keep 0.25
    tmp/splash dump tmp/slow.splash

| `retime` option | What it does |
|-|-|
| `--slow N` | Makes N frames for each old one, so that the splash plays N times slower. N may be `4`, `2.5` or `10/3`, and below 1 it skips frames. The default is 1. |
| `--fps N` | Instead, makes N evenly spaced frames for each simulated second, counting from time 0. |
| `--keep FRACTION` | Keeps about this fraction of the droplets, and the same ones in every frame and every run. |

With `--fps`, an evenly spaced time that's within 1 microsecond (1,000 ns or less) of a recorded time
snaps to it, so times that were printed to six places still give their frames back. That includes a
time just before the first recorded frame, or just after the last. Of several, it takes the nearest,
and the later in a tie. Nothing snaps when N is above 100,000, or with `--slow`.

Between two frames, a droplet follows a curve that fits its positions and velocities, and is exact
for free fall. Its velocity and float attributes are blended, and its whole numbers keep their
earlier values. One that's just been born, or is about to die, moves in a straight line. Only two
old frames are in memory at once: with 2 million droplets in each, a run takes about 400 MB, and
about half a second for each new frame.

A cache doesn't say where the floor is, so a droplet that dies or bounces between two frames may pass
through it. One that dies goes on for up to a gap's travel, which is 20 cm at 5 m/s and 24 frames a
second.

The exit code is 1 for an invalid cache or listing, 2 for a wrong command line, and 3 if a file
can't be read or written. Ctrl-C, SIGTERM or SIGHUP stops a run and removes its unfinished output.

## Formats
The binary cache is this project's own, and is described at the top of
[src/cache.stet](src/cache.stet). `pack` makes one from a text listing such as
[demo/drops.txt](demo/drops.txt), and `dump` prints one in that form. Times are in seconds, with up
to 9 decimal places. An extra attribute is a 32-bit `float` or a 64-bit `int`, so a color takes three.

`pack` refuses a listing whose last line doesn't end in a newline, since it may have been cut short. A
listing has no end mark, so a cut right after a newline can't be noticed.

## What's proved
These hold for every input, in a run that doesn't panic or run out of memory. It isn't proved that a
run never does, though no sum, index or conversion in [src/cache.stet](src/cache.stet) can fail.
`stet prove --list-claims` prints the claims themselves.

**Droplets**
- No frame has a droplet before its birth, or the same number twice.
- Each droplet of a new frame is worked out from recorded rows with its own number and birth, and
  from no others.
- Between two neighboring old frames, a droplet has the whole numbers that the earlier one records
  for it, or the later one's if the earlier doesn't have it.
- In such a gap, every droplet of the later frame is there from its birth on. Every droplet of the
  earlier one lasts the whole gap, or until the birth of another that has its number in the later.
- A frame in a gap has just the droplets, order and values that [src/plain.stet](src/plain.stet)
  describes. That shares the program's formulas for motion and blending, which are only tested.

**Times**
- Each new time is the exact one for its pace, rounded to the nearest nanosecond, and with `--fps`
  then snapped as above. New times rise, and stay between the first old time and the last.
- With `--fps` up to 100,000, no new frame is within a microsecond of an old one unless it's exactly
  on an old one. An old time that's within a microsecond of an evenly spaced one gets its frame, unless
  another that's at least as near does.
- A `retime` that succeeds takes in every frame that was found in the cache, in order of time. It
  encodes one frame for each new time, in order, and no others. Each is a copy of an old frame, or is
  made as above from the two around it.

**Exact values**
- Without thinning, a new frame that has an old one's time is an exact copy of it.
- A frame's block that's decoded and encoded again has the same bytes, checksum and all. Every frame
  that's encoded is accepted when it's decoded with its own attributes, and has every bit that it had.
  This stops at the block: finding it in a file is only tested.

**Previews**
- Thinning keeps exactly the droplets whose numbers are chosen, in order and with all their values.
  The choice depends only on the number and the fraction, and a smaller fraction chooses no new ones.
- Blending two thinned frames gives the same droplets, order and values as thinning their blend. So
  each frame of a preview is the full frame without the droplets that weren't chosen.

**Files**
- A file is only written by a save that's all or nothing, after a check that it isn't the file that
  was opened as the input.
- A `pack` that succeeds gives every line that it reads to the parser, up to the listing's end. Every
  frame that the parser starts is encoded, once and in order, whatever its size. Telling which lines
  start a frame or add a droplet, and reading their values, is only tested.
- In a `pack` or `retime` that succeeds, every block that's encoded is passed on to be written, once
  and in order, whatever its size, and the cache's end comes last. The one line that then adds a block
  to the save (`write_block` in [src/main.stet](src/main.stet)) is only tested.

## What's checked on every run
- A recorded frame is refused if it has a droplet before its birth, or the same number twice. It's
  proved that this check refuses no other frame.
- Each block's checksum, that no two frames have one time, and that the cache didn't change while its
  frames were read.
- That old frames reach the retimer in order of time, with the same kinds of attributes, and that no
  new frame is due before the first. Only a bug could break these, so the program would panic.

## What's only tested
- The formulas for motion and blending, and which numbers a fraction chooses.
- The rest of the cache format: its attributes, its end, finding each frame's block, and that damage
  is noticed.
- Reading and writing listings, and refusing one that's cut inside a line. The test of a name that's
  too long for a cache needs about 8 GB of memory, so it's in slow/, and is run by hand.
- Turning `--slow` or `--fps` into a pace.
- That a block which is passed on to be written ends up in the file. Frames of a million droplets go
  through `pack` and `retime`, and every byte of the output is checked.
- That a kill, a power cut or a failing disk leaves the old output or the new one, and that a link to
  the input is recognized as the input.
- That a run which a signal stops removes its unfinished output.

Whole runs are compared with a model that knows each droplet's real life, with one of irregular
recordings, and with a fountain of 100,000 droplets whose true paths are known.
