# splash

Slows or thins a recording of droplets. It follows each droplet by its number and birth time,
through births, deaths, reused numbers and reordering, and writes frames at new times.

## Using it
Build it with `stet build -o tmp/splash`, and then try:

    tmp/splash pack demo/drops.txt tmp/drops.splash
    tmp/splash retime tmp/drops.splash tmp/slow.splash --slow 4
    tmp/splash retime tmp/drops.splash tmp/preview.splash --fps 96 --keep 0.25
    tmp/splash dump tmp/slow.splash

| `retime` option | What it does |
|-|-|
| `--slow N` | Makes N frames for each old one, so that the splash plays N times slower. N may be `4`, `2.5` or `10/3`, and below 1 it skips frames. The default is 1. |
| `--fps N` | Instead, makes N evenly spaced frames for each simulated second, counting from time 0. |
| `--keep FRACTION` | Keeps about this fraction of the droplets, and the same ones in every frame and every run. |

Between two frames, a droplet follows a curve that fits its positions and velocities, and is exact
for free fall. Its velocity and float attributes are blended, and its whole numbers keep their
earlier values. One that's just been born, or is about to die, moves in a straight line. Only two
old frames are in memory at once: with 2 million droplets in each, a run takes about 400 MB, and
about half a second for each new frame.

The exit code is 1 for an invalid cache or listing, 2 for a wrong command line, and 3 if a file
can't be read or written.

## Formats
The binary cache is described at the top of [src/cache.stet](src/cache.stet). `pack` makes one from
a text listing such as [demo/drops.txt](demo/drops.txt), and `dump` prints one in that form. Times
are in seconds, with up to 9 decimal places. An extra attribute is a 32-bit `float` or a 64-bit
`int`, so a color takes three.

## What's proved
All but the last are about frames in memory, after they're read and before they're written.
- No frame has a droplet before its birth, or the same number twice. A recorded frame is checked
  for both as it's read, and is refused only if it breaks one.
- Each droplet of a new frame is worked out from recorded rows with its own number and birth, and
  from no others. Each of its whole numbers is one that was recorded for it, in that attribute.
- Between two frames, every droplet of the later one is there from its birth on.
- Without thinning, a new frame that has an old one's time is an exact copy of it.
- Thinning keeps exactly the droplets whose numbers are chosen, with all their values. The choice
  depends only on the number and the fraction, and a smaller fraction chooses no new ones.
- A file is only written by a save that's all or nothing, after a check that it isn't the input.

## What's only tested
- Reading and writing both formats, including that a cache keeps every bit of every value, that
  damage is noticed, and that frames are put in order of time.
- The formulas for motion and blending, how long a dying droplet lasts, and which share is kept.
- Which times get a frame, and that the command joins these parts correctly. Whole runs are compared
  with a model, and with a fountain of 100,000 droplets whose true paths are known.
- That a kill, a power cut or a failing disk leaves the old output or the new one.
