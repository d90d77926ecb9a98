# splash

`splash` is a command for water effects artists who need a splash in slow motion after its simulation
has finished. It reads the simulation's recording of its droplets, which is called a *cache*, and writes
a new one with frames in between, so nothing has to be simulated again. It can also keep just some of
the droplets, for a light preview that doesn't flicker.

## Slowing a splash
A cache is a binary file, which you make from a text *listing* of your droplets. From this folder, these
commands build the program and write a listing of two frames:

    stet build -o tmp/splash
    cat > tmp/throw.txt <<'END'
    attributes radius:float bounces:int
    frame 0
    1 0    0 0 0   1 8 0   1 0
    frame 1
    1 0    1 4 0   1 0 0   3 1
    2 0.5  5 2 0   0 2 0   2 0
    END

The first line names any extra attributes, each of which is a `float` or an `int`. A `frame` line starts
a frame and gives its time in seconds. Every other line is a droplet, with these columns:

| Columns | In the last line | What they are |
|-|-|-|
| 1 | `2` | This is the droplet's number, which may be reused once it has died. |
| 2 | `0.5` | This is the time of its birth, which tells it from others with that number. |
| 3 to 5 | `5 2 0` | These are its position: x, y and z, where y is its height. |
| 6 to 8 | `0 2 0` | These are its velocity along the same axes, for each second. |
| 9 onward | `2 0` | These are its extra attributes, which here are its radius and its bounces. |

Frames may come in any order, and so may a frame's droplets. Blank lines and lines that begin with `#`
are skipped, and the last line has to end in a newline.

Now `pack` the listing into a cache, `retime` that to half speed, and `dump` the result as a listing:

    tmp/splash pack tmp/throw.txt tmp/throw.splash
    tmp/splash retime tmp/throw.splash tmp/slow.splash --slow 2
    tmp/splash dump tmp/slow.splash

The first line below comes from `retime`, and the rest from `dump`:

    wrote 3 frames from 2
    attributes radius:float bounces:int
    frame 0
    1 0  0 0 0  1 8 0  1 0
    frame 0.5
    1 0  0.5 3 0  1 4 0  2 0
    2 0.5  5 1 0  0 2 0  2 0
    frame 1
    1 0  1 4 0  1 0 0  3 1
    2 0.5  5 2 0  0 2 0  2 0

The frame at 0.5 s is new. Droplet 1 follows a path that fits its recorded positions and velocities,
and is exact for free fall. Its velocity and its radius are blended, but its bounces are a whole number,
so they keep their earlier value. A droplet that's just been born, like droplet 2, or is about to die,
moves in a straight line. Times, births and velocities stay in the simulation's own seconds, and the
splash looks slower because it has more frames.

## The options of `retime`
| Option | What it does |
|-|-|
| `--slow N` | Makes N frames for each old one, so that the splash plays N times slower. N may be `4`, `2.5` or `10/3`, and below 1 it skips frames. The default is 1. |
| `--fps N` | Instead, makes N evenly spaced frames for each simulated second, counting from time 0. |
| `--curve CURVE` | Instead, makes one frame for each frame number of a [retime curve](#retime-curves), which may be a file or a pipe. |
| `--keep FRACTION` | Keeps about this fraction of the droplets, and the same ones in every frame and every run. Such a preview is exactly the full result with the others left out. |
| `--floor Y` | Lifts droplets that would be below height Y onto [that floor](#a-floor). |

With `--fps`, an evenly spaced time that's within 1 microsecond (1,000 ns or less) of a recorded time
snaps to it, so times that were printed to six places still give their frames back. That includes a
time just before the first recorded frame, or just after the last. Of several, it takes the nearest,
and the later in a tie. Nothing snaps when N is above 100,000, or with `--slow`.

## A floor
A cache doesn't say where the floor is, so a droplet that dies or bounces between two frames may pass
through it. One that dies goes on for up to a gap's travel, which is 20 cm at 5 m/s and 24 frames a
second. To prevent that, give the floor's height with `--floor Y`, which goes with any other option.

A droplet's height is the second value of its position. If that would be stored as less than Y, it
becomes exactly Y. If that droplet is moving down, the second value of its velocity also becomes 0, so
that motion blur doesn't streak it through the floor. A droplet that's exactly on the floor, or whose
height is NaN, is left alone. Lifting a droplet in one frame has no effect on any other.

**A frame that falls on an old one is never lifted, and keeps exactly the old values.** So a droplet
that the simulation itself put below Y stays there in that frame, in a preview as in the full result,
and `--floor` with no other option changes nothing.

Y is written and rounded as a position's value is in a listing, and may be negative. One that's
malformed, too large for a 32-bit float, infinite or NaN exits with 2.

## Retime curves
A curve lets the speed change during a shot. Each of its lines is a key: a shot's frame number, and
the simulated time that it shows.

    1001 0
    1013 0.5 ease 4
    1077 0.833333333333 ease 4
    1101 1.833333333333

Numbers are whole, from 0 to 1,000,000, and rise. A time may have any number of places, and is first
rounded to the nearest nanosecond, the later in a tie. Comments, blank lines and the last newline are
as in a listing.

There's one new frame for each number from the first key's to the last's, and time advances steadily
between keys. `ease E` changes the speed evenly over the E frames on each side of its key. If a and b
are the seconds per frame before and after the key, a frame that's d < E frames from it moves by
(b − a)(E − d)² / (4E). That moves the key's own frame too. Each time is then rounded once, and snaps
as with `--fps`.

A curve is refused, with the line of the key at fault, if:
- Time advances by less than 10 microseconds per frame between two keys.
- Its first or last key has an ease, or two neighbors' eases add up to more than the difference of
  their numbers.
- A key is more than a microsecond outside the recording.

`plan CACHE CURVE` writes no file, and prints each new frame's number, its time and its step to the
next, and then `recorded` if it falls on an old frame. The last frame repeats the step before it, and
a lone frame's is 0. It refuses the same curves as `retime`.

This plans the demo's curve, and then follows it:

    tmp/splash pack demo/drops.txt tmp/drops.splash
    tmp/splash plan tmp/drops.splash demo/ramp.txt
    tmp/splash retime tmp/drops.splash tmp/ramp.splash --curve demo/ramp.txt

## When a run fails
The exit code is 1 for an invalid cache, listing or curve, 2 for a wrong command line or an output that
mustn't be replaced, and 3 if a file can't be read or written. Ctrl-C, SIGTERM or SIGHUP stops a run and
removes its unfinished output.

- **The output mustn't be replaced.** `pack` and `retime` replace a regular file only if it's empty or
  begins with a cache's eight-byte signature, even if the rest is damaged. They check before the first
  frame and again after the last. They follow links, and refuse an output that they can't read, or
  that's one of their inputs.
- **A recording is invalid.** It's refused if two frames have one time, or if a frame has a number twice
  or a droplet before its birth. A cache is also refused if a block's checksum is wrong.
- **A droplet has "two births".** `retime` refuses a cache if two neighboring frames have one number with
  different births, and the later frame's droplet was born more than 1,000 ns before the earlier frame.
  That's most likely one droplet whose birth wavers, as when it's worked out as time minus age. It's
  refused with any options, even ones that skip that droplet or those frames. `pack`, `dump` and `plan`
  accept such a cache, so that it can be repaired.
- **An input "has changed".** If a regular file is seen to change between being opened and being read to
  its end, the run exits with 3 and leaves the output as it was. A change to a cache may be reported as
  damage instead. Replacing an input by `mv` is safe, since the run goes on reading the old file.
- **A `dump` stops partway.** If it has printed anything and then can't read on, it ends with
  `# incomplete` and no newline, which `pack` refuses. Deleting that line salvages the frames above it,
  though if the cache has changed they may be from two takes.

## Limits
**Sizes**
- Times have to be within 4e9 seconds of 0. In a listing they have up to 9 decimal places, and are never
  rounded. A pace that would put new frames less than a nanosecond apart is refused.
- A curve has at most 1,000,001 frames, and can't hold a frame or play backward.
- Positions, velocities and `float` attributes have 32 bits, and numbers and `int` attributes have 64.
  An attribute is one value, so a color takes three. Its name has to be under 4 GiB.
- Only two old frames are in memory at once. With 2 million droplets in each, a run takes about 450 MB,
  and about half a second for each new frame.

**Droplets**
- A droplet that's recorded as falling in both frames, but moved much less than its velocity says, can
  rise between them. It stays between its two positions.
- Births are only compared between neighboring frames, so a result that skips a frame may have two
  births though its recording didn't. A birth that wavers isn't noticed in the gap after a frame that's
  within about a microsecond of it, since that counts as reuse of the number.

**Outputs**
- **Any cache but the run's own input is replaced without a warning.** So in a folder with two
  recordings, `splash retime *.splash` replaces the second.
- An input isn't recognized through a pipe, so `splash dump a | splash pack /dev/stdin a` replaces `a`.
- A file that another program puts at the output's path is replaced if it comes after the last check,
  while the new cache is being synced to the disk.
- A run that gets no chance to clean up leaves a hidden unfinished file, `.OUTPUT.….saving~`, which the
  next save of that output removes. That's after `kill -9`, a crash, a power cut, a second Ctrl-C, or
  5 s without reacting to the first. SIGQUIT, SIGUSR1, SIGUSR2, SIGALRM and SIGXCPU also leave it.

**Inputs**
- A cache has to be a regular file, since its frames are read out of order. A listing or a curve may be
  a pipe.
- `plan` checks neither a frame's droplets nor its checksum. So it trusts a frame's time even if it's
  damaged, while `retime` refuses that cache.
- A listing has no end mark, so a cut right after a newline can't be noticed. A `dump` that's killed,
  runs out of memory or can't write its output may leave such a cut, since it can't add `# incomplete`.
- A change to an input is only seen in its size and modification time. That misses any change to a file
  that comes through a pipe, and a half-written file whose writer pauses for as long as it's being read.
  It also misses a change within a tick of the disk's clock (a few milliseconds, or 2 s on FAT), one that
  puts the time back, a write through a memory mapping, or one that a network disk is slow to show.

## What's proved, and what's only tested
A proved rule holds for every input, in a run that doesn't panic or run out of memory. It isn't proved
that a run never does. In a preview, the rules about droplets apply to those that are kept.
`stet prove --list-claims` prints the claims themselves.

Every rule relies on steps that are only tested: reading the command line and its numbers, reading the
text of a listing or a curve, and finding the frames in a cache file.

| Subject | What's proved | What's only tested |
|-|-|-|
| Births | No frame has a droplet before its birth, or the same number twice. Recorded frames are checked for that as they're read, and new ones are made so. A `retime` that succeeds has checked every old frame for two births, and that check refuses just the frames described above. | The messages are only tested. |
| Blending | A new droplet is worked out only from recorded ones with its own number and birth. Its whole numbers are the earlier frame's, or the later one's if the earlier doesn't have it. | The formulas for motion and for blending floats are only tested. |
| Lifetimes | Between two old frames, each droplet of the later one is there from its birth on. Each droplet of the earlier one stays unless another is born with its number. | |
| Exact values | Without thinning, a frame that falls on an old one is an exact copy, even with a floor. Encoding a frame and decoding it gives back every bit. | The rest of the cache's format is only tested, as is noticing damage. |
| Times | Each new time is the exact one for its pace, rounded and snapped as above. New times rise, and stay inside the recording. Where times snap, a new frame within a microsecond of an old one is exactly on an old one. | |
| Curves | Keys are accepted exactly when there's at least one, their numbers rise and they break none of the three rules above. Each number gets one frame, at its steady or eased time. | Rounding the keys' times is only tested, as are a refusal's line and words. |
| `plan` | It makes its schedule from the same things as `retime`, works out each frame's line once and in order, and changes no file. | Printing the lines is only tested. |
| Floors | In a frame between two old ones, each droplet below the floor is put exactly on it, and stops moving down. Nothing else changes. | |
| Previews | Each frame is the full result's without the droplets that weren't chosen. The choice depends only on the number and the fraction, and a smaller fraction chooses no new ones. | Which numbers are chosen, and that they're about the right share, is only tested. |
| Whole results | A `retime` that succeeds encodes one frame for each new time, and a `pack` one for each frame that it starts to read. Each is passed on to be written once and in order, whatever its size. | That a packed frame has all of its lines' values is only tested, as is the last step that puts it in the file. |
| Overwriting | A save only starts after checks that the output isn't the input or the curve, and isn't a regular file that's neither empty nor a cache. | The second check of the output is only tested, as is recognizing a link. |
| Failures | A `dump` that fails after it has begun its listing tries to print `# incomplete`. | It's only tested that this comes last and `pack` refuses it, that a changed input is noticed, and that a failure, a signal or a power cut leaves the old output or the new one. |

The tests also compare whole runs with the slow models in [src/models](src/models), and with a fountain
of 100,000 droplets whose true paths are known. They try frames of a million droplets, and the longest
curves.

## Finding your way in the code
- [src/main.stet](src/main.stet) reads the command line, and each command has a file in
  [src/commands](src/commands).
- The cache format is this project's own, and is described at the top of [src/cache.stet](src/cache.stet).
- The tests of whole runs are in [src/runs](src/runs), by subject, and the scripts in [test](test) try the
  built program. The script in [slow](slow) needs about 8 GB of memory, so it's run by hand.
- `stet prove --thorough` and `stet test --thorough --scripts` check everything else.
- [NOTES.md](NOTES.md) has the rules that must always hold, and the finer ones that aren't given here.
