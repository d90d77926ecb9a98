# splash

Slows or thins a recording of droplets. It follows each droplet by its number and birth time,
through births, deaths, reused numbers and reordering, and writes frames at new times.

## Using it
Build it with `stet build -o tmp/splash`, and then try:

    tmp/splash pack demo/drops.txt tmp/drops.splash
    tmp/splash retime tmp/drops.splash tmp/slow.splash --slow 4
    tmp/splash retime tmp/drops.splash tmp/landed.splash --slow 4 --floor 0
    tmp/splash retime tmp/drops.splash tmp/preview.splash --fps 96 --keep 0.25
    tmp/splash plan tmp/drops.splash demo/ramp.txt
    tmp/splash retime tmp/drops.splash tmp/ramp.splash --curve demo/ramp.txt
    tmp/splash dump tmp/slow.splash

| `retime` option | What it does |
|-|-|
| `--slow N` | Makes N frames for each old one, so that the splash plays N times slower. N may be `4`, `2.5` or `10/3`, and below 1 it skips frames. The default is 1. |
| `--fps N` | Instead, makes N evenly spaced frames for each simulated second, counting from time 0. |
| `--curve CURVE` | Instead, makes one frame for each frame number of a [retime curve](#retime-curves), which may be a file or a pipe. |
| `--keep FRACTION` | Keeps about this fraction of the droplets, and the same ones in every frame and every run. Such a preview is exactly the full result with the others left out. |
| `--floor Y` | Lifts droplets that would be below height Y onto [that floor](#a-floor). |

With `--fps`, an evenly spaced time that's within 1 microsecond (1,000 ns or less) of a recorded time
snaps to it, so times that were printed to six places still give their frames back. That includes a
time just before the first recorded frame, or just after the last. Of several, it takes the nearest,
and the later in a tie. Nothing snaps when N is above 100,000, or with `--slow`.

Between two frames, a droplet follows a curve that fits its positions and velocities, and is exact
for free fall. Its velocity and float attributes are blended, and its whole numbers keep their
earlier values. One that's just been born, or is about to die, moves in a straight line. Only two
old frames are in memory at once: with 2 million droplets in each, a run takes about 430 MB, and
about half a second for each new frame.

`retime` refuses a cache, with "two births", if two neighboring frames have one number with different
births, and the later frame's droplet was born more than 1,000 ns before the earlier frame. That's most
likely one droplet whose birth wavers, as when it's worked out as time minus age. It's refused with any
options, even ones that skip that droplet or those frames. `pack`, `dump` and `plan` accept such a cache,
so that it can be repaired. Smaller overlaps count as reuse of the number, so a birth that wavers isn't
noticed in the gap after a frame that's within about a microsecond of it.

The exit code is 1 for an invalid cache, listing or curve, 2 for a wrong command line or an output
that mustn't be replaced, and 3 if a file can't be read or written. Ctrl-C, SIGTERM or SIGHUP stops a
run and removes its unfinished output.

`pack` and `retime` replace a regular file only if it's empty or begins with a cache's eight-byte
signature, even if the rest is damaged. They follow links, and refuse an output that they can't read,
or that's one of their inputs. **Any other cache is still replaced.** So in a folder with two
recordings, `splash retime *.splash` replaces the second.

The output is checked before the first frame is made, and again after the last. A file that another
program puts there after that, while the new cache is being synced to the disk, is replaced.

## A floor
A cache doesn't say where the floor is, so a droplet that dies or bounces between two frames may pass
through it. One that dies goes on for up to a gap's travel, which is 20 cm at 5 m/s and 24 frames a
second. To prevent that, give the floor's height with `--floor Y`, which goes with any other option.

A droplet's height is the second value of its position. If that would be stored as less than Y, it
becomes exactly Y. If that droplet is moving down, the second value of its velocity also becomes 0, so
that motion blur doesn't streak it through the floor. A droplet that's exactly on the floor, or whose
height is NaN, is left alone. Lifting a droplet in one frame has no effect on any other.

**A frame that falls on an old one is never lifted, and keeps exactly the old values.** So a droplet
that the simulation itself put below Y stays there in that frame, in a preview as in the full result,
and `--floor` with no other option changes nothing.

Y is written and rounded as a position's value is in a listing, and may be negative. One that's
malformed, too large for a 32-bit float, infinite or NaN exits with 2. Lifting holds one more frame in
memory, which is about 100 MB for 2 million droplets.

## Retime curves
Each line of a curve is a key: a shot's frame number, and the simulated time that it shows.

    1001 0
    1013 0.5 ease 4
    1077 0.833333333333 ease 4
    1101 1.833333333333

Numbers are whole, from 0 to 1,000,000, and rise. A time may have any number of places, and is first
rounded to the nearest nanosecond, the later in a tie. Comments, blank lines and the last newline are
as in a listing.

There's one new frame for each number from the first key's to the last's, and time advances steadily
between keys. `ease E` changes the speed evenly over the E frames on each side of its key. If a and b
are the seconds per frame before and after the key, a frame that's d < E frames from it moves by
(b − a)(E − d)² / (4E). That moves the key's own frame too. Each time is then rounded once, and snaps
as with `--fps`.

A curve is refused, with the line of the key at fault, if:
- Time advances by less than 10 microseconds per frame between two keys. So a curve can't hold a frame
  or play backward.
- Its first or last key has an ease, or two neighbors' eases add up to more than the difference of
  their numbers.
- A key is more than a microsecond outside the recording.

`plan CACHE CURVE` writes no file, and prints each new frame's number, its time and its step to the
next, and then `recorded` if it falls on an old frame. The last frame repeats the step before it, and
a lone frame's is 0. It refuses the same curves as `retime`. It reads no droplets, so it may miss
damage inside a frame.

## Formats
The binary cache is this project's own, and is described at the top of
[src/cache.stet](src/cache.stet). `pack` makes one from a text listing such as
[demo/drops.txt](demo/drops.txt), and `dump` prints one in that form. Times are in seconds, with up
to 9 decimal places. An extra attribute is a 32-bit `float` or a 64-bit `int`, so a color takes three.

`pack` refuses a listing whose last line doesn't end in a newline, since it may have been cut short. A
listing has no end mark, so a cut right after a newline can't be noticed.

So if `dump` has printed anything and then can't read on, it ends its output with `# incomplete` and no
newline, which `pack` refuses. Deleting that line salvages the frames above it, though if the cache has
changed they may be from two takes. A `dump` that's killed, runs out of memory or can't write its output
can't add that line.

## Inputs that change
If a listing, a curve or a cache is a regular file, and is seen to change between being opened and being
read to its end, the run says that it "has changed", exits with 3 and leaves the output as it was. A
change to a cache may be reported as damage instead. Replacing an input by `mv` is safe, since the run
goes on reading the old file.

Only the file's size and modification time are compared, so these aren't noticed:
- A file that's half written, if its writer pauses for as long as it's being read.
- A change that keeps both. That may be one within a tick of the disk's clock (a few milliseconds, or
  2 s on FAT), one that puts the time back, a write through a memory mapping, or one that a network disk
  is slow to show.
- Any change to a file that comes through a pipe.

## What's proved
These hold for every input, in a run that doesn't panic or run out of memory. It isn't proved that a
run never does, though no sum, index or conversion in [src/cache.stet](src/cache.stet) can fail.
`stet prove --list-claims` prints the claims themselves.

Every rule relies on steps that are only tested: reading the command line, reading the text of a curve
or a listing, and finding the frames in a cache file.

**Droplets**

In a preview, these apply to the droplets that are kept.
- No frame has a droplet before its birth, or the same number twice.
- Each droplet of a new frame is worked out from recorded rows with its own number and birth, and
  from no others.
- Between two neighboring old frames, a droplet has the whole numbers that the earlier one records
  for it, or the later one's if the earlier doesn't have it.
- In such a gap, every droplet of the later frame is there from its birth on. Every droplet of the
  earlier one lasts the whole gap, unless the later frame gives its number to another droplet. Then it
  lasts until that one's birth.
- A frame in a gap has just the droplets, order and values that [src/plain.stet](src/plain.stet)
  describes, before any floor lifts it. That shares the program's formulas for motion and blending,
  which are only tested.

**Times**
- Each new time is the exact one for its pace, rounded to the nearest nanosecond, and with `--fps` or
  `--curve` then snapped as above. New times rise, and stay between the first old time and the last.
- With `--curve`, or `--fps` up to 100,000, no new frame is within a microsecond of an old one unless
  it's exactly on an old one.
- With `--fps` up to 100,000, an old frame that's within a microsecond of an evenly spaced time is in
  the result, unless another old frame that's at least as near takes its place.
- A `retime` that succeeds takes in every frame that was found in the cache, in order of time. It
  encodes one frame for each new time, in order, and no others. Each is a copy of an old frame, or is
  made as above from the two around it, and may then be lifted onto a floor.

**Curves**
- Keys are accepted exactly when there's at least one, their numbers rise, and they break none of the
  three rules above.
- An accepted curve gives one frame for each of its numbers, and no others. Each has its steady or
  eased time, by the formula above, and no sum in that can overflow. Before it snaps, each is at least
  10 microseconds after the one before it.
- `plan` makes its schedule from the same things as `retime`: the curve and all of the recording's
  times. It works out each frame's number, time and step, and whether it's recorded, once and in order.
  Printing those is only tested.

**A floor**
- A frame that falls on an old one isn't lifted, thinned or not, so it may have droplets below the
  floor. Every other frame is the one that there'd be without a floor, lifted.
- Lifting puts each droplet that's below the floor exactly on it, and makes its vertical velocity 0 if
  that was downward. It leaves no droplet of that frame below the floor, and moves none lower.
- It never adds, removes or reorders droplets, and changes nothing but their heights and downward
  velocities. A droplet that isn't below the floor keeps every bit.

**Exact values**
- Without thinning, a new frame that has an old one's time is an exact copy of it, even with a floor.
- Encoding a frame as a block of a cache, and decoding it again, gives back every bit. Decoding a
  frame's block and encoding it again gives the same bytes, checksum and all.

**Previews**
- Thinning keeps exactly the droplets whose numbers are chosen, in order and with all their values.
  The choice depends only on the number and the fraction, and a smaller fraction chooses no new ones.
  That about the right share is chosen is only tested.
- Blending two thinned frames gives the same droplets, order and values as thinning their blend.
- With any options, each frame of a preview is the full result's frame without the droplets that
  weren't chosen.

**Files**
- A file is only saved after a check that it isn't the input, and another that it isn't the curve.
  Those checks can't see through a pipe, so `splash dump a | splash pack /dev/stdin a` replaces `a`.
  That a failed `pack` or `retime` leaves no half-written cache is only tested.
- A save only starts after a check that the output isn't a regular file, or is empty, or begins with a
  cache's signature. The second check, after the last frame, is only tested.
- `plan` changes no file.
- A `dump` that has begun its listing and then reports a failure tries to print `# incomplete`. That
  this comes last, and that `pack` refuses it, is only tested.
- A `pack` that succeeds gives every line that it reads to the parser, up to the listing's end. Every
  frame that the parser starts is encoded, once and in order, whatever its size. That the frame has
  all of its lines' droplets and values is only tested.
- In a `pack` or `retime` that succeeds, every block that's encoded is passed on to be written, once
  and in order, whatever its size, and the cache's end comes last. The one line that then adds a block
  to the save (`write_block` in [src/main.stet](src/main.stet)) is only tested.

## What's checked on every run
`plan` is an exception: it checks neither a frame's droplets nor its checksum.
- A recorded frame is refused if it has a droplet before its birth, or the same number twice. It's
  proved that this check refuses no other frame.
- `retime` refuses neighboring frames that give a number two births. It's proved that this check
  refuses just those, and that in a `retime` that succeeds, every frame has passed it before any thinning.
  What the message says is only tested.
- Each block's checksum, and that no two frames have one time.
- That no input was [seen to change](#inputs-that-change) while it was read.
- That old frames reach the retimer in order of time, with the same kinds of attributes, and that no
  new frame is due before the first. Only a bug could break these, so the program would panic.

## What's only tested
- The formulas for motion and blending, and which numbers a fraction chooses.
- The rest of the cache format: its attributes, its end, finding each frame's block, and that damage
  is noticed.
- Reading and writing listings, and refusing one that's cut inside a line. The test of a name that's
  too long for a cache needs about 8 GB of memory, so it's in slow/, and is run by hand.
- Reading a curve, rounding its keys' times, and which line and words a refusal gives. Curves of
  1,000,001 frames go through `plan` and `retime`, and every line and time is checked.
- Turning `--slow` or `--fps` into a pace, `--keep` into a fraction, and `--floor` into a height.
- That a block which is passed on to be written ends up in the file. Frames of a million droplets go
  through `pack` and `retime`, and every byte of the output is checked.
- That a kill, a power cut or a failing disk leaves the old output or the new one, and that a link to
  the input or the curve is recognized as one.
- That a change to an input is noticed, before whichever file operation it comes.
- That a run which a signal stops removes its unfinished output.

Whole runs are compared with a model that knows each droplet's real life, with one of irregular
recordings, and with a fountain of 100,000 droplets whose true paths are known.
