#!/usr/bin/env python3
# Passes curves of 1,000,001 frames, the most there can be, through the built program. It checks
# every line that plan prints and every time that retime writes, against the formula under "Retime
# curves" in README.md.
import bisect
import os
import pathlib
import random
import subprocess

LAST = 1_000_000
SECOND = 1_000_000_000


def run(*args):
    return subprocess.run([os.environ["PROGRAM"], *args], check=True, stdout=subprocess.PIPE, text=True).stdout


def seconds(ticks):
    whole, part = divmod(abs(ticks), SECOND)
    return f"{'-' * (ticks < 0)}{whole}.{part:09}".rstrip("0").rstrip(".")


# Each key is a number, a time and an ease. Each exact time is a numerator and a denominator.
def exact_times(keys):
    times = [(t0 * (n1 - n) + t1 * (n - n0), n1 - n0)
             for (n0, t0, _), (n1, t1, _) in zip(keys, keys[1:]) for n in range(n0, n1)] + [(keys[-1][1], 1)]
    for (n0, t0, _), (n1, t1, ease), (n2, t2, _) in zip(keys, keys[1:], keys[2:]):
        change, scale = (t2 - t1) * (n1 - n0) - (t1 - t0) * (n2 - n1), 4 * ease * (n1 - n0) * (n2 - n1)
        for n in range(n1 - ease + 1, n1 + ease):
            above, below = times[n]
            times[n] = (above * scale + change * (ease - abs(n - n1)) ** 2 * below, below * scale)
    return times


def snapped(time, recorded):
    near = recorded[bisect.bisect_left(recorded, time - 1000):bisect.bisect_right(recorded, time + 1000)]
    return min(near, key=lambda other: (abs(other - time), -other)) if near else time


def check(keys, recorded):
    pathlib.Path("in.txt").write_text("attributes\n" + "".join(f"frame {time}e-9\n" for time in recorded))
    pathlib.Path("curve.txt").write_text("".join(
        f"{number} {1000 * time - 500}e-12{f' ease {ease}' if ease else ''}\n" for number, time, ease in keys))
    times = [snapped((2 * above + below) // (2 * below), recorded) for above, below in exact_times(keys)]
    steps = [later - earlier for earlier, later in zip(times, times[1:])]
    assert min(steps) > 0 and recorded[0] <= times[0] and times[-1] <= recorded[-1]

    run("pack", "in.txt", "in.splash")
    old, texts = set(recorded), [seconds(time) for time in times]
    is_exact = run("plan", "in.splash", "curve.txt") == "".join(
        f"{number} {texts[number]} {seconds(step)}{' recorded' * (times[number] in old)}\n"
        for number, step in enumerate(steps + steps[-1:]))
    assert is_exact, f"plan is wrong for the curve of {len(keys)} keys"

    summary = run("retime", "in.splash", "out.splash", "--curve", "curve.txt")
    assert summary == f"wrote {LAST + 1:,} frames from {len(recorded)}\n", summary
    is_exact = run("dump", "out.splash") == "attributes\n" + "".join(f"frame {text}\n" for text in texts)
    assert is_exact, f"retime is wrong for the curve of {len(keys)} keys"


# A key on every frame, with an ease on every other, over a long recording.
rng = random.Random(1)
keys = [(n, 11_000 * n + rng.randrange(1001), n % 2) for n in range(LAST + 1)]
check(keys, [*range(0, keys[-1][1], 100_003), keys[-1][1] + 1])

# Nearly the longest ease, from the least speed to the greatest, over the widest recording.
end = 4_000_000_000 * SECOND
check([(0, -end, 0), (499_999, -end + 4_999_990_000, 499_999), (LAST, end, 0)], [-end, 0, end])
