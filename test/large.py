#!/usr/bin/env python3
# Retimes a fountain with the built program, and compares the result with the true parabolas. An
# argument sets how many droplets each frame has.
import os
import pathlib
import random
import struct
import subprocess
import sys

import caches

DROPLETS = int(sys.argv[1]) if len(sys.argv) > 1 else 100_000
FRAMES = 4
SLOW = 4
GAP = 40_000_000  # nanoseconds
LIFE = 1_000_000_007  # Each number is reused as soon as its droplet dies.
GRAVITY = 9.8
ATTRIBUTES = [b"tag"]


def birth_of(number, time):
    return time - (time + number * 7_654_321) % LIFE


def state(number, birth, time):
    age = (time - birth) / 1e9
    vx, vy = number % 200 / 100 - 1, 3 + birth % 200 / 100
    return (vx * age, vy * age - GRAVITY * age * age / 2, 0, vx, vy - GRAVITY * age, 0)


def recorded_frame(time):
    numbers = list(range(DROPLETS))
    random.Random(time).shuffle(numbers)
    lives = [(number, birth_of(number, time)) for number in numbers]
    droplets = b"".join(caches.DROPLET.pack(*life, *state(*life, time)) for life in lives)
    tags = struct.pack(f"<{DROPLETS}q", *(number ^ birth for number, birth in lives))
    return caches.frame(time, DROPLETS, droplets + tags)


def retime(*options):
    """Returns the payloads of the new frames."""
    subprocess.run([os.environ["PROGRAM"], "retime", "in.splash", "out.splash", *options], check=True)
    return caches.frames_of(ATTRIBUTES, pathlib.Path("out.splash").read_bytes())


def rows(payload):
    count = struct.unpack_from("<8xQ", payload)[0]
    end = 16 + count * caches.DROPLET.size
    return list(zip(caches.DROPLET.iter_unpack(payload[16:end]), struct.unpack(f"<{count}q", payload[end:])))


recorded = [recorded_frame(index * GAP) for index in range(FRAMES)]
pathlib.Path("in.splash").write_bytes(caches.cache(ATTRIBUTES, reversed(recorded)))

slowed = retime("--slow", str(SLOW))
assert len(slowed) == (FRAMES - 1) * SLOW + 1
assert slowed[::SLOW] == recorded, "a frame that falls on an old one has the same bytes"

preview = retime("--slow", str(SLOW), "--keep", "0.1")
kept = {droplet[0] for droplet, _ in rows(preview[0])}
assert abs(len(kept) - DROPLETS / 10) < 4 * (DROPLETS / 10) ** 0.5

for index, payload in enumerate(slowed):
    time, before = index * GAP // SLOW, index // SLOW * GAP
    assert struct.unpack_from("<q", payload)[0] == time
    whole = rows(payload)
    assert sorted(droplet[0] for droplet, _ in whole) == list(range(DROPLETS))
    assert rows(preview[index]) == [row for row in whole if row[0][0] in kept]

    for (number, birth, x, y, *_), tag in whole:
        assert birth == birth_of(number, time) and tag == number ^ birth

        # A droplet that only one frame has moves in a straight line, and so misses some of its fall.
        is_in_both = birth <= before and before + GAP < birth + LIFE
        tolerance = 1e-6 + (0 if is_in_both else GRAVITY * (GAP / 1e9) ** 2 / 2)
        true_x, true_y, *_ = state(number, birth, time)
        assert abs(x - true_x) < 1e-6 and abs(y - true_y) < tolerance, (number, time)


# Many of the fountain's droplets are below this floor, on their way up or down.
FLOOR = 0.25


def lifted(row):
    (number, birth, x, y, z, vx, vy, vz), tag = row
    return ((number, birth, x, FLOOR, z, vx, max(vy, 0), vz), tag) if y < FLOOR else row


floored = retime("--slow", str(SLOW), "--floor", str(FLOOR))
assert len(floored) == len(slowed)
assert floored[::SLOW] == recorded, "a floor doesn't change a frame that falls on an old one"
for index, payload in enumerate(floored):
    if index % SLOW:
        assert payload[:16] == slowed[index][:16] and payload != slowed[index]
        assert rows(payload) == [lifted(row) for row in rows(slowed[index])]

floored_preview = retime("--slow", str(SLOW), "--keep", "0.1", "--floor", str(FLOOR))
assert [rows(payload) for payload in floored_preview] == [
    [row for row in rows(payload) if row[0][0] in kept] for payload in floored
], "a preview is the full result with some droplets left out"
