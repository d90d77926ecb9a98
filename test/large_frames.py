#!/usr/bin/env python3
# Passes frames of production size through the built program, and checks every byte that it writes.
# Each large block has 48 MB. An argument sets how many droplets a large frame has.
import os
import pathlib
import struct
import subprocess
import sys

import caches

DROPLETS = int(sys.argv[1]) if len(sys.argv) > 1 else 1_000_000
SECOND = 1_000_000_000
ATTRIBUTES = [b"tag"]

# The droplets are at rest, so a frame's lines and rows depend only on how many it has.
lines = {count: b"".join(b"%d 0 %d 1 2 0 0 0 %d\n" % (n, n, -n) for n in range(count))
         for count in [1, DROPLETS]}
rows = {count: b"".join(caches.DROPLET.pack(n, 0, n, 1, 2, 0, 0, 0) for n in range(count))
        + struct.pack(f"<{count}q", *range(0, -count, -1)) for count in lines}


def check(expected_frames, command, source, output, *options):
    subprocess.run([os.environ["PROGRAM"], command, source, output, *options], check=True)
    frames = [caches.frame(at * SECOND, count, rows[count]) for at, count in expected_frames]
    is_exact = pathlib.Path(output).read_bytes() == caches.cache(ATTRIBUTES, frames)
    assert is_exact, f"{command} {options} should write these times and counts: {expected_frames}"


# pack adds a listing's last frame in a place of its own, so the large one is tried at both ends.
for first, last in [(DROPLETS, 1), (1, DROPLETS)]:
    recorded = [(0, first), (2, last)]
    listing = b"".join(b"frame %d\n" % at + lines[count] for at, count in recorded)
    pathlib.Path("in.txt").write_bytes(b"attributes tag:int\n" + listing)
    check(recorded, "pack", "in.txt", "in.splash")
    check(recorded, "retime", "in.splash", "out.splash")
    check([(0, first), (1, DROPLETS), (2, last)], "retime", "in.splash", "out.splash", "--fps", "1")
