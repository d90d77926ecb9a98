#!/usr/bin/env python3
# Sends real signals to the built program while it saves a cache. Whatever it was doing, it has to
# end by that signal, and leave the output's folder as it was. A simulated machine can't show this,
# since computing takes no time there.
import itertools
import os
import pathlib
import signal
import subprocess
import tempfile
import time

import caches

PROGRAM = os.environ["PROGRAM"]
SIGNALS = [signal.SIGINT, signal.SIGTERM, signal.SIGHUP]
LISTING = b"attributes\nframe 0\n1 0 0 0 0 1 0 0\nframe 1\n1 0 1 0 0 1 0 0\n"

subprocess.run([PROGRAM, "pack", "/dev/stdin", "in.splash"], input=LISTING, check=True)

# These are small, but their frames are slow to read because they have so many attributes.
names, times = [b"a%05d" % i for i in range(40_000)], range(200_000)
with open("wide.txt", "wb") as file:
    file.write(b"attributes" + b"".join(b" %s:int" % name for name in names) + b"\n")
    file.writelines(b"frame %d\n" % at for at in times)
pathlib.Path("wide.splash").write_bytes(caches.cache(names, [caches.frame(at, 0) for at in times]))

# What the program is doing when the signal comes. Each would go on for many seconds.
JOBS = {
    "writing": ["retime", "in.splash", "--slow", "40000000"],
    "reading, with nothing to write": ["retime", "wide.splash", "--slow", "1/1000000"],
    "packing a file": ["pack", "wide.txt"],
    "waiting for a pipe": ["pack", "/dev/stdin"],
    "waiting for the rest of a line": ["pack", "/dev/stdin"],
}


def contents(folder):
    return {path.name: path.read_bytes() for path in folder.iterdir()}


def start_saving(job, folder, ignored=None):
    """Returns the process once its save has begun."""

    def set_signals():
        for each in SIGNALS:
            signal.signal(each, signal.SIG_IGN if each == ignored else signal.SIG_DFL)

    before = os.listdir(folder)
    process = subprocess.Popen(
        [PROGRAM, *job[:2], folder / "out.splash", *job[2:]],
        stdin=subprocess.PIPE, stderr=subprocess.PIPE, bufsize=0, preexec_fn=set_signals,
    )
    if "/dev/stdin" in job:
        process.stdin.write(LISTING)
    while os.listdir(folder) == before:
        assert process.poll() is None, process.stderr.read()
        time.sleep(0.001)
    return process


# Ctrl-C also stops whatever writes to the pipe, and the listing then looks finished or cut.
for case in itertools.product(JOBS, SIGNALS, [None, b"SPLASH01 old"], [0, 0.02], [False, True]):
    job, sent, old_output, delay, closes_pipe = case
    folder = pathlib.Path(tempfile.mkdtemp(dir="."))
    if old_output:
        (folder / "out.splash").write_bytes(old_output)

    before = contents(folder)
    with start_saving(JOBS[job], folder) as process:
        if job == "waiting for the rest of a line":
            process.stdin.write(b"2 0 0")
        time.sleep(delay)
        process.send_signal(sent)
        if closes_pipe:
            process.stdin.close()
        assert (process.wait(), process.stderr.read()) == (-sent, b""), case
    assert contents(folder) == before, (case, os.listdir(folder))

# A signal that the caller ignores, as nohup does, doesn't stop the run.
for sent in [signal.SIGINT, signal.SIGHUP]:
    folder = pathlib.Path(tempfile.mkdtemp(dir="."))
    with start_saving(JOBS["waiting for a pipe"], folder, ignored=sent) as process:
        process.send_signal(sent)
        time.sleep(0.05)
    assert process.returncode == 0, sent
    assert contents(folder) == {"out.splash": pathlib.Path("in.splash").read_bytes()}
