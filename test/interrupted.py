#!/usr/bin/env python3
# Sends real signals to the built program while it saves a cache, and looks at what's left.
import os
import signal
import subprocess
import time

PROGRAM = os.environ["PROGRAM"]
LISTING = b"attributes\nframe 0\n1 0 0 0 0 1 0 0\nframe 1\n1 0 1 0 0 1 0 0\n"

subprocess.run([PROGRAM, "pack", "/dev/stdin", "in.splash"], input=LISTING, check=True)
os.mkdir("saved")

process = subprocess.Popen(
    [PROGRAM, "retime", "in.splash", "saved/out.splash", "--slow", "20000000"],
    preexec_fn=lambda: signal.signal(signal.SIGINT, signal.SIG_DFL),
)
while not os.listdir("saved"):
    assert process.poll() is None
    time.sleep(0.001)

process.send_signal(signal.SIGINT)
assert process.wait() == -signal.SIGINT
assert os.listdir("saved") == [], os.listdir("saved")
