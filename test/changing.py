#!/usr/bin/env python3
# Pauses the built program partway through a listing, and changes that file on a real disk.
import itertools
import os
import pathlib
import signal
import subprocess
import tempfile

PROGRAM = os.environ["PROGRAM"]
LISTING = pathlib.Path("shot.txt")
OLD_OUTPUT = b"SPLASH01 old"


def take(height):
    rows = b"".join(b"%d 0 0 %d 0 0 0 0\n" % (number, height) for number in range(20_000))
    return b"attributes\n" + b"".join(b"frame %d\n" % at + rows for at in range(20))


FIRST, SECOND = take(1), take(7)
subprocess.run([PROGRAM, "pack", "/dev/stdin", "first.splash"], input=FIRST, check=True)
FIRST_CACHE = pathlib.Path("first.splash").read_bytes()


def pack_during(change, name):
    """Returns the exit code, the message and what the output's folder then holds."""
    for _ in range(20):
        LISTING.write_bytes(FIRST)
        os.utime(LISTING, (0, 0))  # So a change shows, however coarse the disk's clock is.
        output = pathlib.Path(tempfile.mkdtemp(dir="."), "out.splash")
        output.write_bytes(OLD_OUTPUT)
        with LISTING.open("rb") as stdin, subprocess.Popen(
            [PROGRAM, "pack", name, output], stdin=stdin, stderr=subprocess.PIPE, text=True,
        ) as process:
            while process.poll() is None and len(os.listdir(output.parent)) == 1:
                pass

            # The hidden file shows how far it has got. If that's too far, this tries again.
            process.send_signal(signal.SIGSTOP)
            if process.returncode is None:
                os.waitid(os.P_PID, process.pid, os.WSTOPPED | os.WEXITED | os.WNOWAIT)
            hidden = [path for path in output.parent.iterdir() if path != output]
            is_partway = hidden and hidden[0].stat().st_size < len(FIRST_CACHE) / 4
            if is_partway:
                change()
            process.send_signal(signal.SIGCONT)
            message = process.stderr.read()
        if is_partway:
            return process.returncode, message, [path.read_bytes() for path in output.parent.iterdir()]
    raise AssertionError(f"pack was never paused partway: {message}")


def write_at(offset, data):
    with LISTING.open("r+b") as file:
        file.seek(offset)
        file.write(data)


CHANGES = {
    "rewritten with another take": lambda: write_at(0, SECOND),
    "appended to": lambda: write_at(len(FIRST), b"frame 20\n"),
    "cut short": lambda: os.truncate(LISTING, len(FIRST) // 2),
    "given a mistake": lambda: write_at(len(FIRST) // 2, b"oops"),
}

for how, name in itertools.product(CHANGES, ["shot.txt", "/dev/stdin"]):
    code, message, files = pack_during(CHANGES[how], name)
    assert code == 3 and name in message and "has changed" in message, (how, name, code, message)
    assert files == [OLD_OUTPUT], (how, name)

# A new file that takes the listing's name doesn't change the one that's being read.
pathlib.Path("new.txt").write_bytes(SECOND)
assert pack_during(lambda: os.rename("new.txt", LISTING), "shot.txt") == (0, "", [FIRST_CACHE])
