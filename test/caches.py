# Builds and takes apart caches for the scripts here. It follows the description at the top of
# src/cache.stet, and never runs the program, so that it can judge what the program writes.
import struct
import zlib

SIGNATURE = b"SPLASH01"
DROPLET = struct.Struct("<qq6f")  # number, birth, position and velocity


def block(tag, payload):
    checked = tag + struct.pack("<Q", len(payload)) + payload
    return checked + struct.pack("<I", zlib.crc32(checked))


def start(int_names):
    """Returns all that comes before the frames of a cache with these whole-number attributes."""
    attributes = b"".join(b"\1" + struct.pack("<I", len(name)) + name for name in int_names)
    return SIGNATURE + block(b"ATTR", attributes)


def frame(time, count, rows=b""):
    """Returns a frame's payload. The rows are its droplets, and then its attributes' values."""
    return struct.pack("<qQ", time, count) + rows


def cache(int_names, frames):
    return b"".join([start(int_names), *(block(b"FRAM", payload) for payload in frames), block(b"DONE", b"")])


def frames_of(int_names, data):
    """Returns the payloads of a cache's frames, and checks all of its other bytes."""
    frames, at = [], len(start(int_names))
    while data.startswith(b"FRAM", at):
        size = struct.unpack_from("<Q", data, at + 4)[0]
        frames.append(data[at + 12:at + 12 + size])
        at += 12 + size + 4
    is_exact = data == cache(int_names, frames)
    assert is_exact, "the cache's start, its end or a checksum is wrong"
    return frames
