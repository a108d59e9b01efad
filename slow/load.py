#!/usr/bin/env python3
"""Times $PROGRAM as it measures three profiles and sorts five files of 512 MiB. It needs 3 GiB of
disk in the working folder, and keeps its inputs there for the next run. Two builds should print
the same checksums."""
import array
import os
import random
import subprocess
import zlib
from pathlib import Path

SIZE = 512 << 20
PIECES = 128
MIDNIGHT = 1_799_280_000_000
DAY = 86_400_000


def random_bytes(rng, record_size, _first, count):
    return rng.randbytes(count * record_size)


def counting(_rng, _record_size, first, count):
    return array.array("Q", range(first, first + count))


def timestamps(rng, _record_size, first, count):
    words = array.array("Q")
    for position in range(first, first + count):
        words.extend((MIDNIGHT + rng.randrange(DAY), position))
    return words


def printable(rng, _record_size, first, count):
    keys = bytes(rng.choices(range(32, 127), k=10 * count))
    return b"".join(keys[10 * i : 10 * i + 10] + b"%90d" % (first + i) for i in range(count))


JOBS = [
    ("random32", random_bytes, 8, ["--key-bits", 32]),
    ("counting", counting, 8, ["--key-bits", 64]),
    ("random64", random_bytes, 16, ["--key-bits", 64]),
    ("timestamps", timestamps, 16, ["--key-bits", 64]),
    ("printable", printable, 100, ["--key-bits", 80, "--big-endian"]),
]


def write_input(name, make_piece, record_size):
    rng = random.Random(name)
    count = SIZE // record_size // PIECES
    with open("unfinished", "wb") as file:
        for piece in range(PIECES):
            file.write(make_piece(rng, record_size, piece * count, count))
        os.fsync(file.fileno())
    os.rename("unfinished", name)


def timed(name, *arguments):
    """Saves the program's report in NAME.txt, and returns a line with its time and peak memory."""
    command = ["time", "-f", "%e %M", os.environ["PROGRAM"], *map(str, arguments)]
    run = subprocess.run(command, check=True, capture_output=True, text=True)
    Path(f"{name}.txt").write_text(run.stdout)
    seconds, kibibytes = run.stderr.split()[-2:]
    return f"{name:12}{seconds:>6} s{int(kibibytes) >> 10:6} MiB"


def checksum(path):
    crc = 0
    with open(path, "rb") as file:
        while piece := file.read(1 << 20):
            crc = zlib.crc32(piece, crc)
    return f"{crc:08x}"


for name, make_piece, record_size, _ in JOBS:
    if not os.path.exists(name):
        write_input(name, make_piece, record_size)

for size in [8, 16, 100]:
    print(timed(f"measure{size}", "measure", f"{size}.json", "--record", size))

for name, _, size, key in JOBS:
    print(timed(name, "sort", f"{size}.json", name, "out", "--record", size, *key), checksum("out"))
    os.remove("out")
