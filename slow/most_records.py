#!/usr/bin/env python3
"""Sorts the most records that $PROGRAM accepts. It needs 9 GiB of memory, and 12 GiB of disk in
the working folder."""
import json
import os
import random
import subprocess
from pathlib import Path

MOST_RECORDS = 2**32 - 1
PIECE_SIZE = 1 << 24


def run(*arguments):
    return subprocess.run([os.environ["PROGRAM"], *arguments]).returncode


# Each whole piece has every byte equally often. The last one lacks a 255.
piece = bytearray(range(256)) * (PIECE_SIZE // 256)
piece.pop()
random.Random(1).shuffle(piece)
with open("in", "wb") as file:
    file.write(b"\xff".join([piece] * 256))
assert os.path.getsize("in") == MOST_RECORDS

assert run("measure", "measured.json", "--record", "1", "--size", "4M") == 0
measured = json.loads(Path("measured.json").read_text())
staged = [timing for timing in measured["timings"] if timing["method"] != "direct"]
Path("staged.json").write_text(json.dumps({**measured, "timings": staged}))

job = ["in", "out", "--record", "1", "--key-bits", "8"]
most_batches = ["--memory", "20481K"]
for profile, *options in [
    ["measured.json"],
    ["staged.json"],
    ["measured.json", *most_batches],
    ["measured.json", "--descending"],
    ["measured.json", "--descending", *most_batches],
]:
    assert run("sort", profile, *job, *options) == 0
    with open("out", "rb") as file:
        for value in sorted(range(256), reverse="--descending" in options):
            count = PIECE_SIZE - (value == 255)
            assert file.read(count) == bytes([value]) * count
        assert file.read(1) == b""
    os.remove("out")

os.truncate("in", MOST_RECORDS + 1)
assert run("sort", "measured.json", *job) == 2
os.remove("in")
