#!/usr/bin/env python3
"""Sorts files with the built program, $PROGRAM, and compares them with Python's stable sort."""
import json
import os
import random
import subprocess
from pathlib import Path


def run(*arguments):
    command = [os.environ["PROGRAM"], *map(str, arguments)]
    return subprocess.run(command, check=True, stdout=subprocess.PIPE, text=True).stdout


def profile_for_each_method(measured):
    """Yields profiles that each force one method, since a machine may always favor the same one."""
    timings = measured["timings"]
    for method in [timing["method"] for timing in timings if timing["bits"] == 1]:
        yield {**measured, "timings": [timing for timing in timings if timing["method"] == method]}


def as_drawn(records, _key):
    return records


def in_order(records, key):
    return sorted(records, key=key)


def in_order_but_the_last(records, key):
    ordered = in_order(records, key)
    return ordered[1:] + ordered[:1]


def in_opposite_order(records, key):
    return sorted(records, key=key, reverse=True)


def mostly_one_key(records, _key):
    """Gives all but a few records the same first half, so that one bucket spans many parts."""
    half = len(records[0]) // 2
    return [r if i % 1000 == 0 else bytes(half) + r[half:] for i, r in enumerate(records)]


def check(count, size, key_offset, key_bits, byte_order, arrange=as_drawn, descending=False):
    def key(record):
        number = record[key_offset : key_offset + (key_bits + 7) // 8]
        value = int.from_bytes(number, byte_order) % (1 << key_bits)
        return -value if descending else value

    rng = random.Random(size)
    records = arrange([rng.randbytes(size) for _ in range(count)], key)
    data = b"".join(records)
    expected = b"".join(in_order(records, key))
    Path("in").write_bytes(data)

    job = ["--record", size, "--key-offset", key_offset, "--key-bits", key_bits]
    if byte_order == "big":
        job.append("--big-endian")
    if descending:
        job.append("--descending")

    run("measure", "measured.json", "--record", size, "--size", "256K")
    assert len({run("plan", "measured.json", "in", *job) for _ in range(3)}) == 1

    measured = json.loads(Path("measured.json").read_text())
    for profile in [measured, *profile_for_each_method(measured)]:
        Path("profile.json").write_text(json.dumps(profile))
        report = run("sort", "profile.json", "in", "out", *job)
        assert Path("out").read_bytes() == expected, report


check(4_000_003, 8, 4, 23, "little")
check(300_001, 1, 0, 5, "little")
check(300_001, 3, 0, 17, "big")
check(300_001, 16, 8, 64, "little")
check(100_001, 100, 0, 80, "big")
check(101, 65_536, 65_024, 4096, "big")
check(100_001, 20, 1, 70, "big", in_order)
check(100_001, 20, 1, 70, "little", in_order_but_the_last)
check(400_001, 100, 3, 32, "little", mostly_one_key)

check(1_000_003, 8, 4, 23, "little", descending=True)
check(300_001, 1, 0, 5, "little", descending=True)
check(300_001, 3, 0, 17, "big", in_opposite_order, descending=True)
check(101, 65_536, 65_024, 4096, "big", descending=True)
check(100_001, 20, 1, 70, "big", in_order, descending=True)
check(100_001, 20, 1, 70, "little", in_order_but_the_last, descending=True)

# A file in /proc says that it's empty, whatever it holds. It mustn't be sorted to an empty file.
if Path("/proc/version").exists():
    run("measure", "bytes.json", "--record", 1, "--size", "64K")
    job = "sort bytes.json /proc/version unsized --record 1 --key-bits 8".split()
    assert subprocess.run([os.environ["PROGRAM"], *job]).returncode == 2
    assert not Path("unsized").exists()
