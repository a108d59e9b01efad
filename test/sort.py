#!/usr/bin/env python3
"""Sorts files with the built program, $PROGRAM, and compares them with Python's stable sort."""
import json
import os
import random
import subprocess
from pathlib import Path


def run(*arguments):
    command = [os.environ["PROGRAM"], *map(str, arguments)]
    return subprocess.run(command, check=True, stdout=subprocess.PIPE, text=True).stdout


def profile_for_each_method(measured):
    """Yields profiles that each force one method, since a machine may always favor the same one."""
    timings = measured["timings"]
    for method in [timing["method"] for timing in timings if timing["bits"] == 1]:
        yield {**measured, "timings": [timing for timing in timings if timing["method"] == method]}


def check(count, size, key_offset, key_bits, byte_order):
    data = random.Random(size).randbytes(count * size)
    key_end = key_offset + (key_bits + 7) // 8
    records = [data[at : at + size] for at in range(0, len(data), size)]
    records.sort(key=lambda r: int.from_bytes(r[key_offset:key_end], byte_order) % (1 << key_bits))
    expected = b"".join(records)
    Path("in").write_bytes(data)

    job = ["--record", size, "--key-offset", key_offset, "--key-bits", key_bits]
    if byte_order == "big":
        job.append("--big-endian")

    run("measure", "measured.json", "--record", size, "--size", "256K")
    assert len({run("plan", "measured.json", "in", *job) for _ in range(3)}) == 1

    measured = json.loads(Path("measured.json").read_text())
    for profile in [measured, *profile_for_each_method(measured)]:
        Path("profile.json").write_text(json.dumps(profile))
        report = run("sort", "profile.json", "in", "out", *job)
        assert Path("out").read_bytes() == expected, report


check(4_000_003, 8, 4, 23, "little")
check(300_001, 1, 0, 5, "little")
check(300_001, 3, 0, 17, "big")
check(300_001, 16, 8, 64, "little")
check(100_001, 100, 0, 80, "big")
check(101, 65_536, 65_024, 4096, "big")
