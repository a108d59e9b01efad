#!/usr/bin/env python3
"""Sorts files with the built program, $PROGRAM, in the least --memory that their plans allow, and
checks that the whole process stays within it."""
import json
import os
import random
import shutil
import subprocess
import sys
from pathlib import Path

from samples import MIB, mostly_zeros, profile_that_favors, random_keys


def check(mebibytes, record_size, bits, block_records=0, passes=4, keys=random_keys, options=""):
    size = int(mebibytes * MIB) // record_size * record_size
    Path("in").write_bytes(keys(size))
    Path("profile").write_text(json.dumps(profile_that_favors(record_size, bits, block_records)))

    # The README's count.
    memory = 12 * MIB + 2 * size + ((4 + block_records * record_size) << bits)
    job = f"--record {record_size} --key-bits {passes * bits} --memory {memory} {options}".split()
    command = ["time", "-f", "%M", os.environ["PROGRAM"], "sort", "profile", "in", "out", *job]
    for cores in ["1", "4", "16"]:
        env = {**os.environ, "STET_CORES": cores}
        run = subprocess.run(command, env=env, check=True, capture_output=True, text=True)
        assert run.stdout.count(f" {1 << bits:,}  ") == passes, run.stdout
        peak = int(run.stderr) << 10
        assert peak <= memory, f"{cores} cores took {peak / MIB:.1f} MiB:\n{run.stdout}"


def check_swapped_files():
    """The input is named in the profile's place."""
    Path("in").write_bytes(bytes(64 * MIB))
    job = "sort in profile out --record 8 --key-bits 8 --memory 13M".split()
    command = ["time", "-f", "%M", os.environ["PROGRAM"], *job]
    run = subprocess.run(command, capture_output=True, text=True)
    assert run.returncode == 2 and "the profile isn't valid" in run.stderr, run.stderr
    assert int(run.stderr.split()[-1]) << 10 <= 13 * MIB, run.stderr


def check_measure_onto_records():
    """A file that's far too large to read is refused at once."""
    with open("huge", "wb") as file:
        file.truncate(1 << 40)
    before = os.stat("huge")
    command = ["time", "-f", "%M", os.environ["PROGRAM"], *"measure huge --record 8".split()]
    run = subprocess.run(command, capture_output=True, text=True, timeout=30)
    after = os.stat("huge")
    os.remove("huge")
    assert run.returncode == 2 and "isn't a profile" in run.stderr, run.stderr
    assert int(run.stderr.split()[-1]) << 10 <= 12 * MIB, run.stderr
    assert (after.st_size, after.st_mtime_ns) == (before.st_size, before.st_mtime_ns)


if not shutil.which("time"):
    Path(os.environ["SKIP_FILE"]).write_text("it needs GNU time")
    sys.exit()

check(0.07, 8, 8)
check_swapped_files()
check_measure_onto_records()
check(8, 8, 16, 128)
check(16, 100, 14)
check(24, 512, 14, 2)
check(33, 8, 16, 8)

# Memory that a pass didn't give back would add up here.
check(4, 512, 11, passes=372)

# These went over, when cores were counted without their huge pages and their runs.
check(32.1, 8, 12)
check(36, 32_768, 12, passes=12)
check(48, 8, 16, 8)
check(64, 100, 14, 8)
check(64, 32_769, 8)
check(128, 4, 16, passes=2, keys=mostly_zeros)
check(128, 8, 14, 32, keys=mostly_zeros)

# Here the bucket that has most of the records comes last.
check(128, 4, 16, passes=2, keys=mostly_zeros, options="--descending")

# These went over, when nothing was counted for what the allocator keeps from earlier passes.
check(0.29, 291, 13, 2, passes=179)
check(2.18, 291, 13, 2, passes=179)

# Memory is tightest where a small file's staging only just leaves room for another core.
rng = random.Random(0)
for _ in range(60):
    record_size = rng.randint(64, 512)
    bits = (rng.randint(1 * MIB, 6 * MIB) // (2 * record_size)).bit_length() - 1
    most_passes = 8 * record_size // bits
    passes = rng.choice([rng.randint(1, most_passes), most_passes])
    check(rng.uniform(0.1, 4), record_size, bits, 2, passes)
