#!/usr/bin/env python3
"""Sorts files in batches with the built program, $PROGRAM, in the least --memory that their plans
allow, and checks that the whole run stays within it. slow/drawn_batches.py tries many more."""
import filecmp
import json
import os
import resource
import shutil
import subprocess
import sys
from pathlib import Path

from samples import MIB, mostly_zeros, profile_that_favors, random_keys


def check(
    batches, mebibytes, record_size, bits, block_records=0, passes=4, keys=random_keys, options=""
):
    """`mebibytes` is the size of each batch."""
    size = int(mebibytes * MIB) // record_size * record_size
    with open("in", "wb") as file:
        for batch in range(batches):
            file.write(keys(size + batch)[:size])
    Path("profile").write_text(json.dumps(profile_that_favors(record_size, bits, block_records)))

    job = f"--record {record_size} --key-bits {passes * bits} {options}".split()
    sort = [os.environ["PROGRAM"], "sort", *job, "profile", "in"]
    subprocess.run([*sort, "whole", "--memory", "8G"], check=True, stdout=subprocess.DEVNULL)

    # The README's count.
    memory = 12 * MIB + 2 * size + ((4 + block_records * record_size) << bits)
    command = ["time", "-f", "%M", *sort, "out", "--memory", str(memory)]
    for cores in ["1", "4", "16"]:
        env = {**os.environ, "STET_CORES": cores}
        run = subprocess.run(command, env=env, check=True, capture_output=True, text=True)
        assert f"Batches: {batches:,} of" in run.stdout, run.stdout
        assert run.stdout.count(f" {1 << bits:,}  ") == passes, run.stdout
        peak = int(run.stderr) << 10
        assert peak <= memory, f"{cores} cores took {peak / MIB:.1f} MiB:\n{run.stdout}"
        assert filecmp.cmp("out", "whole", shallow=False), run.stdout


def main():
    if not shutil.which("time"):
        Path(os.environ["SKIP_FILE"]).write_text("it needs GNU time")
        sys.exit()

    resource.setrlimit(resource.RLIMIT_NOFILE, (1024, 1024))
    check(1024, 1 / 128, 8, 2)

    # One record from each batch would come to 64 MiB. The key is as long as any.
    check(1024, 1 / 16, 65_536, 8, passes=512)

    # This went over, when every core made pages.
    check(12, 13, 8, 8)

    # These went over, when nothing was counted for the tables that each core keeps.
    check(19, 2.25, 4, 16, passes=2)
    check(9, 8.97, 8, 15, 8, keys=mostly_zeros)

    # Most keys are equal, in every batch, and they come last.
    check(9, 8.97, 8, 15, 8, keys=mostly_zeros, options="--descending")


if __name__ == "__main__":
    main()
