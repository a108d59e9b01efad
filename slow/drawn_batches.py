#!/usr/bin/env python3
"""Checks the memory and the output of $PROGRAM on many drawn sorts in batches. It needs 2 GiB of
disk in the working folder, and about a quarter of an hour."""
import random
import sys
from pathlib import Path

sys.path.append(str(Path(__file__).resolve().parent.parent / "test"))
from batch_memory import check
from samples import MIB, mostly_zeros, random_keys

rng = random.Random(0)
for _ in range(100):
    record_size = rng.choice([2, 4, 8, 8, 100, rng.randint(2, 600), rng.randint(2, 65_536)])
    bits = rng.choice([rng.randint(2, 16), rng.randint(10, 16)])
    block_records = rng.choice([0, 0, 2, 8]) if record_size <= 128 else 0
    passes = min(rng.choice([1, 2, 4, 12, 40]), 8 * record_size // bits)
    mebibytes = 2 ** rng.uniform(-4, 6)

    # With any more batches, the scratch space would be given up to do with one fewer.
    size = int(mebibytes * MIB) // record_size * record_size
    most = 2 * size // ((4 + block_records * record_size) << bits)
    batches = min(most, int(400 / mebibytes), 1024)
    if batches > 1:
        keys = rng.choice([random_keys, mostly_zeros])
        check(batches, mebibytes, record_size, bits, block_records, passes, keys)
