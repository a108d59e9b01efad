"""Inputs and profiles that the scripts share."""
import random

MIB = 1 << 20


def random_keys(size):
    return random.Random(size).randbytes(size)


def mostly_zeros(size):
    """One bucket has most of the records, so a few parts read a short run from all the others."""
    rng = random.Random(size)
    return b"".join(rng.randbytes(512) + bytes(3584) for _ in range(0, size, 4096))[:size]


def profile_that_favors(record_size, bits, block_records):
    method = {"staged": block_records} if block_records else "direct"
    return {
        "record_size": record_size,
        "available_memory": 0,
        "record_counts": [0, 1],
        "timings": [
            {"bits": 1, "method": "direct", "nanoseconds": [9, 9]},
            {"bits": bits, "method": method, "nanoseconds": [1, 1]},
        ],
    }
