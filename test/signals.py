#!/usr/bin/env python3
"""Sends signals to the built program, $PROGRAM, while it's saving a sorted file."""
import os
import random
import signal
import subprocess
from pathlib import Path

SIZE = 64 << 20
SORT = [os.environ["PROGRAM"], *"sort profile in folder/out --record 8 --key-bits 8".split()]


def is_partly_saved():
    try:
        return any(entry.name != "out" and 0 < entry.stat().st_size < SIZE // 2
                   for entry in os.scandir("folder"))
    except FileNotFoundError:
        return False


def exit_code_after(sent, handling):
    """Starts the sort with this `handling` of the signal, and sends it partway through the save."""
    for _ in range(100):
        Path("folder/out").write_text("old")
        sort = subprocess.Popen(
            SORT, stdout=subprocess.DEVNULL, preexec_fn=lambda: signal.signal(sent, handling)
        )
        while sort.poll() is None:
            if not is_partly_saved():
                continue

            # It's held still for a second look, in case this script was slow.
            sort.send_signal(signal.SIGSTOP)
            is_in_time = is_partly_saved()
            if is_in_time:
                sort.send_signal(sent)
            sort.send_signal(signal.SIGCONT)
            if is_in_time:
                return sort.wait()

    raise AssertionError("no sort was caught as it saved")


def sizes_left():
    return {entry.name: entry.stat().st_size for entry in os.scandir("folder")}


os.mkdir("folder")
Path("in").write_bytes(random.Random(0).randbytes(SIZE))
subprocess.run([SORT[0], *"measure profile --record 8 --size 64K".split()], check=True)

for sent in [signal.SIGINT, signal.SIGTERM, signal.SIGHUP]:
    assert exit_code_after(sent, signal.SIG_DFL) == -sent
    assert sizes_left() == {"out": len("old")}, sizes_left()

# A sort under nohup, or in a script's background, carries on.
for sent in [signal.SIGINT, signal.SIGHUP]:
    assert exit_code_after(sent, signal.SIG_IGN) == 0
    assert sizes_left() == {"out": SIZE}, sizes_left()
