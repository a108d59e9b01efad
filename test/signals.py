#!/usr/bin/env python3
"""Sends signals to the built program, $PROGRAM, while it's saving a sorted file."""
import os
import random
import signal
import subprocess
from pathlib import Path

SIZE = 64 << 20
SORT = [os.environ["PROGRAM"], *"sort profile in folder/out --record 8 --key-bits 8".split()]
IN_BATCHES = ["--memory", "30M"]


def half_saved_file():
    try:
        for entry in os.scandir("folder"):
            if entry.name != "out" and 0 < entry.stat().st_size < SIZE // 2:
                return open(entry.path, "rb")
    except FileNotFoundError:
        pass


def interrupt(sent, handling, options=()):
    """Starts the sort with this `handling` of the signal, and sends it partway through the save.
    Returns the exit code, and how many bytes were written."""
    for _ in range(100):
        Path("folder/out").write_text("old")
        sort = subprocess.Popen(
            [*SORT, *options],
            stdout=subprocess.DEVNULL,
            preexec_fn=lambda: signal.signal(sent, handling),
        )
        while sort.poll() is None:
            if not half_saved_file():
                continue

            # It's held still for a second look, in case this script was slow.
            sort.send_signal(signal.SIGSTOP)
            file = half_saved_file()
            if file:
                sort.send_signal(sent)
            sort.send_signal(signal.SIGCONT)
            if file:
                return sort.wait(), file.seek(0, os.SEEK_END)

    raise AssertionError("no sort was caught as it saved")


def sizes_left():
    return {entry.name: entry.stat().st_size for entry in os.scandir("folder")}


os.mkdir("folder")
Path("in").write_bytes(random.Random(0).randbytes(SIZE))
subprocess.run([SORT[0], *"measure profile --record 8 --size 64K".split()], check=True)

for sent in [signal.SIGINT, signal.SIGTERM, signal.SIGHUP]:
    for options in [[], IN_BATCHES]:
        exit_code, written = interrupt(sent, signal.SIG_DFL, options)
        assert exit_code == -sent and written < SIZE, (exit_code, written)
        assert sizes_left() == {"out": len("old")}, sizes_left()

# A sort under nohup, or in a script's background, carries on.
for sent in [signal.SIGINT, signal.SIGHUP]:
    assert interrupt(sent, signal.SIG_IGN) == (0, SIZE)
    assert sizes_left() == {"out": SIZE}, sizes_left()
