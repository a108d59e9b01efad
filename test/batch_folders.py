#!/usr/bin/env python3
"""Checks where the built program, $PROGRAM, keeps its batches, and that they leave nothing."""
import os
import resource
import signal
import subprocess
import sys
from pathlib import Path

from samples import MIB, random_keys

SIZE = 32 * MIB
SORT = [os.environ["PROGRAM"], *"sort --record 8 --key-bits 8 ../profile in".split()]


def start(operands, **options):
    command = [*SORT, *operands.split(), "--memory", "16M"]
    return subprocess.Popen(command, stdout=subprocess.DEVNULL, **options)


def unnamed_files(sort):
    """Yields the folder and the size of each, again and again until the sort ends."""
    while sort.poll() is None:
        try:
            for link in Path(f"/proc/{sort.pid}/fd").iterdir():
                stat = link.stat()
                if int(link.name) > 2 and stat.st_nlink == 0 and stat.st_size > 0:
                    yield link.readlink().parent.name, stat.st_size
        except (FileNotFoundError, ProcessLookupError, PermissionError):
            pass


def names():
    return sorted(Path("..").glob("*/*"))


if not Path("/proc/self/fd").exists():
    Path(os.environ["SKIP_FILE"]).write_text("it needs /proc")
    sys.exit()

subprocess.run([SORT[0], *"measure profile --record 8 --size 64K".split()], check=True)
for folder in ["here", "far", "spare"]:
    os.mkdir(folder)
Path("far/in").write_bytes(random_keys(SIZE))

# The limits in package.stet mustn't stop a link from leading out of the current folder.
os.chdir("here")
os.symlink("../far/in", "in")
os.symlink("../far/out", "link")
subprocess.run([*SORT, "link"], check=True)
output = Path("../far/out")
expected = output.read_bytes()
before = names()

for operands, folder in [
    ("../far/out", "far"),
    ("link", "far"),
    ("/dev/null", "here"),
    ("link --temp ../spare", "spare"),
    ("link --temp .", "here"),
]:
    output.write_text("old")
    killed = start(operands)
    next(unnamed_files(killed))
    killed.kill()
    killed.wait()

    sort = start(operands)
    seen = set(unnamed_files(sort))
    assert sort.returncode == 0 and names() == before, (operands, names())
    assert seen and all(name == folder and size <= SIZE for name, size in seen), (operands, seen)
    assert output.read_bytes() == (b"old" if operands == "/dev/null" else expected)

sorts = [start(f"../out{n % 4} --temp ../spare") for n in range(8)]
assert [sort.wait() for sort in sorts] == [0] * 8 and names() == before
assert all(Path(f"../out{n}").read_bytes() == expected for n in range(4))

# A limit on the size of a file stands in for a full disk.
output.write_text("old")
resource.setrlimit(resource.RLIMIT_FSIZE, (SIZE // 2, SIZE // 2))
sort = start("link", stderr=subprocess.PIPE, restore_signals=False)
assert b"temporary data" in sort.communicate()[1] and sort.returncode == 3
assert output.read_text() == "old" and names() == before
