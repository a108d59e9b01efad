# Reviews

## 2027-01-08, at a555ac6

### What was tried

All of it was on the built program.

- About 15,000 drawn jobs, against Python's stable sort and a planner written from README.md. They
  had records of 1 to 65,536 bytes, keys of 1 to 4,096 bits, both byte orders and directions, ties,
  ordered files, 1 to 1,024 batches, memory at the edge of a refusal, and sorts onto the input.
  Every output, refusal, number of batches and predicted total agreed, as did "nothing to move" in
  the plans of under 40 passes, where it was checked.
- Peak memory, on those and on 416 sorts of 2 to 512 MiB with `STET_CORES` up to 64. None went over.
- The most records allowed, descending, whole and in 22 batches, and one record more.
- Links, pipes, devices and odd names as the files and as `--temp`, and odd sizes as options.
- An input that's added to, cut short, overwritten, replaced or rotated, and Ctrl-C, during both
  the read and the save. Kills during the save, with one sort and with several.

### Bugs

**1. A change that's made through a memory mapping can go unnoticed, and a record is then lost with
exit code 0.** A logger that keeps its records in a mapped file of a fixed size writes in this way.
With the program and the profile from README.md:

```python
import mmap, os, subprocess, time
open("tmp/log", "wb").write(os.urandom(256 << 20))
with open("tmp/log", "r+b") as file, mmap.mmap(file.fileno(), 0) as log:
    log[0:8] = b"entry 1\n"
    job = "tmp/board.json tmp/log tmp/log --record 8 --key-bits 32 --memory 64M"
    sort = subprocess.Popen(["tmp/scatter", "sort", *job.split()])
    time.sleep(0.25)
    log[8:16] = b"entry 2\n"
    log.flush()
print(sort.wait(), b"entry 2\n" in open("tmp/log", "rb").read())
```

- The right answer: the sort fails, and the file keeps `entry 2`. NOTES.md says that a sort fails if
  its input changes while it's read or before it's replaced, and that "only a change in the instant
  before that is missed". The same change by an ordinary write does make it fail.
- What it did: the script ends with `0 False`. The record was flushed, closed and readable 0.26 s
  into a run of over 2 s, and afterwards it's nowhere. That happened in six runs of six, whole and
  in batches, in both directions.
- A sort to another file can be wrong too. With `--memory 64M`, the mapping's first and last records
  were written before the sort, and swapped 0.25 s into it. It exited with 0, and the output had one
  of them twice and lacked the other.

**2. A killed sort's hidden file isn't removed by the next run, if another sort was saving to the
same name.** Start `sort board.json log out --record 8 --key-bits 32` twice, on 256 MiB. Kill the
second once both are saving, and let the first finish or kill it too. Then run the same sort again.

- The right answer: no hidden file is left. Rule 5 says that the next save to that name removes it,
  and README.md that "the same sort does so when it's run again".
- What it did: `.out.19f79b1921bbcfff-2.saving~` was still there after three more sorts. Six killed
  sorts left five such files. No data is lost, but each holds what its sort had written so far.

### For the owner to decide

These aren't counted as bugs, but each could hurt.

- **Should a sort onto a log that's still open be refused, or warned of in README.md?** A logger
  that was quiet during the sort went on to write to the old, replaced file. Its next record never
  appeared in the log, and neither program gave an error.
- **Should batches be checked as they're read back?** The proof assumes that they're unchanged. With
  4 KiB of the temporary data zeroed, as by a bad card, a sort onto its input exited with 0, and
  replaced the only copy with one in which 512 records were zeros.
- **Should rule 5 leave out FAT and exFAT, which are common on cards and sticks?** `stet doc io.save`
  says that a power cut during the rename can lose both the old file and the new there. This
  couldn't be tried.
- **Should a change of permissions count as a change?** A `chmod 600` of the input, while a sort onto
  it was saving, was undone: the file ended as 644, readable by everyone again.
- **Is the merge fast enough for tiny records?** 4 GiB of one-byte records, mostly zeros, took 20 s
  whole. With `--memory 400M` they took 167 s, of which 141 s was merging and saving.
- **Should `--descending` reverse equal keys too?** This is the open question in NOTES.md. Records
  with the same time come out oldest first, unlike with the owner's script.

## 2027-01-08, again, at 640af7c

The code is the same, so the bugs and questions above still stand. This review looked elsewhere.

### What was tried

- 1,169 runs of `measure`, with records of 1 to 65,536 bytes and 1 to 256 cores. Each profile was
  shown at nine sizes and used for a sort. Every speed, `*`, fall and output agreed with Python.
- Measuring's peak memory in 150 drawn cases with little available, by a copy of
  test/measuring_memory.stet. None went over.
- 1,500 edited or damaged profiles. Each gave a refusal or the right output, and none a panic.
- 1,176 sorts onto the input, whole and in batches, with an error or Ctrl-C at one system call. The
  file was always the old one or the sorted one. Only disk errors left a hidden file.
- Pauses of 70 s, disk calls of 35 s, low `ulimit`s, closed or full standard streams, and a link or
  a folder that's swapped during a sort. Nothing was lost.
- Changes to the input just as a sort starts, and predictions against actual times for about 20
  sizes of record. These found the bugs.

### Bugs

The scripts use the program and the profile from README.md.

**1. If a log is rotated just as a sort onto it starts, the sort overwrites the new log, and exits
with 0.** The log has to be renamed while the sort reads its profile or plans, and the new one made
after that. Here the profile comes through a pipe, only to make the timing certain:

```sh
head -c 256M /dev/urandom > tmp/log
{ sleep 1; mv tmp/log tmp/log.1; cat tmp/board.json; exec >&-
  sleep 0.1; echo "entry 1" > tmp/log; } |
  tmp/scatter sort /dev/stdin tmp/log tmp/log --record 8 --key-bits 32
echo $? $(grep -ac "entry 1" tmp/log)
```

- The right answer: `3 1`, as when the rename comes later in the sort. NOTES.md says that a sort
  onto its input fails with exit code 3 "if the file changes before it's replaced", and that "only a
  change in the instant before that is missed".
- What it did: `0 0`, in six runs of six, whole and in batches. `entry 1` is nowhere, and the old
  records are in both `log` and `log.1`.
- It also happens with the profile in an ordinary file, when the rename comes within about 1 ms of
  the sort opening the log. With 4,096-byte records, a 4,096-bit key and hundreds of batches, 10 ms
  was soon enough. So it's rare on this machine, but a slow board would take longer over that step.

**2. An ordinary write that's under way when a sort starts is undone, with exit code 0.** NOTES.md's
promise is broken as in the first review's bug 1, but here the log isn't mapped. It's overwritten
by one long `write` call:

```python
import mmap, os, subprocess, threading, time
open("tmp/log", "wb").write(b"old rec\n" * (32 << 20))
open("tmp/new", "wb").write(b"new rec\n" * (32 << 20))
os.sync()
new, log = os.open("tmp/new", os.O_RDONLY), os.open("tmp/log", os.O_WRONLY)
os.posix_fadvise(new, 0, 0, os.POSIX_FADV_DONTNEED)  # so the copy goes at the disk's speed
copy = threading.Thread(target=os.write, args=(log, mmap.mmap(new, 0, prot=mmap.PROT_READ)))
copy.start()
time.sleep(0.01)
job = "tmp/board.json tmp/log tmp/log --record 8 --key-bits 32"
sort = subprocess.Popen(["tmp/scatter", "sort", *job.split()])
copy.join()
print(sort.wait(), open("tmp/log", "rb").read().count(b"old"))
```

- The right answer: the sort fails, since its input changed while it was read, and no old record is
  left in the file.
- What it did: it exited with 0, about 0.4 s after the write had ended, and 29 to 31 million of the
  33.5 million records were the old ones again. That was so in six runs of six. A sort to another
  file gave such a mix too.
- The sort has to overtake the write. Here it didn't in batches, or when the write came from memory.

**3. Minor: with some large records, the passes take three to six times their predictions.** Measure
with `--record 16392`, a 16 KiB block and an 8-byte header, on four cores. Then sort 4,096 or 65,536
random records (64 MiB or 1 GiB) with `--key-bits 32` and ample memory.

- The right answer: about the prediction, or at most twice it. README.md allows more only for
  staging buffers, small batches or keys with a pattern, and this job has none of them. It also says
  that sorting uses every core as far as its memory allows.
- What it did: in six runs each, the total was 228% to 314% over on 64 MiB, and 414% to 473% over on
  1 GiB, where the sort took only 1.3 GiB of its plan's 2.0 GiB. With `--record 16384` it was 11% to
  86% over. On 64 MiB, records of 16,400, 17,000, 18,000 and 65,536 bytes were 185% to 369% over.
  The first and last of those were about as quick with `STET_CORES=1`.

### For the owner to decide

- **Should a temporary folder that's held in memory be refused, or warned of in README.md?** Boards
  often keep their logs or temporary files on a tmpfs, to spare the card. With `--temp` on one, a
  256 MiB sort whose plan said "31.7 MiB of 32.0 MiB" took another 256 MiB of the machine's memory.
- **Should README.md say that a sort onto its input parts it from its hard links?** The file's other
  name kept the unsorted records, with no warning.
- **Is measuring too slow for small records?** README.md says about 4 s on a server. Here it took
  6 s for 8-byte records, but 30 s for 3-byte ones, or 84 s on one core, with a line for each round
  as its only sign of progress.
