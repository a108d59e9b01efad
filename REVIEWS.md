# Reviews

## 2027-01-08, at a555ac6

### What was tried

All of it was on the built program.

- About 15,000 drawn jobs, against Python's stable sort and a planner written from README.md. They
  had records of 1 to 65,536 bytes, keys of 1 to 4,096 bits, both byte orders and directions, ties,
  ordered files, 1 to 1,024 batches, memory at the edge of a refusal, and sorts onto the input.
  Every output, refusal, number of batches and predicted total agreed, as did "nothing to move" in
  the plans of under 40 passes, where it was checked.
- Peak memory, on those and on 416 sorts of 2 to 512 MiB with `STET_CORES` up to 64. None went over.
- The most records allowed, descending, whole and in 22 batches, and one record more.
- Links, pipes, devices and odd names as the files and as `--temp`, and odd sizes as options.
- An input that's added to, cut short, overwritten, replaced or rotated, and Ctrl-C, during both
  the read and the save. Kills during the save, with one sort and with several.

### Bugs

**1. A change that's made through a memory mapping can go unnoticed, and a record is then lost with
exit code 0.** A logger that keeps its records in a mapped file of a fixed size writes in this way.
With the program and the profile from README.md:

```python
import mmap, os, subprocess, time
open("tmp/log", "wb").write(os.urandom(256 << 20))
with open("tmp/log", "r+b") as file, mmap.mmap(file.fileno(), 0) as log:
    log[0:8] = b"entry 1\n"
    job = "tmp/board.json tmp/log tmp/log --record 8 --key-bits 32 --memory 64M"
    sort = subprocess.Popen(["tmp/scatter", "sort", *job.split()])
    time.sleep(0.25)
    log[8:16] = b"entry 2\n"
    log.flush()
print(sort.wait(), b"entry 2\n" in open("tmp/log", "rb").read())
```

- The right answer: the sort fails, and the file keeps `entry 2`. NOTES.md says that a sort fails if
  its input changes while it's read or before it's replaced, and that "only a change in the instant
  before that is missed". The same change by an ordinary write does make it fail.
- What it did: the script ends with `0 False`. The record was flushed, closed and readable 0.26 s
  into a run of over 2 s, and afterwards it's nowhere. That happened in six runs of six, whole and
  in batches, in both directions.
- A sort to another file can be wrong too. With `--memory 64M`, the mapping's first and last records
  were written before the sort, and swapped 0.25 s into it. It exited with 0, and the output had one
  of them twice and lacked the other.

**2. A killed sort's hidden file isn't removed by the next run, if another sort was saving to the
same name.** Start `sort board.json log out --record 8 --key-bits 32` twice, on 256 MiB. Kill the
second once both are saving, and let the first finish or kill it too. Then run the same sort again.

- The right answer: no hidden file is left. Rule 5 says that the next save to that name removes it,
  and README.md that "the same sort does so when it's run again".
- What it did: `.out.19f79b1921bbcfff-2.saving~` was still there after three more sorts. Six killed
  sorts left five such files. No data is lost, but each holds what its sort had written so far.

### For the owner to decide

These aren't counted as bugs, but each could hurt.

- **Should a sort onto a log that's still open be refused, or warned of in README.md?** A logger
  that was quiet during the sort went on to write to the old, replaced file. Its next record never
  appeared in the log, and neither program gave an error.
- **Should batches be checked as they're read back?** The proof assumes that they're unchanged. With
  4 KiB of the temporary data zeroed, as by a bad card, a sort onto its input exited with 0, and
  replaced the only copy with one in which 512 records were zeros.
- **Should rule 5 leave out FAT and exFAT, which are common on cards and sticks?** `stet doc io.save`
  says that a power cut during the rename can lose both the old file and the new there. This
  couldn't be tried.
- **Should a change of permissions count as a change?** A `chmod 600` of the input, while a sort onto
  it was saving, was undone: the file ended as 644, readable by everyone again.
- **Is the merge fast enough for tiny records?** 4 GiB of one-byte records, mostly zeros, took 20 s
  whole. With `--memory 400M` they took 167 s, of which 141 s was merging and saving.
- **Should `--descending` reverse equal keys too?** This is the open question in NOTES.md. Records
  with the same time come out oldest first, unlike with the owner's script.
