# scatter

Measures how a computer handles radix partitioning, and then tunes a radix sort to suit it. It times
scattering records into 2 to 65,536 buckets, directly and through staging buffers, finds where speed
falls off, and saves a profile. From the profile it chooses the passes for a file, sorts it, and
compares the predicted time with the actual one. A file that's too large for memory is sorted in
batches, which are kept on disk and merged.

## Running it

Build it with `stet build -o tmp/scatter`. Then measure once for each size of record, while the
machine is otherwise idle. That takes about 4 seconds on a server, so allow a small board a minute
or more.

    tmp/scatter measure tmp/board.json --record 8
    tmp/scatter show tmp/board.json --size 1M

    head -c 64M /dev/urandom > tmp/records
    tmp/scatter plan tmp/board.json tmp/records --record 8 --key-bits 32 --memory 200M
    tmp/scatter sort tmp/board.json tmp/records tmp/sorted --record 8 --key-bits 32

The last command prints something like this:

    Records: 8,388,608 x 8 B. Key: 32 bits. Memory: 140.0 MiB of 23.1 GiB.

    pass   key bits  buckets  method  predicted     actual  difference
    1           0-8      512  direct  12.154 ms  10.344 ms        -15%
    2          9-19    2,048  direct  15.529 ms  11.410 ms        -27%
    3         20-31    4,096  direct  17.118 ms  15.325 ms        -10%
    total                             44.801 ms  37.079 ms        -17%

- **The profile.** `measure` makes up its own data, and the name that you give it is where the
  profile goes. It saves where there's no file, over an empty one, or over a profile that `show`
  accepts. Any other file, even a damaged profile or one that can't be read, is refused and left as
  it was: remove it or choose another name. A link is judged by the file that it leads to. It looks
  before measuring and again as it saves, so only a file that's put there in the instant before it
  would be replaced may be missed.
- **The file** holds records of `--record` bytes. The key is an unsigned number of `--key-bits` bits
  at byte `--key-offset`. It's little-endian unless you pass `--big-endian`, which also suits text.
- **The order** is from the lowest key to the highest. With `--descending`, which `plan` and `sort`
  take, it's from the highest to the lowest, as for a log with its newest records first. Either way,
  records with equal keys keep their original order, so that isn't quite the ascending output turned
  back to front. The profile and the plan are the same, and the report's first line says
  `Key: 32 bits, descending.`
- **Memory.** A plan allows for twice the size of the file, or of its largest batch, 12 MiB for the
  program, and the scratch space of its hungriest pass: 4 bytes for each bucket, plus a block for
  each if it's staged. A large file that fits usually takes only a tenth more than its own size.
  `--memory` defaults to what was available when the profile was measured.
- **Cores.** Measuring and sorting use every core, as far as their memory allows. Set `STET_CORES`
  to the same number for both to use fewer. Measure again if a profile is from a version that used
  one core: it still gives the same plans, but predicts too long a time.
- **Predictions** cover the passes, and not reading or saving the file. They're for random keys, and
  are best near the `--size` that was measured, which defaults to 64M. Keys with a pattern can be
  much quicker or slower, and a file of a few MiB may take twice its predicted millisecond or two.
  On several cores a pass can also take twice its prediction at any size, or more if its staging
  buffers leave room for fewer cores than were measured.
- **The exit code** is 1 for too little memory, 2 for a bad option, input or profile, and 3 if
  something couldn't be written, or temporary data couldn't be read back.

## A file that's too large for memory

It gets the fewest batches for which a plan fits, and is refused only if 1,024 won't do. The output
is the same as with ample memory. This is 1 GiB with `--memory 400M`, on a server with four cores:

    Records: 134,217,728 x 8 B. Key: 32 bits. Memory: 353.3 MiB of 400.0 MiB.
    Batches: 6 of up to 22,369,622 records. Temporary space: 1.0 GiB.

    pass   key bits  buckets  method   predicted      actual  difference
    1           0-7      256  direct  216.512 ms  264.652 ms        +22%
    2          8-19    4,096  direct  306.816 ms  294.483 ms         -4%
    3         20-31    4,096  direct  306.816 ms  293.065 ms         -4%
    total                             830.144 ms  852.200 ms         +3%

    Merging and saving took 5151.274 ms.

- **Merging and saving** depend on the disk, so they aren't predicted or in the total. They can be
  most of the run: that one took 6.9 s in all, and 223 MiB. The merge runs on one core, which is the
  limit with small records on a fast disk.
- **A pass's times** are sums over the batches. Small batches leave room for fewer cores, often one
  if they're a few MiB, so their passes can take several times their predictions.
- **Temporary space** is the input's size, on top of the output's. It's in the output's folder, or
  the current one for /dev/null, unless `--temp FOLDER` names another. If the output is a link, its
  folder is that of the file that it leads to. Several sorts can share a folder.
- **What can be left.** The batches are in one file with no name, so `df` shows it and `ls` doesn't.
  Its space is freed when the run ends, even by a kill. After a power cut it's freed when the disk
  is next mounted, or checked if it has no journal. A kill, a power cut or a failing disk can leave
  a hidden file whose name ends in `.saving~`: the unfinished output, or an empty file from the
  instant in which the batches' file is made. You can delete it, and the same sort does so when it's
  run again.

## How a pass runs

The records are held in pages of about 32 KiB. A pass cuts them into parts of up to 4 or 8 MiB (more
in a huge file), and each core counts and scatters one part at a time, into pages that have already
been read. The parts are never merged: the next pass reads the first bucket of every part, then the
second, and so on. Measuring runs the same code. slow/load.py times it all on five large files.

A descending sort flips the bits of each key as it reads them, so it needs no extra pass.

## What's proved

**The order.** src/order.stet defines it. These hold for any sort that finishes.

- Between reading the records and saving them, none is lost, changed or added.
- They end up in order of the key that your options name: the lowest first, or with `--descending`
  the highest first. Records with equal keys keep their original order.
- The result is the same with any plan, and any number of cores or batches.
- Each pass reads the key bits that it names. Whether it's direct or staged, it keeps every record,
  and the order of those with equal digits.
- A pass is skipped only if the records are already in the order that you asked for, or all have the
  same digit. Each batch is judged by itself, so "nothing to move" on every pass doesn't mean that
  a file in batches was in order.
- A pass takes each record once, reuses no page before it's read, and never runs out of spare pages.

These are proved for the records in memory. Reading them from your file, and writing them to the
output, are only tested. So is keeping batches on disk: the proof assumes that they come back
unchanged, and a sort doesn't check their contents.

**The plan.**

- The chosen plan covers each bit of the key exactly once, from the lowest to the highest.
- The plan fits your memory, by the planner's own count. That the printed figure is the sum given
  under "Running it", and that a sort really stays within it, are only tested.
- No plan made of the profile's passes fits in fewer batches, and none that fits in as many is
  predicted to be faster.
- A job is refused for memory only if no plan fits in up to 1,024 batches. With the `--memory` that's
  then suggested, it has a plan.
- Every record is in a batch, and a pass's prediction is the sum of its predictions for the batches.
- The planner always finishes without a panic, and uses nothing but the profile and the job. A
  profile reads back exactly as it was saved, so it always gives the same plan for the same job.
- At a size that was measured, a prediction is the measurement. Between two sizes, it lies between
  their measurements.

**Memory and files.**

- A pass ends with as many pages and as much staging space as it began with. The loops that count
  and move records allocate nothing. A pass does allocate its tables of buckets and runs.
- An output or a profile is only written by Stet's own calls for saving, which replace a file whole.
  The only file that's written in another way is the temporary one for batches.

## What's only tested

- That the whole process stays within a plan's memory (test/memory.py, on 70 KiB to 128 MiB and up
  to 16 cores), and measuring within what's available (test/measuring_memory.stet). What each core
  is allowed was found by measuring on 64-bit Linux, and a sort can come within 2 MiB of its plan.
- That a sort in batches does too, merging included (test/batch_memory.py, and by hand
  slow/drawn_batches.py). Those also compare each output with the one from ample memory.
- Reading a file or a batch into pages, writing the sorted or merged records out, and reading the
  batches back.
- That temporary data is in the right folder, is no larger than the input, harms no file, and is
  gone after a failure, Ctrl-C or a kill.
- That any profile which is measured is within the size limit for reading one.
- That a sort finishes without a panic. Random plans, in random numbers of parts, are compared with
  a plain sort, and the built program with Python's, using each method on up to four million
  records. By hand, slow/most_records.py sorts the most records that are allowed, whole and in
  1,024 batches, in both directions.
- That `--descending` changes nothing in a plan or a refusal but the report's first line.
- That passes are in fact skipped for a file that's in order, or a digit that never varies.
- That a kill, a power cut or a failing disk leaves the old output or profile, or the new one,
  and that Ctrl-C also leaves no hidden file behind.
- That `measure` replaces only an empty file or a profile, even if another file is put there while
  it runs, and that its refusal takes little memory and leaves nothing behind.
- That a sort onto its input gives up if another program changes that file meanwhile, and that any
  sort does if its input changes between batches. A change that keeps the file's size and time is
  missed, as one through a memory mapping can be (see REVIEWS.md).
- Measuring, finding where speed falls off, the exact value of a prediction between or beyond the
  measured sizes, parsing the options, and the reports and messages.

That a pass stays within its scratch space, and that as many records were read as were planned for,
is checked on every run.
