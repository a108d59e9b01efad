# scatter

Measures how a computer handles radix partitioning, and then tunes a radix sort to suit it. It times
scattering records into 2 to 65,536 buckets, directly and through staging buffers, finds where speed
falls off, and saves a profile. From the profile it chooses the passes for a file, sorts it, and
compares the predicted time with the actual one.

## Running it

Build it with `stet build -o tmp/scatter`. Then measure once for each size of record, while the
machine is otherwise idle. That takes about 12 seconds on a server, so allow a small board minutes.

    tmp/scatter measure tmp/board.json --record 8
    tmp/scatter show tmp/board.json --size 1M

    head -c 64M /dev/urandom > tmp/records
    tmp/scatter plan tmp/board.json tmp/records --record 8 --key-bits 32 --memory 200M
    tmp/scatter sort tmp/board.json tmp/records tmp/sorted --record 8 --key-bits 32

The last command prints something like this:

    Records: 8,388,608 x 8 B. Key: 32 bits. Memory: 140.0 MiB of 23.2 GiB.

    pass   key bits  buckets  method  predicted     actual  difference
    1           0-7      256  direct  17.348 ms  16.967 ms         -2%
    2          8-19    4,096  direct  24.856 ms  23.199 ms         -7%
    3         20-31    4,096  direct  24.856 ms  23.620 ms         -5%
    total                             67.060 ms  63.786 ms         -5%

- **The file** holds records of `--record` bytes. The key is an unsigned number of `--key-bits` bits
  at byte `--key-offset`. It's little-endian unless you pass `--big-endian`, which also suits text.
- **Memory.** A plan needs twice the file's size, 12 MiB for the program, and the scratch space of
  its hungriest pass: 4 bytes for each bucket, plus a block for each if it's staged. `--memory`
  defaults to what was available when the profile was measured.
- **Predictions** cover the passes, and not reading or saving the file. They're for random keys, and
  are best up to the `--size` that was measured, which defaults to 64M. Keys with a pattern can be
  much quicker or slower.
- **The exit code** is 1 for too little memory, 2 for a bad option, input or profile, and 3 if
  something couldn't be written.

## What's proved

- The chosen plan covers each bit of the key exactly once, from the lowest to the highest.
- By the planner's count of memory, it fits. No sequence of the profile's passes that covers the key
  and fits has a lower predicted time, and the planner finds a plan whenever there is one.
- The planner always finishes without a panic, and uses nothing but the profile and the job. A
  profile reads back exactly as it was saved, so it always gives the same plan for the same job.
- At a size that was measured, a prediction is the measurement. Between two sizes, it lies between
  their measurements.
- A pass allocates nothing.

## What's only tested

- That every plan gives the same stable order. Random plans are compared with a plain sort, and the
  built program with Python's, using each method on up to four million records. By hand,
  slow/most_records.py sorts the most records that are allowed.
- That a kill, a power cut or a failing disk leaves the old output or profile, or the new one.
- That the planner counts memory as described above.
- Measuring, finding where speed falls off, the exact value of a prediction between or beyond the
  measured sizes, turning options into a job, and the reports.

That a pass stays within its scratch space is checked as it runs. That the whole process stays
within a plan's memory was measured by hand, on files of 1 MiB to 1 GiB.
