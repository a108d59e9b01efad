# Notes

## Open questions about the spec
- With `--descending`, should records with equal keys be "the other way round" too, as they are when
  a script turns the output back to front? For now they keep their original order, since rule 2 says
  so and the ticket doesn't name it. So of two log records with the same time, the one that was
  written first still comes first.

The owner has settled these:
- If the output is a link, its folder is that of the file that it leads to.
- A sort stays within the memory figure that its plan prints, even if `--memory` has room for more
  cores. That figure is what the owner goes by on a small board.
- A file holds records of one size, with an unsigned key at a fixed place.
- Memory is part of the job, and defaults to what was available when the profile was measured.
- A plan allows for two copies of the file, or of its largest batch.

## Rules that must always hold
1. Every plan covers each bit of my key exactly once.
2. Whichever plan is used, in however many batches, I get the same file: all of my records, in order
   of their keys, and in their original order where the keys are equal. The keys go from the lowest
   to the highest, or with `--descending` from the highest to the lowest.
3. The chosen plan fits my memory. No plan that fits has fewer batches, and none with as many is
   predicted to be faster. My job is refused for memory only if no plan fits in 1,024 batches, and
   the `--memory` that's then suggested is enough.
4. A saved profile always gives the same plan for the same job.
5. A run that fails or is interrupted never leaves me half a file. Only a kill, a second Ctrl-C, a
   power cut or a failing disk can leave a hidden `.saving~` file, which the next save to that name
   removes.
6. A sort takes no more memory than its plan says, merging included, and measuring no more than is
   available.
7. `measure` never replaces or changes a file of mine unless it's empty or a valid profile. Only one
   that's put there in the instant before it would be replaced may be missed.
8. A refusal leaves no new file behind, hidden or not.
9. I can always measure again onto a profile that `measure` saved.
10. Temporary data never exceeds my input's size, never harms a file of mine, and is gone when the
    run ends, even by a failure or Ctrl-C. A job that fits whole uses none.

## Other rules
- A record has 1 to 65,536 bytes, a key 1 to 4,096 bits, and a file at most 4,294,967,295 records.
- A key that doesn't fill its bytes is their low bits, in either byte order.
- The input has to be a regular file of whole records. An empty one is sorted to an empty one.
  One that doesn't hold what its size says, as in /proc, is refused as having changed.
- The output may be the input, but not the profile. It's replaced whole, so it can't be a pipe.
- A sort fails if its input changes while it's read. One onto its input also fails, with exit code
  3, if the file changes before it's replaced. Only a change in the instant before that is missed.
  A change between batches counts as one while it's read, and exits with 2.
- Each batch takes the file's next records: their total divided by the number of batches, rounded
  up. The last takes what's left. All have the same passes.
- A job has the same batches, passes, predictions, memory and refusals with `--descending` as
  without it, and one profile serves for both. Only `plan` and `sort` take that option.
- A pass's prediction and its actual time are sums over the batches.
- A refusal for memory suggests enough for the largest of 1,024 batches.
- A temporary folder that can't be used is named before anything is sorted. `plan`, and a sort
  without batches, never look at it. With `--temp` or /dev/null, it can't be used if it has a
  subfolder named `scatter.batches`.
- A profile is for one size of record, and a job with another size is refused. So is a profile of
  more than 256 KiB, which is far more than `measure` writes.
- `measure` takes a file as empty only if reading it gives nothing, so one that can't be read is
  refused even if its size is 0. A file that it refuses exits with 2 even where a save would have
  failed with 3, as when it's read-only.
- A staging block holds the largest power of two of records that fits in 64, 256 or 1,024 bytes, if
  that's at least two. Passes that don't fit in the available memory aren't measured.
- Each time is the median of three rounds. Sizes go down from `--size` by fours to 64 KiB, and an
  empty pass gives the fixed cost. Predictions follow straight lines between those, and beyond the
  largest, each record costs what it did there.
- In each round, a fan-out's methods share one count of the records, and each is charged its time.
- The number of cores is no part of a profile or a plan. A sort uses as many as fit in its plan's
  memory, so a file with many buckets, large staging buffers, very many passes or small batches may
  get fewer than were measured. Measuring uses as many as fit beside the scratch space of its
  hungriest pass.
- Speed "falls off" at the fan-out where it has dropped by more than a quarter from its best since
  the last fall, and never recovers. Drops with no level stretch between them are one fall.
- Among plans with equal predicted times, each pass is the earliest in the profile that will do.
- A pass in which every record has the same digit is skipped, and marked "nothing to move". So is
  every pass over a file that's already in the order that was asked for. With batches, it's marked
  only if all skipped it.
