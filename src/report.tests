import ./layout { Layout }
import ./samples { small_board }

test "the speeds of a profile that lacks one measurement" {
  expect speeds(small_board(), 1000) == """
    Nanoseconds for each 4-byte record, in one pass over 3.9 KiB. A * marks a row's fastest.

    bits  buckets    direct  staged 16 B
       1        2  *2000.00            -
       2        4  *2100.00      3000.00
       4       16   9000.00     *3250.00

    Where speed falls off:
      direct       at 16 buckets (2000.00 to 9000.00)
      staged 16 B  nowhere

    """
}

test "predicted and actual times, side by side" {
  layout = Layout { record_size: 4, key_offset: 0, key_bits: 7, byte_order: :little }
  job = Job { layout, records: 1000, memory: 64 << 20 }
  chosen = plan.choose(small_board(), job) else panic("it fits")
  outcomes = [
    Outcome { time: 2500us, effect: :moved },
    Outcome { time: 525us, effect: :already_in_order },
    Outcome { time: 3250us, effect: :moved },
  ]
  expect comparison(job, chosen, outcomes) == """
    Records: 1,000 x 4 B. Key: 7 bits. Memory: 12.0 MiB of 64.0 MiB.

    pass   key bits  buckets  method       predicted    actual  difference
    1           0-0        2  direct        2.000 ms  2.500 ms        +25%
    2           1-2        4  direct        2.100 ms  0.525 ms        -75%  nothing to move
    3           3-6       16  staged 16 B   3.250 ms  3.250 ms          0%
    total                                   7.350 ms  6.275 ms        -15%

    """
}

test "batches have a line of their own, and a pass's prediction is the sum over them" {
  layout = Layout { record_size: 4, key_offset: 0, key_bits: 1, byte_order: :little }
  job = Job { layout, records: 1 << 26, memory: 100 << 20 }
  chosen = plan.choose_passes(small_board(), job, Batches.new(job.records, 6)) else panic("it fits")
  outcomes = [Outcome { time: 100s, effect: :moved }]
  expect comparison(job, chosen, outcomes) + merging_text(2_150_125us) == """
    Records: 67,108,864 x 4 B. Key: 1 bit. Memory: 97.3 MiB of 100.0 MiB.
    Batches: 6 of up to 11,184,811 records. Temporary space: 256.0 MiB.

    pass   key bits  buckets  method      predicted         actual  difference
    1           0-0        2  direct  134217.728 ms  100000.000 ms        -25%
    total                             134217.728 ms  100000.000 ms        -25%

    Merging and saving took 2150.125 ms.

    """
}

test "a prediction of no time has no percentage" {
  expect actual_cells(0, 1ms) == ["1.000 ms", "-"]
}
