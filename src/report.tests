import ./samples { small_board }

test "the speeds of a profile that lacks one measurement" {
  expect speeds(small_board(), 1000) == """
    Nanoseconds for each 4-byte record, in one pass over 3.9 KiB. A * marks a row's fastest.

    bits  buckets    direct  staged 16 B
       1        2  *2000.00            -
       2        4  *2100.00      3000.00
       4       16   9000.00     *3250.00

    Where speed falls off:
      direct       at 16 buckets (2000.00 to 9000.00)
      staged 16 B  nowhere

    """
}
