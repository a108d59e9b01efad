fn sizes(records: RecordCount, most: BatchCount) -> List<RecordCount> {
  batches = Batches.new(records, most)
  List.filled_by(batches.count, batch => batches.records_in(batch))
}

test "batches are rounded up, and the last takes what's left" {
  expect sizes(10, 1) == [10]
  expect sizes(10, 2) == [5, 5]
  expect sizes(10, 3) == [4, 4, 2]
  expect Batches.new(1 << 26, 6).largest == 11_184_811
}

test "only an empty file has an empty batch" {
  expect sizes(10, 6) == [2, 2, 2, 2, 2]
  expect sizes(2, max_batches) == [1, 1]
  expect sizes(0, max_batches) == [0]
}
