// Why each record ends up in its place.
part of scatter

proof fn record_of_run(runs: [[u8]], size: RecordSize, index: Int, slot: Int) {
  require 0 <= index < runs.size, slot >= 0, slot * size + size <= runs[index].size

  spec position = split_runs(runs[..index], size).size + slot
  claim position < split_runs(runs, size).size
    and split_runs(runs, size)[position] == runs[index][slot * size..slot * size + size]

  prove slot < split(runs[index], size).size
  prove split_runs(runs, size)
      == split_runs(runs[..index + 1], size) + split_runs(runs[index + 1..], size) by {
    flat_map_join(runs[..index + 1], runs[index + 1..], run => split(run, size))
  }
}

spec fn is_spliced(after: [u8], before: [u8], at: Int, bytes: [u8]) -> Bool {
  0 <= at <= before.size - bytes.size and after == before[..at] + bytes + before[at + bytes.size..]
}

proof fn splice_replaces_records(
  after: [u8],
  before: [u8],
  size: RecordSize,
  first: Int,
  count: Int,
  bytes: [u8],
  index: Int,
) {
  require is_spliced(after, before, first * size, bytes), bytes.size == count * size, index >= 0
  claim record_at(after, size, index)
    == if first <= index < first + count {
      record_at(bytes, size, index - first)
    } else {
      record_at(before, size, index)
    }
}

proof fn page_is_written(
  shape: PageShape,
  after: [Page],
  before: [Page],
  first: Int,
  count: Int,
  bytes: [u8],
) {
  spec page = first / shape.records

  require first >= 0, page < before.size, after.size == before.size
  require every other in 0..before.size { other == page or after[other] == before[other] }
  require is_spliced(after[page], before[page], first % shape.records * shape.record_size, bytes)
  require bytes.size == count * shape.record_size, first % shape.records + count <= shape.records

  claim is_written(shape, after, before, first, count, bytes)

  prove every place: Size {
    shape.record_in(after, place)
      == if first <= place < first + count {
        record_at(bytes, shape.record_size, place - first)
      } else {
        shape.record_in(before, place)
      }
  } by {
    unfold shape.record_in(after, place)
  }
}

proof fn cursor_is_its_place(cursors: [u32], records: [Record], digit: Digit, done: Int) {
  require are_cursors(cursors, records, digit, done), done < records.size

  spec bucket = digit.value(records[done])
  claim cursors[bucket] < records.size
    and scattered(records, digit)[cursors[bucket]] == records[done]
  claim every b in 0..cursors.size {
    in_bucket(records[..done + 1], digit, b).size
      == in_bucket(records[..done], digit, b).size + Int(b == bucket)
  }

  order.record_has_its_place(records, digit, done)
}

proof fn none_has_moved(cursors: [u32], records: [Record], digit: Digit) {
  require are_cursors(cursors, records, digit, 0)
  claim every place, record in scattered(records, digit) {
    place >= cursors[digit.value(record)]
  } by {
    order.bucket_is_a_range(records, digit, digit.value(record))
  }
}

proof fn all_have_moved(cursors: [u32], records: [Record], digit: Digit) {
  require are_cursors(cursors, records, digit, records.size)
  claim every place, record in scattered(records, digit) {
    place < cursors[digit.value(record)]
  } by {
    order.bucket_is_a_range(records, digit, digit.value(record))
  }
}
