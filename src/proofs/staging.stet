// Why a staged pass loses no record, though it flushes stale slots over other buckets' places.
part of scatter

spec data Buffers { target: List<Page>, cursors: List<u32>, staging: List<u8> }

// A record that has been read is still staged if its bucket's cursor is in the same block, and is
// in the target otherwise.
spec fn is_staged(
  target: [Page],
  cursors: [u32],
  staging: [u8],
  shape: PageShape,
  digit: Digit,
  block: Int,
  records: [Record],
) -> Bool {
  opaque
  every place, record in scattered(records, digit) {
    is_kept(Buffers { target, cursors, staging }, shape, block, digit.value(record), place, record)
  }
}

spec fn is_kept(
  buffers: Buffers,
  shape: PageShape,
  block: Int,
  bucket: Int,
  place: Int,
  record: Record,
) -> Bool {
  cursor = Int(buffers.cursors.get(bucket) else 0)
  if block < 1 or place >= cursor { return true }
  if place < cursor - cursor % block { return shape.record_in(buffers.target, place) == record }
  record_at(buffers.staging, shape.record_size, bucket * block + place % block) == record
}

// Whether `count` staged records, from `slot` on, have been written to the places from `first` on.
spec fn is_flushed(
  shape: PageShape,
  after: [Page],
  before: [Page],
  first: Int,
  count: Int,
  staging: [u8],
  slot: Int,
) -> Bool {
  staging.slice(slot * shape.record_size, (slot + count) * shape.record_size) is some(bytes)
    and is_written(shape, after, before, first, count, bytes)
}

proof fn flush_moves_records(
  shape: PageShape,
  after: [Page],
  before: [Page],
  first: Int,
  count: Int,
  staging: [u8],
  slot: Int,
  place: Size,
) {
  require is_flushed(shape, after, before, first, count, staging, slot)
  claim shape.record_in(after, place)
    == if first <= place < first + count {
      record_at(staging, shape.record_size, slot + place - first)
    } else {
      shape.record_in(before, place)
    }
}

proof fn smaller_power_divides(smaller: Size, larger: Size, records: Size) {
  require smaller.is_power_of_two(),
    larger.is_power_of_two(),
    smaller <= larger,
    records % larger == 0
  claim records % smaller == 0
}

proof fn in_same_block(place: Int, later: Int, block: Int) {
  require block >= 1, later >= 0
  claim if later - later % block <= place <= later {
    place - place % block == later - later % block
  }
}

proof fn block_is_in_one_page(place: Int, block: Int, page: Int) {
  require place >= 0, block >= 1, page >= 1, page % block == 0
  claim place % page + block - place % block <= page
}

// A bucket's cursor never passes a later bucket's, so one that shares a block hasn't left it.
proof fn neighbor_is_behind(
  cursors: [u32],
  records: [Record],
  digit: Digit,
  done: Int,
  bucket: Int,
  place: Int,
) {
  require are_cursors(cursors, records, digit, done), 0 <= bucket < cursors.size
  require 0 <= place < records.size, place < cursors[bucket]
  claim cursors[digit.value(scattered(records, digit)[place])] <= cursors[bucket]

  owner = digit.value(scattered(records, digit)[place])
  order.bucket_is_a_range(records, digit, owner)
  if owner < bucket { order.starts_rise(records, digit, owner + 1, bucket) }
  if owner > bucket { order.starts_rise(records, digit, bucket + 1, owner) }
}

proof fn record_is_staged(
  after: Buffers,
  before: Buffers,
  shape: PageShape,
  digit: Digit,
  block: Int,
  records: [Record],
  done: Int,
) {
  require block >= 1, are_cursors(before.cursors, records, digit, done), done < records.size
  require is_staged(before.target, before.cursors, before.staging, shape, digit, block, records)
  require is_one_step(after, before, shape, block, digit.value(records[done]), records[done])
  claim is_staged(after.target, after.cursors, after.staging, shape, digit, block, records)

  cursor_is_its_place(before.cursors, records, digit, done)
  bucket = digit.value(records[done])
  prove every place, record in scattered(records, digit) {
    is_kept(after, shape, block, digit.value(record), place, record)
  } by {
    if place < before.cursors[bucket] {
      neighbor_is_behind(before.cursors, records, digit, done, bucket, place)
    }

    step_keeps_record(
      after,
      before,
      shape,
      block,
      bucket,
      records[done],
      digit.value(record),
      place,
      record,
    )
  }
}

// What `stage` does with one record.
spec fn is_one_step(
  after: Buffers,
  before: Buffers,
  shape: PageShape,
  block: Int,
  bucket: Int,
  record: Record,
) -> Bool {
  require block >= 1, 0 <= bucket < before.cursors.size

  place = Int(before.cursors[bucket])
  slot = place % block
  after.cursors.size == before.cursors.size
    and (every b, cursor in after.cursors { cursor == before.cursors[b] + Int(b == bucket) })
    and record.size == shape.record_size
    and is_spliced(
      after.staging,
      before.staging,
      (bucket * block + slot) * shape.record_size,
      record,
    )
    and if slot == block - 1 {
      is_flushed(
        shape,
        after.target,
        before.target,
        place - slot,
        block,
        after.staging,
        bucket * block,
      )
    } else {
      after.target == before.target
    }
}

proof fn step_keeps_record(
  after: Buffers,
  before: Buffers,
  shape: PageShape,
  block: Int,
  bucket: Int,
  added: Record,
  owner: Int,
  place: Int,
  record: Record,
) {
  require block >= 1,
    0 <= bucket < before.cursors.size,
    0 <= owner < before.cursors.size,
    place >= 0
  require is_one_step(after, before, shape, block, bucket, added)
  require place != before.cursors[bucket] or (owner == bucket and record == added)
  require place >= before.cursors[bucket] or before.cursors[owner] <= before.cursors[bucket]
  require is_kept(before, shape, block, owner, place, record)
  claim is_kept(after, shape, block, owner, place, record)

  if place >= after.cursors[owner] { return }
  (size, cursor) = (shape.record_size, Int(before.cursors[bucket]))
  (filled, own) = (bucket * block + cursor % block, owner * block + place % block)
  splice_replaces_records(after.staging, before.staging, size, filled, 1, added, own)
  in_same_block(place, cursor, block)
  in_same_block(before.cursors[owner], cursor, block)
  if cursor % block == block - 1 {
    first = cursor - cursor % block
    flush_moves_records(
      shape,
      after.target,
      before.target,
      first,
      block,
      after.staging,
      bucket * block,
      place,
    )
  }
}

// The places before `end` have their records, and the rest are as `stage` left them.
spec fn is_drained(
  target: [Page],
  staged: [Page],
  shape: PageShape,
  wanted: [Record],
  end: Int,
) -> Bool {
  every place: Size {
    if place < wanted.size {
      shape.record_in(target, place)
        == if place < end { wanted[place] } else { shape.record_in(staged, place) }
    }
  }
}

proof fn bucket_is_drained(
  after: [Page],
  before: [Page],
  staged: Buffers,
  shape: PageShape,
  digit: Digit,
  block: Int,
  records: [Record],
  bucket: Int,
) {
  spec start = bucket_start(records, digit, bucket)
  spec end = Int(staged.cursors[bucket])
  spec first = max(start, end - end % block)

  require block >= 1,
    are_cursors(staged.cursors, records, digit, records.size),
    0 <= bucket < staged.cursors.size
  require is_staged(staged.target, staged.cursors, staged.staging, shape, digit, block, records)
  require is_drained(before, staged.target, shape, scattered(records, digit), start)
  require if first < end {
    is_flushed(
      shape,
      after,
      before,
      first,
      end - first,
      staged.staging,
      bucket * block + first % block,
    )
  } else {
    after == before
  }

  claim is_drained(after, staged.target, shape, scattered(records, digit), end) by {
    order.bucket_is_a_range(records, digit, bucket)
    wanted = scattered(records, digit)
    prove every place: Size {
      if place < wanted.size {
        shape.record_in(after, place)
          == if place < end { wanted[place] } else { shape.record_in(staged.target, place) }
      }
    } by {
      if first < end {
        flush_moves_records(
          shape,
          after,
          before,
          first,
          end - first,
          staged.staging,
          bucket * block + first % block,
          place,
        )
      }
    }
  }
}
