// One pass of a radix sort: count the records in each bucket, and then move each one to its
// bucket's next free place. Measuring and sorting both run this code.
import json { Json }
import ./layout { Digit, DigitBits, RecordSize }

// A cursor is a u32, which keeps twice as many buckets in the cache as an Int would.
const cursor_size = 4
pub const max_records = (1 << 32) - 1

// Only prefetching depends on this, so a machine with other lines gets the same answers.
const cache_line = 64

pub type RecordCount = Int where 0 <= it <= max_records

pub type BlockRecords = Int where 2 <= it <= 1024 and it.is_power_of_two()

// A staged pass gathers each bucket's records in a small buffer, and writes a block at a time.
pub type Method = direct | staged(BlockRecords)

pub Method is Json

// Returns the bytes of working space that a pass needs, besides its source and its target.
pub fn scratch_size(record_size: RecordSize, bits: DigitBits, method: Method) -> Size {
  (cursor_size << bits) + staging_size(record_size, bits, method)
}

pub fn staging_size(record_size: RecordSize, bits: DigitBits, method: Method) -> Size {
  block_size(record_size, method) << bits
}

pub fn block_size(record_size: RecordSize, method: Method) -> Size {
  match method {
    :direct => 0
    :staged(block_records) => block_records * record_size
  }
}

// Sets each bucket's cursor to the place of its first record.
pub fn find_starts(source: [u8], edit cursors: [u32], record_size: RecordSize, digit: Digit) {
  require cursors.size == 1 << digit.bits
  claim never allocates

  cursors.fill(0)
  with_constant_size(record_size, size => {
    for i in 0..source.size / size { cursors[digit.bucket_of(record_at(source, i, size))] += 1 }
  })

  var start = u32(0)
  for edit cursor in cursors { start += replace(edit cursor, start) }
}

// Copies the records to `target` in order of their digit. Those with equal digits keep their order.
// Each cursor goes from its bucket's start to its end.
pub fn move_records(
  source: [u8],
  edit target: [u8],
  edit cursors: [u32],
  edit staging: [u8],
  record_size: RecordSize,
  digit: Digit,
  method: Method,
) {
  require target.size == source.size, cursors.size == 1 << digit.bits
  require staging.size >= staging_size(record_size, digit.bits, method)
  claim never allocates

  with_constant_size(record_size, size => match method {
    :direct => scatter_directly(source, edit target, edit cursors, size, digit)
    :staged(block_records) => {
      stage(source, edit target, edit cursors, edit staging, size, digit, block_records)
    }
  })

  if method is :staged(block_records) {
    drain(edit target, cursors, staging, record_size, block_records)
  }
}

// Each arm is compiled for its own size, and so moves a record without calling memcpy.
inline fn with_constant_size(record_size: RecordSize, f: fn(RecordSize)) {
  match record_size {
    1 => f(1)
    2 => f(2)
    4 => f(4)
    8 => f(8)
    12 => f(12)
    16 => f(16)
    24 => f(24)
    32 => f(32)
    64 => f(64)
    else => f(record_size)
  }
}

inline fn scatter_directly(
  source: [u8],
  edit target: [u8],
  edit cursors: [u32],
  record_size: RecordSize,
  digit: Digit,
) {
  for i in 0..source.size / record_size {
    record = record_at(source, i, record_size)
    place = advance(edit cursors, digit.bucket_of(record))
    write_and_prefetch(edit target, place * record_size, record)
  }
}

// The target is cut into blocks from its start, whatever the buckets are. A record waits in the
// slot that it will have in its block, so one cursor serves for both, and a flush is always whole.
//
// A bucket that starts partway through a block therefore flushes stale slots over the buckets that
// end in that block. Their records for it are still staged, and `drain` writes them afterward.
inline fn stage(
  source: [u8],
  edit target: [u8],
  edit cursors: [u32],
  edit staging: [u8],
  record_size: RecordSize,
  digit: Digit,
  block_records: BlockRecords,
) {
  last_slot = block_records - 1
  block_bytes = block_records * record_size
  for i in 0..source.size / record_size {
    record = record_at(source, i, record_size)
    bucket = digit.bucket_of(record)
    place = advance(edit cursors, bucket)
    slot = place & last_slot
    block_start = bucket * block_bytes
    slot_start = block_start + slot * record_size
    staging[slot_start..slot_start + record_size].copy_from(record)
    if slot == last_slot {
      block = staging[block_start..block_start + block_bytes]
      write_and_prefetch(edit target, (place - last_slot) * record_size, block)
    }
  }
}

// Writes the records that each bucket has in a block that it never filled. By now each cursor is at
// its bucket's end, which is where the next bucket starts.
fn drain(
  edit target: [u8],
  cursors: [u32],
  staging: [u8],
  record_size: RecordSize,
  block_records: BlockRecords,
) {
  var start = 0
  for bucket, cursor in cursors {
    end = Int(cursor)
    first_waiting = max(start, end & ~(block_records - 1))
    if first_waiting < end {
      slot = bucket * block_records + (first_waiting & (block_records - 1))
      waiting = staging[slot * record_size..(slot + end - first_waiting) * record_size]
      target[first_waiting * record_size..end * record_size].copy_from(waiting)
    }

    start = end
  }
}

// A processor's own prefetcher follows only a few dozen streams. Asking for the place that this
// bucket will write next made a pass with hundreds of buckets about twice as fast.
inline fn write_and_prefetch(edit target: [u8], at: Int, bytes: [u8]) {
  end = at + bytes.size
  target[at..end].copy_from(bytes)
  for ahead in 0..bytes.size by cache_line { target.prefetch(end + ahead + cache_line - 1) }
}

// Adds one to a bucket's cursor, and returns what it was before.
inline fn advance(edit cursors: [u32], bucket: Int) -> Int {
  place = cursors[bucket]
  cursors[bucket] = place + 1
  place
}

inline fn record_at(records: [u8], index: Int, record_size: RecordSize) -> [u8] {
  start = index * record_size
  records[start..start + record_size]
}
