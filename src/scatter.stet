// One pass of a radix sort: count the records in each bucket, and then move each one to its
// bucket's next free place. Measuring and sorting both run this code.
import json { Json }
import ./layout { Digit, DigitBits, RecordSize }

// A cursor is a u32, which keeps twice as many buckets in the cache as an Int would.
const cursor_size = 4
pub const max_records = (1 << 32) - 1

// Only prefetching depends on this, so a machine with other lines gets the same answers.
const cache_line = 64

pub type RecordCount = Int where 0 <= it <= max_records

pub type BlockRecords = Int where 2 <= it <= 1024 and it.is_power_of_two()

// A staged pass gathers each bucket's records in a small buffer, and writes a block at a time.
pub type Method = direct | staged(BlockRecords)

pub Method is Json

// Returns the bytes of working space that a pass needs, besides its source and its target.
pub fn scratch_size(record_size: RecordSize, bits: DigitBits, method: Method) -> Size {
  (cursor_size + block_size(record_size, method)) << bits
}

pub fn block_size(record_size: RecordSize, method: Method) -> Size {
  match method {
    :direct => 0
    :staged(block_records) => block_records * record_size
  }
}

// Copies the records to `target` in order of their digit. Those with equal digits keep their order.
pub fn scatter(
  source: [u8],
  edit target: [u8],
  edit scratch: [u8],
  record_size: RecordSize,
  digit: Digit,
  method: Method,
) {
  require target.size == source.size
  require scratch.size >= scratch_size(record_size, digit.bits, method)
  require source.size % record_size == 0, source.size / record_size <= max_records
  claim never allocates

  // Each arm is compiled for its own size, and so moves a record without calling memcpy.
  match record_size {
    1 => scatter_sized(source, edit target, edit scratch, 1, digit, method)
    2 => scatter_sized(source, edit target, edit scratch, 2, digit, method)
    4 => scatter_sized(source, edit target, edit scratch, 4, digit, method)
    8 => scatter_sized(source, edit target, edit scratch, 8, digit, method)
    12 => scatter_sized(source, edit target, edit scratch, 12, digit, method)
    16 => scatter_sized(source, edit target, edit scratch, 16, digit, method)
    24 => scatter_sized(source, edit target, edit scratch, 24, digit, method)
    32 => scatter_sized(source, edit target, edit scratch, 32, digit, method)
    64 => scatter_sized(source, edit target, edit scratch, 64, digit, method)
    else => scatter_sized(source, edit target, edit scratch, record_size, digit, method)
  }
}

inline fn scatter_sized(
  source: [u8],
  edit target: [u8],
  edit scratch: [u8],
  record_size: RecordSize,
  digit: Digit,
  method: Method,
) {
  used = scratch_size(record_size, digit.bits, method)
  staging_size = block_size(record_size, method) << digit.bits
  scratch[..used].edit_split(staging_size, (edit staging, edit cursors) => {
    count_buckets(source, edit cursors, record_size, digit)
    counts_to_starts(edit cursors)
    match method {
      :direct => scatter_directly(source, edit target, edit cursors, record_size, digit)
      :staged(block_records) => {
        stage(source, edit target, edit cursors, edit staging, record_size, digit, block_records)
        drain(edit target, cursors, staging, record_size, block_records)
      }
    }
  })
}

inline fn count_buckets(source: [u8], edit cursors: [u8], record_size: RecordSize, digit: Digit) {
  cursors.fill(0)
  for i in 0..source.size / record_size {
    _ = advance(edit cursors, digit.bucket_of(record_at(source, i, record_size)))
  }
}

fn counts_to_starts(edit cursors: [u8]) {
  var start = u32(0)
  for at in 0..cursors.size by cursor_size {
    count = cursors.load_le32(at)
    cursors.store_le32(at, start)
    start += count
  }
}

inline fn scatter_directly(
  source: [u8],
  edit target: [u8],
  edit cursors: [u8],
  record_size: RecordSize,
  digit: Digit,
) {
  for i in 0..source.size / record_size {
    record = record_at(source, i, record_size)
    place = advance(edit cursors, digit.bucket_of(record))
    write_and_prefetch(edit target, place * record_size, record)
  }
}

// The target is cut into blocks from its start, whatever the buckets are. A record waits in the
// slot that it will have in its block, so one cursor serves for both, and a flush is always whole.
//
// A bucket that starts partway through a block therefore flushes stale slots over the buckets that
// end in that block. Their records for it are still staged, and `drain` writes them afterward.
inline fn stage(
  source: [u8],
  edit target: [u8],
  edit cursors: [u8],
  edit staging: [u8],
  record_size: RecordSize,
  digit: Digit,
  block_records: BlockRecords,
) {
  last_slot = block_records - 1
  block_bytes = block_records * record_size
  for i in 0..source.size / record_size {
    record = record_at(source, i, record_size)
    bucket = digit.bucket_of(record)
    place = advance(edit cursors, bucket)
    slot = place & last_slot
    block_start = bucket * block_bytes
    slot_start = block_start + slot * record_size
    staging[slot_start..slot_start + record_size].copy_from(record)
    if slot == last_slot {
      block = staging[block_start..block_start + block_bytes]
      write_and_prefetch(edit target, (place - last_slot) * record_size, block)
    }
  }
}

// Writes the records that each bucket has in a block that it never filled. By now each cursor is at
// its bucket's end, which is where the next bucket starts.
fn drain(
  edit target: [u8],
  cursors: [u8],
  staging: [u8],
  record_size: RecordSize,
  block_records: BlockRecords,
) {
  var start = 0
  for bucket in 0..cursors.size / cursor_size {
    end = Int(cursors.load_le32(bucket * cursor_size))
    first_waiting = max(start, end & ~(block_records - 1))
    if first_waiting < end {
      slot = bucket * block_records + (first_waiting & (block_records - 1))
      waiting = staging[slot * record_size..(slot + end - first_waiting) * record_size]
      target[first_waiting * record_size..end * record_size].copy_from(waiting)
    }

    start = end
  }
}

// A processor's own prefetcher follows only a few dozen streams. Asking for the place that this
// bucket will write next made a pass with hundreds of buckets about twice as fast.
inline fn write_and_prefetch(edit target: [u8], at: Int, bytes: [u8]) {
  end = at + bytes.size
  target[at..end].copy_from(bytes)
  for ahead in 0..bytes.size by cache_line { target.prefetch(end + ahead + cache_line - 1) }
}

// Adds one to a bucket's cursor, and returns what it was before.
inline fn advance(edit cursors: [u8], bucket: Int) -> Int {
  place = cursors.load_le32(bucket * cursor_size)
  cursors.store_le32(bucket * cursor_size, place + 1)
  place
}

inline fn record_at(records: [u8], index: Int, record_size: RecordSize) -> [u8] {
  start = index * record_size
  records[start..start + record_size]
}
