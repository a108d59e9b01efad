// One pass of a radix sort: count the records in each bucket, and then move each one to its
// bucket's next free place. Measuring and sorting both run this code.
import ./layout { Digit, RecordSize }

// A cursor is a u32, which keeps twice as many buckets in the cache as an Int would.
const cursor_size = 4
pub const max_records = (1 << 32) - 1

// Only prefetching depends on this, so a machine with other lines gets the same answers.
const cache_line = 64

pub type RecordCount = Int where 0 <= it <= max_records

// Returns the bytes of working space that a pass needs, besides its source and its target.
pub fn scratch_size(digit: Digit) -> Size { cursor_size << digit.bits }

// Copies the records to `target` in order of their digit. Those with equal digits keep their order.
pub fn scatter(
  source: [u8],
  edit target: [u8],
  edit scratch: [u8],
  record_size: RecordSize,
  digit: Digit,
) {
  require target.size == source.size, scratch.size >= scratch_size(digit)
  require source.size % record_size == 0, source.size / record_size <= max_records

  // Each arm is compiled for its own size, and so moves a record without calling memcpy.
  match record_size {
    1 => scatter_sized(source, edit target, edit scratch, 1, digit)
    2 => scatter_sized(source, edit target, edit scratch, 2, digit)
    4 => scatter_sized(source, edit target, edit scratch, 4, digit)
    8 => scatter_sized(source, edit target, edit scratch, 8, digit)
    12 => scatter_sized(source, edit target, edit scratch, 12, digit)
    16 => scatter_sized(source, edit target, edit scratch, 16, digit)
    24 => scatter_sized(source, edit target, edit scratch, 24, digit)
    32 => scatter_sized(source, edit target, edit scratch, 32, digit)
    64 => scatter_sized(source, edit target, edit scratch, 64, digit)
    else => scatter_sized(source, edit target, edit scratch, record_size, digit)
  }
}

inline fn scatter_sized(
  source: [u8],
  edit target: [u8],
  edit scratch: [u8],
  record_size: RecordSize,
  digit: Digit,
) {
  edit cursors = scratch[..cursor_size << digit.bits]
  count_buckets(source, edit cursors, record_size, digit)
  counts_to_starts(edit cursors)
  scatter_directly(source, edit target, edit cursors, record_size, digit)
}

inline fn count_buckets(source: [u8], edit cursors: [u8], record_size: RecordSize, digit: Digit) {
  cursors.fill(0)
  for i in 0..source.size / record_size {
    _ = advance(edit cursors, digit.bucket_of(record_at(source, i, record_size)))
  }
}

fn counts_to_starts(edit cursors: [u8]) {
  var start = u32(0)
  for at in 0..cursors.size by cursor_size {
    count = cursors.load_le32(at)
    cursors.store_le32(at, start)
    start += count
  }
}

inline fn scatter_directly(
  source: [u8],
  edit target: [u8],
  edit cursors: [u8],
  record_size: RecordSize,
  digit: Digit,
) {
  for i in 0..source.size / record_size {
    record = record_at(source, i, record_size)
    place = advance(edit cursors, digit.bucket_of(record))
    write_and_prefetch(edit target, place * record_size, record)
  }
}

// A processor's own prefetcher follows only a few dozen streams. Asking for the place that this
// bucket will write next made a pass with hundreds of buckets about twice as fast.
inline fn write_and_prefetch(edit target: [u8], at: Int, bytes: [u8]) {
  end = at + bytes.size
  target[at..end].copy_from(bytes)
  for ahead in 0..bytes.size by cache_line { target.prefetch(end + ahead + cache_line - 1) }
}

// Adds one to a bucket's cursor, and returns what it was before.
inline fn advance(edit cursors: [u8], bucket: Int) -> Int {
  place = cursors.load_le32(bucket * cursor_size)
  cursors.store_le32(bucket * cursor_size, place + 1)
  place
}

inline fn record_at(records: [u8], index: Int, record_size: RecordSize) -> [u8] {
  start = index * record_size
  records[start..start + record_size]
}
