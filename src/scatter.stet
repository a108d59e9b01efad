// One core's share of a pass: count the records in each bucket, and then move each one to its
// bucket's next free place. They're read from runs, in order, and written to pages.
part proofs/scatter, proofs/staging

import json { Json }
import ./layout { Digit, DigitBits, RecordSize }
import ./order { Record, bucket_start, in_bucket, record_at, scattered, split, split_runs }
import ./paged { Page, PageShape }

// A cursor is a u32, which keeps twice as many buckets in the cache as an Int would.
const cursor_size = 4
pub const max_records = (1 << 32) - 1

// Only prefetching depends on this, so a machine with other lines gets the same answers.
const cache_line = 64
const read_ahead = 2048

pub type RecordCount = Int where 0 <= it <= max_records

pub type BlockRecords = Int where 2 <= it <= 1024 and it.is_power_of_two()

// A staged pass gathers each bucket's records in a small buffer, and writes a block at a time.
pub type Method = direct | staged(BlockRecords)

pub Method is Json

// Returns the bytes of working space that a pass needs, besides its source and its target.
pub fn scratch_size(record_size: RecordSize, bits: DigitBits, method: Method) -> Size {
  cursors_size(bits) + staging_size(record_size, bits, method)
}

pub fn cursors_size(bits: DigitBits) -> Size { cursor_size << bits }

pub fn staging_size(record_size: RecordSize, bits: DigitBits, method: Method) -> Size {
  block_size(record_size, method) << bits
}

pub fn block_size(record_size: RecordSize, method: Method) -> Size {
  match method {
    :direct => 0
    :staged(block_records) => block_records * record_size
  }
}

// Whether each cursor is at its bucket's next free place, once `done` of the records have moved.
pub spec fn are_cursors(cursors: [u32], records: [Record], digit: Digit, done: Int) -> Bool {
  0 <= done <= records.size <= Int.max_value()
    and cursors.size == 1 << digit.bits
    and every bucket, cursor in cursors {
      cursor
        == bucket_start(records, digit, bucket) + in_bucket(records[..done], digit, bucket).size
    }
}

// Sets each bucket's cursor to the place of its first record.
pub simd fn find_starts(
  source: [[u8]],
  edit cursors: [u32],
  record_size: RecordSize,
  digit: Digit,
) {
  require cursors.size == 1 << digit.bits
  proved require split_runs(source, record_size).size <= Int.max_value()
  claim are_cursors(cursors, split_runs(source, record_size), digit, 0)
  claim never allocates

  with_constants(record_size, digit, (size, fixed) => {
    count_buckets(source, edit cursors, size, fixed)
  })

  spec all = split_runs(source, record_size)
  var start = u32(0)
  for bucket in 0..cursors.size {
    invariant start == bucket_start(all, digit, bucket)

    start += replace(edit cursors[bucket], start)
  }
}

inline fn count_buckets(source: [[u8]], edit counts: [u32], record_size: RecordSize, digit: Digit) {
  proved require split_runs(source, record_size).size <= Int.max_value()
  claim every bucket, count in counts {
    count == in_bucket(split_runs(source, record_size), digit, bucket).size
  }

  spec records = split_runs(source, record_size)
  counts.fill(0)
  for_each_record(source, record_size, (done, record) => {
    invariant every bucket, count in counts {
      count == in_bucket(records[..done], digit, bucket).size
    }

    counts[digit.bucket_of(record)] += 1
  })
}

// Copies the records to `target` in order of their digit. Those with equal digits keep their order.
// Each cursor goes from its bucket's start to its end.
pub simd fn move_records(
  source: [[u8]],
  edit target: [Page],
  edit cursors: [u32],
  edit staging: [u8],
  shape: PageShape,
  digit: Digit,
  method: Method,
) {
  require cursors.size == 1 << digit.bits
  require staging.size >= staging_size(shape.record_size, digit.bits, method)
  spec records = split_runs(source, shape.record_size)
  proved require are_cursors(cursors, records, digit, 0)
  claim shape.holds(target, scattered(records, digit))
  claim are_cursors(cursors, records, digit, records.size)
  claim never allocates

  match method {
    :direct => with_constants(shape.record_size, digit, (record_size, fixed) => {
      scatter_directly(source, edit target, edit cursors, PageShape { ..shape, record_size }, fixed)
    })
    :staged(wanted) => {
      // This only cuts a block that's larger than any that's measured.
      block_records = min(wanted, shape.most_block_records())
      proof smaller_power_divides(block_records, shape.most_block_records(), shape.records)
      with_constants(shape.record_size, digit, (record_size, fixed) => {
        sized = PageShape { ..shape, record_size }
        stage(source, edit target, edit cursors, edit staging, sized, fixed, block_records)
      })

      spec all = split_runs(source, shape.record_size)
      drain(edit target, cursors, staging, shape, digit, block_records, proof_only(all))
    }
  }
}

// Passes on the size and the digit as they are, with the size and the direction as constants.
inline fn with_constants(record_size: RecordSize, digit: Digit, f: fn(RecordSize, Digit)) {
  with_constant_size(record_size, size => {
    digit.direction.as_constant(direction => f(size, Digit { ..digit, direction }))
  })
}

// Each arm is compiled for its own size, and so moves a record without calling memcpy.
inline fn with_constant_size(record_size: RecordSize, f: fn(RecordSize)) {
  match record_size {
    1 => f(1)
    2 => f(2)
    4 => f(4)
    8 => f(8)
    12 => f(12)
    16 => f(16)
    24 => f(24)
    32 => f(32)
    64 => f(64)
    else => f(record_size)
  }
}

inline fn scatter_directly(
  source: [[u8]],
  edit target: [Page],
  edit cursors: [u32],
  shape: PageShape,
  digit: Digit,
) {
  spec records = split_runs(source, shape.record_size)
  proved require are_cursors(cursors, records, digit, 0)
  claim are_cursors(cursors, records, digit, records.size)
  claim shape.holds(target, scattered(records, digit))

  spec all = split_runs(source, shape.record_size)
  proof none_has_moved(cursors, all, digit)
  for_each_record(source, shape.record_size, (done, record) => {
    invariant every place, wanted in scattered(all, digit) {
      if place < cursors[digit.value(wanted)] { shape.record_in(target, place) == wanted }
    }

    proof cursor_is_its_place(cursors, all, digit, done)
    spec before = target
    place = advance(edit cursors, digit.bucket_of(record))
    write_and_prefetch(edit target, shape, place, record)
    prove is_written(shape, target, before, place, 1, record)
    prove record_at(record, shape.record_size, 0) == record
  })

  proof all_have_moved(cursors, all, digit)
}

// The target is cut into blocks from its start, whatever the buckets are. A record waits in the
// slot that it will have in its block, so one cursor serves for both, and a flush is always whole.
//
// A bucket that starts partway through a block therefore flushes stale slots over the buckets that
// end in that block. Their records for it are still staged, and `drain` writes them afterward.
inline fn stage(
  source: [[u8]],
  edit target: [Page],
  edit cursors: [u32],
  edit staging: [u8],
  shape: PageShape,
  digit: Digit,
  block_records: Size,
) {
  spec records = split_runs(source, shape.record_size)
  proved require are_cursors(cursors, records, digit, 0), fills_pages(shape, block_records)
  claim are_cursors(cursors, records, digit, records.size)
  claim is_staged(target, cursors, staging, shape, digit, block_records, records)

  spec all = split_runs(source, shape.record_size)
  proof none_has_moved(cursors, all, digit)
  record_size = shape.record_size
  last_slot = block_records - 1
  block_bytes = block_records * record_size
  for_each_record(source, record_size, (done, record) => {
    // Each record that has been read is in its place, or else waiting in its bucket's block.
    invariant are_cursors(cursors, all, digit, done)
      and is_staged(target, cursors, staging, shape, digit, block_records, all)

    spec before = Buffers { target, cursors, staging }
    proof cursor_is_its_place(cursors, all, digit, done)
    bucket = digit.bucket_of(record)
    place = advance(edit cursors, bucket)
    slot = place & last_slot
    block_start = bucket * block_bytes
    slot_start = block_start + slot * record_size
    copy_bytes(edit staging[slot_start..slot_start + record_size], record)
    prove is_spliced(staging, before.staging, slot_start, record)
    if slot == last_slot {
      block = staging[block_start..block_start + block_bytes]
      proof block_is_in_one_page(place - last_slot, block_records, shape.records)
      proof in_same_block(place - last_slot, place, block_records)
      write_and_prefetch(edit target, shape, place - last_slot, block)
    }

    proof record_is_staged(
      Buffers { target, cursors, staging },
      before,
      shape,
      digit,
      block_records,
      all,
      done,
    )
  })
}

spec fn fills_pages(shape: PageShape, block_records: Size) -> Bool {
  block_records.is_power_of_two() and shape.records % block_records == 0
}

// Writes the records that each bucket has in a block that it never filled. By now each cursor is at
// its bucket's end, which is where the next bucket starts.
fn drain(
  edit target: [Page],
  cursors: [u32],
  staging: [u8],
  shape: PageShape,
  digit: Digit,
  block_records: Size,
  records: ProofOnly<List<Record>>,
) {
  proved require are_cursors(cursors, records, digit, records.size),
    fills_pages(shape, block_records)
  proved require is_staged(target, cursors, staging, shape, digit, block_records, records)
  claim shape.holds(target, scattered(records, digit))

  record_size = shape.record_size
  var start = 0
  for bucket, cursor in cursors {
    invariant start == bucket_start(records, digit, bucket)

    // The earlier buckets are complete, and the later ones haven't been touched.
    invariant is_drained(target, old target, shape, scattered(records, digit), start)

    spec before = target
    end = Int(cursor)
    first_waiting = max(start, end & ~(block_records - 1))
    if first_waiting < end {
      slot = bucket * block_records + (first_waiting & (block_records - 1))
      waiting = staging[slot * record_size..(slot + end - first_waiting) * record_size]
      proof block_is_in_one_page(first_waiting, block_records, shape.records)
      write_and_prefetch(edit target, shape, first_waiting, waiting)
    }

    spec staged = Buffers { target: old target, cursors, staging }
    proof bucket_is_drained(target, before, staged, shape, digit, block_records, records, bucket)
    start = end
  }
}

// A processor's own prefetcher follows only a few dozen streams. Asking for the place that this
// bucket will write next made a pass with hundreds of buckets about twice as fast.
inline fn write_and_prefetch(edit target: [Page], shape: PageShape, place: Size, bytes: [u8]) {
  // Whole records that fit in the page replace those from `place` on, and no others.
  claim every count in 1..=shape.records - place % shape.records {
    if bytes.size == count * shape.record_size {
      is_written(shape, target, old target, place, count, bytes)
    }
  }

  (index, slot) = shape.locate(u32(place))
  edit page = target[index][..]
  at = slot * shape.record_size
  end = at + bytes.size
  copy_bytes(edit page[at..end], bytes)
  for ahead in 0..bytes.size by cache_line { page.prefetch(end + ahead + cache_line - 1) }
  prove every count in 1..=shape.records - slot {
    if bytes.size == count * shape.record_size {
      is_written(shape, target, old target, place, count, bytes)
    }
  } by {
    page_is_written(shape, target, old target, place, count, bytes)
  }
}

// Whether the `count` records in `bytes` have replaced those from place `first` on, and no others.
spec fn is_written(
  shape: PageShape,
  after: [Page],
  before: [Page],
  first: Int,
  count: Int,
  bytes: [u8],
) -> Bool {
  every place: Size {
    shape.record_in(after, place)
      == if first <= place < first + count {
        record_at(bytes, shape.record_size, place - first)
      } else {
        shape.record_in(before, place)
      }
  }
}

// Calling memcpy costs more than moving a short record does. The last two moves may overlap.
inline fn copy_bytes(edit to: [u8], from: [u8]) {
  require to.size == from.size
  claim to == from

  size = from.size
  if size > 1024 or size < 4 {
    to.copy_from(from)
  } else if size >= 32 {
    var at = 0
    while at < size - 32 {
      to[at..at + 32].copy_from(from[at..at + 32])
      at += 32
    }

    to[size - 32..size].copy_from(from[size - 32..size])
  } else if size >= 16 {
    copy_both_ends(edit to, from, 16)
  } else if size >= 8 {
    copy_both_ends(edit to, from, 8)
  } else {
    copy_both_ends(edit to, from, 4)
  }
}

inline fn copy_both_ends(edit to: [u8], from: [u8], width: Size) {
  to[..width].copy_from(from[..width])
  last = from.size - width
  if last > 0 { to[last..last + width].copy_from(from[last..last + width]) }
}

// Adds one to a bucket's cursor, and returns what it was before.
inline fn advance(edit cursors: [u32], bucket: Int) -> Int {
  place = cursors[bucket]
  cursors[bucket] = place + 1
  place
}

// `visit` also gets the number of records that came before, for its invariants to use. That can't
// wrap, but a plain `+` would keep a guard, which made a pass about a tenth slower.
inline fn for_each_record(runs: [[u8]], record_size: RecordSize, visit: fn(Int, [u8])) {
  proved require split_runs(runs, record_size).size <= Int.max_value()

  var done = 0
  for index, run in runs {
    invariant done == split_runs(runs[..index], record_size).size

    spec first = done
    var at = 0
    while at <= run.size - record_size {
      invariant first <= done and at == (done - first) * record_size and at <= run.size

      for line in 0..min(record_size, 256) by cache_line { run.prefetch(at + read_ahead + line) }
      proof record_of_run(runs, record_size, index, done - first)
      visit(done, run[at..at + record_size])
      at += record_size
      done = done +% 1
    }
  }
}
