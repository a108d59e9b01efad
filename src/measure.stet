// Times every kind of pass on this machine, at several sizes of data.
import random
import ./layout { DigitBits, Layout, RecordSize, max_digit_bits }
import ./plan { memory_needed }
import ./profile { Nanoseconds, Profile, Timing }
import ./scatter { Method, RecordCount }
import ./sorter { resident_buffer }

// Each round times everything once, and the median is kept. Repeating one measurement back to back
// would let a busy or throttled moment spoil all of its samples.
pub const rounds = 3

const staging_block_sizes = [64, 256, 1024]
const smallest_data_size = 64 << 10

// The clock counts microseconds, so a small pass is repeated until it has moved this many bytes.
const sample_size = 1 << 20
const max_repeats = 16

// A branch predictor could learn the keys in this many bytes, so they're drawn again each time.
const memorable_size = 1 << 20

pub data TooLittleMemory { needed: Int }

// Kinds of pass that don't fit in `available_memory` are left out of the profile.
pub fn measure(
  record_size: RecordSize,
  records: RecordCount,
  available_memory: Size,
  on_round: fn(Int),
) -> Profile {
  require records > 0

  var kinds = every_kind(record_size)
  needed = memory_needed(record_size, records, kinds[0].scratch_size)
  if needed > available_memory { fail TooLittleMemory { needed } }
  kinds.retain(kind => memory_needed(record_size, records, kind.scratch_size) <= available_memory)

  record_counts = counts_up_to(records, record_size)
  var bench = Bench.new(record_size, records, kinds)
  var samples = List.filled(kinds.size, List.filled(record_counts.size, List<Nanoseconds>()))
  for round in 1..=rounds {
    on_round(round)
    for column, count in record_counts {
      for bits in 1..=widest_digit(record_size) {
        rows = rows_with_bits(kinds, bits)
        if rows.is_empty() { continue }
        times = bench.time_passes(count, bits, rows.map(row => kinds[row].method))
        for index, row in rows { samples[row][column].push(times[index]) }
      }
    }
  }

  timings = List.filled_by(kinds.size, row => Timing {
    bits: kinds[row].bits,
    method: kinds[row].method,
    nanoseconds: samples[row].map(times => median(times)),
  })

  Profile { record_size, available_memory, record_counts, timings }
}

data PassKind { bits: DigitBits, method: Method, scratch_size: Size }

// The first needs the least memory.
fn every_kind(record_size: RecordSize) -> List<PassKind> {
  var kinds = List<PassKind>()
  for method in methods_for(record_size) {
    for bits in 1..=widest_digit(record_size) {
      scratch_size = scatter.scratch_size(record_size, bits, method)
      kinds.push(PassKind { bits, method, scratch_size })
    }
  }

  kinds
}

fn rows_with_bits(kinds: [PassKind], bits: DigitBits) -> List<Int> {
  List.filled_by(kinds.size, row => row).filter(row => kinds[row].bits == bits)
}

fn widest_digit(record_size: RecordSize) -> DigitBits { min(max_digit_bits, 8 * record_size) }

// A block holds a power of two of records. One that couldn't hold two would stage nothing.
fn methods_for(record_size: RecordSize) -> List<Method> {
  var methods: List<Method> = [:direct]
  for block_size in staging_block_sizes {
    room = block_size / record_size
    if room >= 2 { methods.push(:staged(1 << (room.bit_width() - 1))) }
  }

  methods
}

// Steps of four put a measurement inside each level of cache that's larger than the smallest size.
fn counts_up_to(largest: RecordCount, record_size: RecordSize) -> List<RecordCount> {
  var counts: List<RecordCount> = [largest], count = largest / 4
  while count * record_size >= smallest_data_size {
    counts.push(count)
    count /= 4
  }

  counts.push(0)
  counts.reversed()
}

fn median(times: [Nanoseconds]) -> Nanoseconds { times.sorted()[times.size / 2] }

type Bench {
  layout: Layout,
  source: List<u8>,
  target: List<u8>,
  staging: List<u8>,
  rng: random.Rng,
}

fn Bench.new(record_size: RecordSize, records: RecordCount, kinds: [PassKind]) -> Bench {
  hungriest = kinds.max_by(kind => kind.scratch_size) else panic("the first kind of pass fits")
  var source = resident_buffer(records * record_size), rng = random.new(0)
  fill_randomly(edit source, edit rng)
  Bench {
    layout: Layout {
      record_size,
      key_offset: 0,
      key_bits: widest_digit(record_size),
      byte_order: :little,
    },
    source,
    target: resident_buffer(records * record_size),
    staging: resident_buffer(hungriest.scratch_size),
    rng,
  }
}

// Returns the time of a pass by each method. They all begin by counting the records in the same
// way, so that's done once, and its time is added to each.
fn Bench.time_passes(
  edit self,
  records: RecordCount,
  bits: DigitBits,
  methods: [Method],
) -> List<Nanoseconds> {
  record_size = @layout.record_size
  size = records * record_size
  digit = @layout.digit(0, bits)
  repeats = if size == 0 { max_repeats } else { min(sample_size.ceil_div(size), max_repeats) }
  edit source = @source[..size]
  edit target = @target[..size]
  var counting = 0s, moving = List.filled(methods.size, 0s)
  for _ in 0..repeats {
    if size <= memorable_size { fill_randomly(edit source, edit @rng) }
    var start = Clock.monotonic()
    var starts = List.filled(1 << bits, u32(0))
    scatter.find_starts(source, edit starts, record_size, digit)
    counting += Clock.monotonic() - start
    for index, method in methods {
      start = Clock.monotonic()
      var cursors = copy starts
      scatter.move_records(
        source,
        edit target,
        edit cursors,
        edit @staging,
        record_size,
        digit,
        method,
      )
      moving[index] += Clock.monotonic() - start
    }
  }

  moving.map(time => (counting + time).micros() * 1000 / repeats)
}

fn fill_randomly(edit bytes: [u8], edit rng: random.Rng) {
  words = bytes.size / 8
  for word in 0..words { bytes.store_le64(8 * word, rng.next()) }
  for edit byte in bytes[8 * words..] { byte = u8.wrap(rng.next()) }
}
