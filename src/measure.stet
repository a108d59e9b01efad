// Times every kind of pass on this machine, at several sizes of data.
import parallel
import random
import ./layout { Digit, DigitBits, Layout, RecordSize, max_digit_bits }
import ./paged { Page, PageShape, Part, Records }
import ./plan { memory_needed, program_memory }
import ./profile { Nanoseconds, Profile, Timing }
import ./scatter { Method, RecordCount }
import ./waves { Cores, Sharing, Wave, Workspace }

// Each round times everything once, and the median is kept. Repeating one measurement back to back
// would let a busy or throttled moment spoil all of its samples.
pub const rounds = 3

const staging_block_sizes = [64, 256, paged.largest_block_size]
const smallest_data_size = 64 << 10

// The clock counts microseconds, so a small pass is repeated until it has moved this many bytes.
const sample_size = 1 << 20
const max_repeats = 16

// A branch predictor could learn the keys in this many bytes, so they're drawn again each time.
const memorable_size = 1 << 20

pub data TooLittleMemory { needed: Int }

// Kinds of pass that don't fit in `available_memory` are left out of the profile.
pub fn measure(
  record_size: RecordSize,
  records: RecordCount,
  available_memory: Size,
  available_cores: Cores,
  on_round: fn(Int),
) -> Profile {
  require records > 0

  var kinds = every_kind(record_size)
  needed = memory_needed(record_size, records, kinds[0].scratch_size)
  if needed > available_memory { fail TooLittleMemory { needed } }
  kinds.retain(kind => memory_needed(record_size, records, kind.scratch_size) <= available_memory)

  (cores, scratch_memory) =
    share_memory(record_size, records, kinds, available_memory, available_cores)
  paged.set_up_memory(records * record_size, cores)
  record_counts = counts_up_to(records, record_size)
  fan_outs = fan_outs_of(kinds, scratch_memory, cores)
  var bench = Bench.new(record_size, record_counts, fan_outs)
  var samples = List.filled(kinds.size, List.filled(record_counts.size, List<Nanoseconds>()))
  for round in 1..=rounds {
    on_round(round)
    for column, count in record_counts {
      for fan_out in fan_outs {
        times = bench.time_passes(count, fan_out)
        for index, row in fan_out.rows { samples[row][column].push(times[index]) }
      }
    }
  }

  timings = List.filled_by(kinds.size, row => Timing {
    bits: kinds[row].bits,
    method: kinds[row].method,
    nanoseconds: samples[row].map(times => median(times)),
  })

  Profile { record_size, available_memory, record_counts, timings }
}

data PassKind { bits: DigitBits, method: Method, scratch_size: Size }

// The first needs the least memory.
fn every_kind(record_size: RecordSize) -> List<PassKind> {
  var kinds = List<PassKind>()
  for method in methods_for(record_size) {
    for bits in 1..=widest_digit(record_size) {
      scratch_size = scatter.scratch_size(record_size, bits, method)
      kinds.push(PassKind { bits, method, scratch_size })
    }
  }

  kinds
}

// Returns how many cores to use, and the memory that they leave for scratch space. They're all
// running while the hungriest pass has its space, even if that's only enough for one of them.
fn share_memory(
  record_size: RecordSize,
  records: RecordCount,
  kinds: [PassKind],
  available_memory: Size,
  available_cores: Cores,
) -> (Cores, Size) {
  shape = paged.shape_for(record_size)
  pages_memory = 2 * shape.pages_for(records) * shape.footprint()
  hungriest = kinds.map(kind => kind.scratch_size).max() else panic("the first kind fits")
  for cores in reverse 2..=available_cores {
    cores_memory = cores * waves.core_memory(widest_digit(record_size))
      + paged.huge_page_waste(records * record_size, cores)
    left = available_memory - program_memory - pages_memory - cores_memory
    if left >= hungriest { return (cores, left) }
  }

  (1, hungriest)
}

// The kinds of pass that have the same number of bits. `rows` are their places in the profile.
data FanOut { bits: DigitBits, rows: List<Int>, methods: List<Method>, sharing: Sharing }

// Each gets as many cores as have room for their scratch space in `spare_memory`.
fn fan_outs_of(kinds: [PassKind], spare_memory: Size, available_cores: Cores) -> List<FanOut> {
  all_rows = List.filled_by(kinds.size, row => row)
  all_rows.group_by(row => kinds[row].bits).map((bits, rows) => {
    scratch_size = rows.map(row => kinds[row].scratch_size).max() else panic("no group is empty")
    cores = (spare_memory / scratch_size).clamp(1, available_cores)
    FanOut { bits, rows, methods: rows.map(row => kinds[row].method), sharing: Sharing { cores } }
  })
}

fn widest_digit(record_size: RecordSize) -> DigitBits { min(max_digit_bits, 8 * record_size) }

// A block holds a power of two of records. One that couldn't hold two would stage nothing.
fn methods_for(record_size: RecordSize) -> List<Method> {
  var methods: List<Method> = [:direct]
  for block_size in staging_block_sizes {
    room = block_size / record_size
    if room >= 2 { methods.push(:staged(1 << (room.bit_width() - 1))) }
  }

  methods
}

// Steps of four put a measurement inside each level of cache that's larger than the smallest size.
fn counts_up_to(largest: RecordCount, record_size: RecordSize) -> List<RecordCount> {
  var counts: List<RecordCount> = [largest], count = largest / 4
  while count * record_size >= smallest_data_size {
    counts.push(count)
    count /= 4
  }

  counts.push(0)
  counts.reversed()
}

fn median(times: [Nanoseconds]) -> Nanoseconds { times.sorted()[times.size / 2] }

type Bench {
  layout: Layout,
  shape: PageShape,
  pages: List<Page>,
  workspace: Workspace,
  rng: random.Rng,
}

// It has room for a wave of each fan-out, over each of these numbers of records.
fn Bench.new(record_size: RecordSize, record_counts: [RecordCount], fan_outs: [FanOut]) -> Bench {
  shape = paged.shape_for(record_size)
  var spare_pages = 0, staging_size = 0
  for fan_out in fan_outs {
    for count in record_counts {
      wave = fan_out.sharing.waves(shape, count, fan_out.bits)[0]
      spare_pages = max(spare_pages, shape.pages_for(wave.records()))
      for method in fan_out.methods {
        for_each_core = waves.staging_for_each_core(record_size, fan_out.bits, method)
        staging_size = max(staging_size, wave.parts() * for_each_core)
      }
    }
  }

  page_count = shape.pages_for(record_counts[record_counts.size - 1])
  var pages = parallel.filled_by(page_count, _ => paged.resident_buffer(shape.size()))
  var rng = random.new(0)
  fill_randomly(edit pages, page_count * shape.size(), edit rng)
  Bench {
    layout: Layout {
      record_size,
      key_offset: 0,
      key_bits: widest_digit(record_size),
      byte_order: :little,
    },
    shape,
    pages,
    workspace: Workspace.new(shape, spare_pages, staging_size),
    rng,
  }
}

// Returns the time of a pass by each of the fan-out's methods.
fn Bench.time_passes(edit self, records: RecordCount, fan_out: FanOut) -> List<Nanoseconds> {
  size = records * @shape.record_size
  digit = @layout.digit(0, fan_out.bits)
  all_waves = fan_out.sharing.waves(@shape, records, digit.bits)
  repeats = if size == 0 { max_repeats } else { min(sample_size.ceil_div(size), max_repeats) }
  var totals = List.filled(fan_out.methods.size, 0s)
  for _ in 0..repeats {
    var pages = @pages.split_off(@pages.size - @shape.pages_for(records))
    if size <= memorable_size { fill_randomly(edit pages, size, edit @rng) }
    source = as_if_scattered(@shape, pages, all_waves, digit.bits, edit @rng)
    for wave in all_waves {
      @add_wave_times(edit totals, source, wave, digit, fan_out.methods)
    }

    @pages.append(source.into_pages())
  }

  totals.map(total => total.micros() * 1000 / repeats)
}

// Every method begins by counting the records in the same way. So that's done once, and its time
// is added to each method's total.
fn Bench.add_wave_times(
  edit self,
  edit totals: [Duration],
  source: Records,
  wave: Wave,
  digit: Digit,
  methods: [Method],
) {
  var start = Clock.monotonic()
  counted = waves.count(source, wave, digit)
  counting = Clock.monotonic() - start
  for index, method in methods {
    start = Clock.monotonic()
    parts = @workspace.scatter(counted, digit, method)
    totals[index] += counting + (Clock.monotonic() - start)
    for part in take parts { @workspace.spare.append(part.into_pages()) }
  }
}

// The more buckets a pass has, the shorter are the runs that it leaves to be read. To charge it for
// that, it's timed on records that are in as many parts and buckets as it would leave them in.
fn as_if_scattered(
  shape: PageShape,
  take pages: List<Page>,
  all_waves: [Wave],
  bits: DigitBits,
  edit rng: random.Rng,
) -> Records {
  var parts = List<Part>(), ends = List<u32>()
  for wave in all_waves {
    for index in 0..wave.parts() {
      count = wave.bounds[index + 1] - wave.bounds[index]

      // Parts of one size share their ends, which are slow to draw.
      if ends.last() != u32(count) { ends = uneven_ends(count, bits, edit rng) }
      parts.push(Part.new(pages.split_off(pages.size - shape.pages_for(count)), ends))
    }
  }

  Records.of_parts(shape, parts)
}

fn uneven_ends(count: Size, bits: DigitBits, edit rng: random.Rng) -> List<u32> {
  claim paged.are_ends(result)

  var ends = List<u32>()
  for bucket in 1..1 << bits {
    invariant every end in ends { end <= (bucket * count) >> bits and end <= count }

    ends.push(u32((bucket * count + rng.below(count + 1)) >> bits))
  }

  ends.push(u32(count))
  ends
}

// Fills at least the first `size` bytes of these pages.
fn fill_randomly(edit pages: [Page], size: Size, edit rng: random.Rng) {
  seed = rng.below(1 << 32)
  pages.parallel_each((index, edit page) => {
    var page_rng = random.new(seed + index)
    edit bytes = page.first_items(size)
    words = bytes.size / 8
    for word in 0..words { bytes.store_le64(8 * word, page_rng.next()) }
    for edit byte in bytes[8 * words..] { byte = u8.wrap(page_rng.next()) }
  })
}
