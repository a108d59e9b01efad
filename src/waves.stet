// Shares a pass among cores. The records are cut into parts, and each wave of the pass scatters one
// part on each core. Measuring and sorting both run this code.
part proofs/waves

import parallel
import ./layout { Digit, DigitBits, RecordSize }
import ./order { Record, bucket_start, in_bucket, scattered, split_runs }
import ./paged {
  Page, PageMakers, PageShape, Part, Records, page_count, released_count, resident_buffer,
}
import ./scatter { Method }

// Small parts are quicker to write, but the next pass pays for each bucket of each part. So parts
// grow with the fan-out, from `least_part_pages` to twice that.
pub data Sharing { cores: Cores, least_part_pages: Size = 128 }

pub type Cores = Int where 1 <= it <= 256

const buckets_for_each_page = 16

// Each part is visited to find where another starts, so a huge file has larger parts, and not more.
const usual_most_parts = 1024

// The positions at which a wave's parts start, and then the one where the last of them ends.
pub data Wave { bounds: List<Size> }
  where bounds.size >= 2,
    bounds[0] <= bounds[bounds.size - 1],
    every i in 1..bounds.size { bounds[i - 1] <= bounds[i] }

pub fn Wave.parts(self) -> Size { @bounds.size - 1 }
pub fn Wave.end(self) -> Size { @bounds[@parts()] }
pub fn Wave.records(self) -> Size { @end() - @bounds[0] }

// The parts are whole pages, and all but the last have the same size. No records make one part.
pub fn Sharing.waves(self, shape: PageShape, records: Size, bits: DigitBits) -> List<Wave> {
  claim are_waves_of(result, shape, records) and result[0].parts() <= @cores

  if records == 0 { return [Wave { bounds: [0, 0] }] }

  part_pages = @part_pages(shape.pages_for(records), bits)
  var waves = List<Wave>(), first: Size = 0
  while first < records {
    invariant first == if waves.size == 0 { 0 } else { waves[waves.size - 1].end() }
    invariant first <= records and (first == records or first % shape.records == 0)
    invariant waves.size == 0 or waves[0].bounds[0] == 0
    invariant waves.size == 0
      or first == records
      or (waves[0].parts() == @cores
        and waves[0].records() == @cores * (part_pages * shape.records))

    wave = @wave_from(shape, first, records, part_pages)
    first = wave.end()
    waves.push(wave)
  }

  waves
}

// Whether the waves take each record once, in order, and none needs more room than the first.
pub spec fn are_waves_of(waves: [Wave], shape: PageShape, records: Int) -> Bool {
  waves.size > 0
    and waves[0].bounds[0] == 0
    and waves[waves.size - 1].end() == records
    and (every i in 1..waves.size { waves[i].bounds[0] == waves[i - 1].end() })
    and (every wave in waves { wave.end() <= records and wave.starts_on_pages(shape) })
    and every wave in waves {
      wave.parts() <= waves[0].parts() and wave.records() <= waves[0].records()
    }
}

pub spec fn Wave.starts_on_pages(self, shape: PageShape) -> Bool {
  every i in 0..@bounds.size - 1 { @bounds[i] % shape.records == 0 }
}

fn Sharing.part_pages(self, pages: Size, bits: DigitBits) -> Size {
  suited = ((1 << bits) / buckets_for_each_page).clamp(@least_part_pages, 2 * @least_part_pages)
  wave_count = pages.ceil_div(@cores * max(suited, pages / usual_most_parts))
  pages.ceil_div(@cores * wave_count)
}

fn Sharing.wave_from(self, shape: PageShape, first: Size, records: Size, part_pages: Size) -> Wave {
  require first < records, part_pages > 0, first % shape.records == 0
  spec full_size = @cores * (part_pages * shape.records)
  claim result.bounds[0] == first and result.end() == min(first + full_size, records)
  claim result.parts() <= @cores and result.starts_on_pages(shape)
  claim result.end() == records or (result.parts() == @cores and result.end() % shape.records == 0)

  part_records = part_pages * shape.records
  parts = min((records - first).ceil_div(part_records), @cores)
  prove every i in 0..=parts { (first + i * part_records) % shape.records == 0 } by {
    index_splits(first / shape.records + i * part_pages, 0, shape.records)
  }

  Wave { bounds: List.filled_by(parts + 1, i => min(first + i * part_records, records)) }
}

// The memory that a core may take besides its staging: its stack and its allocator's slack, and a
// few cursors and runs for each bucket.
pub fn core_memory(bits: DigitBits) -> Size { (1 << 20) + bucket_memory(bits) }
pub fn bucket_memory(bits: DigitBits) -> Size { 40 << bits }

// Cores that write to the same cache line slow each other down, so this is left between them.
const gap = 128

pub fn staging_for_each_core(record_size: RecordSize, bits: DigitBits, method: Method) -> Size {
  scatter.staging_size(record_size, bits, method) + gap
}

fn new_cursors(bits: DigitBits) -> List<u32> {
  var cursors = List.filled((1 << bits) + gap / 4, u32(0))
  cursors.truncate(1 << bits)
  cursors
}

// A part whose buckets have been counted, but whose records haven't moved.
pub type Counted {
  runs: List<[u8]>,
  records: Size,
  record_size: RecordSize,
  digit: Digit,
  starts: List<u32>,
}
  claim scatter.are_cursors(@starts, split_runs(@runs, @record_size), @digit, 0)

pub fn count(source: Records, wave: Wave, digit: Digit) -> List<Counted> {
  claim records_of(result) == source.all()[wave.bounds[0]..wave.end()]
  claim result.size == wave.parts()
  claim if wave.starts_on_pages(source.shape) {
    pages_needed(source.shape, result)
      == source.shape.pages_for(wave.end()) - source.shape.pages_for(wave.bounds[0])
  }

  parts = parallel.filled_by(wave.parts(), index => {
    count_part(source, wave.bounds[index], wave.bounds[index + 1], digit)
  })

  proof parts_make_wave(parts, source.all(), wave.bounds)
  proof if wave.starts_on_pages(source.shape) {
    parts_waste_no_page(source.shape, parts, wave.bounds)
  }

  parts
}

fn count_part(source: Records, first: Size, end: Size, digit: Digit) -> Counted {
  claim first <= end <= source.count and result.all() == source.all()[first..end]
  claim result.records == end - first

  record_size = source.shape.record_size
  runs = source.runs(first, end)
  var starts = new_cursors(digit.bits)
  scatter.find_starts(runs, edit starts, record_size, digit)
  Counted { runs, records: end - first, record_size, digit, starts }
}

pub spec fn Counted.all(self) -> [Record] { split_runs(@runs, @record_size) }

pub spec fn records_of(wave: [Counted]) -> [Record] { wave.flat_map(part => part.all()) }

pub spec fn pages_needed(shape: PageShape, wave: [Counted]) -> Int {
  wave.sum(part => shape.pages_for(part.records))
}

// Returns where each bucket ends.
fn Counted.move_to(
  self,
  edit target: [Page],
  edit staging: [u8],
  shape: PageShape,
  method: Method,
) -> List<u32> {
  require shape.record_size == @record_size
  claim paged.are_ends(result) and is_scattered(shape, target, result, @all(), @digit)

  var cursors = new_cursors(@digit.bits)
  cursors.copy_from(@starts)
  scatter.move_records(@runs, edit target, edit cursors, edit staging, shape, @digit, method)
  prove every j in 0..cursors.size {
    every i in 0..j { cursors[i] <= cursors[j] }
  } by {
    order.starts_rise(@all(), @digit, i + 1, j + 1)
  }

  cursors
}

// Whether the pages have these records by their digit, in buckets that end where `ends` says.
spec fn is_scattered(
  shape: PageShape,
  pages: [Page],
  ends: [u32],
  records: [Record],
  digit: Digit,
) -> Bool {
  opaque
  shape.holds(pages, scattered(records, digit))
    and ends.size == 1 << digit.bits
    and every bucket, end in ends { end == bucket_start(records, digit, bucket + 1) }
}

// Whether each bucket, taken from one part after another, has its share of these records in order.
pub spec fn are_scattered(
  shape: PageShape,
  parts: [Part],
  records: [Record],
  digit: Digit,
) -> Bool {
  (every part in parts { part.ends.size == 1 << digit.bits })
    and every bucket in 0..1 << digit.bits {
      across_parts(shape, parts, bucket) == in_bucket(records, digit, bucket)
    }
}

spec fn across_parts(shape: PageShape, parts: [Part], bucket: Int) -> [Record] {
  parts.flat_map(part => part.bucket(shape, bucket))
}

// The pages and the staging buffers that passes write to.
pub type Workspace {
  pub readonly shape: PageShape,
  pub spare: List<Page>,
  pub readonly staging: List<u8>,
}

pub fn Workspace.new(
  shape: PageShape,
  spare_pages: Size,
  staging_size: Size,
  makers: PageMakers = :all_cores,
) -> Workspace {
  spare = match makers {
    :this_core => List.filled_by(spare_pages, _ => resident_buffer(shape.size()))
    :all_cores => parallel.filled_by(spare_pages, _ => resident_buffer(shape.size()))
  }

  Workspace { shape, spare, staging: resident_buffer(staging_size) }
}

// Scatters each part into spare pages. The newest go first, as they're likeliest to be in a cache.
pub fn Workspace.scatter(edit self, wave: [Counted], digit: Digit, method: Method) -> List<Part> {
  require every part in wave {
    part.digit == digit and part.record_size == @shape.record_size
  }

  claim @shape == old @shape and are_scattered(@shape, result, records_of(wave), digit)

  // The parts' pages all come from the spare ones.
  claim result.size == wave.size
    and page_count(result) == pages_needed(@shape, wave)
    and released_count(result) == 0
  claim @spare.size == old @spare.size - page_count(result) and @staging.size == old @staging.size

  shape = @shape
  var targets = List<List<Page>>()
  for index, part in wave {
    invariant targets.size == index
      and @spare.size == old @spare.size - pages_needed(shape, wave[..index])
    invariant every i, pages in targets { pages.size == shape.pages_for(wave[i].records) }

    targets.push(@spare.split_off(@spare.size - shape.pages_for(part.records)))
  }

  var cursors = List.filled(wave.size, List<u32>())
  staging_size = staging_for_each_core(shape.record_size, digit.bits, method)
  edit staging = @staging[..]
  parallel.each_index(wave.size, index => {
    invariant targets.size == wave.size
      and every i, pages in targets { pages.size == shape.pages_for(wave[i].records) }
    invariant every i in 0..index { paged.are_ends(cursors[i]) }
    invariant every i in 0..index {
      is_scattered(shape, targets[i], cursors[i], wave[i].all(), digit)
    }

    cursors[index] = wave[index].move_to(
      edit targets[index],
      edit staging.chunk(index, staging_size),
      shape,
      method,
    )
  })

  spec ends = cursors
  var parts = List<Part>()
  for index, pages in take targets {
    invariant cursors.size == wave.size and every i in index..wave.size { cursors[i] == ends[i] }
    invariant are_scattered(shape, parts, records_of(wave[..index]), digit)
    invariant parts.size == index
      and page_count(parts) == pages_needed(shape, wave[..index])
      and released_count(parts) == 0

    part = Part.new(pages, replace(edit cursors[index], []))
    proof one_part_is_scattered(shape, part, wave[index].all(), digit)
    proof scattered_parts_join(
      shape,
      parts,
      [part],
      records_of(wave[..index]),
      wave[index].all(),
      digit,
    )
    parts.push(part)
  }

  parts
}
