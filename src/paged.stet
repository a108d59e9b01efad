// Holds records in pages of one size. A pass writes to the pages that it has finished reading, so a
// sort holds little more than one copy of its file.
part proofs/paged

import cores
import ./batches { Batches }
import ./layout { RecordSize }
import ./order { Record, record_at, split, split_runs }

pub type Page = List<u8>

// The allocator wastes nothing on a list of this size. It would add up to a quarter to some others.
const page_size = 32 << 10

pub const largest_block_size = 1024

// A page holds `records`. The last two fields are for dividing by that.
pub data PageShape { record_size: RecordSize, records: PageRecords, shift: Shift, reciprocal: u64 }
  where records.is_power_of_two() or not record_size.is_power_of_two(),
    shift == records.trailing_zeros(),
    reciprocal == u64.max_value() / u64(records)

type PageRecords = Int where 1 <= it <= page_size
type Shift = Int where 0 <= it < 16

pub fn PageShape.new(record_size: RecordSize, records: PageRecords) -> PageShape {
  PageShape {
    record_size,
    records,
    shift: records.trailing_zeros(),
    reciprocal: u64.max_value() / u64(records),
  }
}

// As many records as fit in a page and make whole staging blocks, or else a single record.
pub fn shape_for(record_size: RecordSize) -> PageShape {
  block_records = 1 << (max(largest_block_size / record_size, 1).bit_width() - 1)
  PageShape.new(record_size, max(page_size / record_size / block_records, 1) * block_records)
}

pub fn PageShape.size(self) -> Size { @record_size * @records }
pub fn PageShape.pages_for(self, records: Size) -> Size { records.ceil_div(@records) }

// The memory that a page may take, once the allocator has rounded it up.
pub fn PageShape.footprint(self) -> Size {
  if @size() <= page_size { page_size } else { @size() * 5 / 4 }
}

// The most records that a staging block can have, and never cross from one page to the next.
pub fn PageShape.most_block_records(self) -> Size {
  claim result.is_power_of_two() and @records % result == 0

  1 << @shift
}

// Returns the page that has the record in this place, and the record's slot there. It doesn't
// divide, since a pass asks for every record.
pub inline fn PageShape.locate(self, place: u32) -> (Size, Slot) {
  claim result.0 == Int(place) / @records and result.1 == Int(place) % @records
  claim never panics

  if @record_size.is_power_of_two() { return (place >> @shift, Int(place) & ((1 << @shift) - 1)) }
  proof reciprocal_divides(place, @records)
  page = u32((u64(place) + 1).mul_high(@reciprocal))
  (page, Int(place) - Int(page) * @records)
}

type Slot = Int where 0 <= it < page_size

pub spec fn PageShape.record_in(self, pages: [Page], place: Int) -> Record {
  opaque

  claim result.size == @record_size

  record_at(pages.get(place / @records) else [], @record_size, place % @records)
}

pub spec fn PageShape.records_in(self, pages: [Page], first: Int, end: Int) -> [Record] {
  range_list(first, end).map(place => @record_in(pages, place))
}

// Whether the pages start with these records.
pub spec fn PageShape.holds(self, pages: [Page], records: [Record]) -> Bool {
  every place, record in records { @record_in(pages, place) == record }
}

// A list of zeros gets its memory only when it's first written, which would then be timed as part
// of a pass. Any other byte has it mapped now.
pub fn resident_buffer(size: Size) -> List<u8> {
  if size <= huge_page_size { return List.filled(size, u8(0xff)) }
  var buffer = List.filled(size, u8(0))
  buffer.parallel_chunks(4 * huge_page_size, (_, edit chunk) => chunk.fill(0xff))
  buffer
}

const huge_page_size = 2 << 20

// Huge pages make a pass quicker, but each core then takes its memory 2 MiB at a time.
fn suits_huge_pages(data_size: Size) -> Bool { data_size >= 32 << 20 }

// What they may waste: one for each core, and one each for the staging and saving buffers.
pub fn huge_page_waste(data_size: Size, core_count: Size) -> Size {
  if suits_huge_pages(data_size) { (core_count + 2) * huge_page_size } else { 0 }
}

// Call this before making any pages, so that no core takes memory which wasn't counted.
pub fn set_up_memory(data_size: Size, core_count: Size) {
  cores.at_most(core_count)
  if suits_huge_pages(data_size) { cores.use_huge_pages() }
}

pub type PageMakers = this_core | all_cores

// A freed page is only reused by the core that made it. If all cores made pages, each would keep
// its largest share of any batch, and together they'd outgrow the plan.
pub fn page_makers(batches: Batches) -> PageMakers {
  if batches.count == 1 { :all_cores } else { :this_core }
}

// A stretch of records that was scattered by itself. `ends` has the place where each bucket ends.
// The first `released` of its pages have been taken away.
pub type Part {
  pub readonly pages: List<Page>,
  pub readonly ends: List<u32>,
  pub readonly released: Size = 0,
}
  claim are_ends(@ends) and @released <= @pages.size

pub spec fn are_ends(ends: [u32]) -> Bool {
  ends.size > 0 and every j in 0..ends.size {
    every i in 0..j { ends[i] <= ends[j] }
  }
}

pub fn Part.new(take pages: List<Page>, take ends: List<u32>) -> Part {
  proved require are_ends(ends)

  Part { pages, ends }
}

pub fn Part.into_pages(take self) -> List<Page> {
  var Part { pages, released, .. } = take self
  pages.split_off(released)
}

pub spec fn page_count(parts: [Part]) -> Int { parts.sum(part => part.pages.size) }
pub spec fn released_count(parts: [Part]) -> Int { parts.sum(part => part.released) }

// The place where a bucket starts. Any bucket after the last starts at the part's end.
pub spec fn Part.edge(self, bucket: Int) -> Int {
  if bucket <= 0 { 0 } else { @ends.get(min(bucket, @ends.size) - 1) else 0 }
}

pub spec fn Part.bucket(self, shape: PageShape, bucket: Int) -> [Record] {
  shape.records_in(@pages, @edge(bucket), @edge(bucket + 1))
}

fn Part.start(self, bucket: Size) -> Size {
  if bucket == 0 { 0 } else { @ends[bucket - 1] }
}

// The records' order is the first bucket of each part in turn, then the second of each, and so on.
// So parts never have to be merged, as whatever reads them next takes them in that order.
pub type Records {
  pub readonly shape: PageShape,
  pub readonly count: Size,
  pub readonly parts: List<Part>,
}
  claim @parts.size > 0 and every part in @parts { part.ends.size == @parts[0].ends.size }
  claim @parts.size > 0 and @count == position_of(@parts, @parts[0].ends.size, 0)

// All of the records, in that order.
pub spec fn Records.all(self) -> [Record] {
  opaque

  claim result.size == @count and every record in result { record.size == @shape.record_size }

  records_before(@shape, @parts, @parts[0].ends.size, 0)
}

// The records that come before this bucket of the part at `index`.
pub spec fn records_before(shape: PageShape, parts: [Part], bucket: Int, index: Int) -> [Record] {
  require bucket >= 0, 0 <= index <= parts.size
  decreases (bucket, index)
  claim result.size == position_of(parts, bucket, index)
  claim every record in result { record.size == shape.record_size }

  if index == 0 {
    return if bucket == 0 { [] } else { records_before(shape, parts, bucket - 1, parts.size) }
  }

  records_before(shape, parts, bucket, index - 1) + parts[index - 1].bucket(shape, bucket)
}

// The position, in the records' order, at which this bucket of the part at `index` starts.
pub spec fn position_of(parts: [Part], bucket: Int, index: Int) -> Int {
  require 0 <= index <= parts.size

  parts[..index].sum(part => part.edge(bucket + 1)) + parts[index..].sum(part => part.edge(bucket))
}

// Whether they have just the pages that they fill, and have released none.
pub spec fn Records.is_whole(self) -> Bool {
  page_count(@parts) == @shape.pages_for(@count) and released_count(@parts) == 0
}

// The first `count` records in these pages, in the order that they're in.
pub fn Records.of_pages(shape: PageShape, count: Size, take pages: List<Page>) -> Records {
  require pages.size == shape.pages_for(count)
  claim result.shape == shape and result.all() == shape.records_in(pages, 0, count)
  claim result.parts.size == 1 and result.is_whole()

  Records.of_parts(shape, [Part.new(pages, [u32(count)])])
}

pub fn Records.of_parts(shape: PageShape, take parts: List<Part>) -> Records {
  require parts.size > 0, parts.all(part => part.ends.size == parts[0].ends.size)

  Records { shape, count: bucket_start(parts, parts[0].ends.size), parts }
}

pub fn Records.into_pages(take self) -> List<Page> {
  claim result.size == page_count(@parts) - released_count(@parts)

  var pages = List<Page>()
  for part in take @parts { pages.append(part.into_pages()) }
  pages
}

// Returns the records from position `first` up to `end`, as runs that each lie within one page.
pub fn Records.runs(self, first: Size, end: Size) -> List<[u8]> {
  require first <= end <= @count
  claim are_runs_of(result, @shape.record_size, @all()[first..end])

  (from, to) = (@cut_at(first), @cut_at(end))
  var runs = List<[u8]>()
  proof if from.bucket > to.bucket { positions_rise(@parts, to.bucket + 1, 0, from.bucket, 0) }
  for bucket in from.bucket..to.bucket + 1 {
    for index, part in @parts {
      invariant are_runs_of(
        runs,
        @shape.record_size,
        @all()[first..max(first, min(position_of(@parts, bucket, index), end))],
      )

      var place = max(part.start(bucket), from.places[index])
      stop = min(Int(part.ends[bucket]), to.places[index])

      // Adding this to a place in the bucket gives its position.
      spec offset = position_of(@parts, bucket, index) - part.edge(bucket)
      proof {
        bucket_is_in_place(self, bucket, index)
        cut_splits_bucket(@parts, from, first, bucket, index)
        cut_splits_bucket(@parts, to, end, bucket, index)
      }

      if place >= stop { continue }
      while place < stop {
        invariant part.edge(bucket) <= place <= stop and first <= offset + place <= end
        invariant are_runs_of(runs, @shape.record_size, @all()[first..offset + place])

        (run, count) = @shape.run_at(part.pages, place, stop)
        prove split(run, @shape.record_size) == @all()[offset + place..offset + place + count]
        runs.push(run)
        place += count
      }
    }
  }

  runs
}

spec fn are_runs_of(runs: [[u8]], record_size: RecordSize, records: [Record]) -> Bool {
  split_runs(runs, record_size) == records and every run in runs { run.size % record_size == 0 }
}

// Returns the records from `place` up to `stop` or the end of its page, and how many they are.
inline fn PageShape.run_at(self, pages: [Page], place: Size, stop: Size) -> ([u8], Size) {
  require place < stop
  claim 0 < result.1 <= stop - place and result.0.size % @record_size == 0
  claim split(result.0, @record_size) == @records_in(pages, place, place + result.1)

  (page, slot) = @locate(u32(place))
  count = min(stop - place, @records - slot)
  run = pages[page][slot * @record_size..(slot + count) * @record_size]
  proof run_is_in_page(self, pages, place, count)
  (run, count)
}

// Fills `target` with records, from position `first` on.
pub fn Records.copy_to(self, edit target: [u8], first: Size) {
  spec end = first + old target.size / @shape.record_size
  claim end <= @count and split(target, @shape.record_size) == @all()[first..end]

  spec size = @shape.record_size
  runs = @runs(first, first + target.size / @shape.record_size)
  var at = 0
  for index, run in runs {
    invariant split(target[..at], size) == split_runs(runs[..index], size)

    spec before = target[..at]
    target[at..at + run.size].copy_from(run)
    at += run.size
    proof order.whole_records_join(before, run, size)
  }

  proof order.whole_records_join(target[..at], target[at..], size)
}

// Moves to `spare` the pages that are full of records from before `position`, which can't be read
// again. Each part keeps at most one page that has any of those.
pub fn Records.release_before(edit self, position: Size, edit spare: List<Page>) {
  require position <= @count
  claim @shape == old @shape and @count == old @count

  // No page is released while it has a record that's still to be read.
  claim @all()[position..] == (old self).all()[position..]

  claim @parts.size == old @parts.size and page_count(@parts) == page_count(old @parts)
  claim spare.size - released_count(@parts) == old spare.size - released_count(old @parts)
  claim released_count(@parts) + @parts.size >= @shape.pages_for(position)

  cut = @cut_at(position)
  for index, place in cut.places { @parts[index].release_before(@shape, place, edit spare) }

  proof each_part_keeps_one_page(@shape, @parts, cut.places)
  proof rest_is_kept(@shape, @parts, old @parts, cut, position, @parts[0].ends.size, 0)
}

fn Part.release_before(edit self, shape: PageShape, place: Size, edit spare: List<Page>) {
  claim is_kept_from(shape, self, old self, place) and @released >= place / shape.records
  claim spare.size - @released == old spare.size - old @released

  while @released < place / shape.records {
    spare.push(replace(edit @pages[@released], []))
    @released += 1
  }
}

// A position in the records' order: the bucket that it's in, and how far it is into each part.
data Cut { bucket: Size, places: List<Size> }

fn Records.cut_at(self, position: Size) -> Cut {
  require position <= @count
  claim is_cut(@parts, result, position) and result.bucket < @parts[0].ends.size
  claim result.places.sum() == position

  var bucket = 0, above = @parts[0].ends.size
  while above - bucket > 1 {
    invariant position_of(@parts, bucket, 0) <= position <= position_of(@parts, above, 0)

    middle = (bucket + above) / 2
    if bucket_start(@parts, middle) <= position { bucket = middle } else { above = middle }
  }

  var places = List<Size>(), left = position - bucket_start(@parts, bucket)
  for index, part in @parts {
    invariant places.size == index and left == max(position - position_of(@parts, bucket, index), 0)
    invariant places.sum() + left + @parts[index..].sum(later => later.edge(bucket)) == position

    taken = min(left, Int(part.ends[bucket]) - part.start(bucket))
    places.push(part.start(bucket) + taken)
    left -= taken
  }

  Cut { bucket, places }
}

fn bucket_start(parts: [Part], bucket: Size) -> Size {
  claim result == position_of(parts, bucket, 0)

  parts.sum(part => part.start(bucket))
}
