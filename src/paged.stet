// Holds records in pages of one size. A pass writes to the pages that it has finished reading, so a
// sort holds little more than one copy of its file.
part proofs/paged

import ./layout { RecordSize }
import ./order { Record, record_at }

pub type Page = List<u8>

// The allocator wastes nothing on a list of this size. It would add up to a quarter to some others.
const page_size = 32 << 10

pub const largest_block_size = 1024

// A page holds `records`. The last two fields are for dividing by that.
pub data PageShape { record_size: RecordSize, records: PageRecords, shift: Shift, reciprocal: u64 }
  where records.is_power_of_two() or not record_size.is_power_of_two(),
    shift == records.trailing_zeros(),
    reciprocal == u64.max_value() / u64(records)

type PageRecords = Int where 1 <= it <= page_size
type Shift = Int where 0 <= it < 16

pub fn PageShape.new(record_size: RecordSize, records: PageRecords) -> PageShape {
  PageShape {
    record_size,
    records,
    shift: records.trailing_zeros(),
    reciprocal: u64.max_value() / u64(records),
  }
}

// As many records as fit in a page and make whole staging blocks, or else a single record.
pub fn shape_for(record_size: RecordSize) -> PageShape {
  block_records = 1 << (max(largest_block_size / record_size, 1).bit_width() - 1)
  PageShape.new(record_size, max(page_size / record_size / block_records, 1) * block_records)
}

pub fn PageShape.size(self) -> Size { @record_size * @records }
pub fn PageShape.pages_for(self, records: Size) -> Size { records.ceil_div(@records) }

// The memory that a page may take, once the allocator has rounded it up.
pub fn PageShape.footprint(self) -> Size {
  if @size() <= page_size { page_size } else { @size() * 5 / 4 }
}

// The most records that a staging block can have, and never cross from one page to the next.
pub fn PageShape.most_block_records(self) -> Size {
  claim result.is_power_of_two() and @records % result == 0

  1 << @shift
}

// Returns the page that has the record in this place, and the record's slot there. It doesn't
// divide, since a pass asks for every record.
pub inline fn PageShape.locate(self, place: u32) -> (Size, Slot) {
  claim result.0 == Int(place) / @records and result.1 == Int(place) % @records
  claim never panics

  if @record_size.is_power_of_two() { return (place >> @shift, Int(place) & ((1 << @shift) - 1)) }
  proof reciprocal_divides(place, @records)
  page = u32((u64(place) + 1).mul_high(@reciprocal))
  (page, Int(place) - Int(page) * @records)
}

type Slot = Int where 0 <= it < page_size

pub spec fn PageShape.record_in(self, pages: [Page], place: Int) -> Record {
  opaque

  claim result.size == @record_size

  record_at(pages.get(place / @records) else [], @record_size, place % @records)
}

// Whether the pages start with these records.
pub spec fn PageShape.holds(self, pages: [Page], records: [Record]) -> Bool {
  every place, record in records { @record_in(pages, place) == record }
}

// A list of zeros gets its memory only when it's first written, which would then be timed as part
// of a pass. Any other byte has it mapped now.
pub fn resident_buffer(size: Size) -> List<u8> {
  if size <= huge_page_size { return List.filled(size, u8(0xff)) }
  var buffer = List.filled(size, u8(0))
  buffer.parallel_chunks(4 * huge_page_size, (_, edit chunk) => chunk.fill(0xff))
  buffer
}

const huge_page_size = 2 << 20

// A stretch of records that was scattered by itself. `ends` has the place where each bucket ends.
// The first `released` of its pages have been taken away.
pub type Part { pages: List<Page>, ends: List<u32>, released: Size = 0 }

pub fn Part.new(take pages: List<Page>, take ends: List<u32>) -> Part { Part { pages, ends } }

pub fn Part.into_pages(take self) -> List<Page> {
  var pages = take @pages
  pages.split_off(@released)
}

fn Part.start(self, bucket: Size) -> Size {
  if bucket == 0 { 0 } else { @ends[bucket - 1] }
}

// The records' order is the first bucket of each part in turn, then the second of each, and so on.
// So parts never have to be merged, as whatever reads them next takes them in that order.
pub type Records { pub readonly shape: PageShape, pub readonly count: Size, parts: List<Part> }

// The first `count` records in these pages, in the order that they're in.
pub fn Records.of_pages(shape: PageShape, count: Size, take pages: List<Page>) -> Records {
  Records.of_parts(shape, [Part.new(pages, [u32(count)])])
}

pub fn Records.of_parts(shape: PageShape, take parts: List<Part>) -> Records {
  require parts.size > 0, parts.all(part => part.ends.size == parts[0].ends.size)

  Records { shape, count: parts.sum(part => part.start(part.ends.size)), parts }
}

pub fn Records.into_pages(take self) -> List<Page> {
  var pages = List<Page>()
  for part in take @parts { pages.append(part.into_pages()) }
  pages
}

// Returns the records from position `first` up to `end`, as runs that each lie within one page.
pub fn Records.runs(self, first: Size, end: Size) -> List<[u8]> {
  require first <= end <= @count

  (from, to) = (@cut_at(first), @cut_at(end))
  record_size = @shape.record_size
  var runs = List<[u8]>()
  for bucket in from.bucket..=to.bucket {
    for index, part in @parts {
      var place = max(part.start(bucket), from.places[index])
      stop = min(Int(part.ends[bucket]), to.places[index])
      while place < stop {
        (page, slot) = @shape.locate(u32(place))
        count = min(stop - place, @shape.records - slot)
        runs.push(part.pages[page][slot * record_size..(slot + count) * record_size])
        place += count
      }
    }
  }

  runs
}

// Fills `target` with records, from position `first` on.
pub fn Records.copy_to(self, edit target: [u8], first: Size) {
  var at = 0
  for run in @runs(first, first + target.size / @shape.record_size) {
    target[at..at + run.size].copy_from(run)
    at += run.size
  }
}

// Moves to `spare` the pages that are full of records from before `position`, which can't be read
// again. Each part keeps at most one page that has any of those.
pub fn Records.release_before(edit self, position: Size, edit spare: List<Page>) {
  require position <= @count

  for index, place in @cut_at(position).places {
    edit part = @parts[index]
    while part.released < place / @shape.records {
      spare.push(replace(edit part.pages[part.released], []))
      part.released += 1
    }
  }
}

// A position in the records' order: the bucket that it's in, and how far it is into each part.
data Cut { bucket: Size, places: List<Size> }

fn Records.cut_at(self, position: Size) -> Cut {
  var bucket = 0, above = @parts[0].ends.size
  while above - bucket > 1 {
    middle = (bucket + above) / 2
    if @bucket_start(middle) <= position { bucket = middle } else { above = middle }
  }

  var places = List<Size>(), left = position - @bucket_start(bucket)
  for part in @parts {
    taken = min(left, Int(part.ends[bucket]) - part.start(bucket))
    places.push(part.start(bucket) + taken)
    left -= taken
  }

  Cut { bucket, places }
}

fn Records.bucket_start(self, bucket: Size) -> Size { @parts.sum(part => part.start(bucket)) }
