// Holds records in pages of one size. A pass writes to the pages that it has finished reading, so a
// sort holds little more than one copy of its file.
import ./layout { RecordSize }

pub type Page = List<u8>

// A page holds `1 << bits` records.
pub data PageShape { record_size: RecordSize, bits: PageBits }

type PageBits = Int where 0 <= it <= 16

// The largest pages that fit in 64 KiB.
pub fn shape_for(record_size: RecordSize) -> PageShape {
  PageShape { record_size, bits: ((64 << 10) / record_size).bit_width() - 1 }
}

pub fn PageShape.records(self) -> Size { 1 << @bits }
pub fn PageShape.size(self) -> Size { @record_size << @bits }
pub fn PageShape.pages_for(self, records: Size) -> Size { records.ceil_div(@records()) }

pub inline fn PageShape.page_of(self, place: Size) -> Size { place >> @bits }

// Returns the byte of its page at which the record in this place starts.
pub inline fn PageShape.offset_of(self, place: Size) -> Size {
  (place & (@records() - 1)) * @record_size
}

// A list of zeros gets its memory only when it's first written, which would then be timed as part
// of a pass. Any other byte has it mapped now.
pub fn resident_buffer(size: Size) -> List<u8> { List.filled(size, u8(0xff)) }

// A stretch of records that was scattered by itself. `ends` has the place where each bucket ends.
// The first `released` of its pages have been taken away.
pub type Part { pages: List<Page>, ends: List<u32>, released: Size = 0 }

pub fn Part.new(take pages: List<Page>, take ends: List<u32>) -> Part { Part { pages, ends } }

pub fn Part.into_pages(take self) -> List<Page> {
  var pages = take @pages
  pages.split_off(@released)
}

fn Part.start(self, bucket: Size) -> Size {
  if bucket == 0 { 0 } else { @ends[bucket - 1] }
}

// The records' order is the first bucket of each part in turn, then the second of each, and so on.
// So parts never have to be merged, as whatever reads them next takes them in that order.
pub type Records { pub readonly shape: PageShape, pub readonly count: Size, parts: List<Part> }

// The first `count` records in these pages, in the order that they're in.
pub fn Records.of_pages(shape: PageShape, count: Size, take pages: List<Page>) -> Records {
  Records.of_parts(shape, [Part.new(pages, [u32(count)])])
}

pub fn Records.of_parts(shape: PageShape, take parts: List<Part>) -> Records {
  require parts.size > 0, parts.all(part => part.ends.size == parts[0].ends.size)

  Records { shape, count: parts.sum(part => part.start(part.ends.size)), parts }
}

pub fn Records.into_pages(take self) -> List<Page> {
  var pages = List<Page>()
  for part in take @parts { pages.append(part.into_pages()) }
  pages
}

// Returns the records from position `first` up to `end`, as runs that each lie within one page.
pub fn Records.runs(self, first: Size, end: Size) -> List<[u8]> {
  require first <= end <= @count

  (from, to) = (@cut_at(first), @cut_at(end))
  record_size = @shape.record_size
  var runs = List<[u8]>()
  for bucket in from.bucket..=to.bucket {
    for index, part in @parts {
      var place = max(part.start(bucket), from.places[index])
      stop = min(Int(part.ends[bucket]), to.places[index])
      while place < stop {
        rest_of_page = part.pages[@shape.page_of(place)][@shape.offset_of(place)..]
        count = min(stop - place, @shape.records() - (place & (@shape.records() - 1)))
        runs.push(rest_of_page[..count * record_size])
        place += count
      }
    }
  }

  runs
}

// Moves to `spare` the pages that are full of records from before `position`, which can't be read
// again. Each part keeps at most one page that has any of those.
pub fn Records.release_before(edit self, position: Size, edit spare: List<Page>) {
  require position <= @count

  for index, place in @cut_at(position).places {
    edit part = @parts[index]
    while part.released < @shape.page_of(place) {
      spare.push(replace(edit part.pages[part.released], []))
      part.released += 1
    }
  }
}

// A position in the records' order: the bucket that it's in, and how far it is into each part.
data Cut { bucket: Size, places: List<Size> }

fn Records.cut_at(self, position: Size) -> Cut {
  var bucket = 0, above = @parts[0].ends.size
  while above - bucket > 1 {
    middle = (bucket + above) / 2
    if @bucket_start(middle) <= position { bucket = middle } else { above = middle }
  }

  var places = List<Size>(), left = position - @bucket_start(bucket)
  for part in @parts {
    taken = min(left, Int(part.ends[bucket]) - part.start(bucket))
    places.push(part.start(bucket) + taken)
    left -= taken
  }

  Cut { bucket, places }
}

fn Records.bucket_start(self, bucket: Size) -> Size { @parts.sum(part => part.start(bucket)) }
