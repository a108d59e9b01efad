// Why pages can be found without dividing, and parts read without merging.
part of paged

// The reciprocal is a little too small, but by less than the 1 that's added makes up for.
proof fn reciprocal_divides(place: u32, records: PageRecords) {
  claim (Int(place) + 1) * (((1 << 64) - 1) / records) / (1 << 64) == Int(place) / records

  reciprocal = ((1 << 64) - 1) / records
  (page, slot) = (Int(place) / records, Int(place) % records)
  shortfall = (1 << 64) - reciprocal * records
  prove 1 <= shortfall <= records

  // So the product's high half is the page, and this is its low half.
  prove 0 <= (slot + 1) * reciprocal - page * shortfall < 1 << 64
}

spec fn is_cut(parts: [Part], cut: Cut, position: Int) -> Bool {
  position_of(parts, cut.bucket, 0) <= position <= position_of(parts, cut.bucket + 1, 0)
    and cut.places.size == parts.size
    and every index, place in cut.places { place == place_of(parts, position, cut.bucket, index) }
}

// The place that's nearest to a position, within one bucket of one part.
spec fn place_of(parts: [Part], position: Int, bucket: Int, index: Int) -> Int {
  require 0 <= index < parts.size

  past_start = max(position - position_of(parts, bucket, index), 0)
  min(parts[index].edge(bucket) + past_start, parts[index].edge(bucket + 1))
}

proof fn positions_rise(
  parts: [Part],
  bucket: Int,
  index: Int,
  later_bucket: Int,
  later_index: Int,
) {
  require bucket >= 0, 0 <= index <= parts.size, 0 <= later_index <= parts.size
  require bucket < later_bucket or (bucket == later_bucket and index <= later_index)
  decreases (later_bucket, later_index)
  claim position_of(parts, bucket, index) <= position_of(parts, later_bucket, later_index)

  if bucket == later_bucket and index == later_index { return }
  if later_index == 0 {
    positions_rise(parts, bucket, index, later_bucket - 1, parts.size)
  } else {
    positions_rise(parts, bucket, index, later_bucket, later_index - 1)
  }
}

// A cut is after all of each earlier bucket, and before all of each later one.
proof fn cut_splits_bucket(parts: [Part], cut: Cut, position: Int, bucket: Int, index: Int) {
  require is_cut(parts, cut, position), bucket >= 0, 0 <= index < parts.size
  claim min(max(parts[index].edge(bucket), cut.places[index]), parts[index].edge(bucket + 1))
    == place_of(parts, position, bucket, index)

  if bucket < cut.bucket { positions_rise(parts, bucket, index + 1, cut.bucket, 0) }
  if bucket > cut.bucket { positions_rise(parts, cut.bucket + 1, 0, bucket, index) }
}

proof fn order_only_grows(
  shape: PageShape,
  parts: [Part],
  bucket: Int,
  index: Int,
  later_bucket: Int,
  later_index: Int,
) {
  require bucket >= 0, 0 <= index <= parts.size, 0 <= later_index <= parts.size
  require bucket < later_bucket or (bucket == later_bucket and index <= later_index)
  decreases (later_bucket, later_index)
  claim records_before(shape, parts, bucket, index)
    .is_prefix_of(records_before(shape, parts, later_bucket, later_index))

  if bucket == later_bucket and index == later_index { return }
  if later_index == 0 {
    order_only_grows(shape, parts, bucket, index, later_bucket - 1, parts.size)
  } else {
    order_only_grows(shape, parts, bucket, index, later_bucket, later_index - 1)
  }
}

proof fn bucket_is_in_place(records: Records, bucket: Int, index: Int) {
  require 0 <= bucket < records.parts[0].ends.size, 0 <= index < records.parts.size

  spec part = records.parts[index]
  spec offset = position_of(records.parts, bucket, index) - part.edge(bucket)
  claim part.edge(bucket) <= part.edge(bucket + 1)
  claim position_of(records.parts, bucket, index + 1) == offset + part.edge(bucket + 1)
  claim every position in offset + part.edge(bucket)..offset + part.edge(bucket + 1) {
    0 <= position < records.count
      and records.all()[position] == records.shape.record_in(part.pages, position - offset)
  }

  unfold records_before(records.shape, records.parts, bucket, index + 1)
  order_only_grows(records.shape, records.parts, bucket, index + 1, records.parts[0].ends.size, 0)
}

proof fn run_is_in_page(shape: PageShape, pages: [Page], place: Int, count: Int) {
  spec size = shape.record_size
  spec page = place / shape.records
  spec slot = place % shape.records
  spec run = pages[page][slot * size..(slot + count) * size]

  require place >= 0, page < pages.size, 0 < count <= shape.records - slot
  require (slot + count) * size <= pages[page].size

  claim run.size % size == 0
      and split(run, size) == shape.records_in(pages, place, place + count) by {
    division_is_unique(run.size, size, count, 0)
    prove every i in 0..count { record_at(run, size, i) == shape.record_in(pages, place + i) }
  }
}

// Whether a part is unchanged, apart from the pages that end by `place`.
spec fn is_kept_from(shape: PageShape, after: Part, before: Part, place: Int) -> Bool {
  after.ends == before.ends
    and after.pages.size == before.pages.size
    and every index, page in after.pages {
      index < place / shape.records or page == before.pages[index]
    }
}

proof fn rest_is_kept(
  shape: PageShape,
  after: [Part],
  before: [Part],
  cut: Cut,
  position: Int,
  bucket: Int,
  index: Int,
) {
  require is_cut(before, cut, position),
    after.size == before.size,
    bucket >= 0,
    0 <= index <= before.size
  require every i, part in after { is_kept_from(shape, part, before[i], cut.places[i]) }
  decreases (bucket, index)

  spec now = records_before(shape, after, bucket, index)
  spec was = records_before(shape, before, bucket, index)
  claim now.size == was.size and every i, record in now { i < position or record == was[i] }

  if index == 0 {
    if bucket > 0 {
      rest_is_kept(shape, after, before, cut, position, bucket - 1, before.size)
    }

    return
  }

  rest_is_kept(shape, after, before, cut, position, bucket, index - 1)
  cut_splits_bucket(before, cut, position, bucket, index - 1)
  (kept, part) = (after[index - 1], before[index - 1])
  prove is_kept_from(shape, kept, part, cut.places[index - 1])
  prove every place in cut.places[index - 1]..part.edge(bucket + 1) {
    shape.record_in(kept.pages, place) == shape.record_in(part.pages, place)
  }
}

pub proof fn padded_page_holds_records(shape: PageShape, page: Page, bytes: [u8]) {
  require bytes.is_prefix_of(page), bytes.size <= shape.size()
  claim shape.holds([page], split(bytes, shape.record_size))
}

pub proof fn full_pages_join(
  shape: PageShape,
  pages: [Page],
  records: [Record],
  next_pages: [Page],
  next_records: [Record],
) {
  require shape.holds(pages, records), records.size == pages.size * shape.records
  require shape.holds(next_pages, next_records)
  claim shape.holds(pages + next_pages, records + next_records)
}

proof fn each_part_keeps_one_page(shape: PageShape, parts: [Part], places: [Size]) {
  require places.size == parts.size,
    every i, part in parts { part.released >= places[i] / shape.records }
  claim (released_count(parts) + parts.size) * shape.records >= places.sum()

  if parts.size == 0 { return }
  last = parts.size - 1
  each_part_keeps_one_page(shape, parts[..last], places[..last])
}

pub proof fn pages_add_up(shape: PageShape, first: Size, end: Size) {
  require first <= end, first % shape.records == 0
  claim shape.pages_for(end) == shape.pages_for(first) + shape.pages_for(end - first)
}
