// Why pages can be found without dividing, and parts read without merging.
part of paged

// The reciprocal is a little too small, but by less than the 1 that's added makes up for.
proof fn reciprocal_divides(place: u32, records: PageRecords) {
  claim (Int(place) + 1) * (((1 << 64) - 1) / records) / (1 << 64) == Int(place) / records

  reciprocal = ((1 << 64) - 1) / records
  (page, slot) = (Int(place) / records, Int(place) % records)
  shortfall = (1 << 64) - reciprocal * records
  rest = (slot + 1) * reciprocal - page * shortfall
  prove 1 <= shortfall <= records
  prove 0 <= page * shortfall <= place
  prove 1 << 32 <= reciprocal <= (slot + 1) * reciprocal < 1 << 64
  prove (Int(place) + 1) * reciprocal == page * (1 << 64) + rest
}

spec fn is_cut(parts: [Part], cut: Cut, position: Int) -> Bool {
  position_of(parts, cut.bucket, 0) <= position <= position_of(parts, cut.bucket + 1, 0)
    and cut.places.size == parts.size
    and every index, place in cut.places { place == place_of(parts, position, cut.bucket, index) }
}

// The place that's nearest to a position, within one bucket of one part.
spec fn place_of(parts: [Part], position: Int, bucket: Int, index: Int) -> Int {
  require 0 <= index < parts.size

  past_start = max(position - position_of(parts, bucket, index), 0)
  min(parts[index].edge(bucket) + past_start, parts[index].edge(bucket + 1))
}

proof fn positions_step(parts: [Part], bucket: Int, index: Int) {
  require 0 <= index < parts.size

  spec size = parts[index].edge(bucket + 1) - parts[index].edge(bucket)
  claim size >= 0
    and position_of(parts, bucket, index + 1) == position_of(parts, bucket, index) + size
}

proof fn positions_rise(
  parts: [Part],
  bucket: Int,
  index: Int,
  later_bucket: Int,
  later_index: Int,
) {
  require bucket >= 0, 0 <= index <= parts.size, 0 <= later_index <= parts.size
  require bucket < later_bucket or (bucket == later_bucket and index <= later_index)
  decreases (later_bucket, later_index)
  claim position_of(parts, bucket, index) <= position_of(parts, later_bucket, later_index)

  if bucket == later_bucket and index == later_index { return }
  if later_index == 0 {
    positions_rise(parts, bucket, index, later_bucket - 1, parts.size)
  } else {
    positions_rise(parts, bucket, index, later_bucket, later_index - 1)
    positions_step(parts, later_bucket, later_index - 1)
  }
}

// A cut is after all of each earlier bucket, and before all of each later one.
proof fn cut_splits_bucket(parts: [Part], cut: Cut, position: Int, bucket: Int, index: Int) {
  require is_cut(parts, cut, position), bucket >= 0, 0 <= index < parts.size
  claim min(max(parts[index].edge(bucket), cut.places[index]), parts[index].edge(bucket + 1))
    == place_of(parts, position, bucket, index)

  positions_step(parts, bucket, index)
  if bucket < cut.bucket { positions_rise(parts, bucket, index + 1, cut.bucket, 0) }
  if bucket > cut.bucket { positions_rise(parts, cut.bucket + 1, 0, bucket, index) }
}

proof fn order_only_grows(
  shape: PageShape,
  parts: [Part],
  bucket: Int,
  index: Int,
  later_bucket: Int,
  later_index: Int,
) {
  require bucket >= 0, 0 <= index <= parts.size, 0 <= later_index <= parts.size
  require bucket < later_bucket or (bucket == later_bucket and index <= later_index)
  decreases (later_bucket, later_index)
  claim records_before(shape, parts, bucket, index)
    .is_prefix_of(records_before(shape, parts, later_bucket, later_index))

  if bucket == later_bucket and index == later_index { return }
  if later_index == 0 {
    order_only_grows(shape, parts, bucket, index, later_bucket - 1, parts.size)
  } else {
    order_only_grows(shape, parts, bucket, index, later_bucket, later_index - 1)
  }
}

proof fn bucket_is_in_place(records: Records, bucket: Int, index: Int) {
  require 0 <= bucket < records.parts[0].ends.size, 0 <= index < records.parts.size

  spec part = records.parts[index]
  spec offset = position_of(records.parts, bucket, index) - part.edge(bucket)
  claim part.edge(bucket) <= part.edge(bucket + 1)
  claim position_of(records.parts, bucket, index + 1) == offset + part.edge(bucket + 1)
  claim every position in offset + part.edge(bucket)..offset + part.edge(bucket + 1) {
    0 <= position < records.count
      and records.all()[position] == records.shape.record_in(part.pages, position - offset)
  }

  unfold records.all()
  unfold records_before(records.shape, records.parts, bucket, index + 1)
  positions_step(records.parts, bucket, index)
  order_only_grows(records.shape, records.parts, bucket, index + 1, records.parts[0].ends.size, 0)
}

proof fn run_is_in_page(shape: PageShape, pages: [Page], place: Int, count: Int) {
  spec size = shape.record_size
  spec page = place / shape.records
  spec slot = place % shape.records
  spec run = pages[page][slot * size..(slot + count) * size]

  require place >= 0, page < pages.size, 0 < count <= shape.records - slot
  require (slot + count) * size <= pages[page].size

  claim run.size % size == 0
      and split(run, size) == shape.records_in(pages, place, place + count) by {
    division_is_unique(run.size, size, count, 0)
    prove every i in 0..count { record_at(run, size, i) == shape.record_in(pages, place + i) } by {
      division_is_unique(place + i, shape.records, page, slot + i)
      order.record_of_slice(pages[page], size, slot, slot + count, i)
      unfold shape.record_in(pages, place + i)
    }
  }
}

proof fn run_extends(
  runs: [[u8]],
  run: [u8],
  size: RecordSize,
  all: [Record],
  first: Int,
  middle: Int,
  end: Int,
) {
  require 0 <= first <= middle <= end <= all.size, are_runs_of(runs, size, all[first..middle])
  require run.size % size == 0, split(run, size) == all[middle..end]
  claim are_runs_of(runs + [run], size, all[first..end])
}

spec fn is_kept_from(shape: PageShape, after: Part, before: Part, place: Int) -> Bool {
  after.ends == before.ends
    and after.pages.size == before.pages.size
    and every index, page in after.pages {
      index < place / shape.records or page == before.pages[index]
    }
}

proof fn rest_is_kept(
  shape: PageShape,
  after: [Part],
  before: [Part],
  cut: Cut,
  position: Int,
  bucket: Int,
  index: Int,
) {
  require is_cut(before, cut, position),
    after.size == before.size,
    bucket >= 0,
    0 <= index <= before.size
  require every i, part in after { is_kept_from(shape, part, before[i], cut.places[i]) }
  decreases (bucket, index)

  spec now = records_before(shape, after, bucket, index)
  spec was = records_before(shape, before, bucket, index)
  claim now.size == was.size and every i, record in now { i < position or record == was[i] }

  if index == 0 {
    if bucket > 0 {
      rest_is_kept(shape, after, before, cut, position, bucket - 1, before.size)
    }

    return
  }

  rest_is_kept(shape, after, before, cut, position, bucket, index - 1)
  cut_splits_bucket(before, cut, position, bucket, index - 1)
  (kept, part) = (after[index - 1], before[index - 1])
  prove is_kept_from(shape, kept, part, cut.places[index - 1])
  prove every place in cut.places[index - 1]..part.edge(bucket + 1) {
    shape.record_in(kept.pages, place) == shape.record_in(part.pages, place)
  }
}

pub proof fn padded_page_holds_records(shape: PageShape, page: Page, bytes: [u8]) {
  require bytes.is_prefix_of(page), bytes.size <= shape.size()
  claim shape.holds([page], split(bytes, shape.record_size))

  prove every place, record in split(bytes, shape.record_size) {
    shape.record_in([page], place) == record
  } by {
    prove place * shape.record_size + shape.record_size <= bytes.size and place < shape.records
    unfold shape.record_in([page], place)
    unfold record_at(page, shape.record_size, place)
    unfold record_at(bytes, shape.record_size, place)
  }
}

pub proof fn full_pages_join(
  shape: PageShape,
  pages: [Page],
  records: [Record],
  next_pages: [Page],
  next_records: [Record],
) {
  require shape.holds(pages, records), records.size == pages.size * shape.records
  require shape.holds(next_pages, next_records)
  claim shape.holds(pages + next_pages, records + next_records)

  prove every place, record in records + next_records {
    shape.record_in(pages + next_pages, place) == record
  } by {
    quotient_bound(place, shape.records, pages.size)
    unfold shape.record_in(pages + next_pages, place)
    if place < records.size {
      unfold shape.record_in(pages, place)
    } else {
      division_is_unique(
        place - records.size,
        shape.records,
        place / shape.records - pages.size,
        place % shape.records,
      )
      unfold shape.record_in(next_pages, place - records.size)
    }
  }
}

proof fn each_part_keeps_one_page(shape: PageShape, parts: [Part], places: [Size]) {
  require places.size == parts.size,
    every i, part in parts { part.released >= places[i] / shape.records }
  claim (released_count(parts) + parts.size) * shape.records >= places.sum()

  if parts.size == 0 { return }
  last = parts.size - 1
  each_part_keeps_one_page(shape, parts[..last], places[..last])
  prove (parts[last].released + 1) * shape.records >= places[last]
}

pub proof fn pages_add_up(shape: PageShape, first: Size, end: Size) {
  require first <= end, first % shape.records == 0
  claim shape.pages_for(end) == shape.pages_for(first) + shape.pages_for(end - first)
}
