// Why parts that are scattered separately make one pass.
part of waves

proof fn parts_make_wave(parts: [Counted], all: [Record], bounds: [Size]) {
  require parts.size < bounds.size, bounds[0] <= all.size
  require every i, part in parts {
    bounds[i] <= bounds[i + 1] <= all.size and part.all() == all[bounds[i]..bounds[i + 1]]
  }

  claim bounds[0] <= bounds[parts.size] <= all.size
    and records_of(parts) == all[bounds[0]..bounds[parts.size]]

  if parts.size > 0 { parts_make_wave(parts[..parts.size - 1], all, bounds) }
}

proof fn parts_waste_no_page(shape: PageShape, parts: [Counted], bounds: [Size]) {
  require parts.size < bounds.size
  require every i, part in parts {
    bounds[i] % shape.records == 0 and part.records == bounds[i + 1] - bounds[i]
  }

  claim pages_needed(shape, parts)
    == shape.pages_for(bounds[parts.size]) - shape.pages_for(bounds[0])

  if parts.size == 0 { return }
  parts_waste_no_page(shape, parts[..parts.size - 1], bounds)
  paged.pages_add_up(shape, bounds[parts.size - 1], bounds[parts.size])
}

proof fn one_part_is_scattered(shape: PageShape, part: Part, records: [Record], digit: Digit) {
  require is_scattered(shape, part.pages, part.ends, records, digit)
  claim are_scattered(shape, [part], records, digit)

  prove every bucket in 0..1 << digit.bits {
    across_parts(shape, [part], bucket) == in_bucket(records, digit, bucket)
  } by {
    order.bucket_is_a_range(records, digit, bucket)
    (start, end) = (bucket_start(records, digit, bucket), bucket_start(records, digit, bucket + 1))
    prove part.edge(bucket) == start and part.edge(bucket + 1) == end
  }
}

pub proof fn scattered_parts_join(
  shape: PageShape,
  parts: [Part],
  next_parts: [Part],
  records: [Record],
  next_records: [Record],
  digit: Digit,
) {
  require are_scattered(shape, parts, records, digit),
    are_scattered(shape, next_parts, next_records, digit)
  claim are_scattered(shape, parts + next_parts, records + next_records, digit)
}

pub proof fn parts_need_no_merging(output: Records, input: [Record], digit: Digit) {
  require are_scattered(output.shape, output.parts, input, digit)
  claim output.all() == scattered(input, digit)

  buckets_are_read_whole(output.shape, output.parts, input, digit, 1 << digit.bits, 0)
}

proof fn buckets_are_read_whole(
  shape: PageShape,
  parts: [Part],
  records: [Record],
  digit: Digit,
  bucket: Int,
  index: Int,
) {
  require are_scattered(shape, parts, records, digit),
    0 <= bucket <= 1 << digit.bits,
    0 <= index <= parts.size
  decreases (bucket, index)
  claim paged.records_before(shape, parts, bucket, index)
    == order.first_buckets(records, digit, bucket) + across_parts(shape, parts[..index], bucket)

  if index > 0 {
    buckets_are_read_whole(shape, parts, records, digit, bucket, index - 1)
  } else if bucket > 0 {
    buckets_are_read_whole(shape, parts, records, digit, bucket - 1, parts.size)
  }
}
