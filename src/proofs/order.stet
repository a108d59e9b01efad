// The inductions behind the lemmas of order.stet.
part of order

proof fn first_buckets_count(records: [Record], digit: Digit, buckets: Int) {
  claim first_buckets(records, digit, buckets).size
    == records.count(record => digit.value(record) < buckets)

  if buckets > 0 { first_buckets_count(records, digit, buckets - 1) }
}

proof fn first_buckets_are_in_order(
  layout: Layout,
  records: [Record],
  digit: Digit,
  first_bit: Int,
  buckets: Int,
) {
  require reads_key(digit, layout, first_bit, records), is_in_order(layout, records, first_bit)

  spec all = first_buckets(records, digit, buckets)
  claim every record in all { layout.key_part(record, first_bit, digit.bits) < buckets }
  claim is_in_order(layout, all, first_bit + digit.bits)

  if buckets <= 0 { return }
  first_buckets_are_in_order(layout, records, digit, first_bit, buckets - 1)
  (lower, last) =
    (first_buckets(records, digit, buckets - 1), in_bucket(records, digit, buckets - 1))
  bits = first_bit + digit.bits

  prove every j in 0..last.size {
    every i in 0..j {
      layout.key_part(last[i], 0, bits) <= layout.key_part(last[j], 0, bits)
    }
  } by {
    layout.higher_bits_decide(last[i], last[j], 0, first_bit, digit.bits)
  }

  prove every a in lower {
    every b in last { layout.key_part(a, 0, bits) <= layout.key_part(b, 0, bits) }
  } by {
    layout.higher_bits_decide(a, b, 0, first_bit, digit.bits)
  }
}

proof fn pass_keeps_tie(layout: Layout, records: [Record], digit: Digit, first_bit: Int, key: Int) {
  require reads_key(digit, layout, first_bit, records)
  claim with_key(layout, scattered(records, digit), key) == with_key(layout, records, key)

  example = records.first_where(record => layout.key(record) == key) else []
  end = first_bit + digit.bits
  prove every record in records {
    if layout.key(record) == key { digit.value(record) == digit.value(example) }
  } by {
    layout.higher_bits_decide(record, example, 0, end, layout.key_bits - end)
    layout.higher_bits_decide(record, example, 0, first_bit, digit.bits)
  }

  tie_is_in_one_bucket(layout, records, digit, key, digit.value(example), 1 << digit.bits)
}

proof fn tie_is_in_one_bucket(
  layout: Layout,
  records: [Record],
  digit: Digit,
  key: Int,
  bucket: Int,
  buckets: Int,
) {
  require bucket >= 0
  require every record in records { layout.key(record) != key or digit.value(record) == bucket }
  claim with_key(layout, first_buckets(records, digit, buckets), key)
    == if bucket < buckets { with_key(layout, records, key) } else { [] }

  if buckets <= 0 { return }
  tie_is_in_one_bucket(layout, records, digit, key, bucket, buckets - 1)
  tie_in_bucket(layout, records, digit, key, bucket, buckets - 1)
}

proof fn tie_in_bucket(
  layout: Layout,
  records: [Record],
  digit: Digit,
  key: Int,
  bucket: Int,
  other: Int,
) {
  require every record in records { layout.key(record) != key or digit.value(record) == bucket }
  claim with_key(layout, in_bucket(records, digit, other), key)
    == if other == bucket { with_key(layout, records, key) } else { [] }

  if records.size == 0 { return }
  tie_in_bucket(layout, records[..records.size - 1], digit, key, bucket, other)
}

// Both end with the last record that has the highest key, and the rest are alike by induction.
proof fn ties_settle_the_order(layout: Layout, a: [Record], b: [Record]) {
  require is_in_order(layout, a, layout.key_bits), is_in_order(layout, b, layout.key_bits)
  require has_same_ties(layout, a, b)
  decreases a.size
  claim a == b

  if a.size > 0 { last_key_is_matched(layout, a, b) }
  if b.size > 0 { last_key_is_matched(layout, b, a) }
  if a.size == 0 { return }
  (rest_a, rest_b) = (a[..a.size - 1], b[..b.size - 1])
  highest = AnyKey { value: layout.key(a[a.size - 1]) }

  // The same records have the highest key in both.
  prove with_key(layout, a, highest.value) == with_key(layout, b, highest.value)
  last_of_tie(layout, a, highest.value)
  last_of_tie(layout, b, highest.value)

  // Each ends with the last of those.
  prove a[a.size - 1] == b[b.size - 1]

  // Without that record, they still have the same ties.
  prove every key: AnyKey {
    with_key(layout, rest_a, key.value) == with_key(layout, rest_b, key.value)
  } by {
    last_of_tie(layout, a, key.value)
    last_of_tie(layout, b, key.value)
  }

  ties_settle_the_order(layout, rest_a, rest_b)
}

proof fn last_of_tie(layout: Layout, records: [Record], key: Int) {
  require records.size > 0

  spec last = records[records.size - 1]
  spec earlier = with_key(layout, records[..records.size - 1], key)
  claim with_key(layout, records, key)
    == if layout.key(last) == key { earlier + [last] } else { earlier }
}

proof fn last_key_is_matched(layout: Layout, a: [Record], b: [Record]) {
  require a.size > 0, is_in_order(layout, b, layout.key_bits), has_same_ties(layout, a, b)
  claim b.size > 0 and layout.key(a[a.size - 1]) <= layout.key(b[b.size - 1])

  key = AnyKey { value: layout.key(a[a.size - 1]) }
  prove with_key(layout, a, key.value) == with_key(layout, b, key.value)
  prove with_key(layout, b, key.value).size > 0
}

proof fn bucket_is_among_first(records: [Record], digit: Digit, bucket: Int, buckets: Int) {
  require bucket >= 0

  spec all = first_buckets(records, digit, buckets)
  spec start = bucket_start(records, digit, bucket)
  spec end = bucket_start(records, digit, bucket + 1)
  claim if bucket < buckets {
    start <= end <= all.size and all[start..end] == in_bucket(records, digit, bucket)
  }

  claim every place, record in all {
    (digit.value(record) == bucket) == (bucket < buckets and start <= place < end)
  }

  if buckets > 0 { bucket_is_among_first(records, digit, bucket, buckets - 1) }
}

pub proof fn whole_records_join(a: [u8], b: [u8], size: RecordSize) {
  require a.size % size == 0
  claim (a + b).size % size == b.size % size
  claim split(a + b, size) == split(a, size) + split(b, size)
}
