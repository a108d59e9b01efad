// What the stable order is, and why passes that run upward give it. It's all for claims to use.
part proofs/order

import ./layout { Digit, Layout, RecordSize }

pub type Record = List<u8>

// The whole records that are in these bytes.
pub spec fn split(bytes: [u8], size: RecordSize) -> [Record] {
  opaque

  claim result.size == bytes.size / size
  claim every index, record in result { record == record_at(bytes, size, index) }

  List.filled_by(bytes.size / size, index => record_at(bytes, size, index))
}

pub spec fn split_runs(runs: [[u8]], size: RecordSize) -> [Record] {
  runs.flat_map(run => split(run, size))
}

pub spec fn joined(batches: [List<Record>]) -> [Record] { batches.flat_map(batch => batch) }

// A record that's out of range counts as zeros, so that claims needn't rule that out.
pub spec fn record_at(bytes: [u8], size: RecordSize, index: Int) -> Record {
  opaque

  claim result.size == size

  bytes.slice(index * size, index * size + size) else repeated_byte(0, size)
}

// Whether `output` has all of the records of `input` and no others, in order of their keys, and in
// their original order where the keys are equal.
pub spec fn is_stable_sort(layout: Layout, output: [Record], input: [Record]) -> Bool {
  is_in_order(layout, output, layout.key_bits) and has_same_ties(layout, output, input)
}

// Whether they're in order by this many of the lowest bits of their keys.
pub spec fn is_in_order(layout: Layout, records: [Record], bits: Int) -> Bool {
  every j in 0..records.size {
    every i in 0..j {
      layout.key_part(records[i], 0, bits) <= layout.key_part(records[j], 0, bits)
    }
  }
}

pub spec fn has_same_ties(layout: Layout, a: [Record], b: [Record]) -> Bool {
  every key: AnyKey {
    with_key(layout, a, key.value) == with_key(layout, b, key.value)
  }
}

// An `every` over a plain Int would leave out keys of more than 63 bits.
pub spec data AnyKey { value: Int }

pub spec fn with_key(layout: Layout, records: [Record], key: Int) -> [Record] {
  records.filter(record => layout.key(record) == key)
}

// What that order is, by the keys that the records hold and without any flipped bits.
pub proof fn stored_keys_are_in_order(layout: Layout, output: [Record], input: [Record]) {
  require is_stable_sort(layout, output, input)
  claim every i in 1..output.size {
    (before, key) = (layout.stored_key(output[i - 1]), layout.stored_key(output[i]))
    if layout.direction is :descending { key <= before } else { key >= before }
  }
}

// In either direction, the records that hold any one key are as they were in the input.
pub proof fn equal_keys_keep_their_order(
  layout: Layout,
  output: [Record],
  input: [Record],
  key: AnyKey,
) {
  require is_stable_sort(layout, output, input)
  claim output.filter(record => layout.stored_key(record) == key.value)
    == input.filter(record => layout.stored_key(record) == key.value)

  as_read = AnyKey { value: layout.direction.reading(key.value, layout.key_bits) }
  prove with_key(layout, output, as_read.value) == with_key(layout, input, as_read.value)
}

// There's only one such order, so all plans that give it give the same file.
pub proof fn stable_order_is_unique(layout: Layout, a: [Record], b: [Record], input: [Record]) {
  require is_stable_sort(layout, a, input), is_stable_sort(layout, b, input)
  claim a == b

  ties_settle_the_order(layout, a, b)
}

// Any record at all is in the output just as often as it's in the input.
pub proof fn no_record_is_lost_or_made_up(
  layout: Layout,
  output: [Record],
  input: [Record],
  record: Record,
) {
  require has_same_ties(layout, output, input)
  claim output.count_of(record) == input.count_of(record)

  key = AnyKey { value: layout.key(record) }
  prove with_key(layout, output, key.value) == with_key(layout, input, key.value)
}

// What a pass has to make of these records: all of its buckets, one after another.
pub spec fn scattered(records: [Record], digit: Digit) -> [Record] {
  claim result.size == records.size

  proof first_buckets_count(records, digit, 1 << digit.bits)

  first_buckets(records, digit, 1 << digit.bits)
}

pub spec fn bucket_start(records: [Record], digit: Digit, bucket: Int) -> Int {
  first_buckets(records, digit, bucket).size
}

pub spec fn first_buckets(records: [Record], digit: Digit, buckets: Int) -> [Record] {
  if buckets <= 0 { return [] }
  first_buckets(records, digit, buckets - 1) + in_bucket(records, digit, buckets - 1)
}

pub spec fn in_bucket(records: [Record], digit: Digit, bucket: Int) -> [Record] {
  records.filter(record => digit.value(record) == bucket)
}

// A record goes after the earlier ones that are in its bucket.
pub proof fn record_has_its_place(records: [Record], digit: Digit, position: Int) {
  require 0 <= position < records.size

  spec bucket = digit.value(records[position])
  spec place =
    bucket_start(records, digit, bucket) + in_bucket(records[..position], digit, bucket).size
  claim place < records.size and scattered(records, digit)[place] == records[position]

  bucket_is_a_range(records, digit, digit.value(records[position]))
}

// A bucket's records are those from its start up to the next one's.
pub proof fn bucket_is_a_range(records: [Record], digit: Digit, bucket: Int) {
  require 0 <= bucket < 1 << digit.bits

  spec start = bucket_start(records, digit, bucket)
  spec end = bucket_start(records, digit, bucket + 1)
  claim start <= end <= records.size
    and scattered(records, digit)[start..end] == in_bucket(records, digit, bucket)
  claim every place, record in scattered(records, digit) {
    (digit.value(record) == bucket) == (start <= place < end)
  }

  bucket_is_among_first(records, digit, bucket, 1 << digit.bits)
}

pub proof fn starts_rise(records: [Record], digit: Digit, low: Int, high: Int) {
  require low <= high
  claim bucket_start(records, digit, low) <= bucket_start(records, digit, high)
}

// Whether the digit is the key's bits from `first_bit` up, in each of these records.
pub spec fn reads_key(digit: Digit, layout: Layout, first_bit: Int, records: [Record]) -> Bool {
  0 <= first_bit <= layout.key_bits - digit.bits and every record in records {
    digit.value(record) == layout.key_part(record, first_bit, digit.bits)
  }
}

// Records that are in order by the bits below a digit come out of its pass in order by the digit
// too, and those with equal keys are as they were.
pub proof fn pass_extends_order(layout: Layout, records: [Record], digit: Digit, first_bit: Int) {
  require reads_key(digit, layout, first_bit, records), is_in_order(layout, records, first_bit)
  claim is_in_order(layout, scattered(records, digit), first_bit + digit.bits)
  claim has_same_ties(layout, scattered(records, digit), records)

  first_buckets_are_in_order(layout, records, digit, first_bit, 1 << digit.bits)
  prove every key: AnyKey {
    with_key(layout, scattered(records, digit), key.value) == with_key(layout, records, key.value)
  } by {
    pass_keeps_tie(layout, records, digit, first_bit, key.value)
  }
}

pub spec fn have_same_digit(layout: Layout, records: [Record], first_bit: Int, bits: Int) -> Bool {
  every record in records {
    layout.key_part(record, first_bit, bits) == layout.key_part(records[0], first_bit, bits)
  }
}

// A digit that's the same all through the input needs no pass, whatever the earlier ones have done.
pub proof fn fixed_digit_extends_order(
  layout: Layout,
  records: [Record],
  input: [Record],
  first_bit: Size,
  bits: Size,
) {
  require is_in_order(layout, records, first_bit), has_same_ties(layout, records, input)
  require have_same_digit(layout, input, first_bit, bits)
  claim is_in_order(layout, records, first_bit + bits)

  prove every record in records { input.has(record) } by {
    no_record_is_lost_or_made_up(layout, records, input, record)
  }

  prove every j in 0..records.size {
    every i in 0..j {
      layout.key_part(records[i], 0, first_bit + bits)
        <= layout.key_part(records[j], 0, first_bit + bits)
    }
  } by {
    layout.higher_bits_decide(records[i], records[j], 0, first_bit, bits)
  }
}
