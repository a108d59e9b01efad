import random
import ./layout { ByteOrder, Direction }
import ./plain

const by_name = Layout { record_size: 4, key_offset: 1, key_bits: 24, byte_order: :big }

fn skipped_letters(records: [u8], direction: Direction = :ascending) -> List<Bool> {
  [16, 8, 0].map(first_bit => of(records, Layout { ..by_name, direction }).can_skip(first_bit, 8))
}

test "a pass can be skipped if its digit never varies" {
  expect skipped_letters("1pit2bin3pin4big") == [false, true, false]
  expect skipped_letters("1pit2bin3pin4bag") == [false, false, false]
}

test "every pass can be skipped if the keys are in order" {
  expect skipped_letters(each("", "1pig", "3cat2cow1cow4pig")) == [true, true, true]
  expect skipped_letters("3cat2cow1pig4cow") == [false, false, false]
}

test "a descending sort skips every pass only if the keys are in its own order" {
  expect skipped_letters(each("", "1pig", "4pig1cow2cow3cat"), :descending) == [true, true, true]
  expect skipped_letters("3cat2cow1cow4pig", :descending) == [false, false, false]
  expect skipped_letters("4big2bin3pin1pit", :descending) == [false, true, false]
}

// Records that differ in a few bits have long ties, and may differ only outside their keys.
test "a survey finds what the plain version does" (seed: u32, direction: Direction) {
  var rng = random.new(seed)
  record_size = 1 + rng.below(26)
  key_offset = rng.below(record_size)
  key_bits = 1 + rng.below(8 * (record_size - key_offset))
  byte_order = ByteOrder.all[rng.below(2)]
  layout = Layout { record_size, key_offset, key_bits, byte_order, direction }
  var records = rng.bytes(record_size).repeat(1 + rng.below(4))
  for _ in 0..rng.below(6) { records[rng.below(records.size)] ^= u8(1) << rng.below(8) }

  // It's made in two pieces, either of which may be empty.
  seam = record_size * rng.below(records.size / record_size + 1)
  var survey = of(records[..seam], layout)
  survey.extend(of(records[seam..], layout))

  is_in_order = records == plain.sorted_by_bits(layout, records, 0, key_bits)
  for bit in 0..key_bits {
    first = plain.key_bit(layout, records, bit)
    is_fixed =
      records.chunks(record_size).all(record => plain.key_bit(layout, record, bit) == first)
    expect survey.can_skip(bit, 1) == (is_in_order or is_fixed)
  }
}
