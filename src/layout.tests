import random
import ./plain

test "digits, worked by hand" {
  record: [u8] = [0xff, 0x21, 0x43, 0x65, 0xff]
  little = Layout { record_size: 5, key_offset: 1, key_bits: 24, byte_order: :little }
  big = Layout { ..little, byte_order: :big }
  expect little.digit(0, 8).bucket_of(record) == 0x21
  expect little.digit(4, 16).bucket_of(record) == 0x5432
  expect big.digit(0, 8).bucket_of(record) == 0x65
  expect big.digit(4, 16).bucket_of(record) == 0x1436
  expect Layout { ..big, direction: :descending }.digit(4, 16).bucket_of(record) == 0xebc9
}

test "a key has to end within its record" {
  expect key_fits(8, 0, 64) and key_fits(8, 7, 8) and key_fits(1, 0, 1)
  expect not key_fits(8, 0, 65) and not key_fits(8, 7, 9) and not key_fits(8, 8, 1)
}

test "every digit of every key in a short record matches the plain version" {
  record_size = each(1..=6)
  byte_order = each(ByteOrder.all)
  var rng = random.new(1)
  for key_offset in 0..record_size {
    for key_bits in 1..=8 * (record_size - key_offset) {
      layout = Layout { record_size, key_offset, key_bits, byte_order }
      descending = Layout { ..layout, direction: :descending }
      record = rng.bytes(record_size)
      for first_bit in 0..key_bits {
        for bits in 1..=min(max_digit_bits, key_bits - first_bit) {
          expected = plain.digit_value(layout, record, first_bit, bits)
          expect layout.digit(first_bit, bits).bucket_of(record) == expected
          expect descending.digit(first_bit, bits).bucket_of(record) == (1 << bits) - 1 - expected
        }
      }
    }
  }
}

test "every word of every key in a record matches the plain version" {
  byte_order = each(ByteOrder.all)
  record_size = 18
  var rng = random.new(1)
  record = rng.bytes(record_size)
  for key_offset in [0, 1, 11, 17] {
    for key_bits in 1..=8 * (record_size - key_offset) {
      layout = Layout { record_size, key_offset, key_bits, byte_order }
      descending = Layout { ..layout, direction: :descending }
      for index, word in layout.words() {
        var expected = u64(0)
        for bit in 64 * index..min(64 * index + 64, key_bits) {
          expected |= u64(plain.key_bit(layout, record, bit)) << (bit % 64)
        }

        expect word.value_in(record, 0) == expected
        expect descending.word(index).value_in(record, 0) == word.mask - expected
      }
    }
  }
}
