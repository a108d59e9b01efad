// Slow and obvious versions to test against. They read a key one bit at a time.
import ./layout { Layout }

pub fn key_bit(layout: Layout, record: [u8], bit: Int) -> Int {
  var number = copy record[layout.key_offset..layout.key_offset + (layout.key_bits + 7) / 8]
  if layout.byte_order is :big { number.reverse() }
  Int(number[bit / 8] >> (bit % 8)) & 1
}

pub fn digit_value(layout: Layout, record: [u8], first_bit: Int, bits: Int) -> Int {
  var value = 0
  for bit in reverse first_bit..first_bit + bits {
    value = 2 * value + key_bit(layout, record, bit)
  }

  value
}
