// Slow and obvious versions to test against. They read a key one bit at a time.
import ./layout { Layout }

pub fn key_bit(layout: Layout, record: [u8], bit: Int) -> Int {
  var number = copy record[layout.key_offset..layout.key_offset + (layout.key_bits + 7) / 8]
  if layout.byte_order is :big { number.reverse() }
  Int(number[bit / 8] >> (bit % 8)) & 1
}

pub fn digit_value(layout: Layout, record: [u8], first_bit: Int, bits: Int) -> Int {
  var value = 0
  for bit in reverse first_bit..first_bit + bits {
    value = 2 * value + key_bit(layout, record, bit)
  }

  value
}

// Sorts by these bits of the key, in the layout's direction, with the library's stable sort.
pub fn sorted_by_bits(layout: Layout, records: [u8], first_bit: Int, bits: Int) -> List<u8> {
  var keyed = List<(List<Int>, List<u8>)>()
  for record in records.chunks(layout.record_size) {
    highest_first = List.filled_by(bits, i => key_bit(layout, record, first_bit + bits - 1 - i))
    keyed.push((highest_first, copy record))
  }

  keyed.sort_with((a, b) => if layout.direction is :descending { a.0 > b.0 } else { a.0 < b.0 })
  keyed.flat_map(((_, record)) => copy record)
}
