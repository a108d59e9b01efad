import random
import ./layout { ByteOrder, DigitBits, Direction, Layout }
import ./plain
import ./samples { pages_of }

fn whole_record(record_size: RecordSize, byte_order: ByteOrder = :little) -> Layout {
  Layout { record_size, key_offset: 0, key_bits: 8 * record_size, byte_order }
}

// The target and the scratch space start dirty, as an earlier pass would leave them. The source
// comes in runs of 7 records, and no page holds a whole number of the largest blocks.
fn after_pass(source: [u8], record_size: RecordSize, digit: Digit, method: Method) -> List<u8> {
  shape = PageShape.new(record_size, if record_size.is_power_of_two() { 16 } else { 48 })
  runs = source.chunks(7 * record_size).list()
  var target = pages_of(shape, List.filled(source.size, u8(0xaa)))
  var cursors = List.filled(1 << digit.bits, u32(0x55))
  var staging = List.filled(staging_size(record_size, digit.bits, method), u8(0x55))
  find_starts(runs, edit cursors, record_size, digit)
  move_records(runs, edit target, edit cursors, edit staging, shape, digit, method)
  copy target.flatten()[..source.size]
}

const methods: List<Method> = [:direct, :staged(2), :staged(8), :staged(32)]

test "records with equal digits keep their order" {
  digit = whole_record(2).digit(0, 2)
  method = each(methods)
  expect after_pass("3a1b3c0d1e", 2, digit, method) == "0d1b1e3a3c".bytes
  expect after_pass("", 2, digit, method) == []
}

test "each record size that has its own code, and its neighbors" {
  record_size = each(1, 2, 3, 4, 5, 8, 9, 12, 16, 24, 32, 63, 64, 100)
  direction = each(Direction.all)
  layout = Layout { ..whole_record(record_size, each(ByteOrder.all)), direction }
  var rng = random.new(record_size)
  source = rng.bytes(150 * record_size)
  expected = plain.sorted_by_bits(layout, source, 5, 3)
  for method in methods {
    expect after_pass(source, record_size, layout.digit(5, 3), method) == expected
  }
}

// The last bucket's records come first, so each flush lands on a block that others share.
test "three buckets that start and end at every slot of a block" {
  layout = whole_record(2)
  for low in 0..=9 {
    for middle in 0..=9 {
      for high in 0..=9 {
        digits = List.filled(high, u8(3)) + List.filled(middle, u8(1)) + List.filled(low, u8(0))
        var source = List<u8>()
        for position, digit in digits { source.extend([digit, u8(position)]) }
        expect after_pass(source, 2, layout.digit(0, 2), :staged(4))
          == plain.sorted_by_bits(layout, source, 0, 2)
      }
    }
  }
}

type FirstBit = Int where 0 <= it <= 16

test "a pass is a stable sort by its digit" (
  keys: List<u32>,
  first_bit: FirstBit,
  bits: DigitBits,
) {
  var source = List<u8>()
  for position, key in keys {
    source.put_le32(key)
    source.put_le32(u32(position))
  }

  layout = whole_record(8)
  expected = plain.sorted_by_bits(layout, source, first_bit, bits)
  for method in methods {
    expect after_pass(source, 8, layout.digit(first_bit, bits), method) == expected
  }
}
