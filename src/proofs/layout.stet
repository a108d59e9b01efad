// Why a load, a shift and a mask give the bits of a key.
part of layout

proof fn same_bits_make_same_number(
  value: u64,
  number: [u8],
  byte_order: ByteOrder,
  first_bit: Int,
  bits: Int,
) {
  require 0 <= bits <= 64
  require every k in 0..64 {
    has_bit(value, k) == (k < bits and bit_of(number, byte_order, first_bit + k))
  }

  decreases bits
  claim value == bits_of(number, byte_order, first_bit, bits)

  if bits > 0 {
    same_bits_make_same_number(value >> 1, number, byte_order, first_bit + 1, bits - 1)
  }
}

proof fn same_bytes_elsewhere(
  a: [u8],
  a_bit: Int,
  b: [u8],
  b_bit: Int,
  order: ByteOrder,
  bits: Int,
) {
  require a_bit >= 0, b_bit >= 0, a_bit % 8 == b_bit % 8
  require every index in a_bit / 8..(a_bit + bits + 7) / 8 {
    byte_of(a, order, index) == byte_of(b, order, index - a_bit / 8 + b_bit / 8)
  }

  decreases bits
  claim bits_of(a, order, a_bit, bits) == bits_of(b, order, b_bit, bits)

  if bits > 0 {
    same_bytes_elsewhere(a, a_bit + 1, b, b_bit + 1, order, bits - 1)
  }
}

// Whether `loaded` has the lowest `size` bytes of `number`.
spec fn is_loaded(loaded: u64, number: [u8], byte_order: ByteOrder, size: Int) -> Bool {
  every k in 0..8 {
    if k < size { u8.wrap(loaded >> (8 * k)) == byte_of(number, byte_order, k) }
  }
}

proof fn swap_changes_order(loaded: u64, number: [u8]) {
  require 1 <= number.size <= 8, is_loaded(loaded, number, :little, number.size)
  claim is_loaded(loaded.swap_bytes() >> (64 - 8 * number.size), number, :big, number.size) by {
    cases number.size
  }
}

proof fn shift_and_mask(loaded: u64, number: [u8], byte_order: ByteOrder, shift: Int, bits: Int) {
  require shift >= 0, bits >= 1, shift + bits <= 64
  require is_loaded(loaded, number, byte_order, (shift + bits + 7) / 8)

  spec value = (loaded >> shift) & (u64.max_value() >> (64 - bits))
  claim value == bits_of(number, byte_order, shift, bits)

  same_bits_make_same_number(value, number, byte_order, shift, bits)
}

proof fn bits_are_bounded(number: [u8], byte_order: ByteOrder, first_bit: Int, bits: Int) {
  require 0 <= bits <= 64
  decreases bits
  claim bits_of(number, byte_order, first_bit, bits) < 1 << bits

  if bits > 0 {
    bits_are_bounded(number, byte_order, first_bit + 1, bits - 1)
  }
}

// Two keys compare as their higher bits do, or as their lower bits do if that's a tie.
pub proof fn Layout.higher_bits_decide(
  self,
  a: [u8],
  b: [u8],
  first_bit: Int,
  lower: Int,
  higher: Int,
) {
  require lower >= 0, higher >= 0
  decreases lower

  spec all = @key_part(a, first_bit, lower + higher) - @key_part(b, first_bit, lower + higher)
  spec low = @key_part(a, first_bit, lower) - @key_part(b, first_bit, lower)
  spec high = @key_part(a, first_bit + lower, higher) - @key_part(b, first_bit + lower, higher)
  claim if high < 0 { all < 0 } else if high > 0 { all > 0 } else { all == low }

  if lower > 0 { @higher_bits_decide(a, b, first_bit + 1, lower - 1, higher) }
}

pub proof fn Layout.bit_is_in_its_word(self, record: [u8], bit: Int) {
  require 0 <= bit < @key_bits
  claim @key_part(record, bit, 1) == Int(has_bit(@key_word(record, bit / 64), bit % 64))

  first_bit = 64 * (bit / 64)
  word = @key_word(record, bit / 64)
  bit_of_bits(
    word,
    @key_bytes(record),
    @byte_order,
    @direction,
    first_bit,
    min(@key_bits - first_bit, 64),
    bit % 64,
  )
}

proof fn bit_of_bits(
  value: u64,
  number: [u8],
  order: ByteOrder,
  direction: Direction,
  first_bit: Int,
  bits: Int,
  k: Int,
) {
  require 0 <= k < bits <= 64,
    value == direction.reading(bits_of(number, order, first_bit, bits), bits)
  decreases k
  claim has_bit(value, k) == (bit_of(number, order, first_bit + k) != (direction is :descending))

  if k > 0 {
    bit_of_bits(value >> 1, number, order, direction, first_bit + 1, bits - 1, k - 1)
  }
}
