// Where the key is in a record, and how to read a few of its bits at a time.
part proofs/layout

pub const max_record_size = 65_536
pub const max_digit_bits = 16

// A plan's own tables grow with the key, and have to stay within `plan.program_memory`.
pub const max_key_bits = 4096

pub type RecordSize = Int where 1 <= it <= max_record_size
pub type KeyOffset = Int where 0 <= it < max_record_size
pub type KeyBits = Int where 1 <= it <= max_key_bits
pub type DigitBits = Int where 1 <= it <= max_digit_bits

pub type ByteOrder = little | big

// A descending sort flips each bit of a key as it reads it, and leaves the record as it is. So the
// other modules always put the lowest key first, and keep equal keys in their original order.
pub type Direction = ascending | descending

// What a number of this many bits is read as.
pub spec fn Direction.reading(self, number: Int, bits: Int) -> Int {
  if self is :descending { (1 << max(bits, 0)) - 1 - number } else { number }
}

// Compiles `f` for each direction, so that an ascending loop spends nothing on flipping bits.
pub inline fn Direction.as_constant<T>(self, f: fn(Direction) -> T) -> T {
  match self {
    :ascending => f(:ascending)
    :descending => f(:descending)
  }
}

// The key is the low `key_bits` bits of the unsigned number that starts at byte `key_offset`. That
// number has as few bytes as will hold them.
pub data Layout {
  record_size: RecordSize,
  key_offset: KeyOffset,
  key_bits: KeyBits,
  byte_order: ByteOrder,
  direction: Direction = :ascending,
} where key_fits(record_size, key_offset, key_bits)

pub fn key_fits(record_size: RecordSize, key_offset: KeyOffset, key_bits: KeyBits) -> Bool {
  8 * key_offset + key_bits <= 8 * record_size
}

// The key that a record holds, as one number. The claims about order all come down to this.
pub spec fn Layout.stored_key(self, record: [u8]) -> Int {
  bits_of(@key_bytes(record), @byte_order, 0, @key_bits)
}

// That key as it's read, in the layout's direction.
pub spec fn Layout.key(self, record: [u8]) -> Int { @key_part(record, 0, @key_bits) }

// The number that some of the key's bits make.
pub spec fn Layout.key_part(self, record: [u8], first_bit: Int, bits: Int) -> Int {
  @direction.reading(bits_of(@key_bytes(record), @byte_order, first_bit, bits), bits)
}

spec fn Layout.key_bytes(self, record: [u8]) -> [u8] {
  record.slice(@key_offset, @key_offset + (@key_bits + 7) / 8) else []
}

spec fn bits_of(number: [u8], byte_order: ByteOrder, first_bit: Int, bits: Int) -> Int {
  decreases bits
  claim result >= 0

  if bits <= 0 { return 0 }
  lowest = bit_of(number, byte_order, first_bit)
  Int(lowest) + 2 * bits_of(number, byte_order, first_bit + 1, bits - 1)
}

spec fn bit_of(number: [u8], byte_order: ByteOrder, bit: Int) -> Bool {
  opaque
  has_bit(byte_of(number, byte_order, bit / 8), bit % 8)
}

// Byte 0 is the least significant.
spec fn byte_of(number: [u8], byte_order: ByteOrder, index: Int) -> u8 {
  number.get(if byte_order is :little { index } else { number.size - 1 - index }) else 0
}

// The bits of the key that one pass sorts by. They're always within a window of four bytes, or of
// the whole record if that's shorter, so one load and one shift will fetch them.
pub data Digit {
  window_offset: KeyOffset,
  shift: Shift,
  bits: DigitBits,
  byte_order: ByteOrder,
  direction: Direction,
}

type Shift = Int where 0 <= it < 32

// Bits are numbered from the key's least significant, which is 0.
pub fn Layout.digit(self, first_bit: Size, bits: DigitBits) -> Digit {
  require first_bit + bits <= @key_bits

  // In every record, the digit is just those bits of the key.
  claim result.bits == bits
  claim every record: List<u8> {
    if record.size == @record_size { result.value(record) == @key_part(record, first_bit, bits) }
  }

  window_size = min(@record_size, 4)
  (window_offset, bytes_below) = match @byte_order {
    :little => {
      low_byte = @key_offset + first_bit / 8
      start = min(low_byte, @record_size - window_size)
      (start, low_byte - start)
    }
    :big => {
      end = @key_offset + @key_bits.ceil_div(8) - first_bit / 8
      start = max(end - window_size, 0)
      (start, start + window_size - end)
    }
  }

  shift = 8 * bytes_below + first_bit % 8
  digit = Digit { window_offset, shift, bits, byte_order: @byte_order, direction: @direction }
  prove every record: List<u8> {
    if record.size == @record_size { digit.value(record) == @key_part(record, first_bit, bits) }
  } by {
    same_bytes_elsewhere(
      digit.window(record),
      shift,
      @key_bytes(record),
      first_bit,
      @byte_order,
      bits,
    )
  }

  digit
}

pub spec fn Digit.value(self, record: [u8]) -> Int {
  opaque

  claim 0 <= result < 1 << @bits

  proof bits_are_bounded(@window(record), @byte_order, @shift, @bits)

  @direction.reading(bits_of(@window(record), @byte_order, @shift, @bits), @bits)
}

spec fn Digit.window(self, record: [u8]) -> [u8] {
  if record.size < 4 { record } else { record.slice(@window_offset, @window_offset + 4) else [] }
}

// Returns the digit's value in this record.
pub inline fn Digit.bucket_of(self, record: [u8]) -> Int {
  claim result == @value(record)

  window = if record.size < 4 {
    short_window(record, @byte_order)
  } else if @byte_order is :little {
    record.load_le32(@window_offset)
  } else {
    record.load_be32(@window_offset)
  }

  proof shift_and_mask(window, @window(record), @byte_order, @shift, @bits)
  mask = (1 << @bits) - 1
  stored = Int(window >> @shift) & mask
  if @direction is :descending { mask - stored } else { stored }
}

inline fn short_window(record: [u8], byte_order: ByteOrder) -> u32 {
  require record.size < 4
  claim is_loaded(result, record, byte_order, 8)

  var window = u32(0)
  for i in 0..record.size {
    place = if byte_order is :little { i } else { record.size - 1 - i }
    window |= u32(record[i]) << (8 * place)
  }

  window
}

// Up to 64 bits of the key, to compare keys by. It's the masked number in `size` bytes of a record.
pub data Word {
  offset: KeyOffset,
  size: WordSize,
  bits: WordBits,
  mask: u64,
  byte_order: ByteOrder,
  direction: Direction,
} where size == (bits + 7) / 8, mask == u64.max_value() >> (64 - bits)

type WordSize = Int where 1 <= it <= 8
type WordBits = Int where 1 <= it <= 64

// Word 0 has bits 0 to 63 of the key, word 1 has bits 64 to 127, and so on.
pub spec fn Layout.key_word(self, record: [u8], index: Int) -> u64 {
  opaque

  claim result == @key_part(record, 64 * index, min(@key_bits - 64 * index, 64))

  bits = min(@key_bits - 64 * index, 64)
  proof if bits >= 0 {
    bits_are_bounded(@key_bytes(record), @byte_order, 64 * index, bits)
  }

  u64(@key_part(record, 64 * index, bits))
}

pub spec fn Layout.word_count(self) -> Int { (@key_bits + 63) / 64 }

// Whether this word reads the key's word at `index`.
pub spec fn Layout.is_word(self, word: Word, index: Int) -> Bool {
  word.offset + word.size <= @record_size and every record: List<u8> {
    if record.size == @record_size { word.value(record) == @key_word(record, index) }
  }
}

pub fn Layout.words(self) -> List<Word> {
  claim result.size == @word_count()
  claim every index, word in result { @is_word(word, index) }

  List.filled_by(@key_bits.ceil_div(64), index => @word(index))
}

fn Layout.word(self, index: Size) -> Word {
  require 64 * index < @key_bits
  claim @is_word(result, index)

  bits = min(@key_bits - 64 * index, 64)
  size = bits.ceil_div(8)
  start = if @byte_order is :little { 8 * index } else { @key_bits.ceil_div(8) - 8 * index - size }
  mask = u64.max_value() >> (64 - bits)
  word = Word {
    offset: @key_offset + start,
    size,
    bits,
    mask,
    byte_order: @byte_order,
    direction: @direction,
  }

  prove every record: List<u8> {
    if record.size == @record_size { word.value(record) == @key_word(record, index) }
  } by {
    same_bytes_elsewhere(word.bytes(record), 0, @key_bytes(record), 64 * index, @byte_order, bits)
  }

  word
}

pub spec fn Word.value(self, record: [u8]) -> Int {
  claim 0 <= result <= @mask and u64(result) | @mask == @mask

  proof bits_are_bounded(@bytes(record), @byte_order, 0, @bits)

  @direction.reading(bits_of(@bytes(record), @byte_order, 0, @bits), @bits)
}

spec fn Word.bytes(self, record: [u8]) -> [u8] { record.slice(@offset, @offset + @size) else [] }

// Returns the word's value in the record that starts at byte `start`.
pub inline fn Word.value_in(self, records: [u8], start: Size) -> u64 {
  claim every end in start + @offset + @size..=records.size {
    result == @value(records[start..end])
  }

  at = start + @offset

  // One load is quickest, even if it takes in bytes that follow the word.
  bytes = records.le64(at) else records[at..].load_le64_padded()
  number = if @byte_order is :little { bytes } else { bytes.swap_bytes() >> (64 - 8 * @size) }
  proof if at + @size <= records.size {
    swap_changes_order(bytes, records[at..at + @size])
    shift_and_mask(number, records[at..at + @size], @byte_order, 0, @bits)
  }

  stored = number & @mask
  if @direction is :descending { @mask - stored } else { stored }
}
