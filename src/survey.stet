// A look at every key before a sort, which finds the passes that would have nothing to move.
import ./layout { DigitBits, Layout, RecordSize, Word }

// `varying` has a number for each of the key's words, with a 1 for each bit that keys differ in.
pub type Survey { varying: List<u64>, is_sorted: Bool, outer_keys: OuterKeys? }

// The words of the first record's key and the last's, from the highest word to the lowest.
data OuterKeys { first: List<u64>, last: List<u64> }

pub fn of(records: [u8], layout: Layout) -> Survey {
  require records.size % layout.record_size == 0

  words = layout.words()
  if records.is_empty() {
    return Survey { varying: words.map(_ => u64(0)), is_sorted: true, outer_keys: none }
  }

  Survey {
    varying: words.map(word => varying_bits(records, layout.record_size, word)),
    is_sorted: is_sorted(records, layout.record_size, words),
    outer_keys: OuterKeys {
      first: key_at(records, 0, words),
      last: key_at(records, records.size - layout.record_size, words),
    },
  }
}

// Takes in a survey of the records that come next.
pub fn Survey.extend(edit self, take next: Survey) {
  later = next.outer_keys else return
  edit earlier = @outer_keys else {
    self = next
    return
  }

  for index in 0..@varying.size {
    from_top = @varying.size - 1 - index
    @varying[index] |= next.varying[index] | (earlier.last[from_top] ^ later.first[from_top])
  }

  @is_sorted = @is_sorted and next.is_sorted and earlier.last <= later.first
  earlier.last = later.last
}

// Whether the sort can do without the pass over these bits of the key.
pub fn Survey.can_skip(self, first_bit: Size, bits: DigitBits) -> Bool {
  @is_sorted
    or every bit in first_bit..first_bit + bits { (@varying[bit / 64] >> (bit % 64)) & 1 == 0 }
}

fn key_at(records: [u8], start: Size, words: [Word]) -> List<u64> {
  words.map(word => word.value_in(records, start)).reversed()
}

simd fn varying_bits(records: [u8], record_size: RecordSize, word: Word) -> u64 {
  first = word.value_in(records, 0)
  var varying = u64(0)
  for start in 0..records.size by record_size {
    varying |= word.value_in(records, start) ^ first
    if varying == word.mask { break }
  }

  varying
}

// Keys are compared by their highest word, and by the others only where that's a tie.
simd fn is_sorted(records: [u8], record_size: RecordSize, words: [Word]) -> Bool {
  highest = words[words.size - 1]
  lower = words[..words.size - 1]
  var before = highest.value_in(records, 0)
  for start in record_size..records.size by record_size {
    value = highest.value_in(records, start)
    if value < before { return false }
    if value == before and is_less(records, start, start - record_size, lower) { return false }
    before = value
  }

  true
}

inline fn is_less(records: [u8], start: Size, other_start: Size, words: [Word]) -> Bool {
  for word in reverse words {
    (value, other) = (word.value_in(records, start), word.value_in(records, other_start))
    if value != other { return value < other }
  }

  false
}
