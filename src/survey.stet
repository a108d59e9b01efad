// A look at every key before a sort, which finds the passes that would have nothing to move.
part proofs/survey

import ./layout { DigitBits, Layout, Word }
import ./order { Record, have_same_digit, is_in_order, split }

// `varying` has a number for each of the key's words, with a 1 for each bit that keys differ in.
pub type Survey {
  pub readonly layout: Layout,
  pub readonly records: ProofOnly<List<Record>>,
  varying: List<u64>,
  pub readonly is_sorted: Bool,
  outer_keys: OuterKeys?,
}
  claim @varying.size == @layout.word_count()
  claim every index, mask in @varying { vary_within(@layout, @records, index, mask) }
  claim if @is_sorted { is_in_order(@layout, @records, @layout.key_bits) }
  claim if @outer_keys is some(keys) {
    @records.size > 0
      and are_words_of(@layout, @records[0], keys.first)
      and are_words_of(@layout, @records[@records.size - 1], keys.last)
  } else {
    @records.size == 0
  }

// The words of the first record's key and the last's, from the highest word to the lowest.
data OuterKeys { first: List<u64>, last: List<u64> }

spec fn are_words_of(layout: Layout, record: [u8], words: [u64]) -> Bool {
  words.size == layout.word_count() and every index in 0..words.size {
    layout.key_word(record, index) == words[words.size - 1 - index]
  }
}

// Whether the mask has each bit that these records differ in, in one word of their keys.
spec fn vary_within(layout: Layout, records: [Record], index: Int, mask: u64) -> Bool {
  every record in records { differ_within(layout, record, records[0], index, mask) }
}

spec fn differ_within(layout: Layout, a: [u8], b: [u8], index: Int, mask: u64) -> Bool {
  layout.key_word(a, index) | mask == layout.key_word(b, index) | mask
}

pub fn of(records: [u8], layout: Layout) -> Survey {
  require records.size % layout.record_size == 0
  claim result.layout == layout and result.records == split(records, layout.record_size)

  words = layout.words()
  if records.is_empty() {
    varying = words.map(_ => u64(0))
    return Survey { layout, records: proof_only([]), varying, is_sorted: true, outer_keys: none }
  }

  keys = Keys { bytes: records, count: records.size / layout.record_size, layout, words }
  Survey {
    layout,
    records: proof_only(keys.records()),
    varying: List.filled_by(words.size, index => keys.varying_bits(index)),
    is_sorted: keys.is_sorted(),
    outer_keys: OuterKeys { first: keys.key_at(0), last: keys.key_at(keys.count - 1) },
  }
}

// Takes in a survey of the records that come next.
pub fn Survey.extend(edit self, take next: Survey) {
  require next.layout == @layout
  claim @layout == old @layout and @records == old @records + next.records

  later = next.outer_keys else return
  edit earlier = @outer_keys else {
    self = next
    return
  }

  for index in 0..@varying.size {
    invariant every i in 0..index {
      vary_within(@layout, @records + next.records, i, @varying[i])
    }

    from_top = @varying.size - 1 - index
    proof masks_join(@layout, @records, next.records, index, @varying[index], next.varying[index])
    @varying[index] |= next.varying[index] | (earlier.last[from_top] ^ later.first[from_top])
  }

  proof words_compare_as_keys(
    @layout,
    @records[@records.size - 1],
    next.records[0],
    earlier.last,
    later.first,
    0,
  )
  @is_sorted = @is_sorted and next.is_sorted and earlier.last <= later.first
  earlier.last = later.last
  @records = proof_only(@records + next.records)
}

// Whether the sort can do without the pass over these bits of the key.
pub fn Survey.can_skip(self, first_bit: Size, bits: DigitBits) -> Bool {
  require first_bit + bits <= @layout.key_bits

  // Records that are in order need no pass. Otherwise they all have to have the same digit.
  claim if @is_sorted { result }
  claim if result and not @is_sorted { have_same_digit(@layout, @records, first_bit, bits) }

  if @is_sorted { return true }
  is_fixed = every bit in first_bit..first_bit + bits {
    (@varying[bit / 64] >> (bit % 64)) & 1 == 0
  }

  proof if is_fixed {
    prove every record in @records {
      @layout.key_part(record, first_bit, bits) == @layout.key_part(@records[0], first_bit, bits)
    } by {
      fixed_bits_are_equal(@layout, record, @records[0], @varying, first_bit, bits)
    }
  }

  is_fixed
}

// Some records, and the words to read their keys by.
type Keys { bytes: [u8], count: Size, layout: Layout, words: [Word] }
  claim @count > 0 and @count == @bytes.size / @layout.record_size
  claim @words.size == @layout.word_count()
  claim every index, word in @words { @layout.is_word(word, index) }

spec fn Keys.records(self) -> [Record] { split(@bytes, @layout.record_size) }

// `word` is the one at `index`. A loop fetches that once, and not for each record.
inline fn Keys.word_at(self, position: Size, word: Word, index: Size) -> u64 {
  proved require position < @count, index < @words.size, word == @words[index]
  claim result == @layout.key_word(@records()[position], index)

  start = position * @layout.record_size
  prove @records()[position] == @bytes[start..start + @layout.record_size]
  word.value_in(@bytes, start)
}

fn Keys.key_at(self, position: Size) -> List<u64> {
  require position < @count
  claim are_words_of(@layout, @records()[position], result)

  List.filled_by(@words.size, index => @word_at(position, @words[index], index)).reversed()
}

simd fn Keys.varying_bits(self, index: Size) -> u64 {
  claim vary_within(@layout, @records(), index, result)

  word = @words[index]
  first = @word_at(0, word, index)
  var varying = u64(0)
  for position in 1..@count {
    proof mask_takes_in_record(@layout, @records(), position, index, varying)
    varying |= @word_at(position, word, index) ^ first
    if varying == word.mask { break }
  }

  varying
}

simd fn Keys.is_sorted(self) -> Bool {
  claim if result { is_in_order(@layout, @records(), @layout.key_bits) }

  highest = @words[@words.size - 1]
  highest.direction.as_constant(direction => @is_sorted_from(Word { ..highest, direction }))
}

// Keys are compared by their highest word, and by the others only where that's a tie.
inline fn Keys.is_sorted_from(self, highest: Word) -> Bool {
  proved require highest == @words[@words.size - 1]
  claim if result { is_in_order(@layout, @records(), @layout.key_bits) }

  top = @words.size - 1
  var before = @word_at(0, highest, top)
  for position in 1..@count {
    invariant before == @layout.key_word(@records()[position - 1], top)

    // Comparing neighbors is enough to put all of the records so far in order.
    invariant is_in_order(@layout, @records()[..position], @layout.key_bits)

    value = @word_at(position, highest, top)
    if value < before { return false }
    if value == before and @falls_below(position, top) { return false }
    proof highest_difference_decides(@layout, @records()[position - 1], @records()[position], top)
    before = value
  }

  true
}

// Whether a key is less than the one before it, given that their words tie from `top` up.
inline fn Keys.falls_below(self, position: Size, top: Size) -> Bool {
  spec before = @records()[position - 1]
  spec record = @records()[position]
  proved require 1 <= position < @count, top < @words.size, tie_from(@layout, before, record, top)
  claim result == (@layout.key(record) < @layout.key(before))

  for index in reverse 0..top {
    word = @words[index]
    (value, other) = (@word_at(position, word, index), @word_at(position - 1, word, index))
    proof highest_difference_decides(@layout, before, record, index)
    if value != other { return value < other }
  }

  proof tied_words_are_ignored(@layout, before, record, 0)
  false
}
