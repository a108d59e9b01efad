// What the words of two keys say about the keys.
part of survey

pub spec fn tie_from(layout: Layout, a: [u8], b: [u8], first_word: Int) -> Bool {
  every index in first_word..layout.word_count() {
    layout.key_word(a, index) == layout.key_word(b, index)
  }
}

pub proof fn tied_words_are_ignored(layout: Layout, a: [u8], b: [u8], first_word: Int) {
  require 0 <= first_word <= layout.word_count(), tie_from(layout, a, b, first_word)
  decreases layout.word_count() - first_word

  spec below = min(64 * first_word, layout.key_bits)
  claim layout.key(a) - layout.key(b) == layout.key_part(a, 0, below) - layout.key_part(b, 0, below)

  if first_word == layout.word_count() { return }
  tied_words_are_ignored(layout, a, b, first_word + 1)
  layout.higher_bits_decide(a, b, 0, 64 * first_word, min(layout.key_bits - 64 * first_word, 64))
}

pub proof fn highest_difference_decides(layout: Layout, a: [u8], b: [u8], index: Int) {
  require 0 <= index < layout.word_count(), tie_from(layout, a, b, index + 1)
  claim if layout.key_word(a, index) < layout.key_word(b, index) { layout.key(a) < layout.key(b) }
  claim if layout.key_word(a, index) > layout.key_word(b, index) { layout.key(a) > layout.key(b) }

  tied_words_are_ignored(layout, a, b, index + 1)
  layout.higher_bits_decide(a, b, 0, 64 * index, min(layout.key_bits - 64 * index, 64))
}

proof fn words_compare_as_keys(
  layout: Layout,
  a: [u8],
  b: [u8],
  a_words: [u64],
  b_words: [u64],
  tied: Int,
) {
  require are_words_of(layout, a, a_words), are_words_of(layout, b, b_words)
  require 0 <= tied <= a_words.size, a_words[..tied] == b_words[..tied]
  decreases a_words.size - tied
  claim if a_words <= b_words { layout.key(a) <= layout.key(b) }

  if tied == a_words.size {
    tied_words_are_ignored(layout, a, b, 0)
  } else if a_words[tied] == b_words[tied] {
    words_compare_as_keys(layout, a, b, a_words, b_words, tied + 1)
  } else {
    highest_difference_decides(layout, a, b, a_words.size - 1 - tied)
  }
}

proof fn fixed_bits_are_equal(
  layout: Layout,
  a: [u8],
  b: [u8],
  varying: [u64],
  first_bit: Int,
  bits: Int,
) {
  require first_bit >= 0,
    bits >= 0,
    first_bit + bits <= layout.key_bits,
    varying.size == layout.word_count()
  require every index, mask in varying { differ_within(layout, a, b, index, mask) }
  require every bit in first_bit..first_bit + bits { not has_bit(varying[bit / 64], bit % 64) }
  claim layout.key_part(a, first_bit, bits) == layout.key_part(b, first_bit, bits)

  if bits == 0 { return }
  bit = first_bit + bits - 1
  fixed_bits_are_equal(layout, a, b, varying, first_bit, bits - 1)
  prove differ_within(layout, a, b, bit / 64, varying[bit / 64])
  prove has_bit(layout.key_word(a, bit / 64), bit % 64)
    == has_bit(layout.key_word(b, bit / 64), bit % 64)
  layout.bit_is_in_its_word(a, bit)
}

proof fn masks_join(
  layout: Layout,
  a: [Record],
  b: [Record],
  index: Int,
  a_mask: u64,
  b_mask: u64,
) {
  require a.size > 0, vary_within(layout, a, index, a_mask)
  require b.size > 0, vary_within(layout, b, index, b_mask)

  spec seam = layout.key_word(a[a.size - 1], index) ^ layout.key_word(b[0], index)
  claim vary_within(layout, a + b, index, a_mask | (b_mask | seam))

  (first, last) = (layout.key_word(a[0], index), layout.key_word(a[a.size - 1], index))
  next = layout.key_word(b[0], index)
  mask = a_mask | (b_mask | (last ^ next))
  prove every record in a { differ_within(layout, record, a[0], index, mask) }

  prove every record in b { differ_within(layout, record, a[0], index, mask) }
}

proof fn mask_takes_in_record(
  layout: Layout,
  records: [Record],
  position: Int,
  index: Int,
  mask: u64,
) {
  require 1 <= position < records.size, vary_within(layout, records[..position], index, mask)
  claim vary_within(
    layout,
    records[..position + 1],
    index,
    mask | (layout.key_word(records[position], index) ^ layout.key_word(records[0], index)),
  )
}
