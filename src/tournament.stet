// Finds the batch whose next record comes first. Each batch enters one record at a time, and only
// the matches on that record's way to the final are played again.
part proofs/tournament

import ./batches { BatchCount, max_batches }
import ./layout { Layout, Word }
import ./order { Record }
import ./survey { highest_difference_decides, tie_from, tied_words_are_ignored }

// `top` is the highest word of the record's key, which settles most matches.
data Entry { top: u64, batch: Size }

// This stands in for a batch that has no record, and loses to any that has.
const vacant = Entry { top: u64.max_value(), batch: max_batches }

// The second half of `entries` has one for each batch. Before that, the one at `n` is the winner of
// those at `2 * n` and `2 * n + 1`, so the final's is at 1.
pub type Tournament { pub readonly keys: Keys, entries: List<Entry> }
  claim @entries.size == 2 * @keys.entered.size
  claim every place in 1..@entries.size { @keys.wins_at(place, @entries[place]) }

pub fn Tournament.new(layout: Layout, batches: BatchCount) -> Tournament {
  claim result.keys.layout == layout and result.keys.entered.size == batches

  words = layout.words()
  lower_words = List.filled(batches, List.filled(words.size - 1, u64(0)))
  keys = Keys {
    layout,
    words,
    lower_words,
    entered: proof_only(range_list(0, batches).map(_ => none)),
  }

  Tournament { keys, entries: List.filled(2 * batches, vacant) }
}

// Of the batches whose records have the lowest key, returns the earliest.
pub inline fn Tournament.winner(self) -> Size? {
  claim is_winner(@keys.layout, @keys.entered, result)

  batch = @entries[1].batch
  if batch == vacant.batch { none } else { batch }
}

pub spec fn is_winner(layout: Layout, entered: [Record?], winner: Size?) -> Bool {
  batch = winner else return every record in entered { record is none }
  record_of(entered, batch) is not none
    and every other in 0..entered.size { not comes_before(layout, entered, other, batch) }
}

pub spec fn comes_before(layout: Layout, entered: [Record?], a: Int, b: Int) -> Bool {
  first = record_of(entered, a) else return false
  second = record_of(entered, b) else return true
  layout.key(first) < layout.key(second) or (layout.key(first) == layout.key(second) and a < b)
}

spec fn record_of(entered: [Record?], batch: Int) -> Record? {
  if 0 <= batch < entered.size { entered[batch] } else { none }
}

// Enters the first of these records, in place of any that the batch had entered.
pub inline fn Tournament.enter(edit self, batch: Size, records: [u8]) {
  require batch < @keys.lower_words.size, records.size >= @keys.layout.record_size
  claim @keys.layout == old @keys.layout
  claim @keys.entered
    == (old @keys.entered).with_item_at(batch, records[..@keys.layout.record_size])

  entry = @keys.enter(batch, records)
  replay(edit @entries, @keys, batch, entry)
}

pub fn Tournament.withdraw(edit self, batch: Size) {
  require batch < @keys.lower_words.size
  claim @keys.layout == old @keys.layout
  claim @keys.entered == (old @keys.entered).with_item_at(batch, none)

  @keys.entered = proof_only(@keys.entered.with_item_at(batch, none))
  replay(edit @entries, @keys, batch, vacant)
}

inline fn replay(edit entries: [Entry], keys: Keys, batch: Size, entry: Entry) {
  spec start = keys.entered.size + batch
  proved require entries.size == 2 * keys.entered.size, start < entries.size
  proved require keys.wins_at(start, entry), keys.stand_apart_from(entries, start)
  claim every place in 1..entries.size { keys.wins_at(place, entries[place]) }

  var place = keys.lower_words.size + batch, leader = entry
  entries[place] = leader
  while place > 1 {
    // Only the matches that the leader has yet to reach are out of date.
    invariant 1 <= place < entries.size and keys.wins_at(place, leader)
    invariant keys.stand_apart_from(entries, place / 2)

    rival = entries[place ^ 1]
    proof winner_goes_on(keys, place, leader, place ^ 1, rival)
    leader = if keys.beats(rival, leader) { rival } else { leader }
    place /= 2
    entries[place] = leader
  }
}

// For the record that each batch has entered, the words of its key below the highest.
pub type Keys {
  pub readonly layout: Layout,
  pub readonly entered: ProofOnly<List<Record?>>,
  words: List<Word>,
  lower_words: List<List<u64>>,
}
  claim @words.size == @layout.word_count()
  claim every index, word in @words { @layout.is_word(word, index) }
  claim 1 <= @entered.size <= max_batches and @lower_words.size == @entered.size
  claim every lower in @lower_words { lower.size == @words.size - 1 }
  claim every batch, lower in @lower_words {
    if record_of(@entered, batch) is some(record) {
      every index, word in lower { word == @layout.key_word(record, index) }
    }
  }

inline fn Keys.enter(edit self, batch: Size, records: [u8]) -> Entry {
  proved require batch < @entered.size, records.size >= @layout.record_size
  claim @layout == old @layout and result.batch == batch and @is_entry(result)
  claim @entered == (old @entered).with_item_at(batch, records[..@layout.record_size])

  spec record = records[..@layout.record_size]
  top = @words.size - 1
  edit lower = @lower_words[batch][..]
  for index in 0..top {
    invariant every earlier in 0..index { lower[earlier] == @layout.key_word(record, earlier) }

    lower[index] = @words[index].value_in(records, 0)
  }

  @entered = proof_only(@entered.with_item_at(batch, record))
  Entry { top: @words[top].value_in(records, 0), batch }
}

inline fn Keys.beats(self, a: Entry, b: Entry) -> Bool {
  proved require @is_entry(a), @is_entry(b)
  claim result == comes_before(@layout, @entered, a.batch, b.batch)

  spec first = record_of(@entered, a.batch) else []
  spec second = record_of(@entered, b.batch) else []
  proof highest_difference_decides(@layout, first, second, @words.size - 1)
  if a.top != b.top { return a.top < b.top }
  if a.batch != vacant.batch and b.batch != vacant.batch {
    for index, word in reverse @lower_words[a.batch] {
      invariant tie_from(@layout, first, second, index)

      other = @lower_words[b.batch][index]
      proof highest_difference_decides(@layout, first, second, index)
      if word != other { return word < other }
    }

    proof tied_words_are_ignored(@layout, first, second, 0)
  }

  a.batch < b.batch
}
