// Finds the batch whose next record comes first. Each batch enters one record at a time, and only
// the matches on that record's way to the final are played again.
import ./batches { BatchCount, max_batches }
import ./layout { Layout, Word }

// `top` is the highest word of the record's key, which settles most matches.
data Entry { top: u64, batch: Size }

// This stands in for a batch that has no record, and loses to any that has.
const vacant = Entry { top: u64.max_value(), batch: max_batches }

// The second half of `entries` has one for each batch. Before that, the one at `n` is the winner of
// those at `2 * n` and `2 * n + 1`, so the final's is at 1.
pub type Tournament { words: List<Word>, lower_words: List<List<u64>>, entries: List<Entry> }

pub fn Tournament.new(layout: Layout, batches: BatchCount) -> Tournament {
  words = layout.words()
  lower_words = List.filled(batches, List.filled(words.size - 1, u64(0)))
  Tournament { words, lower_words, entries: List.filled(2 * batches, vacant) }
}

// Of the batches whose records have the lowest key, returns the earliest.
pub inline fn Tournament.winner(self) -> Size? {
  batch = @entries[1].batch
  if batch == vacant.batch { none } else { batch }
}

// Enters the first of these records, in place of any that the batch had entered.
pub inline fn Tournament.enter(edit self, batch: Size, records: [u8]) {
  top = @words.size - 1
  for index in 0..top {
    @lower_words[batch][index] = @words[index].value_in(records, 0)
  }

  entry = Entry { top: @words[top].value_in(records, 0), batch }
  replay(edit @entries, @lower_words, batch, entry)
}

pub fn Tournament.withdraw(edit self, batch: Size) {
  replay(edit @entries, @lower_words, batch, vacant)
}

inline fn replay(edit entries: [Entry], lower_words: [List<u64>], batch: Size, entry: Entry) {
  var place = lower_words.size + batch, leader = entry
  entries[place] = leader
  while place > 1 {
    rival = entries[place ^ 1]
    leader = if beats(lower_words, rival, leader) { rival } else { leader }
    place /= 2
    entries[place] = leader
  }
}

inline fn beats(lower_words: [List<u64>], a: Entry, b: Entry) -> Bool {
  if a.top != b.top { return a.top < b.top }
  if a.batch != vacant.batch and b.batch != vacant.batch {
    for index, word in reverse lower_words[a.batch] {
      other = lower_words[b.batch][index]
      if word != other { return word < other }
    }
  }

  a.batch < b.batch
}
