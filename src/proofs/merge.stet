// Why taking the tournament's winner, again and again, gives the stable order.
part of merge

spec fn is_for(tournament: Tournament, reader: Reader) -> Bool {
  tournament.keys.layout == reader.source.layout
    and tournament.keys.entered.size == reader.source.added.size
}

spec fn next_record(batch: [Record], taken: Size) -> Record? {
  if taken < batch.size { batch[taken] } else { none }
}

spec fn are_next(entered: [Record?], batches: [List<Record>], taken: [Size]) -> Bool {
  entered.size == batches.size
    and taken.size == batches.size
    and every batch, record in entered { record == next_record(batches[batch], taken[batch]) }
}

spec fn are_within(taken: [Size], batches: [List<Record>]) -> Bool {
  taken.size == batches.size and every batch, count in taken { count <= batches[batch].size }
}

// The records that have been taken from the first `count` batches, in the batches' order.
spec fn taken_records(batches: [List<Record>], taken: [Size], count: Int) -> [Record] {
  require are_within(taken, batches), count <= batches.size

  if count <= 0 { return [] }
  taken_records(batches, taken, count - 1) + batches[count - 1][..taken[count - 1]]
}

// Whether `merged` is the stable sort of what's been taken, and nothing that's left belongs in it.
spec fn is_merged_up_to(
  layout: Layout,
  merged: [Record],
  batches: [List<Record>],
  taken: [Size],
) -> Bool {
  opaque
  are_within(taken, batches)
    and is_stable_sort(layout, merged, taken_records(batches, taken, batches.size))
    and every batch in 0..batches.size {
      if taken[batch] < batches[batch].size {
        key = layout.key(batches[batch][taken[batch]])
        (every record in merged { layout.key(record) <= key })
          and are_later_ones_below(layout, batches, taken, batch, key)
      }
    }
}

// Whether all that's been taken from the batches after this one is below `key`.
spec fn are_later_ones_below(
  layout: Layout,
  batches: [List<Record>],
  taken: [Size],
  batch: Int,
  key: Int,
) -> Bool {
  require are_within(taken, batches), batch >= 0

  every later in batch + 1..batches.size {
    every index in 0..taken[later] { layout.key(batches[later][index]) < key }
  }
}

proof fn nothing_is_merged_at_first(layout: Layout, batches: [List<Record>], taken: [Size]) {
  require taken.size == batches.size, every count in taken { count == 0 }
  claim is_merged_up_to(layout, [], batches, taken)

  none_or_all_are_taken(batches, taken, batches.size)
}

proof fn all_is_merged_at_last(
  layout: Layout,
  merged: [Record],
  batches: [List<Record>],
  taken: [Size],
  entered: [Record?],
) {
  require is_merged_up_to(layout, merged, batches, taken)
  require are_next(entered, batches, taken), is_winner(layout, entered, none)
  claim is_stable_sort(layout, merged, joined(batches))

  none_or_all_are_taken(batches, taken, batches.size)
}

proof fn none_or_all_are_taken(batches: [List<Record>], taken: [Size], count: Int) {
  require are_within(taken, batches), 0 <= count <= batches.size

  spec records = taken_records(batches, taken, count)
  claim if every batch in 0..count { taken[batch] == 0 } { records == [] }
  claim if every batch in 0..count { taken[batch] == batches[batch].size } {
    records == joined(batches[..count])
  }

  if count > 0 { none_or_all_are_taken(batches, taken, count - 1) }
}

proof fn winner_comes_next(
  layout: Layout,
  merged: [Record],
  batches: [List<Record>],
  taken: [Size],
  entered: [Record?],
  winner: Size,
  after: [Size],
) {
  require every batch in batches { is_in_order(layout, batch, layout.key_bits) }
  require is_merged_up_to(layout, merged, batches, taken)
  require are_next(entered, batches, taken), is_winner(layout, entered, winner)
  require is_one_more(after, taken, winner)
  claim is_merged_up_to(layout, merged + [batches[winner][taken[winner]]], batches, after)

  record = batches[winner][taken[winner]]
  lowest = layout.key(record)
  prove are_within(taken, batches) and are_within(after, batches)
  prove is_in_order(layout, merged + [record], layout.key_bits)
  prove every key: AnyKey {
    with_key(layout, merged + [record], key.value)
      == with_key(layout, taken_records(batches, after, batches.size), key.value)
  } by {
    winner_is_last_of_its_tie(layout, batches, taken, winner, after, key.value, batches.size)
  }

  prove every batch in 0..batches.size {
    if after[batch] < batches[batch].size {
      key = layout.key(batches[batch][after[batch]])
      lowest <= key and are_later_ones_below(layout, batches, after, batch, key)
    }
  } by {
    prove not comes_before(layout, entered, batch, winner)
  }
}

spec fn is_one_more(after: [Size], taken: [Size], winner: Int) -> Bool {
  after.size == taken.size and every batch, count in after {
    count == taken[batch] + if batch == winner { 1 } else { 0 }
  }
}

proof fn winner_is_last_of_its_tie(
  layout: Layout,
  batches: [List<Record>],
  taken: [Size],
  winner: Size,
  after: [Size],
  key: Int,
  count: Int,
) {
  require are_within(taken, batches), are_within(after, batches), is_one_more(after, taken, winner)
  require winner < batches.size, 0 <= count <= batches.size

  spec record = batches[winner][taken[winner]]

  require are_later_ones_below(layout, batches, taken, winner, layout.key(record))

  spec earlier = with_key(layout, taken_records(batches, taken, count), key)
  claim with_key(layout, taken_records(batches, after, count), key)
    == if winner < count and key == layout.key(record) { earlier + [record] } else { earlier }

  if count == 0 { return }
  winner_is_last_of_its_tie(layout, batches, taken, winner, after, key, count - 1)
}
