import random
import ./plain
import ./samples { random_layout, random_records }

test "the winner is the batch that a plain stable sort puts first" (seed: u32) {
  var rng = random.new(seed)
  layout = random_layout(edit rng)
  var entered = List.filled(1 + rng.below(9), List<u8>())
  var tournament = Tournament.new(layout, entered.size)

  // A last byte tells the plain sort's records apart.
  labeled = Layout { ..layout, record_size: layout.record_size + 1 }
  for record in random_records(edit rng, layout).chunks(layout.record_size) {
    batch = rng.below(entered.size)
    if rng.below(4) == 0 {
      tournament.withdraw(batch)
      entered[batch] = []
    } else {
      tournament.enter(batch, record)
      entered[batch] = concat([record, [u8(batch)]])
    }

    sorted = plain.sorted_by_bits(labeled, entered.join([]), 0, layout.key_bits)
    expect tournament.winner() == sorted.get(layout.record_size).map(label => Int(label))
  }
}

test "keys that differ in one bit are told apart, wherever it is" {
  layout = Layout { record_size: 17, key_offset: 0, key_bits: 130, byte_order: :little }
  bit = each(0..130)
  var higher = [u8(0); 17], tournament = Tournament.new(layout, 2)
  higher[bit / 8] = 1 << (bit % 8)
  tournament.enter(0, higher)
  tournament.enter(1, [u8(0); 17])
  expect tournament.winner() == 1
}

test "the highest key of all still beats a batch that has no record" {
  layout = Layout { record_size: 16, key_offset: 0, key_bits: each(64, 128), byte_order: :big }
  var tournament = Tournament.new(layout, max_batches)
  tournament.enter(max_batches - 1, [u8(0xff); 16])
  expect tournament.winner() == max_batches - 1
}

test "in a descending sort, a key of 0 still beats a batch that has no record" {
  layout = Layout { record_size: 16, key_offset: 0, key_bits: each(64, 128), byte_order: :big }
  var tournament = Tournament.new(Layout { ..layout, direction: :descending }, max_batches)
  tournament.enter(max_batches - 1, [u8(0); 16])
  expect tournament.winner() == max_batches - 1
}
