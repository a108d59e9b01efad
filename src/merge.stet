// Merges sorted batches into the output, all of them at once, so nothing more is kept on disk.
part proofs/merge

import io
import system { Stat }
import tasks
import ./batch_file { Reader }
import ./layout { Layout }
import ./order { AnyKey, Record, is_in_order, is_stable_sort, joined, split, with_key }
import ./record_file
import ./tournament { Tournament, comes_before, is_winner }

const piece_size = 128 << 10

// `taken` has the number of records that have been taken from each batch, and `merged` has those
// records, in the order that they were passed on to be saved.
pub type Merge {
  pub readonly reader: Reader,
  pub readonly merged: ProofOnly<List<Record>> = proof_only([]),
  taken: List<Size>,
  tournament: Tournament,
}
  claim is_for(@tournament, @reader) and @taken.size == @reader.source.added.size
  claim if @reader.is_faithful {
    are_next(@tournament.keys.entered, @reader.source.added, @taken)
      and is_merged_up_to(@reader.source.layout, @merged, @reader.source.added, @taken)
  }

pub fn Merge.new(take reader: Reader) -> Merge {
  claim if succeeds { result.reader.follows(old reader) }

  count = reader.source.batches.count
  var tournament = Tournament.new(reader.source.layout, count)
  for batch in 0..count {
    invariant if reader.is_faithful {
      every earlier in 0..batch {
        tournament.keys.entered[earlier] == next_record(reader.source.added[earlier], 0)
      }
    }

    enter_next(edit tournament, edit reader, batch, 0)
  }

  taken: List<Size> = List.filled(count, 0)
  proof nothing_is_merged_at_first(reader.source.layout, reader.source.added, taken)
  Merge { reader, taken, tournament }
}

// Whether it has passed on the stable sort of `input`, unless a batch was read back wrongly.
pub spec fn Merge.has_sorted(self, input: [Record]) -> Bool {
  not @reader.is_faithful or is_stable_sort(@reader.source.layout, @merged, input)
}

// `as_read` is as for `record_file.save`.
pub fn Merge.save(edit self, path: Path, as_read: Stat?) {
  claim @reader.follows(old @reader)
  claim if succeeds { @has_sorted(joined(@reader.source.added)) }

  record_file.save_with(path, as_read, add => @write(path, add))
}

fn Merge.write(edit self, path: Path, add: fn([u8]) fails io.Error) {
  claim @reader.follows(old @reader)
  claim if succeeds { @has_sorted(joined(@reader.source.added)) }

  var piece = List<u8>()
  while not @is_finished() {
    // Nothing else in this loop waits, so an interruption would go unnoticed until the end.
    if not tasks.yield_now() { fail io.error(path, :canceled) }

    @next_piece(edit piece)
    add(piece)
  }
}

fn Merge.is_finished(self) -> Bool {
  claim if result { @has_sorted(joined(@reader.source.added)) }

  winner = @tournament.winner()
  proof if winner is none and @reader.is_faithful {
    all_is_merged_at_last(
      @reader.source.layout, @merged, @reader.source.added, @taken, @tournament.keys.entered,
    )
  }

  winner is none
}

fn Merge.next_piece(edit self, edit piece: List<u8>) {
  spec size = old @reader.source.layout.record_size
  claim @reader.follows(old @reader)
  claim if succeeds {
    piece.size % size == 0 and @merged == old @merged + split(piece, size)
  }

  piece.clear()
  while piece.size < piece_size {
    batch = @tournament.winner() else return
    @take_from(batch, edit piece)
  }
}

inline fn Merge.take_from(edit self, batch: Size, edit piece: List<u8>) {
  spec size = old @reader.source.layout.record_size
  proved require is_winner(@reader.source.layout, @tournament.keys.entered, batch)
  proved require piece.size % size == 0
  claim @reader.follows(old @reader)
  claim if succeeds {
    @merged.last() is some(record)
      and @merged == old @merged + [record]
      and split(piece, size) == split(old piece, size) + [record]
      and piece.size % size == 0
  }

  index = @taken[batch]
  @reader.fetch(batch, index)
  bytes = @reader.bytes_from(batch, index)[..@reader.source.layout.record_size]
  spec record = bytes
  proof order.whole_records_join(piece, record, @reader.source.layout.record_size)
  prove split(record, @reader.source.layout.record_size) == [record]
  piece.extend(bytes)
  enter_next(edit @tournament, edit @reader, batch, index + 1)
  @taken[batch] = index + 1
  proof if @reader.is_faithful {
    winner_comes_next(
      @reader.source.layout,
      @merged,
      @reader.source.added,
      old @taken,
      old @tournament.keys.entered,
      batch,
      @taken,
    )
  }

  @merged = proof_only(@merged + [record])
}

inline fn enter_next(edit tournament: Tournament, edit reader: Reader, batch: Size, taken: Size) {
  proved require is_for(tournament, reader), batch < reader.source.added.size
  claim reader.follows(old reader) and is_for(tournament, reader)
  claim if fails { tournament.keys.entered == old tournament.keys.entered }
  claim if succeeds and reader.is_faithful {
    tournament.keys.entered == (old tournament.keys.entered).with_item_at(
      batch,
      next_record(reader.source.added[batch], taken),
    )
  }

  if taken < reader.source.batches.records_in(batch) {
    reader.fetch(batch, taken)
    tournament.enter(batch, reader.bytes_from(batch, taken))
  } else {
    tournament.withdraw(batch)
  }
}
