// Merges sorted batches into the output, all of them at once, so nothing more is kept on disk.
import io
import system { Stat }
import tasks
import ./batch_file { Reader }
import ./record_file
import ./tournament { Tournament }

const piece_size = 128 << 10

// `taken` has the number of records that have been taken from each batch.
pub type Merge { reader: Reader, taken: List<Size>, tournament: Tournament }

pub fn Merge.new(take reader: Reader) -> Merge {
  count = reader.source.batches.count
  var tournament = Tournament.new(reader.source.layout, count)
  for batch in 0..count { enter_next(edit tournament, edit reader, batch, 0) }

  Merge { reader, taken: List.filled(count, 0), tournament }
}

// `as_read` is as for `record_file.save`.
pub fn Merge.save(edit self, path: Path, as_read: Stat?) {
  record_file.save_with(path, as_read, add => {
    var piece = List<u8>()
    while @tournament.winner() is not none {
      // An interruption would otherwise go unnoticed until the next read.
      if not tasks.yield_now() { fail io.error(path, :canceled) }

      @next_piece(edit piece)
      add(piece)
    }
  })
}

fn Merge.next_piece(edit self, edit piece: List<u8>) {
  record_size = @reader.source.layout.record_size
  piece.clear()
  while piece.size < piece_size {
    batch = @tournament.winner() else return
    piece.extend(@reader.bytes_from(batch, @taken[batch])[..record_size])
    enter_next(edit @tournament, edit @reader, batch, @taken[batch] + 1)
    @taken[batch] += 1
  }
}

inline fn enter_next(edit tournament: Tournament, edit reader: Reader, batch: Size, taken: Size) {
  if taken < reader.source.batches.records_in(batch) {
    tournament.enter(batch, reader.bytes_from(batch, taken))
  } else {
    tournament.withdraw(batch)
  }
}
