import random
import system { FakeDisk }

with Fs, Disk, FileInfo, FileControl = FakeDisk.new()

fn by_first_byte(record_size: Int) -> Layout {
  Layout { record_size, key_offset: 0, key_bits: 8, byte_order: :little }
}

fn check_round_trip(record_size: Int, count: Int) {
  var rng = random.new(count)

  // A prime length, so that no two records or pages are alike.
  pattern = rng.bytes(1009)
  size = count * record_size
  bytes = copy pattern.repeat(size.ceil_div(pattern.size))[..size]
  io.save("in", bytes)

  (records, _) = read(io.open("in"), Batches.new(count, 1), 0, by_first_byte(record_size))
  expect concat(records.runs(0, records.count)) == bytes
  save("out", records, none)
  expect io.read("out") == bytes
}

test "a file is read and saved unchanged, if it ends at or beside a seam" {
  set_time_limit(120s)
  for record_size in [4096, 5000, 65_536] {
    page = paged.shape_for(record_size).records
    piece = saved_piece_size / record_size
    for seam in [page, pages_at_a_time * page, piece, pieces_for_each_write * piece] {
      for count in seam - 1..=seam + 1 { check_round_trip(record_size, count) }
    }
  }
}

test "a batch is read from its own place in the file" {
  io.save("in", "1pig2cow3cat4pig5cow")
  for batch, expected in ["1pig2cow", "3cat4pig", "5cow"] {
    (records, _) = read(io.open("in"), Batches.new(5, 3), batch, by_first_byte(4))
    expect concat(records.runs(0, records.count)) == expected.bytes
  }
}

test "a file that has grown or shrunk since it was planned for is refused" {
  io.save("in", "1pig2cow")
  batches = Batches.new(each(0, 1, 3), 1)
  expect read(io.open("in"), batches, 0, by_first_byte(4)) fails io.Error { reason: :changed, .. }
}
