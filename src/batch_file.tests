import system { FakeDisk }
import ./samples { paged_records }

with Fs, Disk, FileInfo, FileControl = FakeDisk.new()

const by_name = Layout { record_size: 4, key_offset: 1, key_bits: 24, byte_order: :big }
const sorted_batches: List<Text> = ["3cat2cow1pig", "5cow4pig"]

fn stored(beside: Path) -> BatchFile {
  var file = create(beside, Batches.new(5, 2), by_name)
  for batch in sorted_batches { file.add(paged_records(paged.shape_for(4), batch)) }
  file
}

test "each record reads back, in any order and in any memory" (memory: u8, positions: List<u8>) {
  var reader = Reader.new(stored("out"), memory)
  expect reader.windows.sum(window => window.bytes.size) <= max(memory, 4)
  for position in positions {
    (batch, index) = (position % 5 / 3, position % 5 % 3)
    reader.fetch(batch, index)
    expect reader.bytes_from(batch, index)[..4] == sorted_batches[batch].bytes[4 * index..][..4]
  }
}

test "the batches take their own size, have no name, and leave the file beside them alone" {
  io.save("out", "mine")
  file = stored("out")
  expect file.file.size() == 20
  expect io.list_names(".") == ["out"] and io.read("out") == "mine".bytes
}

test "a full disk" {
  Fs.free_bytes = each(0, 12, 19)
  expect stored("out") fails Error { reason: :full, .. }
  expect io.list_names(".") == []
}

test "batches that have been cut short aren't taken for records" {
  file = stored("out")
  file.file.resize(19)
  var reader = Reader.new(file, 100)
  expect reader.fetch(1, 1) fails Error { reason: :changed, .. }
}

test "a write that the disk loses is noticed before anything is read back" {
  file = stored("out")
  Disk.failing_syncs = 1
  expect Reader.new(file, 100) fails Error { reason: :other, .. }
}

test "a failure names the folder" {
  places: List<(Path, Text)> = [("out", "."), ("/out", "/"), ("a/b/out", "a/b")]
  for (beside, folder) in places {
    expect Error { beside, reason: :denied }.text()
      == "can't keep temporary data in \"{folder}\": access is denied"
  }
}
