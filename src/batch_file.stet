// Keeps sorted batches on disk, one after another in a single file, and reads them back. The file
// has no name, so its space is freed however the program ends.
import io
import system { Disk, FsError, OpenFile }
import unix { FileInfo }
import ./batches { Batches }
import ./layout { Layout }
import ./order { Record, is_in_order }
import ./paged { Records }
import ./record_file

// `beside` is a name in the folder that has the batches.
pub type Error { beside: Path, reason: FsError }

pub Error is Shown {
  fn text(self) -> Text {
    folder: Text = match @beside.display().cut_last('/') {
      (_, none) => "."
      ("", _) => "/"
      (before, _) => before
    }

    "can't keep temporary data in \"{folder}\": {@reason}"
  }
}

// The library asks that `folder` stays open for as long as the file does.
pub type BatchFile {
  pub readonly batches: Batches,
  pub readonly layout: Layout,
  pub readonly added: ProofOnly<List<List<Record>>> = proof_only([]),
  beside: Path,
  folder: OpenFile,
  file: io.File,
}
  claim @added.size <= @batches.count
    and every batch, records in @added { records.size == @batches.size_of(batch) }
  claim every records in @added { is_in_order(@layout, records, @layout.key_bits) }

// It begins as a save's hidden file for the name `beside`, and leaves any file of that name alone.
// `file_changes.create_unnamed` would need limits that let the program edit anything.
pub fn create(beside: Path, batches: Batches, layout: Layout) -> BatchFile {
  name = beside.name() else fail Error { beside, reason: :invalid }
  folder = match FileInfo.open_parent(beside, :manage) {
    :ok(opened) => opened
    :failed(reason) => fail Error { beside, reason }
  }

  draft = match Disk.draft(folder, name.bytes, :anything, 0o600) {
    :ok(opened) => opened
    :failed(reason) => fail Error { beside, reason }
  }

  if Disk.unlink(draft) is :failed(reason) { fail Error { beside, reason } }
  BatchFile { batches, layout, beside, folder, file: io.File.of(draft, beside.display()) }
}

// Adds the next batch.
pub fn BatchFile.add(edit self, sorted: Records) {
  proved require @added.size < @batches.count, sorted.count == @batches.size_of(@added.size)
  proved require is_in_order(@layout, sorted.all(), @layout.key_bits)
  claim @batches == old @batches and @layout == old @layout
  claim if succeeds { @added == old @added + [sorted.all()] }

  record_file.write(@beside, sorted, bytes => @file.add(bytes)) catch e { fail @error(e.reason) }
  @added = proof_only(@added + [sorted.all()])
}

fn BatchFile.error(self, reason: FsError) -> Error { Error { beside: @beside, reason } }

// Longer reads would gain little, even on a card.
const largest_window = 256 << 10

// The memory to read the batches back with. It comes from what sorting them has freed.
pub fn BatchFile.reading_memory(self) -> Size {
  min((1 << 20) + @batches.largest * @layout.record_size / 2, @batches.count * largest_window)
}

// It has the records of one batch, from the one at `first` in that batch up to `end`.
data Window { batch: Size = 0, first: Size = 0, end: Size = 0, bytes: List<u8> }

// Each batch is read through a window of its own. If there isn't memory for a record from each,
// they share a single window.
pub type Reader {
  pub readonly source: BatchFile,
  windows: List<Window>,

  // Whether every read so far has given the records that were added, which no proof can know.
  pub readonly is_faithful: ProofOnly<Bool> = proof_only(true),
}
  claim @source.added.size == @source.batches.count
  claim if @is_faithful {
    every window in @windows { window.is_true_to(@source) }
  }

// The windows take at most `memory`, or else one record.
pub fn Reader.new(take source: BatchFile, memory: Size) -> Reader {
  proved require source.added.size == source.batches.count
  claim if succeeds {
    result.is_faithful
      and result.source.layout == source.layout
      and result.source.added == source.added
  }

  // A disk may only report a lost write now. Otherwise it could read back as other bytes.
  source.file.sync() catch e { fail source.error(e.reason) }

  (batches, record_size) = (source.batches, source.layout.record_size)
  share = min(memory / batches.count / record_size, batches.largest)
  (count, records) = if share == 0 { (1, 1) } else { (batches.count, share) }
  windows = List.filled_by(count, _ => Window { bytes: List.filled(records * record_size, u8(0)) })
  Reader { source, windows }
}

inline fn Reader.window_for(self, batch: Size) -> Size {
  if @windows.size == 1 { 0 } else { batch }
}

// Whether the record at `index` in this batch is in memory.
pub inline fn Reader.has(self, batch: Size, index: Size) -> Bool {
  window = @windows.get(@window_for(batch)) else return false
  window.batch == batch and window.first <= index < window.end
}

pub inline fn Reader.fetch(edit self, batch: Size, index: Size) {
  claim @follows(old self) and (fails or @has(batch, index))

  if not @has(batch, index) { @load(batch, index) }
}

// Returns bytes that begin with the record at `index` in this batch.
pub inline fn Reader.bytes_from(self, batch: Size, index: Size) -> [u8] {
  proved require @has(batch, index)
  claim if @is_faithful {
    result.slice(0, @source.layout.record_size) == @source.added[batch][index]
  }

  window = @windows[@window_for(batch)]
  window.bytes[(index - window.first) * @source.layout.record_size..]
}

fn Reader.load(edit self, batch: Size, first: Size) {
  claim @follows(old self) and (fails or @has(batch, first))

  slot = @window_for(batch)
  @windows[slot].load(@source, batch, first)
  @is_faithful = proof_only(@is_faithful and @windows[slot].is_true_to(@source))
}

// Whether it reads the same batches, and hasn't forgotten a read that went wrong.
pub spec fn Reader.follows(self, earlier: Reader) -> Bool {
  @source.layout == earlier.source.layout
    and @source.added == earlier.source.added
    and (earlier.is_faithful or not @is_faithful)
}

spec fn Window.is_true_to(self, source: BatchFile) -> Bool {
  size = source.layout.record_size
  every index in @first..@end {
    @batch < source.added.size
      and index < source.added[@batch].size
      and @bytes.slice((index - @first) * size, (index - @first) * size + size)
        == source.added[@batch][index]
  }
}

fn Window.load(edit self, source: BatchFile, batch: Size, first: Size) {
  require batch < source.batches.count, first < source.batches.records_in(batch)
  require @bytes.size >= source.layout.record_size
  claim @bytes.size == old @bytes.size and @batch == batch and @first == first
  claim if succeeds { first < @end } else { first == @end }

  record_size = source.layout.record_size
  count = min(@bytes.size / record_size, source.batches.records_in(batch) - first)
  at = (source.batches.start(batch) + first) * record_size

  // If the read fails, the window is left with no records.
  (@batch, @first, @end) = (batch, first, first)

  // `io.File.read_at` gives up after 30 s, and a card that's busy with the output can take longer.
  match Disk.read_at(source.file.handle, at, edit @bytes[..count * record_size]) {
    :ok(size) => if size < count * record_size { fail source.error(:changed) }
    :failed(reason) => fail source.error(reason)
  }

  @end = first + count
}
