// Reads a file of records into pages, and saves them, on all cores.
import cores
import file_changes
import io
import system { Stat }
import tasks
import ./batches { Batches }
import ./layout { Layout }
import ./paged { Page, PageShape, Records }
import ./survey { Survey }

// Handing work to a core costs a few microseconds, so each takes this many pages at once.
const pages_at_a_time = 16

const saved_piece_size = 512 << 10
const pieces_for_each_write = 4

// Reads one batch. It fails unless the file has just as many records as were planned for.
pub fn read(file: io.File, batches: Batches, batch: Size, layout: Layout) -> (Records, Survey) {
  claim if succeeds {
    batch < batches.count and result.0.count == batches.records_in(batch)
  }

  claim if succeeds { result.0.parts.size == 1 and result.0.is_whole() }

  // The survey is of just the records that are returned.
  claim if succeeds {
    (records, keys) = result
    records.shape.record_size == layout.record_size
      and keys.layout == layout
      and keys.records == records.all()
  }

  shape = paged.shape_for(layout.record_size)
  size = batches.records * layout.record_size
  (first, end) =
    (batches.start(batch) * layout.record_size, batches.end(batch) * layout.record_size)
  step = pages_at_a_time * shape.size()
  starts = List.filled_by((end - first).ceil_div(step), index => first + index * step)
  whole = file.fail_if_changed(() => {
    // Only a read can tell where it ends. A file in /proc says that it's empty.
    if file.read_exact(size, 1) is not none { fail file.error(:changed) }

    if paged.page_makers(batches) is :this_core {
      return read_stretch(file, first, end, shape, layout)
    }

    cores.fold(
      starts,
      :in_order,
      Stretch.empty(shape, layout),
      start => read_stretch(file, start, min(start + step, end), shape, layout),
      (edit so_far, take next) => so_far.extend(next),
    )
  })

  whole.into_records(shape, batches.records_in(batch), layout)
}

// Pages that follow one another in the file, and the survey of their `count` records.
type Stretch { shape: PageShape, pages: List<Page>, count: Size, keys: Survey }
  claim @keys.records.size == @count and @shape.holds(@pages, @keys.records)

fn Stretch.empty(shape: PageShape, layout: Layout) -> Stretch {
  Stretch { shape, pages: [], count: 0, keys: survey.of([], layout) }
}

// Each page is surveyed at once, while it's in this core's cache.
fn Stretch.of_page(take page: Page, shape: PageShape, layout: Layout) -> Stretch {
  require shape.record_size == layout.record_size, page.size <= shape.size()

  spec bytes = page
  keys = survey.of(page, layout)
  count = page.size / layout.record_size
  page.grow_to(shape.size(), 0)
  proof paged.padded_page_holds_records(shape, page, bytes)
  Stretch { shape, pages: [page], count, keys }
}

// Only the file's last page may be partly filled.
fn Stretch.extend(edit self, take next: Stretch) {
  require next.shape == @shape, @count == @pages.size * @shape.records

  proof paged.full_pages_join(@shape, @pages, @keys.records, next.pages, next.keys.records)
  Stretch { pages, count, keys, .. } = take next
  @pages.append(pages)
  @count += count
  @keys.extend(keys)
}

fn Stretch.into_records(
  take self,
  shape: PageShape,
  count: Size,
  layout: Layout,
) -> (Records, Survey) {
  require @shape == shape, @count == count, @keys.layout == layout
  claim result.0.shape == shape and result.0.parts.size == 1 and result.0.is_whole()
  claim result.1.layout == layout and result.1.records == result.0.all()

  Stretch { pages, keys, .. } = take self
  (Records.of_pages(shape, count, pages), keys)
}

fn read_stretch(
  file: io.File,
  start: Size,
  end: Size,
  shape: PageShape,
  layout: Layout,
) -> Stretch {
  var stretch = Stretch.empty(shape, layout)
  for at in start..end by shape.size() {
    page = file.read_exact(at, min(end - at, shape.size())) else fail file.error(:changed)
    stretch.extend(Stretch.of_page(page, shape, layout))
  }

  stretch
}

// If the records were read from this very file, `as_read` is how it stood then. It's only replaced
// if it still does, since anything that was written to it meanwhile would be lost.
pub fn save(path: Path, records: Records, as_read: Stat?) {
  save_with(path, as_read, add => write(path, records, add))
}

// Like `save`, with the bytes that `fill` adds.
pub fn save_with<E>(
  path: Path,
  as_read: Stat?,
  fill: fn(fn([u8]) fails io.Error) fails E | io.Error,
) {
  if as_read is none { return io.save_with(path, add => fill(add)) }
  file_changes.save_by_writer(path, (edit out) => {
    fill(bytes => out.add(bytes))

    // This can take most of the run, so it comes before the last look.
    out.sync()
    if io.stat(path) != as_read { fail io.error(path, :changed) }
  })
}

// The cores gather a few pieces side by side, which are then written with one call.
pub fn write(path: Path, records: Records, add: fn([u8]) fails io.Error) {
  record_size = records.shape.record_size
  piece_size = saved_piece_size / record_size * record_size
  size = records.count * record_size
  var buffer = List.filled(min(size, pieces_for_each_write * piece_size), u8(0))
  for start in 0..size by pieces_for_each_write * piece_size {
    // Nothing else in this loop waits, so an interruption would go unnoticed until the end.
    if not tasks.yield_now() { fail io.error(path, :canceled) }

    edit pieces = buffer.first_items(size - start)
    pieces.parallel_chunks(piece_size, (offset, edit piece) => {
      records.copy_to(edit piece, (start + offset) / record_size)
    })

    add(pieces)
  }
}
