// Reads a file of records into pages, and saves them, on all cores.
import cores
import io
import ./layout { Layout }
import ./paged { Page, PageShape, Records }
import ./survey { Survey }

// Handing work to a core costs a few microseconds, so each takes this many pages at once.
const pages_at_a_time = 16

const saved_piece_size = 512 << 10
const pieces_for_each_write = 4

// The plan was made for `count` records, so it fails if the file no longer has that many.
pub fn read(file: io.File, count: Size, layout: Layout) -> (Records, Survey) {
  shape = paged.shape_for(layout.record_size)
  size = count * layout.record_size
  step = pages_at_a_time * shape.size()
  starts = List.filled_by(size.ceil_div(step), index => index * step)
  whole = file.fail_if_changed(() => {
    if file.size() != size { fail file.error(:changed) }
    cores.fold(
      starts,
      :in_order,
      Stretch.empty(layout),
      start => read_stretch(file, start, min(start + step, size), shape, layout),
      (edit so_far, take next) => so_far.extend(next),
    )
  })

  Stretch { pages, keys } = take whole
  (Records.of_pages(shape, count, pages), keys)
}

data Stretch { pages: List<Page>, keys: Survey }

fn Stretch.empty(layout: Layout) -> Stretch { Stretch { pages: [], keys: survey.of([], layout) } }

fn Stretch.extend(edit self, take next: Stretch) {
  @pages.append(take next.pages)
  @keys.extend(take next.keys)
}

// Each page is surveyed at once, while it's in this core's cache.
fn read_stretch(
  file: io.File,
  start: Size,
  end: Size,
  shape: PageShape,
  layout: Layout,
) -> Stretch {
  var stretch = Stretch.empty(layout)
  for at in start..end by shape.size() {
    var page = file.read_exact(at, min(end - at, shape.size())) else fail file.error(:changed)
    stretch.keys.extend(survey.of(page, layout))
    page.grow_to(shape.size(), 0)
    stretch.pages.push(page)
  }

  stretch
}

// The cores gather a few pieces side by side, which are then written with one call.
pub fn save(path: Path, records: Records) {
  record_size = records.shape.record_size
  piece_size = saved_piece_size / record_size * record_size
  size = records.count * record_size
  var buffer = List.filled(min(size, pieces_for_each_write * piece_size), u8(0))
  io.save_with(path, add => {
    for start in 0..size by pieces_for_each_write * piece_size {
      edit pieces = buffer.first_items(size - start)
      pieces.parallel_chunks(piece_size, (offset, edit piece) => {
        records.copy_to(edit piece, (start + offset) / record_size)
      })

      add(pieces)
    }
  })
}
