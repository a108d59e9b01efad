// A profile that's small enough to check by hand, and records in pages.
import ./layout { DigitBits }
import ./paged { Page, PageShape, Records }
import ./profile { Profile, Timing }
import ./scatter { Method }

// Direct passes fall off at 16 buckets, and staged ones don't.
pub fn small_board() -> Profile {
  rows: List<(DigitBits, Method, Int)> = [
    (1, :direct, 2000),
    (2, :direct, 2100),
    (4, :direct, 9000),
    (2, :staged(4), 3000),
    (4, :staged(4), 3250),
  ]
  timings =
    rows.map(((bits, method, time)) => Timing { bits, method, nanoseconds: [0, time * 1000] })
  Profile { record_size: 4, available_memory: 1 << 30, record_counts: [0, 1000], timings }
}

// The last page is filled out with bytes that aren't records.
pub fn pages_of(shape: PageShape, records: [u8]) -> List<Page> {
  records.chunks(shape.size()).map(chunk => {
    var page = copy chunk
    page.grow_to(shape.size(), 0xaa)
    page
  })
}

pub fn paged_records(shape: PageShape, records: [u8]) -> Records {
  Records.of_pages(shape, records.size / shape.record_size, pages_of(shape, records))
}
