// A profile that's small enough to check by hand, records in pages, and random records.
import random
import ./layout { ByteOrder, DigitBits, Direction, Layout }
import ./paged { Page, PageShape, Records }
import ./profile { Profile, Timing }
import ./scatter { Method }

// Direct passes fall off at 16 buckets, and staged ones don't.
pub fn small_board() -> Profile {
  rows: List<(DigitBits, Method, Int)> = [
    (1, :direct, 2000),
    (2, :direct, 2100),
    (4, :direct, 9000),
    (2, :staged(4), 3000),
    (4, :staged(4), 3250),
  ]
  timings =
    rows.map(((bits, method, time)) => Timing { bits, method, nanoseconds: [0, time * 1000] })
  Profile { record_size: 4, available_memory: 1 << 30, record_counts: [0, 1000], timings }
}

// The last page is filled out with bytes that aren't records.
pub fn pages_of(shape: PageShape, records: [u8]) -> List<Page> {
  records.chunks(shape.size()).map(chunk => {
    var page = copy chunk
    page.grow_to(shape.size(), 0xaa)
    page
  })
}

pub fn paged_records(shape: PageShape, records: [u8]) -> Records {
  Records.of_pages(shape, records.size / shape.record_size, pages_of(shape, records))
}

pub fn random_layout(edit rng: random.Rng) -> Layout {
  record_size = 1 + rng.below(17)
  key_offset = rng.below(record_size)
  key_bits = 1 + rng.below(8 * (record_size - key_offset))
  (byte_order, direction) = (ByteOrder.all[rng.below(2)], Direction.all[rng.below(2)])
  Layout { record_size, key_offset, key_bits, byte_order, direction }
}

// Keys repeat often, while the bytes around them tell their records apart.
pub fn random_records(edit rng: random.Rng, layout: Layout) -> List<u8> {
  key_size = layout.key_bits.ceil_div(8)
  keys = List.filled_by(1 + rng.below(20), _ => rng.bytes(key_size))
  var records = List<u8>()
  for _ in 0..rng.below(60) {
    var record = rng.bytes(layout.record_size)
    record[layout.key_offset..layout.key_offset + key_size].copy_from(keys[rng.below(keys.size)])
    records.extend(record)
  }

  records
}
