import ./samples { paged_records, pages_of }

const pairs = PageShape.new(1, 2)

// Three parts, with four buckets each. The second bucket is empty in all of them.
fn alphabet() -> Records {
  rows: List<(Str, List<u32>)> = [
    ("abcfgl", [3, 3, 5, 6]),
    ("hijmn", [0, 0, 3, 5]),
    ("dek", [2, 2, 3, 3]),
  ]
  Records.of_parts(pairs, rows.map(((bytes, ends)) => Part.new(pages_of(pairs, bytes), ends)))
}

fn Records.joined(self, first: Size, end: Size) -> List<u8> {
  var bytes = List.filled(end - first, u8(0))
  @copy_to(edit bytes, first)
  bytes
}

const letters = "abcdefghijklmn"

test "a page holds whole staging blocks, or one large record" {
  expect [1, 8, 12, 100, 5000, 32_769, 65_536].map(size => shape_for(size).records)
    == [32_768, 4096, 2688, 320, 6, 1, 1]
}

test "a place is located as dividing would" (record_size: RecordSize, any_place: u32) {
  for size in [record_size, record_size % 200 + 1] {
    shape = shape_for(size)
    page_start = any_place - any_place % u32(shape.records)
    for place in [any_place, page_start, page_start -% 1, u32.max_value()] {
      expect shape.locate(place) == (Int(place) / shape.records, Int(place) % shape.records)
    }
  }
}

test "any stretch is read by bucket, and then by part" {
  records = each(alphabet(), paged_records(pairs, letters))
  for first in 0..=letters.size {
    for end in first..=letters.size {
      expect records.joined(first, end) == letters[first..end].bytes
    }
  }
}

test "pages are released once they've been read, and the rest can still be read" {
  var records = alphabet(), spare = List<Page>(), counts = List<Int>()
  for position in 0..=letters.size {
    records.release_before(position, edit spare)
    counts.push(spare.size)
    expect records.joined(position, letters.size) == letters[position..].bytes
  }

  expect counts == [0, 0, 1, 1, 1, 2, 3, 3, 3, 4, 4, 4, 5, 6, 6]
  expect records.into_pages().size == 2
}
