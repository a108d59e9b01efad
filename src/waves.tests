const eight_bytes = paged.shape_for(8)

fn bounds_in_pages(sharing: Sharing, pages: Size, bits: DigitBits) -> List<List<Int>> {
  all_waves = sharing.waves(eight_bytes, pages * eight_bytes.records, bits)
  all_waves.map(wave => wave.bounds.map(bound => bound / eight_bytes.records))
}

test "records are shared evenly, in as few waves as will hold them" {
  sharing = Sharing { cores: 2, least_part_pages: 4 }
  expect bounds_in_pages(sharing, 0, 1) == [[0, 0]]
  expect bounds_in_pages(sharing, 1, 1) == [[0, 1]]
  expect bounds_in_pages(sharing, 8, 1) == [[0, 4, 8]]
  expect bounds_in_pages(sharing, 11, 1) == [[0, 3, 6], [6, 9, 11]]
}

test "parts grow with the fan-out, up to a limit" {
  sharing = Sharing { cores: 1, least_part_pages: 4 }
  expect [1, 6, 7, 16].map(bits => bounds_in_pages(sharing, 32, bits).size) == [8, 8, 4, 4]
}

test "a huge file has larger parts" {
  expect bounds_in_pages(Sharing { cores: 4 }, 1 << 19, 8).size * 4 == usual_most_parts
}
