import clock { FakeClock }

test "staging blocks hold a power of two of whole records" {
  expect methods_for(1) == [:direct, :staged(64), :staged(256), :staged(1024)]
  expect methods_for(8) == [:direct, :staged(8), :staged(32), :staged(128)]
  expect methods_for(100) == [:direct, :staged(2), :staged(8)]
  expect methods_for(513) == [:direct]
}

test "data sizes rise by fours, after an empty one" {
  expect counts_up_to(131_072, 8) == [0, 8192, 32_768, 131_072]
  expect counts_up_to(1, 8) == [0, 1]
  expect counts_up_to(5, 65_536) == [0, 1, 5]
}

test "the largest profile that could be measured isn't too large to read" {
  record_size = 1 << each(0..=16)
  record_counts = counts_up_to(scatter.max_records, record_size)
  nanoseconds = record_counts.map(_ => Nanoseconds(Int.max_value()))
  timings = every_kind(record_size)
    .map(kind => Timing { bits: kind.bits, method: kind.method, nanoseconds })
  largest = Profile { record_size, available_memory: 1 << 56, record_counts, timings }
  expect largest.encode().size <= profile.max_saved_size
}

test "one disturbed round doesn't change the time" { expect median([900, 12, 10]) == 12 }

test "a time is for one pass, however often it's repeated" with Clock = FakeClock { step: 2 } {
  var started = List<Int>()
  profile = measure(1, 13, 1 << 30, 4, round => started.push(round))
  expect started == [1, 2, 3]
  expect profile.record_counts == [0, 13]
  expect profile.timings.size == 8 * 4

  // Counting takes one step of the clock, and moving takes another.
  for timing in profile.timings { expect timing.nanoseconds == [4_000_000, 4_000_000] }
}

test "passes that don't fit in memory aren't tried" {
  data_memory = program_memory + 2 * 10 * 8
  profile = measure(8, 10, data_memory + 136, 4, _ => {})
  expect profile.timings.map(timing => "{timing.bits} {timing.method}")
    == ["1 direct", "2 direct", "3 direct", "4 direct", "5 direct", "1 staged(8)"]
  expect measure(8, 10, data_memory + 7, 4, _ => {}) fails TooLittleMemory { .. }
}

test "a fan-out is measured on as many cores as have room" {
  fan_outs = fan_outs_of(every_kind(8), 140 << 20, 4)
  expect fan_outs[13..].map(fan_out => (fan_out.bits, fan_out.sharing.cores))
    == [(14, 4), (15, 4), (16, 2)]
}

test "cores leave room for the hungriest pass" {
  kinds = every_kind(8)
  expect [205, 220, 225, 231].map(mib => share_memory(8, 8 << 20, kinds, mib << 20, 4).0)
    == [1, 2, 3, 4]
}

test "a record may be larger than the largest key" {
  expect measure(1000, 2, program_memory + 5000, 4, _ => {}).record_counts == [0, 2]
}

test "a pass is timed on every record, in runs as short as its own" {
  shape = PageShape.new(1, 8)
  all_waves = Sharing { cores: 2, least_part_pages: 2 }.waves(shape, 61, 2)
  var rng = random.new(1)
  source = as_if_scattered(shape, List.filled(8, List.filled(8, u8(0))), all_waves, 2, edit rng)
  runs = source.runs(0, source.count)
  expect runs.sum(run => run.size) == 61 and runs.size >= 4 * 4
  expect source.into_pages().size == 8
}
