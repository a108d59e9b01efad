import ./scatter { max_records }

fn one_timing(record_counts: [RecordCount], nanoseconds: [Nanoseconds]) -> Profile {
  timing = Timing { bits: 1, method: :staged(4), nanoseconds }
  Profile { record_size: 8, available_memory: 4096, record_counts, timings: [timing] }
}

fn Profile.predict_first(self, records: RecordCount) -> Prediction {
  @predict(@timings[0], records)
}

test "predictions at, between and beyond the measurements" {
  profile = one_timing([0, 100, 400], [50, 250, 2050])
  expect profile.predict_first(0) == 50
  expect profile.predict_first(50) == 150
  expect profile.predict_first(100) == 250
  expect profile.predict_first(200) == 850
  expect profile.predict_first(400) == 2050
  expect profile.predict_first(4000) == 20_500
}

test "noise that makes a larger pass look quicker" {
  expect one_timing([0, 10], [100, 20]).predict_first(5) == 60
}

test "the largest time and the most records don't overflow" {
  slowest = Int.max_value()
  expect one_timing([0, 1], [0, slowest]).predict_first(max_records) == i128(slowest) * max_records
  expect one_timing([0, max_records], [slowest, slowest]).predict_first(7) == slowest
}

const saved = concat([
  `{"record_size":8,"available_memory":4096,"record_counts":[0,10],`,
  `"timings":[{"bits":1,"method":{"staged":4},"nanoseconds":[1,2]}]}`,
])

test "a profile reads back as it was saved" {
  profile = one_timing([0, 10], [1, 2])
  expect decode(saved) == profile
  expect decode(profile.encode()) == profile
}

test "a damaged profile is refused" {
  (good, bad) = each(
    ("[0,10]", "[0,0]"),
    ("[0,10]", "[5,10]"),
    ("[0,10]", "[0,4294967296]"),
    ("[1,2]", "[1]"),
    ("[1,2]", "[1,-2]"),
    (`"bits":1`, `"bits":2`),
    (`"bits":1`, `"bits":17`),
    (`"staged":4`, `"staged":3`),
    (`"record_size":8`, `"record_size":0`),
    ("}]}", "}]"),
  )
  expect decode(saved.replace(good, bad)) fails json.Error { .. }
}
