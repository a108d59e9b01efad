// What was measured on one machine, and the times that it predicts.
import json { Json }
import ./layout { DigitBits, RecordSize }
import ./scatter { Method, RecordCount }

// Times are whole numbers, so that a saved profile reads back exactly and every machine compares
// its predictions alike.
pub type Nanoseconds = Int where it >= 0

// A measured time multiplied by a number of records may not fit in an Int.
pub type Prediction = i128 where 0 <= it <= 1 << 96

// How long one kind of pass took, at each of the profile's `record_counts`.
pub data Timing { bits: DigitBits, method: Method, nanoseconds: List<Nanoseconds> }

pub data Profile {
  record_size: RecordSize,
  available_memory: Size,
  record_counts: List<RecordCount>,  // The first is 0, which times a pass's fixed cost.
  timings: List<Timing>,
}
  where rises_from_zero(record_counts), "record_counts must rise from 0",
    timings.all(timing => timing.nanoseconds.size == record_counts.size),
    "each timing needs one time for each record count",
    timings.any(timing => timing.bits == 1), "a pass of one bit must be among the timings"

pub Profile is Json { is_saved = true }

fn rises_from_zero(counts: [RecordCount]) -> Bool {
  counts.size >= 2 and counts[0] == 0 and every i in 1..counts.size { counts[i - 1] < counts[i] }
}

pub fn Profile.encode(self) -> Text { json.pretty(json.encode(self)) + "\n" }

pub fn decode(saved: [u8]) -> Profile { json.decode_strict<Profile>(saved) }

// Predicts one pass over this many records, on the straight line between the measurements on
// either side. Beyond the last, each record is taken to cost what it did there.
pub fn Profile.predict(self, timing: Timing, records: RecordCount) -> Prediction {
  require timing.nanoseconds.size == @record_counts.size

  times = timing.nanoseconds
  above = @record_counts.find_where(count => count > records) else {
    last = times.size - 1
    return i128(times[last]) * records / @record_counts[last]
  }

  (low, high) = (@record_counts[above - 1], @record_counts[above])
  (i128(times[above - 1]) * (high - records) + i128(times[above]) * (records - low)) / (high - low)
}
