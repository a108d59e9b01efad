// What was measured on one machine, and the times that it predicts.
import json { Json }
import ./layout { DigitBits, RecordSize }
import ./scatter { Method, RecordCount }

// Times are whole numbers, so that a saved profile reads back exactly and every machine compares
// its predictions alike.
pub type Nanoseconds = Int where it >= 0

// A measured time multiplied by a number of records may not fit in an Int.
pub const max_prediction: i128 = 1 << 96
pub type Prediction = i128 where 0 <= it <= max_prediction

// How long one kind of pass took, at each of the profile's `record_counts`.
pub data Timing { bits: DigitBits, method: Method, nanoseconds: List<Nanoseconds> }

pub data Profile {
  record_size: RecordSize,
  available_memory: Size,
  record_counts: List<RecordCount>,  // The first is 0, which times a pass's fixed cost.
  timings: List<Timing>,
}
  where rises_from_zero(record_counts), "record_counts must rise from 0",
    timings.all(timing => timing.nanoseconds.size == record_counts.size),
    "each timing needs one time for each record count",
    timings.any(timing => timing.bits == 1), "a pass of one bit must be among the timings"

pub Profile is Json { is_saved = true }

// A profile is read whole, and has to stay within `plan.program_memory`. A measured one is at most
// a few tens of KiB.
pub const max_saved_size = 256 << 10

fn rises_from_zero(counts: [RecordCount]) -> Bool {
  counts.size >= 2 and counts[0] == 0 and every i in 1..counts.size { counts[i - 1] < counts[i] }
}

pub fn Profile.encode(self) -> Text {
  claim json.means(result, self)

  json.pretty(json.encode(self)) + "\n"
}

pub fn decode(saved: [u8]) -> Profile { json.decode<Profile>(saved) }

// Planning is a pure function of a profile and a job, so this is all that's needed for a saved
// profile to give the same plan as the one that was measured.
pub proof fn reads_back_unchanged(profile: Profile) { claim decode(profile.encode()) == profile }

// Predicts one pass over this many records, on the straight line between the measurements on
// either side. Beyond the last, each record is taken to cost what it did there.
pub fn Profile.predict(self, timing: Timing, records: RecordCount) -> Prediction {
  require timing.nanoseconds.size == @record_counts.size

  // At a size that was measured, the prediction is the measurement.
  claim every i, count in @record_counts {
    if count == records { result == timing.nanoseconds[i] }
  }

  // Between two sizes, it's between their measurements.
  claim every i in 1..@record_counts.size {
    if @record_counts[i - 1] <= records < @record_counts[i] {
      (before, after) = (timing.nanoseconds[i - 1], timing.nanoseconds[i])
      min(before, after) <= result <= max(before, after)
    }
  }

  times = timing.nanoseconds
  above = @record_counts.find_where(count => count > records) else {
    last = times.size - 1
    return i128(times[last]) * records / @record_counts[last]
  }

  (low, high) = (@record_counts[above - 1], @record_counts[above])
  (i128(times[above - 1]) * (high - records) + i128(times[above]) * (records - low)) / (high - low)
}
