import random
import ./profile { Timing }

// Each row is a pass's bits, its method and its nanoseconds for each record.
fn profile_of(rows: [(DigitBits, Method, Int)]) -> Profile {
  timings = rows.map(((bits, method, time)) => Timing { bits, method, nanoseconds: [0, time] })
  Profile { record_size: 8, available_memory: 1 << 30, record_counts: [0, 1], timings }
}

// A job of ten records, with this much memory left for its scratch space.
fn job_of(key_bits: KeyBits, scratch_size: Int = 1 << 30) -> Job {
  layout = Layout { record_size: 8, key_offset: 0, key_bits, byte_order: :little }
  Job { layout, records: 10, memory: program_memory + 160 + scratch_size }
}

fn summary(plan: Plan?) -> Text {
  chosen = plan else return "none"
  passes = chosen.passes.map(pass => "{pass.first_bit}+{pass.choice.bits} {pass.choice.method}")
  "{passes.join(", ")} = {chosen.cost}"
}

test "the quickest pass for each bit isn't always part of the quickest plan" {
  profile = profile_of([(1, :direct, 10), (3, :direct, 12), (4, :direct, 13)])
  expect summary(choose(profile, job_of(6))) == "0+3 direct, 3+3 direct = 240"
  expect summary(choose(profile, job_of(8))) == "0+4 direct, 4+4 direct = 260"
  expect summary(choose(profile, job_of(1))) == "0+1 direct = 100"
}

test "less memory takes away the staging, then the fan-out, and then the single batch" {
  profile = profile_of([(1, :direct, 10), (2, :direct, 15), (2, :staged(4), 11)])
  expect summary(choose(profile, job_of(2, 144))) == "0+2 staged(4) = 110"
  expect summary(choose(profile, job_of(2, 143))) == "0+2 direct = 150"
  expect summary(choose(profile, job_of(2, 16))) == "0+2 direct = 150"
  expect summary(choose(profile, job_of(2, 15))) == "0+1 direct, 1+1 direct = 200"
  expect choose(profile, job_of(2, 8))?.batches.count == 1
  expect choose(profile, job_of(2, 7))?.batches.count == 2
  expect choose(profile, job_of(2, 8 - 144))?.batches.count == 10
  expect summary(choose(profile, job_of(2, 7 - 144))) == "none"
}

test "a tie goes to the pass that the profile lists first" {
  profile = profile_of([(2, :staged(2), 0), (2, :direct, 0), (1, :direct, 0)])
  expect summary(choose(profile, job_of(3))) == "0+2 staged(2), 2+1 direct = 0"
}

// Tries every sequence of passes, and works out their memory from the README's description.
fn lowest_cost(rows: [(DigitBits, Method, Int)], key_bits: Int, scratch_size: Int) -> Int? {
  if key_bits == 0 { return 0 }
  var costs = List<Int>()
  for (bits, method, time) in rows {
    block = if method is :staged(records) { 8 * records } else { 0 }
    if bits > key_bits or (4 + block) * (1 << bits) > scratch_size { continue }
    if lowest_cost(rows, key_bits - bits, scratch_size) is some(rest) {
      costs.push(10 * time + rest)
    }
  }

  costs.min()
}

test "the chosen plan costs what the best of all plans does" (seed: u32) {
  var rng = random.new(seed)
  var rows: List<(DigitBits, Method, Int)> = [(1, :staged(2), rng.below(20))]
  for bits in 2..=5 {
    rows.push((bits, :direct, rng.below(40)))
    rows.push((bits, :staged(4), rng.below(40)))
  }

  key_bits = 1 + rng.below(9)
  scratch_size = rng.below(4 << rng.below(10))
  plan = choose_passes(profile_of(rows), job_of(key_bits, scratch_size), Batches.new(10, 1))
  expect plan.map(chosen => Int(chosen.cost)) == lowest_cost(rows, key_bits, scratch_size)
}

test "the plan has the fewest batches that any plan fits, however slow that makes it" (seed: u32) {
  var rng = random.new(seed)
  var rows: List<(DigitBits, Method, Int)> = [(1, :staged(4), rng.below(400))]
  for bits in 2..=5 { rows.push((bits, :direct, rng.below(40))) }

  key_bits = 1 + rng.below(9)
  spare = rng.below(260) - 160
  fewest = List.filled_by(10, index => index + 1).filter_map(count => {
    (count, try lowest_cost(rows, key_bits, spare + 160 - 16 * ((10 + count - 1) / count)))
  })

  plan = choose(profile_of(rows), job_of(key_bits, spare))
  expect plan.map(chosen => (Int(chosen.batches.count), Int(chosen.cost))) == fewest.first()
}
