// Chooses how to divide a key's bits among passes.
import ./layout { DigitBits, KeyBits, Layout, RecordSize }
import ./profile { Prediction, Profile }
import ./scatter { Method, RecordCount }

// Room for the program itself, and for rounding its large buffers up to whole huge pages.
pub const program_memory = 12 << 20

pub data Job { layout: Layout, records: RecordCount, memory: Size }

// A kind of pass that the profile has timed, with its predicted time for one job.
pub data Choice { bits: DigitBits, method: Method, cost: Prediction }

pub data Pass { first_bit: Size, choice: Choice }

// The passes run in this order, from the key's lowest bits to its highest.
pub data Plan { passes: List<Pass>, cost: i128 }

// A sort holds the records twice. Its passes take turns with one scratch space, so a plan fits
// exactly when each of its passes does.
pub fn memory_needed(record_size: RecordSize, records: RecordCount, scratch_size: Size) -> Int {
  program_memory + 2 * records * record_size + scratch_size
}

pub fn Choice.memory(self, job: Job) -> Int {
  record_size = job.layout.record_size
  memory_needed(record_size, job.records, scatter.scratch_size(record_size, @bits, @method))
}

pub fn Plan.scratch_size(self, record_size: RecordSize) -> Size {
  var largest: Size = 0
  for pass in @passes {
    largest = max(largest, scatter.scratch_size(record_size, pass.choice.bits, pass.choice.method))
  }

  largest
}

pub fn Plan.memory(self, job: Job) -> Int {
  memory_needed(job.layout.record_size, job.records, @scratch_size(job.layout.record_size))
}

pub fn choices_for(profile: Profile, records: RecordCount) -> List<Choice> {
  profile.timings.map(timing => Choice {
    bits: timing.bits,
    method: timing.method,
    cost: profile.predict(timing, records),
  })
}

// Returns the plan with the lowest predicted time of those that fit, or none if no plan fits.
pub fn choose(profile: Profile, job: Job) -> Plan? uses nothing {
  require profile.record_size == job.layout.record_size

  fitting = choices_for(profile, job.records).filter(choice => choice.memory(job) <= job.memory)
  cheapest_plan(fitting, job.layout.key_bits)
}

// Returns an amount of memory in which the job has a plan: one that takes a bit at a time.
pub fn enough_memory(profile: Profile, job: Job) -> Int {
  narrowest = choices_for(profile, job.records).first_where(choice => choice.bits == 1)
    else panic("every profile has a pass of one bit")
  narrowest.memory(job)
}

// The cheapest way to cover some number of bits: its total cost, and the pass to start with.
data Best { cost: i128, first: Choice }

// A pass costs the same wherever it comes, so the rest of a cheapest plan is itself a cheapest plan
// for fewer bits.
fn cheapest_plan(choices: [Choice], key_bits: KeyBits) -> Plan? {
  var best: List<Best?> = [none]
  for _ in 1..=key_bits { best.push(best_for_one_more_bit(choices, best)) }

  total = try best[key_bits]
  var passes = List<Pass>(), first_bit = 0
  while first_bit < key_bits {
    rest = best[key_bits - first_bit] else panic("the rest of a plan was found before the plan")
    passes.push(Pass { first_bit, choice: rest.first })
    first_bit += rest.first.bits
  }

  Plan { passes, cost: total.cost }
}

// `best[n]` is known for each n below `best.size`. A tie goes to the earliest choice.
fn best_for_one_more_bit(choices: [Choice], best: [Best?]) -> Best? {
  var cheapest: Best? = none
  for choice in choices {
    rest_cost = cost_to_cover(best, best.size - choice.bits) else continue
    cost = choice.cost + rest_cost
    if cheapest is some(earlier) and earlier.cost <= cost { continue }
    cheapest = Best { cost, first: choice }
  }

  cheapest
}

fn cost_to_cover(best: [Best?], bits: Int) -> i128? {
  if bits < 0 { none } else if bits == 0 { 0 } else { best[bits]?.cost }
}
