// Chooses how to divide a key's bits among passes.
import ./batches { Batches, max_batches }
import ./layout { DigitBits, KeyBits, Layout, RecordSize, max_key_bits }
import ./profile { Prediction, Profile, Timing, max_prediction }
import ./scatter { Method, RecordCount }

// Room for the program itself, and for rounding its large buffers up to whole huge pages.
pub const program_memory = 12 << 20

pub data Job { layout: Layout, records: RecordCount, memory: Size }

// A kind of pass that the profile has timed, with its predicted time for all of a job's batches.
pub data Choice { bits: DigitBits, method: Method, cost: Prediction }

pub data Pass { first_bit: Size, choice: Choice }

// Each batch has these passes, in this order, from the key's lowest bits to its highest.
pub data Plan { batches: Batches, passes: List<Pass>, cost: i128 }

// A sort holds a batch twice at most. Its passes take turns with one scratch space, so a plan
// fits exactly when each of its passes does. More cores run only in what this leaves unused.
pub fn memory_needed(record_size: RecordSize, records: RecordCount, scratch_size: Size) -> Int {
  program_memory + 2 * records * record_size + scratch_size
}

fn Choice.scratch_size(self, record_size: RecordSize) -> Size {
  scatter.scratch_size(record_size, @bits, @method)
}

pub fn Choice.memory(self, job: Job, batches: Batches) -> Int {
  spec block_records = if @method is :staged(records) { Int(records) } else { 0 }

  // 12 MiB, the largest batch twice, and for each bucket a cursor of 4 bytes and any staging block.
  claim result
    == (12 << 20)
      + 2 * batches.largest * job.layout.record_size
      + (4 + block_records * job.layout.record_size) * (1 << @bits)

  record_size = job.layout.record_size
  memory_needed(record_size, batches.largest, @scratch_size(record_size))
}

pub fn Plan.scratch_size(self, record_size: RecordSize) -> Size {
  claim every pass in @passes { pass.choice.scratch_size(record_size) <= result }
  claim result == 0 or any pass in @passes { pass.choice.scratch_size(record_size) == result }

  var largest: Size = 0
  for pass in @passes {
    largest = max(largest, pass.choice.scratch_size(record_size))
  }

  largest
}

pub fn Plan.memory(self, job: Job) -> Int {
  memory_needed(job.layout.record_size, @batches.largest, @scratch_size(job.layout.record_size))
}

pub fn choices_for(profile: Profile, batches: Batches) -> List<Choice> {
  // No measured pass is left out of the running.
  claim result.size == profile.timings.size
  claim every i, timing in profile.timings {
    result[i].bits == timing.bits
      and result[i].method == timing.method
      and result[i].cost == predict_all(profile, timing, batches)
  }

  profile.timings.map(timing => Choice {
    bits: timing.bits,
    method: timing.method,
    cost: predict_all(profile, timing, batches),
  })
}

fn predict_all(profile: Profile, timing: Timing, batches: Batches) -> Prediction {
  require timing.nanoseconds.size == profile.record_counts.size
  claim result
    == range_list(0, batches.count).sum(batch => profile.predict(timing, batches.records_in(batch)))

  earlier = batches.count - 1
  proof full_batches_cost_alike(profile, timing, batches, earlier)
  profile.predict(timing, batches.largest) * earlier
    + profile.predict(timing, batches.records_in(earlier))
}

proof fn full_batches_cost_alike(profile: Profile, timing: Timing, batches: Batches, count: Size) {
  require timing.nanoseconds.size == profile.record_counts.size, count < batches.count
  claim range_list(0, count).sum(batch => profile.predict(timing, batches.records_in(batch)))
    == profile.predict(timing, batches.largest) * count

  if count == 0 { return }
  full_batches_cost_alike(profile, timing, batches, count - 1)
}

// Returns the quickest of the plans that fit with the fewest batches, or none if no plan fits.
pub fn choose(profile: Profile, job: Job) -> Plan? uses nothing {
  require profile.record_size == job.layout.record_size
  claim never panics
  claim terminates

  claim if result is some(plan) {
    // Each bit of the key is in exactly one pass, and no other bit is in any.
    every bit: Int {
      plan.passes.count(pass => pass.first_bit <= bit < pass.first_bit + pass.choice.bits)
        == if 0 <= bit < job.layout.key_bits { 1 } else { 0 }
    }
  }

  // Each pass takes up where the one before it stopped, from the lowest bit to the highest.
  claim if result is some(plan) { runs_upward(plan.passes, job.layout.key_bits) }

  // The batches are of the job's records: their total divided by the number of batches, rounded up.
  claim if result is some(plan) {
    plan.batches.records == job.records
      and plan.batches.largest == job.records.ceil_div(plan.batches.count)
  }

  // The plan fits, and is the quickest for its batches.
  claim if result is some(plan) {
    plan.memory(job) <= job.memory and choose_passes(profile, job, plan.batches) == plan
  }

  // If there's a plan with any number of batches up to 1,024, the job gets no more than that.
  claim every count in 1..=1024 {
    if choose_passes(profile, job, Batches.new(job.records, count)) is not none {
      result is some(plan) and plan.batches.count <= count
    }
  }

  for count in 1..max_batches + 1 {
    invariant every fewer in 1..count {
      choose_passes(profile, job, Batches.new(job.records, fewer)) is none
    }

    if choose_passes(profile, job, Batches.new(job.records, count)) is some(plan) {
      prove every bit: Int {
        plan.passes.count(pass => pass.first_bit <= bit < pass.first_bit + pass.choice.bits)
          == if 0 <= bit < job.layout.key_bits { 1 } else { 0 }
      } by {
        bit_is_covered_once(plan.passes, job.layout.key_bits, bit)
      }

      return plan
    }
  }

  none
}

// Of the plans with these batches that fit, returns the one with the lowest predicted time.
pub fn choose_passes(profile: Profile, job: Job, batches: Batches) -> Plan? uses nothing {
  require profile.record_size == job.layout.record_size

  spec choices = choices_for(profile, batches)

  claim never panics
  claim terminates

  claim if result is some(plan) {
    plan.batches == batches and runs_upward(plan.passes, job.layout.key_bits)
  }

  // The plan is made of passes that were measured, costs what they do together, and fits.
  claim if result is some(plan) {
    (every pass in plan.passes { choices.has(pass.choice) })
      and plan.cost == plan.passes.sum(pass => pass.choice.cost)
      and plan.memory(job) <= job.memory
  }

  // If any sequence of measured passes covers the key and fits, the plan costs no more than it.
  claim every rival: List<Choice> {
    if rival.sum(choice => choice.bits) == job.layout.key_bits and every choice in rival {
      choices.has(choice) and choice.memory(job, batches) <= job.memory
    } {
      result is some(plan) and plan.cost <= rival.sum(choice => choice.cost)
    }
  }

  fitting =
    choices_for(profile, batches).filter(choice => choice.memory(job, batches) <= job.memory)
  cheapest_plan(fitting, job.layout.key_bits, batches)
}

pub spec fn runs_upward(passes: [Pass], end: Int) -> Bool {
  last = passes.last() else return end == 0
  last.first_bit + last.choice.bits == end
    and runs_upward(passes[..passes.size - 1], last.first_bit)
}

// How many of the key's bits the first `count` passes cover.
pub spec fn bits_before(passes: [Pass], count: Int) -> Int {
  if passes.get(count - 1) is some(last) { last.first_bit + last.choice.bits } else { 0 }
}

pub proof fn each_pass_follows_on(passes: [Pass], end: Int) {
  require runs_upward(passes, end)
  claim bits_before(passes, passes.size) == end
  claim every index, pass in passes { pass.first_bit == bits_before(passes, index) }

  if passes.last() is some(last) {
    each_pass_follows_on(passes[..passes.size - 1], last.first_bit)
  }
}

proof fn bit_is_covered_once(passes: [Pass], end: Int, bit: Int) {
  require runs_upward(passes, end)
  claim passes.count(pass => pass.first_bit <= bit < pass.first_bit + pass.choice.bits)
    == if 0 <= bit < end { 1 } else { 0 }

  if passes.last() is some(last) {
    bit_is_covered_once(passes[..passes.size - 1], last.first_bit, bit)
  }
}

// Returns a number of MiB in which the job has a plan: the most batches, and a bit at a time.
pub fn enough_mebibytes(profile: Profile, job: Job) -> Int {
  require profile.record_size == job.layout.record_size

  // With that much memory or more, the same job isn't refused.
  claim every memory: Size {
    if memory >= result * 1024 * 1024 { choose(profile, Job { ..job, memory }) is not none }
  }

  batches = Batches.new(job.records, max_batches)
  narrowest = choices_for(profile, batches).first_where(choice => choice.bits == 1)
    else panic("every profile has a pass of one bit")
  spec bit_by_bit = one_bit_at_a_time(narrowest, job.layout.key_bits)
  prove bit_by_bit.sum(choice => choice.bits) == job.layout.key_bits
  narrowest.memory(job, batches).ceil_div(1 << 20)
}

spec fn one_bit_at_a_time(narrowest: Choice, bits: Int) -> [Choice] {
  require narrowest.bits == 1, bits >= 0
  claim result.size == bits and result.sum(choice => choice.bits) == bits
  claim every choice in result { choice == narrowest }

  if bits == 0 { [] } else { one_bit_at_a_time(narrowest, bits - 1) + [narrowest] }
}

// The cheapest way to cover some number of bits: its total cost, and the pass to start with.
data Best { cost: i128, first: Choice }

// A pass costs the same wherever it comes, so the rest of a cheapest plan is itself a cheapest plan
// for fewer bits.
fn cheapest_plan(choices: [Choice], key_bits: KeyBits, batches: Batches) -> Plan? {
  claim if result is some(plan) {
    plan.batches == batches
      and runs_upward(plan.passes, key_bits)
      and (every pass in plan.passes { choices.has(pass.choice) })
      and plan.cost == plan.passes.sum(pass => pass.choice.cost)
  }

  claim every rival: List<Choice> {
    if rival.sum(choice => choice.bits) == key_bits
        and every choice in rival { choices.has(choice) } {
      result is some(plan) and plan.cost <= rival.sum(choice => choice.cost)
    }
  }

  best = best_for_each_size(choices, key_bits)
  prove every rival: List<Choice> { no_cheaper(choices, best, rival) } by {
    beats_every_rival(choices, best, rival)
  }

  total = try best[key_bits]
  var passes = List<Pass>(), first_bit = 0
  while first_bit < key_bits {
    invariant 0 <= first_bit <= key_bits and runs_upward(passes, first_bit)
    invariant cost_to_cover(best, key_bits - first_bit) is some(left)
      and passes.sum(pass => pass.choice.cost) + left == total.cost

    rest = best[key_bits - first_bit] else panic("the rest of a plan was found before the plan")
    passes.push(Pass { first_bit, choice: rest.first })
    first_bit += rest.first.bits
  }

  Plan { batches, passes, cost: total.cost }
}

fn best_for_each_size(choices: [Choice], key_bits: KeyBits) -> List<Best?> {
  claim result.size == key_bits + 1
  claim every bits in 1..result.size { is_best(choices, result[..bits], result[bits]) }

  var best: List<Best?> = [none]
  while best.size <= key_bits { best.push(best_for_one_more_bit(choices, best)) }

  best
}

// `best[n]` is known for each n below `best.size`. A tie goes to the earliest choice.
fn best_for_one_more_bit(choices: [Choice], best: [Best?]) -> Best? {
  proved require 1 <= best.size <= max_key_bits
  proved require every bits in 1..best.size { is_bounded(best[bits], bits) }
  claim is_best(choices, best, result) and is_bounded(result, best.size)

  var cheapest: Best? = none
  for choice in choices {
    rest_cost = cost_to_cover(best, best.size - choice.bits) else continue
    cost = choice.cost + rest_cost
    if cheapest is some(earlier) and earlier.cost <= cost { continue }
    cheapest = Best { cost, first: choice }
  }

  cheapest
}

fn cost_to_cover(best: [Best?], bits: Int) -> i128? {
  if bits < 0 { none } else if bits == 0 { 0 } else { best[bits]?.cost }
}

// Whether `found` can be reached from the smaller sizes, and no other first pass does better.
spec fn is_best(choices: [Choice], smaller: [Best?], found: Best?) -> Bool {
  is_reached = if found is some(best) {
    choices.has(best.first)
      and cost_to_cover(smaller, smaller.size - best.first.bits) is some(rest)
      and best.cost == best.first.cost + rest
  } else {
    true
  }

  is_reached and every choice in choices {
    if cost_to_cover(smaller, smaller.size - choice.bits) is some(rest) {
      found is some(best) and best.cost <= choice.cost + rest
    }
  }
}

// There's at most one pass for each bit, so adding up their predictions can't overflow.
spec fn is_bounded(found: Best?, bits: Int) -> Bool {
  if found is some(best) { 0 <= best.cost <= bits * max_prediction } else { true }
}

spec fn no_cheaper(choices: [Choice], best: [Best?], rival: [Choice]) -> Bool {
  bits = rival.sum(choice => choice.bits)
  if bits < best.size and every choice in rival { choices.has(choice) } {
    cost_to_cover(best, bits) is some(cost) and cost <= rival.sum(choice => choice.cost)
  } else {
    true
  }
}

proof fn beats_every_rival(choices: [Choice], best: [Best?], rival: [Choice]) {
  require every bits in 1..best.size { is_best(choices, best[..bits], best[bits]) }
  claim no_cheaper(choices, best, rival)

  if rival.size > 0 { beats_every_rival(choices, best, rival[..rival.size - 1]) }
}
