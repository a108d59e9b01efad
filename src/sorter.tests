import random
import ./batches { Batches }
import ./plain
import ./plan { Choice }
import ./samples { paged_records, random_layout, random_records }

const methods: List<Method> = [:direct, :staged(2), :staged(4), :staged(16)]

// A sort goes by the records that it's given, and not by the plan's batches.
fn plan_of(take passes: List<Pass>) -> Plan { Plan { batches: Batches.new(0, 1), passes, cost: 0 } }

// Any way to divide the key, and not only one that a profile would favor.
fn random_plan(edit rng: random.Rng, key_bits: Int) -> Plan {
  var passes = List<Pass>(), first_bit = 0
  while first_bit < key_bits {
    bits = 1 + rng.below(min(key_bits - first_bit, 1 + rng.below(16)))
    method = methods[rng.below(methods.size)]
    passes.push(Pass { first_bit, choice: Choice { bits, method, cost: 0 } })
    first_bit += bits
  }

  plan_of(passes)
}

// Pages and parts are tiny, so that a few records take several waves.
fn sort_in_pages(
  edit rng: random.Rng,
  edit bytes: List<u8>,
  layout: Layout,
  plan: Plan,
) -> List<Outcome> {
  odd_factor = if layout.record_size.is_power_of_two() { 1 } else { 1 + 2 * rng.below(2) }
  shape = PageShape.new(layout.record_size, odd_factor << rng.below(5))
  var records = paged_records(shape, bytes)
  sharing = Sharing { cores: 1 + rng.below(4), least_part_pages: 1 + rng.below(3) }
  outcomes = sort(edit records, survey.of(bytes, layout), layout, plan, sharing)
  bytes = concat(records.runs(0, records.count))
  outcomes
}

test "every plan gives the order of a plain stable sort" (seed: u32) {
  var rng = random.new(seed)
  layout = random_layout(edit rng)
  input = random_records(edit rng, layout)
  expected = plain.sorted_by_bits(layout, input, 0, layout.key_bits)
  for _ in 0..2 {
    plan = random_plan(edit rng, layout.key_bits)
    var records = copy input
    expect sort_in_pages(edit rng, edit records, layout, plan).size == plan.passes.size
    expect records == expected
  }
}

test "text sorts as a big-endian key" (seed: u32) {
  var rng = random.new(seed)
  layout = Layout { record_size: 4, key_offset: 1, key_bits: 24, byte_order: :big }
  var records = copy "1pig2cow3cat4pig5cow".bytes
  plan = random_plan(edit rng, 24)
  _ = sort_in_pages(edit rng, edit records, layout, plan)
  expect records == "3cat2cow5cow1pig4pig".bytes
}

test "a pass that moves nothing doesn't disturb the passes around it" (seed: u32) {
  var rng = random.new(seed)
  layout = Layout { record_size: 4, key_offset: 1, key_bits: 24, byte_order: :big }
  choice = Choice { bits: 8, method: :direct, cost: 0 }
  plan = plan_of([0, 8, 16].map(first_bit => Pass { first_bit, choice }))
  var records = copy "1pit2bin3pin4big".bytes
  outcomes = sort_in_pages(edit rng, edit records, layout, plan)
  expect outcomes.map(outcome => outcome.effect) == [:moved, :already_in_order, :moved]
  expect records == "4big2bin3pin1pit".bytes
}

test "a pass's time is its sum over the batches" {
  expect Outcome { time: 2ms, effect: :moved }.plus(Outcome { time: 3ms, effect: :moved })
    == Outcome { time: 5ms, effect: :moved }
}

fn cores_for(records: Size, bits: DigitBits, method: Method) -> Cores {
  layout = Layout { record_size: 8, key_offset: 0, key_bits: bits, byte_order: :little }
  pass = Pass { first_bit: 0, choice: Choice { bits, method, cost: 0 } }
  plan = Plan { batches: Batches.new(records, 1), passes: [pass], cost: 0 }
  sharing_for(Job { layout, records, memory: 1 << 40 }, plan, 4).cores
}

test "cores join in only as far as they fit in the plan's memory" {
  expect cores_for(1 << 17, 11, :direct) == 4
  expect cores_for(1 << 17, 16, :staged(128)) == 1
  expect cores_for(1 << 26, 16, :staged(128)) == 4
}

test "each core is charged for a huge page, once the file is large enough to use them" {
  expect cores_for((32 << 17) - 1, 12, :direct) == 4
  expect cores_for(32 << 17, 12, :direct) == 3
  expect cores_for(48 << 17, 12, :direct) == 4
}
