// Carries out a plan, and times each of its passes.
import ./layout { Layout }
import ./plan { Plan }
import ./scatter
import ./survey

pub type Effect = moved | already_in_order

pub data Outcome { time: Duration, effect: Effect }

// Returns an outcome for each of the plan's passes.
pub fn sort(edit records: List<u8>, layout: Layout, plan: Plan) -> List<Outcome> uses Clock {
  keys = survey.of(records, layout)
  var spare = resident_buffer(records.size)
  record_size = layout.record_size
  var staging = resident_buffer(plan.scratch_size(record_size))
  var outcomes = List<Outcome>()
  for pass in plan.passes {
    if keys.can_skip(pass.first_bit, pass.choice.bits) {
      outcomes.push(Outcome { time: 0s, effect: :already_in_order })
      continue
    }

    digit = layout.digit(pass.first_bit, pass.choice.bits)
    method = pass.choice.method
    start = Clock.monotonic()
    var cursors = List.filled(1 << digit.bits, u32(0))
    scatter.find_starts(records, edit cursors, record_size, digit)
    scatter.move_records(
      records,
      edit spare,
      edit cursors,
      edit staging,
      record_size,
      digit,
      method,
    )
    outcomes.push(Outcome { time: Clock.monotonic() - start, effect: :moved })
    swap(edit records, edit spare)
  }

  outcomes
}

// A list of zeros gets its pages only when they're first written, which would then be timed as part
// of a pass. Any other byte has them mapped now.
pub fn resident_buffer(size: Size) -> List<u8> { List.filled(size, u8(0xff)) }
