// Carries out a plan, and times each of its passes.
import ./layout { Digit, DigitBits, Layout }
import ./order { has_same_ties, is_in_order, is_stable_sort, scattered }
import ./paged { PageShape, Part, Records }
import ./plan { Job, Pass, Plan, bits_before, each_pass_follows_on, runs_upward }
import ./scatter { Method }
import ./survey { Survey }
import ./waves { Cores, Sharing, Workspace }

pub type Effect = moved | already_in_order

pub data Outcome { time: Duration, effect: Effect }

// Returns an outcome for each of the plan's passes. `keys` is the survey of the records.
pub fn sort(
  edit records: Records,
  keys: Survey,
  layout: Layout,
  plan: Plan,
  sharing: Sharing,
) -> List<Outcome> uses Clock {
  proved require keys.layout == layout and records.shape.record_size == layout.record_size
  proved require keys.records == records.all()
  proved require runs_upward(plan.passes, layout.key_bits)

  // Whatever the plan and the cores, the records end up in the one stable order of their keys.
  claim is_stable_sort(layout, records.all(), (old records).all())
  claim records.shape == old records.shape

  spec input = records.all()
  proof each_pass_follows_on(plan.passes, layout.key_bits)
  needed = plan.passes.filter(pass => not keys.can_skip(pass.first_bit, pass.choice.bits))
  room = room_for(needed, records.shape, records.count, sharing)
  var workspace = Workspace.new(records.shape, room.spare_pages, room.staging_size)
  var outcomes = List<Outcome>()
  for index, pass in plan.passes {
    invariant records.shape == old records.shape
    invariant is_in_order(
      layout,
      records.all(),
      if keys.is_sorted { layout.key_bits } else { bits_before(plan.passes, index) },
    )
    invariant has_same_ties(layout, records.all(), input)

    (first_bit, bits) = (pass.first_bit, pass.choice.bits)
    if keys.can_skip(first_bit, bits) {
      proof if not keys.is_sorted {
        order.fixed_digit_extends_order(layout, records.all(), input, first_bit, bits)
      }

      outcomes.push(Outcome { time: 0s, effect: :already_in_order })
      continue
    }

    digit = layout.digit(first_bit, bits)
    proof order.pass_extends_order(layout, records.all(), digit, first_bit)
    start = Clock.monotonic()
    run_pass(edit records, edit workspace, digit, pass.choice.method, sharing)
    outcomes.push(Outcome { time: Clock.monotonic() - start, effect: :moved })
  }

  outcomes
}

fn run_pass(
  edit records: Records,
  edit workspace: Workspace,
  digit: Digit,
  method: Method,
  sharing: Sharing,
) {
  require workspace.shape == records.shape
  claim records.shape == old records.shape and workspace.shape == records.shape

  // It keeps every record, and the order of those with equal digits.
  claim records.all() == scattered((old records).all(), digit)

  spec input = records.all()
  spec var done = 0
  shape = records.shape
  all_waves = sharing.waves(shape, records.count, digit.bits)
  var parts = List<Part>()
  for index, wave in all_waves {
    invariant records.shape == shape and workspace.shape == shape and records.count == input.size
    invariant done == if index == 0 { 0 } else { all_waves[index - 1].end() }
    invariant 0 <= done <= input.size and records.all()[done..] == input[done..]
    invariant waves.are_scattered(shape, parts, input[..done], digit)

    prove wave.bounds[0] == done and done <= wave.end()
    prove records.all()[done..wave.end()] == input[done..wave.end()]
    next = workspace.scatter(waves.count(records, wave, digit), digit, method)
    proof waves.scattered_parts_join(
      shape,
      parts,
      next,
      input[..done],
      input[done..wave.end()],
      digit,
    )
    prove input[..done] + input[done..wave.end()] == input[..wave.end()]
    parts.append(next)
    records.release_before(wave.end(), edit workspace.spare)
    spec done = wave.end()
  }

  emptied = replace(edit records, Records.of_parts(shape, parts))
  proof waves.parts_need_no_merging(records, input, digit)
  workspace.spare.append(emptied.into_pages())
}

// What the passes need, besides the pages that the records start in.
data Room { spare_pages: Size, staging_size: Size, total_size: Int }

fn room_for(passes: [Pass], shape: PageShape, records: Size, sharing: Sharing) -> Room {
  var wave_pages = 0, parts = 0, staging_size = 0, widest: DigitBits = 1, table_size = 0
  for pass in passes {
    choice = pass.choice
    all_waves = sharing.waves(shape, records, choice.bits)
    part_count = all_waves.sum(wave => wave.parts())
    for_each_core = waves.staging_for_each_core(shape.record_size, choice.bits, choice.method)
    wave_pages = max(wave_pages, shape.pages_for(all_waves[0].records()))
    parts = max(parts, part_count)
    staging_size = max(staging_size, all_waves[0].parts() * for_each_core)
    widest = max(widest, choice.bits)
    table_size = max(table_size, part_count * scatter.cursors_size(choice.bits))
  }

  // A wave's pages come back after it, apart from one in each part that's only partly read.
  spare_pages = min(wave_pages + parts, shape.pages_for(records))

  // A pass reads the tables of the one before it while it makes its own.
  bookkeeping = 2 * table_size + sharing.cores * waves.core_memory(widest)
  Room {
    spare_pages,
    staging_size,
    total_size: spare_pages * shape.footprint() + staging_size + bookkeeping,
  }
}

// Of `plan.program_memory`, this much isn't there for cores to use.
const fixed_memory = 4 << 20

// A plan's memory is counted for one core and two copies of the file. More cores join in as far as
// they fit in what that leaves over.
pub fn sharing_for(job: Job, plan: Plan, available_cores: Cores) -> Sharing {
  shape = paged.shape_for(job.layout.record_size)
  budget = plan.memory(job) - fixed_memory - shape.pages_for(job.records) * shape.footprint()
  for cores in reverse 2..=available_cores {
    sharing = Sharing { cores }
    if room_for(plan.passes, shape, job.records, sharing).total_size <= budget { return sharing }
  }

  Sharing { cores: 1 }
}
