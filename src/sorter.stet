// Carries out a plan, and times each of its passes.
import ./batches { BatchCount }
import ./layout { Digit, DigitBits, Layout }
import ./order { Record, has_same_ties, is_in_order, is_stable_sort, scattered }
import ./paged { PageShape, Part, Records, page_count, released_count }
import ./plan { Job, Pass, Plan, bits_before, each_pass_follows_on, runs_upward }
import ./scatter { Method }
import ./survey { Survey }
import ./waves { Cores, Sharing, Wave, Workspace, are_scattered, are_waves_of }

pub type Effect = moved | already_in_order

pub data Outcome { time: Duration, effect: Effect }

// A pass's outcome over two batches.
pub fn Outcome.plus(self, other: Outcome) -> Outcome {
  Outcome {
    time: @time + other.time,
    effect: if @effect is :moved { :moved } else { other.effect },
  }
}

// Returns an outcome for each of the plan's passes. `keys` is the survey of the records.
pub fn sort(
  edit records: Records,
  keys: Survey,
  layout: Layout,
  plan: Plan,
  sharing: Sharing,
) -> List<Outcome> uses Clock {
  proved require keys.layout == layout and records.shape.record_size == layout.record_size
  proved require keys.records == records.all(), records.parts.size == 1, records.is_whole()
  proved require runs_upward(plan.passes, layout.key_bits)

  // Whatever the plan and the cores, the records end up in the one stable order of their keys.
  claim is_stable_sort(layout, records.all(), (old records).all())
  claim records.shape == old records.shape

  spec input = records.all()
  proof each_pass_follows_on(plan.passes, layout.key_bits)
  needed = plan.passes.filter(pass => not keys.can_skip(pass.first_bit, pass.choice.bits))
  room = room_for(needed, records.shape, records.count, plan.batches.count, sharing)
  makers = paged.page_makers(plan.batches)
  var workspace = Workspace.new(records.shape, room.spare_pages, room.staging_size, makers)
  var outcomes = List<Outcome>()
  for index, pass in plan.passes {
    invariant records.shape == old records.shape and records.count == old records.count
    invariant records.is_whole() and records.parts.size <= max(room.parts, 1)
    invariant workspace.spare.size == room.spare_pages
    invariant is_in_order(
      layout,
      records.all(),
      if keys.is_sorted { layout.key_bits } else { bits_before(plan.passes, index) },
    )
    invariant has_same_ties(layout, records.all(), input)

    (first_bit, bits) = (pass.first_bit, pass.choice.bits)
    if keys.can_skip(first_bit, bits) {
      proof if not keys.is_sorted {
        order.fixed_digit_extends_order(layout, records.all(), input, first_bit, bits)
      }

      outcomes.push(Outcome { time: 0s, effect: :already_in_order })
      continue
    }

    digit = layout.digit(first_bit, bits)
    proof order.pass_extends_order(layout, records.all(), digit, first_bit)
    start = Clock.monotonic()
    all_waves = sharing.waves(records.shape, records.count, bits)
    prove needed.has(pass)
    prove room.suits(records.shape, records.count, all_waves)
    run_pass(edit records, edit workspace, all_waves, digit, pass.choice.method)
    outcomes.push(Outcome { time: Clock.monotonic() - start, effect: :moved })
  }

  outcomes
}

fn run_pass(
  edit records: Records,
  edit workspace: Workspace,
  all_waves: [Wave],
  digit: Digit,
  method: Method,
) {
  require workspace.shape == records.shape
  proved require are_waves_of(all_waves, records.shape, records.count), records.is_whole()
  proved require are_enough_pages(
    workspace.spare.size,
    records.shape,
    records.count,
    records.parts.size,
    all_waves[0],
  )

  // It keeps every record, and the order of those with equal digits.
  claim records.all() == scattered((old records).all(), digit)

  // It leaves as many pages as it found, both in use and spare, and the same staging space.
  claim records.is_whole() and workspace.spare.size == old workspace.spare.size
  claim workspace.staging.size == old workspace.staging.size
  claim records.shape == old records.shape
    and records.parts.size == all_waves.sum(wave => wave.parts())

  spec input = records.all()
  spec spare = workspace.spare.size
  spec var done: Size = 0
  var parts = List<Part>()
  for index, wave in all_waves {
    invariant done == if index == 0 { 0 } else { all_waves[index - 1].end() }
    invariant parts.size == all_waves[..index].sum(earlier => earlier.parts())
    invariant have_moved(records, parts, input, digit, done)
    invariant are_pages_accounted_for(records, parts, workspace, spare, done)

    prove records.shape.pages_for(wave.records()) <= records.shape.pages_for(all_waves[0].records())
    run_wave(
      edit records,
      edit parts,
      edit workspace,
      wave,
      digit,
      method,
      proof_only(input),
      proof_only(spare),
    )
    spec done = wave.end()
  }

  emptied = replace(edit records, Records.of_parts(workspace.shape, parts))
  proof waves.parts_need_no_merging(records, input, digit)
  workspace.spare.append(emptied.into_pages())
}

// `input` and `spare` are the records and the number of spare pages that the pass began with.
fn run_wave(
  edit records: Records,
  edit parts: List<Part>,
  edit workspace: Workspace,
  wave: Wave,
  digit: Digit,
  method: Method,
  input: ProofOnly<List<Record>>,
  spare: ProofOnly<Size>,
) {
  proved require wave.end() <= records.count, wave.starts_on_pages(records.shape)
  proved require are_enough_pages(spare, records.shape, records.count, records.parts.size, wave)
  proved require have_moved(records, parts, input, digit, wave.bounds[0])
  proved require are_pages_accounted_for(records, parts, workspace, spare, wave.bounds[0])
  claim have_moved(records, parts, input, digit, wave.end())
  claim are_pages_accounted_for(records, parts, workspace, spare, wave.end())
  claim records.shape == old records.shape and records.parts.size == old records.parts.size
  claim parts.size == old parts.size + wave.parts()
    and workspace.staging.size == old workspace.staging.size

  // A pass never runs out of spare pages.
  claim before Workspace.scatter(space, counted, _, _) {
    waves.pages_needed(space.shape, counted) <= space.spare.size
  }

  spec (first, end) = (wave.bounds[0], wave.end())
  proof paged.pages_add_up(records.shape, first, end)
  next = workspace.scatter(waves.count(records, wave, digit), digit, method)
  proof waves.scattered_parts_join(
    records.shape,
    parts,
    next,
    input[..first],
    input[first..end],
    digit,
  )
  parts.append(next)
  records.release_before(wave.end(), edit workspace.spare)
}

// Whether the first `done` of the input's records are in `parts`, and the rest can still be read.
spec fn have_moved(
  records: Records,
  parts: [Part],
  input: [Record],
  digit: Digit,
  done: Size,
) -> Bool {
  done <= input.size
    and records.count == input.size
    and records.all()[done..] == input[done..]
    and are_scattered(records.shape, parts, input[..done], digit)
}

// Whether each page is in `records`, in `parts` or spare, and those that were read have come back.
spec fn are_pages_accounted_for(
  records: Records,
  parts: [Part],
  workspace: Workspace,
  spare: Int,
  done: Size,
) -> Bool {
  (shape, released) = (records.shape, released_count(records.parts))
  workspace.shape == shape
    and page_count(records.parts) == shape.pages_for(records.count)
    and page_count(parts) == shape.pages_for(done)
    and released_count(parts) == 0
    and workspace.spare.size == spare + released - page_count(parts)
    and released >= max(page_count(parts) - records.parts.size, 0)
}

// Whether there are spare pages for this wave, and for one that each of the source's parts holds
// back, or else for all of the records.
spec fn are_enough_pages(
  spare: Int,
  shape: PageShape,
  records: Size,
  parts: Int,
  wave: Wave,
) -> Bool {
  spare >= min(shape.pages_for(wave.records()) + parts, shape.pages_for(records))
}

// What the passes need, besides the pages that the records start in. None leaves more than `parts`.
data Room { spare_pages: Size, parts: Size, staging_size: Size, total_size: Int }

spec fn Room.suits(self, shape: PageShape, records: Size, all_waves: [Wave]) -> Bool {
  all_waves.size > 0
    and all_waves.sum(wave => wave.parts()) <= @parts
    and are_enough_pages(@spare_pages, shape, records, @parts, all_waves[0])
}

// A run is a slice, in a list that may have room for twice as many.
const run_size = 32

// The allocator is slow to reuse the tables that a pass frees, so the process grows with each pass
// until it levels off, a few MiB higher.
fn allocator_growth(passes: Size) -> Size { min(passes, 96) * (64 << 10) }

fn room_for(
  passes: [Pass],
  shape: PageShape,
  records: Size,
  batches: BatchCount,
  sharing: Sharing,
) -> Room {
  claim passes.is_empty() or result.parts > 0
  claim every pass in passes {
    if sharing.waves(shape, records, pass.choice.bits) returns all_waves {
      result.suits(shape, records, all_waves)
    }
  }

  var wave_pages = 0, parts = 0, staging_size = 0, widest: DigitBits = 1, table_size = 0
  var extra_runs = 0
  for index, pass in passes {
    invariant every earlier in passes[..index] {
      if sharing.waves(shape, records, earlier.choice.bits) returns its_waves {
        its_waves.sum(wave => wave.parts()) <= parts
          and shape.pages_for(its_waves[0].records()) <= wave_pages
      }
    }

    choice = pass.choice
    all_waves = sharing.waves(shape, records, choice.bits)
    part_count = all_waves.sum(wave => wave.parts())
    for_each_core = waves.staging_for_each_core(shape.record_size, choice.bits, choice.method)
    wave_pages = max(wave_pages, shape.pages_for(all_waves[0].records()))
    parts = max(parts, part_count)
    staging_size = max(staging_size, all_waves[0].parts() * for_each_core)
    widest = max(widest, choice.bits)
    table_size = max(table_size, part_count * scatter.cursors_size(choice.bits))

    // `core_memory` allows for a run from each bucket. But if most records are in one bucket, a
    // single wave of the next pass reads all of the others, from every part.
    extra_runs = max(extra_runs, (part_count - all_waves[0].parts()) << choice.bits)
  }

  // A wave's pages come back after it, apart from one in each part that's only partly read.
  spare_pages = min(wave_pages + parts, shape.pages_for(records))

  // A pass reads the tables of the one before it while it makes its own.
  tables = 2 * table_size + min(extra_runs, records) * run_size
  bookkeeping = tables + sharing.cores * waves.core_memory(widest)

  // Over many batches, each core may at some time make the others' tables too, and keep that
  // memory.
  all_tables = tables + sharing.cores * waves.bucket_memory(widest)
  kept = if batches == 1 { 0 } else { (sharing.cores - 1) * all_tables }
  waste = paged.huge_page_waste(records * shape.record_size, sharing.cores)
    + allocator_growth(passes.size * batches)
    + kept
  Room {
    spare_pages,
    parts,
    staging_size,
    total_size: spare_pages * shape.footprint() + staging_size + bookkeeping + waste,
  }
}

// Of `plan.program_memory`, this much isn't there for cores to use.
const fixed_memory = 4 << 20

// A plan's memory is counted for one core and two copies of a batch. More cores join in as far as
// they fit in what that leaves over.
pub fn sharing_for(job: Job, plan: Plan, available_cores: Cores) -> Sharing {
  claim result.cores <= available_cores
  claim result.cores == 1 or memory_used(job, plan, result) <= plan.memory(job)

  for cores in reverse 2..=available_cores {
    sharing = Sharing { cores }
    if memory_used(job, plan, sharing) <= plan.memory(job) { return sharing }
  }

  Sharing { cores: 1 }
}

// The allowances in this were found by measuring, and test/memory.py holds the process to them.
fn memory_used(job: Job, plan: Plan, sharing: Sharing) -> Int {
  shape = paged.shape_for(job.layout.record_size)
  room = room_for(plan.passes, shape, plan.batches.largest, plan.batches.count, sharing)
  fixed_memory + shape.pages_for(plan.batches.largest) * shape.footprint() + room.total_size
}
