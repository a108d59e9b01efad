// The commands: they read and save files, and print what the other modules work out.
import cli
import cores
import file_changes
import file_details
import io
import system { Stat }
import unix { Machine }
import ./batch_file { BatchFile, Reader }
import ./interruption { defer_signals }
import ./layout { Layout, RecordSize }
import ./measure
import ./merge { Merge }
import ./options { Command, JobOptions, Measure, Show }
import ./order { Record, has_same_ties, is_stable_sort, joined }
import ./paged
import ./plan { Job, Plan }
import ./profile { Profile }
import ./record_file
import ./report { size_text }
import ./scatter { RecordCount, max_records }
import ./sorter { Outcome }
import ./waves { Sharing }

const default_measured_size = 64 << 20

// Each case holds the message for the user.
type Failure = too_little_memory(Text) | bad_input(Text) | write_failed(Text)

// Files are only written by the calls that replace them whole, apart from the batches' own.
claim never uses files except [
  files.read,
  io.save,
  io.save_with,
  file_changes.save_by_writer,
  file_changes.Writer.add,
  file_changes.Writer.sync,
  batch_file.create,
  BatchFile.add,
  Reader.new,
]

fn main() -> u8 {
  command = cli.read<Command>("scatter") catch e { return cli.report(e) }
  run(command) catch failure {
    (exit_code, message) = match failure {
      :too_little_memory(message) => (u8(1), message)
      :bad_input(message) => (u8(2), message)
      :write_failed(message) => (u8(3), message)
    }

    return io.report(exit_code, "scatter: {system.unquoted_line(message)}")
  }

  0
}

fn run(command: Command) {
  text = match command {
    :measure(file, options) => run_measure(file.path(), options)
    :show(file, options) => run_show(file.path(), options)
    :plan(file, input, options) => run_plan(file.path(), input.path(), options)
    :sort(file, input, output, options) => {
      run_sort(file.path(), input.path(), output.path(), options)
    }
  }

  io.with_stdout(add => add(text)) catch e { fail Failure.write_failed("{e}") }
}

fn run_measure(path: Path, options: Measure) -> Text {
  records = records_in_size(options.size?.bytes else default_measured_size, options.record)
  available = available_memory()
  if_replaceable(path, () => check_can_save(path))
  measured = measure.measure(options.record, records, available, cores.count(), round => {
    io.print_error("measuring, round {round} of {measure.rounds}")
  }) catch e {
    amounts = "{size_text(e.needed)}, and {size_text(available)} is available"
    fail Failure.too_little_memory("measuring needs {amounts}. Try a smaller --size")
  }

  if_replaceable(path, () => {
    defer_signals(() => save_profile(path, measured)) catch io.Error(e) {
      fail Failure.write_failed("{e}")
    }
  })

  report.speeds(measured, records)
}

fn run_show(path: Path, options: Show) -> Text {
  saved = read_profile(path)
  records = match options.size {
    some(size) => records_in_size(size.bytes, saved.record_size)
    none => saved.record_counts[saved.record_counts.size - 1]
  }

  report.speeds(saved, records)
}

fn run_plan(profile_path: Path, input: Path, options: JobOptions) -> Text {
  (_, stat) = open_input(input)
  (job, chosen) = plan_job(read_profile(profile_path), stat.size, options)
  report.plan_text(job, chosen)
}

// The output may be the input, since a save replaces a file whole or not at all.
fn run_sort(profile_path: Path, input: Path, output: Path, options: JobOptions) -> Text {
  // It only saves a whole file's records, in the stable order of the key that the options name.
  claim before record_file.save(_, sorted, _) {
    any record_file.read(_, batches, _, layout) returned loaded {
      batches.count == 1
        and is_layout_of(layout, options)
        and is_stable_sort(layout, sorted.all(), loaded.0.all())
    }
  }

  // The same goes for what it merges, so long as the batches read back as they were written.
  claim every Merge.save(merging, _, _) returned _ {
    is_layout_of(merging.reader.source.layout, options) and merging.has_sorted(records_read())
  }

  // It doesn't report success unless they've been saved.
  claim if succeeds {
    record_file.save(path: output) returned _ or Merge.save(path: output) returned _
  }

  (file, stat) = open_input(input)
  (job, chosen) = plan_job(read_profile(profile_path), stat.size, options)
  if would_replace(output, profile_path) {
    fail Failure.bad_input("the output would replace the profile")
  }

  as_read = if would_replace(output, input) { some(stat) } else { none }
  check_can_save(output)

  sharing = sorter.sharing_for(job, chosen, cores.count())
  paged.set_up_memory(chosen.batches.largest * options.record, sharing.cores)
  if chosen.batches.count > 1 {
    var stored = {
      beside = place_for_batches(output, options.temp)
      defer_signals(() => batch_file.create(beside, chosen.batches, job.layout))
    } catch e {
      fail Failure.write_failed("{e}")
    }

    totals = sort_batches(file, stat, edit stored, chosen, sharing)
    merging_time = merge_batches(stored, output, as_read)
    return report.comparison(job, chosen, totals) + report.merging_text(merging_time)
  }

  var (records, keys) = record_file.read(file, chosen.batches, 0, job.layout) catch e {
    fail Failure.bad_input("{e}")
  }

  outcomes = sorter.sort(edit records, keys, job.layout, chosen, sharing)
  defer_signals(() => record_file.save(output, records, as_read)) catch e {
    fail Failure.write_failed("{e}")
  }

  report.comparison(job, chosen, outcomes)
}

// Returns a name in the folder that the batches go in. No file is given that name.
fn place_for_batches(output: Path, temp: cli.File?) -> Path {
  if temp is some(folder) { return "{folder.path()}/scatter.batches" }
  if is_null_device(output) { "scatter.batches" } else { file_details.resolve_link(output) }
}

// Returns each pass's outcome over all of the batches. `stat` is how the input stood at first.
fn sort_batches(
  input: io.File,
  stat: Stat,
  edit stored: BatchFile,
  chosen: Plan,
  sharing: Sharing,
) -> List<Outcome> {
  proved require plan.runs_upward(chosen.passes, stored.layout.key_bits), stored.added.size == 0
  claim stored.layout == old stored.layout
  claim if succeeds {
    stored.added.size == stored.batches.count
      and has_same_ties(stored.layout, joined(stored.added), records_read())
  }

  // It reads each batch once, in the file's order.
  claim before record_file.read(_, _, batch, _) { batch == record_file.read.calls.size }

  var totals = List.filled(chosen.passes.size, Outcome { time: 0s, effect: :already_in_order })
  for batch in 0..stored.batches.count {
    invariant stored.layout == old stored.layout and stored.batches == old stored.batches
    invariant stored.added.size == batch and record_file.read.calls.size == batch
    invariant has_same_ties(stored.layout, joined(stored.added), records_read())

    var (records, keys) = {
      loaded = record_file.read(input, stored.batches, batch, stored.layout)
      if input.stat() != stat { fail input.error(:changed) }
      loaded
    } catch e {
      fail Failure.bad_input("{e}")
    }

    outcomes = sorter.sort(edit records, keys, stored.layout, chosen, sharing)
    for pass, outcome in outcomes { totals[pass] = totals[pass].plus(outcome) }
    stored.add(records) catch e { fail Failure.write_failed("{e}") }
  }

  totals
}

spec fn records_read() -> [Record] {
  record_file.read.calls.flat_map(call => if call.result is some(loaded) {
    loaded.0.all()
  } else {
    []
  })
}

// Returns how long it took.
fn merge_batches(take stored: BatchFile, output: Path, as_read: Stat?) -> Duration {
  proved require stored.added.size == stored.batches.count

  start = Clock.monotonic()
  {
    memory = stored.reading_memory()
    var merging = Merge.new(Reader.new(stored, memory))
    defer_signals(() => merging.save(output, as_read))
  } catch e {
    fail Failure.write_failed("{e}")
  }

  Clock.monotonic() - start
}

// Nothing about the machine as it is now comes in here, so a profile always gives the same plan.
fn plan_job(saved: Profile, input_size: Size, options: JobOptions) -> (Job, Plan) uses nothing {
  // The job is the one that was asked for, and the plan is the planner's choice for it.
  claim if succeeds {
    (job, chosen) = result
    is_layout_of(job.layout, options)
      and job.records * options.record == input_size
      and job.memory == (options.memory?.bytes else saved.available_memory)
      and saved.record_size == options.record
      and plan.choose(saved, job) == chosen
  }

  if saved.record_size != options.record {
    sizes = "{saved.record_size} bytes, not {options.record}"
    fail Failure.bad_input("the profile was measured with records of {sizes}")
  }

  layout = Layout {
    record_size: options.record,
    key_offset: options.key_offset,
    key_bits: options.key_bits,
    byte_order: if options.big_endian { :big } else { :little },
    direction: if options.descending { :descending } else { :ascending },
  }

  records = records_in_input(input_size, options.record)
  job = Job { layout, records, memory: options.memory?.bytes else saved.available_memory }
  chosen = plan.choose(saved, job) else {
    enough = "--memory {plan.enough_mebibytes(saved, job)}M would be enough"
    fail Failure.too_little_memory("no plan fits in {size_text(job.memory)}. {enough}")
  }

  (job, chosen)
}

spec fn is_layout_of(layout: Layout, options: JobOptions) -> Bool {
  layout.record_size == options.record
    and layout.key_offset == options.key_offset
    and layout.key_bits == options.key_bits
    and (layout.byte_order is :big) == options.big_endian
    and (layout.direction is :descending) == options.descending
}

fn records_in_input(size: Size, record_size: RecordSize) -> RecordCount {
  if size % record_size != 0 {
    fail Failure.bad_input("the input's {size} bytes aren't whole records of {record_size}")
  }

  RecordCount.of(size / record_size)
    else fail Failure.bad_input("the input has more than {max_records.with_commas()} records")
}

fn records_in_size(size: Size, record_size: RecordSize) -> RecordCount {
  records = size / record_size
  if not 1 <= records <= max_records {
    fail Failure.bad_input("--size has to hold from 1 to {max_records.with_commas()} records")
  }

  records
}

fn available_memory() -> Size {
  match Machine.memory() {
    :ok(memory) => memory.available
    :failed(reason) => fail Failure.bad_input("can't tell how much memory is available: {reason}")
  }
}

fn read_profile(path: Path) -> Profile {
  saved = io.read(path, profile.max_saved_size) catch e {
    fail Failure.bad_input(
      if e.reason is :too_large { "the profile isn't valid: {e}" } else { "{e}" }
    )
  }

  profile.decode(saved) catch e { fail Failure.bad_input("the profile isn't valid: {e}") }
}

fn save_profile(path: Path, measured: Profile) {
  // A writer can't save to /dev/null.
  if is_null_device(path) { return io.save(path, measured.encode()) }

  file_changes.save_by_writer(path, (edit out) => {
    out.add(measured.encode())

    // This can take seconds on a slow card, so it comes before the last look.
    out.sync()
    check_replaceable(path)
  })
}

// Runs `save`, unless the file at `path` is refused. If the path can't even be looked up, it's left
// to the save to say why.
fn if_replaceable(path: Path, save: fn() fails Failure) {
  check_replaceable(path) catch io.Error(_) {}
  save() catch failure {
    // The cause may be a read-only file that has just been put there.
    if failure is :write_failed(_) {
      check_replaceable(path) catch io.Error(_) {}
    }

    fail failure
  }
}

// Refuses a regular file, unless it's empty or a profile. Anything else is for the save to judge.
fn check_replaceable(path: Path) {
  if io.stat(path)?.kind != :file { return }

  // Only a read can tell that it's empty. A file in /proc says that it is.
  contents = io.read(path, profile.max_saved_size) catch e {
    match e.reason {
      :missing => return
      :too_large => fail cannot_replace(path, "isn't a profile")
      else => fail cannot_replace(path, "can't be read ({e.reason})")
    }
  }

  if contents.is_empty() { return }
  _ = profile.decode(contents) catch _ { fail cannot_replace(path, "isn't a profile") }
}

fn cannot_replace(path: Path, problem: Str) -> Failure {
  :bad_input("\"{path}\" {problem}, so remove it or choose another name")
}

// A plan depends on the input's size, so a pipe won't do.
fn open_input(path: Path) -> (io.File, Stat) {
  {
    file = io.open(path)
    stat = file.stat()
    if stat.kind is not :file { fail file.error(:not_file) }
    (file, stat)
  } catch e {
    fail Failure.bad_input("{e}")
  }
}

fn would_replace(output: Path, file: Path) -> Bool {
  io.is_same_file(file, output) catch e { fail Failure.write_failed("{e}") }
}

// /dev/null is the only device that `check_can_save` lets through.
fn is_null_device(path: Path) -> Bool { io.stat(path)?.kind == :char_device }

data Abandoned {}

// Starts a save and abandons it, so that a mistyped folder doesn't cost minutes of work.
fn check_can_save(path: Path) {
  defer_signals(() => io.save_with(path, _ => fail Abandoned {})) catch e {
    if e is io.Error(reason) { fail Failure.write_failed("{reason}") }
  }
}
