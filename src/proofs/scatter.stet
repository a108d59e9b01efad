// Why each record ends up in its place.
part of scatter

proof fn record_of_run(runs: [[u8]], size: RecordSize, index: Int, slot: Int) {
  require 0 <= index < runs.size, slot >= 0, slot * size + size <= runs[index].size

  spec position = split_runs(runs[..index], size).size + slot
  claim position < split_runs(runs, size).size
    and split_runs(runs, size)[position] == runs[index][slot * size..slot * size + size]

  prove slot < split(runs[index], size).size
  prove split_runs(runs, size)
      == split_runs(runs[..index + 1], size) + split_runs(runs[index + 1..], size) by {
    flat_map_join(runs[..index + 1], runs[index + 1..], run => split(run, size))
  }
}
